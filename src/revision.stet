// Tells whether a table has the change that a save made, for when the disk has left that in doubt.
import ./sheet { Kind, Sheet }

// The table as the file held it just before a save, and as that save had it.
pub data Revision { before: Sheet, after: Sheet }

// Whether all that it changed is so in `latest`, whatever else colleagues have changed.
pub fn Revision.is_in(self, latest: Sheet) -> Bool {
  (earlier, later, now) = (facts_of(@before), facts_of(@after), facts_of(latest))
  now.has_all(later.difference(earlier)) and not now.has_any(earlier.difference(later))
}

// One thing that a table says.
type Fact =
  | row(name: Text, Kind)
  | below(name: Text, above: Text)
  | cost(name: Text, cents: Int)
  | used(user: Text, service: Text, hundredths: Int)

fn facts_of(figures: Sheet) -> Set<Fact> {
  var facts = Set<Fact>()
  for at, row in figures.departments {
    _ = facts.add(:row(row.name, row.kind))
    _ = facts.add(:cost(row.name, row.cost.units))
    if at > 0 {
      _ = facts.add(:below(row.name, figures.departments[at - 1].name))
    }

    for service in figures.departments {
      if service.is_workshop() { continue }
      _ = facts.add(:used(row.name, service.name, row.use_of(service).units))
    }
  }

  facts
}
