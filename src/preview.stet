// What a spreadsheet would do to the table. The changes are found by comparing the two tables, so
// they don't depend on how the file was understood.
import unicode { name_key }
import ./amounts { Amount }
import ./dead_ends
import ./intake
import ./layout { Line }
import ./sheet { Department, Sheet }
import ./spreadsheet { Spreadsheet }

// One figure that differs. `service` is the row of the one that's used, or none for the own cost.
data Difference { row: Size, service: Size?, before: Amount, after: Amount }

pub type Preview {
  pub readonly before: Sheet,
  pub readonly after: Sheet,
  differences: List<Difference>,
  left_out: List<Text>,
}
  // The table keeps its rows, and the differences are just the figures that change.
  claim sheet.keeps_rows(@before.departments, @after.departments)
  claim are_the_differences(@before.departments, @after.departments, @differences)

spec fn cost_of(departments: [Department], row: Int) -> Int {
  departments.get(row)?.cost.units else 0
}

spec fn use_of(departments: [Department], row: Int, service: Str) -> Int {
  departments.get(row)?.usage.get(service)?.units else 0
}

spec fn Difference.is_true(self, before: [Department], after: [Department]) -> Bool {
  @row < after.size and @before != @after and match @service {
    none => @before.units == cost_of(before, @row) and @after.units == cost_of(after, @row)
    some(at) => at < after.size
      and @before.units == use_of(before, @row, after[at].name)
      and @after.units == use_of(after, @row, after[at].name)
  }
}

// If the row's cost differs, that's among those that were found. The next two say so of its use of
// one service, and of all its figures.
spec fn lists_cost(
  before: [Department],
  after: [Department],
  found: [Difference],
  row: Int,
) -> Bool {
  cost_of(before, row) == cost_of(after, row)
    or any each in found { each.row == row and each.service is none }
}

spec fn lists_use(
  before: [Department],
  after: [Department],
  found: [Difference],
  row: Int,
  at: Int,
) -> Bool {
  service = after.get(at) else return true
  use_of(before, row, service.name) == use_of(after, row, service.name) or any each in found {
    each.row == row and each.service is some(used) and used == at
  }
}

spec fn lists_row(
  before: [Department],
  after: [Department],
  found: [Difference],
  row: Int,
) -> Bool {
  lists_cost(before, after, found, row)
    and every at in 0..after.size { lists_use(before, after, found, row, at) }
}

// Each one that was found is true, and no figure differs that wasn't found.
spec fn are_the_differences(
  before: [Department],
  after: [Department],
  found: [Difference],
) -> Bool {
  every each in found { each.is_true(before, after) }
    and every row in 0..after.size { lists_row(before, after, found, row) }
}

// Returns none if nothing would change.
pub fn Preview.of(take before: Sheet, file: Spreadsheet) -> Preview? {
  claim if succeeds and result is some(found) { identical(found.before, old before) }

  after = intake.merge(before, file)
  differences = compare(before.departments, after.departments)
  if differences.is_empty() and after.departments.size == before.departments.size { return none }

  given = Set.of(file.rows.map(row => name_key(row.cells[0])))
  names = before.departments.map(department => copy department.name)
  Preview {
    left_out: names.filter(name => not given.has(name_key(name))),
    before,
    after,
    differences,
  }
}

// A new row's figures are compared with zero.
fn compare(before: [Department], after: [Department]) -> List<Difference> {
  claim are_the_differences(before, after, result)

  var differences = List<Difference>()
  for row, department in after {
    invariant every done in 0..row { lists_row(before, after, differences, done) }

    earlier = before.get(row)
    cost = earlier?.cost else 0
    if cost != department.cost {
      differences.push(Difference { row, service: none, before: cost, after: department.cost })
    }

    for at, service in after {
      invariant every each in differences { each.is_true(before, after) }
      invariant every done in 0..at { lists_use(before, after, differences, row, done) }

      (was, used) = (earlier?.use_of(service) else 0, department.use_of(service))
      if was != used {
        differences.push(Difference { row, service: at, before: was, after: used })
      }
    }
  }

  differences
}

// The changed figures come last, since there may be thousands.
pub fn Preview.lines(self) -> List<Line> {
  departments = @after.departments
  (before, after) = (sheet.total_cost(@before.departments), sheet.total_cost(departments))
  total = "Total cost: {amounts.money(before)} € before, and {amounts.money(after)} € after"
  var lines: List<Line> = [Line { role: :total, text: total }]
  if dead_ends.find(departments) is some(found) {
    lines += section("No shares would be issued until this is fixed", found.sentences())
  }

  if not @left_out.is_empty() {
    names = @left_out.join(", ")
    lines += section("Rows that the file leaves out, which stay as they are", [names])
  }

  lines += section("New rows", departments[@before.departments.size..].map(new_row))
  lines + section("Changed figures", @differences.map(each => each.describe(departments)))
}

fn section(heading: Str, items: [Text]) -> List<Line> {
  if items.is_empty() { return [] }
  top: List<Line> = [Line { role: :item, text: "" }, Line { role: :heading, text: heading }]
  top + items.map(text => Line { role: :item, text })
}

fn new_row(department: Department) -> Text {
  match department.kind {
    :workshop => "{department.name}, a workshop"
    :service(unit) => "{department.name}, a department that serves in {unit}"
  }
}

fn Difference.describe(self, departments: [Department]) -> Text {
  name = departments[@row].name
  (before, after) = (@before.units, @after.units)
  at = @service else return "{name}, own cost: {amounts.money(before)} → {amounts.money(after)}"
  used = "{departments[at].serves_in()} from {departments[at].name}"
  "{name}, {used}: {amounts.quantity(before)} → {amounts.quantity(after)}"
}
