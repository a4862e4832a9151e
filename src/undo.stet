// Takes back a change that was saved, and keeps what colleagues have saved since.
import ./sheet { Change, Department, Sheet }

pub type Cause = typed(Change) | spreadsheet

// A figure, a new row or a spreadsheet, whose taking back overwrites or removes figures.
spec fn Cause.is_entry(self) -> Bool {
  self is :spreadsheet | :typed(:add(_, _) | :set_cost(_, _) | :set_use(_, _, _))
}

// The table as the file held it just before a change, and just after.
pub type Undo { cause: Cause, before: Sheet, after: Sheet }

// Why a change can't be taken back.
pub type Obstacle =
  | names(sheet.Problem)
  | other_cost(name: Text)
  | other_use(user: Text, service: Text)
  | used_in_new_unit(user: Text, service: Text)
  | moved(name: Text, other: Text)

pub fn Obstacle.message(self) -> Text {
  match self {
    :names(problem) => problem.message()
    :other_cost(name) => "The own cost of {name} has been changed since."
    :other_use(user, service) => "What {user} got from {service} has been changed since."
    :used_in_new_unit(user, service) =>
      "Since then, {user} has been renamed, or its use of {service} entered in the new unit."
    :moved(name, other) => "The rows around {name} and {other} have been changed since."
  }
}

// The row has the same cost as one of its name in `rows`. A row that isn't there has none.
spec fn has_same_cost(rows: [Department], row: Department) -> Bool {
  any each in rows { each.name == row.name and each.cost == row.cost }
    or (row.cost == 0 and every each in rows { each.name != row.name })
}

spec fn has_same_use(rows: [Department], row: Department, service: Text) -> Bool {
  any each in rows {
    each.name == row.name and used(each, service) == used(row, service)
  } or (used(row, service) == 0 and every each in rows { each.name != row.name })
}

spec fn used(row: Department, service: Text) -> Int { row.usage.get(service)?.units else 0 }

// Each figure in `current` that isn't as it was in `saved` is the same in `restored`.
spec fn keeps_later_figures(
  saved: [Department],
  current: [Department],
  restored: [Department],
) -> Bool {
  every row in current {
    (has_same_cost(saved, row) or has_same_cost(restored, row)) and every service: Text {
      has_same_use(saved, row, service) or has_same_use(restored, row, service)
    }
  }
}

// Returns none if the table was left as it was.
pub fn Undo.of(take cause: Cause, take before: Sheet, take after: Sheet) -> Undo? {
  claim if result is some(made) {
    identical(made.before, old before) and identical(made.after, old after)
  }

  // A file that was edited by hand may spell out a use of zero, so that can't be left to `==`.
  is_same = match cause {
    :typed(:set_use(user, service, quantity)) => before.use_of(user, service) == quantity
    else => before == after
  }

  if is_same { none } else { Undo { cause, before, after } }
}

// Returns the table without the change, given what the file holds now.
pub fn Undo.applied_to(self, current: Sheet) -> Sheet {
  // A change can always be taken straight back, and that leaves the rows just as they were.
  claim if current == @after {
    succeeds and identical(result.departments, @before.departments)
  }

  // Taking an entry back loses no figure that a colleague has entered since.
  claim if succeeds and @cause.is_entry() {
    keeps_later_figures(@after.departments, current.departments, result.departments)
  }

  if current == @after { return current.with_rows_of(@before) }
  merged = @merge(current) catch sheet.Problem(problem) { fail Obstacle.names(problem) }
  current.with_rows_of(merged)
}

// Colleagues have changed the table, so this touches only what the change did.
fn Undo.merge(self, current: Sheet) -> Sheet {
  match @cause {
    :spreadsheet | :typed(:add(_, _) | :set_cost(_, _) | :set_use(_, _, _)) =>
      Sheet.of(@without_new_rows(@with_old_figures(current)))
    :typed(:remove(name)) => Sheet.of(@with_row_back(current, name))
    :typed(:rename(name, new_name)) => {
      _ = current.position_since(@after, new_name)
      current.changed(:rename(new_name, name))
    }
    :typed(:set_unit(name, _)) => @with_old_unit(current, name)
    :typed(:swap(name, other)) => {
      distance = current.position_since(@after, name) - current.position_since(@after, other)
      if distance != @after.position_of(name) - @after.position_of(other) {
        fail Obstacle.moved(name, other)
      }

      current.changed(:swap(name, other))
    }
  }
}

// Row for row, a figure differs from the one in `current` only if that was as in `saved`.
spec fn are_restored(saved: [Department], current: [Department], rows: [Department]) -> Bool {
  rows.size == current.size and every at in 0..rows.size {
    rows[at].name == current[at].name
      and (rows[at].cost == current[at].cost or has_same_cost(saved, current[at]))
      and every service: Text {
        used(rows[at], service) == used(current[at], service)
          or has_same_use(saved, current[at], service)
      }
  }
}

// The change kept every row in its place, and put any new ones last. Their old figures are zero.
fn Undo.with_old_figures(self, current: Sheet) -> List<Department> {
  claim if succeeds {
    are_restored(@after.departments, current.departments, result)
  }

  saved = @after.departments
  earlier =
    @before.departments + @new_rows().map(row => Department { name: row.name, kind: row.kind })
  for at, service in saved {
    is_touched = at >= @before.departments.size
      or any user in 0..saved.size { earlier[user].use_of(service) != saved[user].use_of(service) }
    if is_touched { current.check_unit_since(@after, service.name) }
  }

  var rows = current.departments
  for at, row in saved {
    is_touched = row.cost != earlier[at].cost
      or saved.any(service => row.use_of(service) != earlier[at].use_of(service))
    if is_touched {
      restore_figures(edit rows[current.position_since(@after, row.name)], earlier[at], row, saved)
    }
  }

  rows
}

fn restore_figures(
  edit row: Department,
  earlier: Department,
  saved: Department,
  services: [Department],
) {
  claim row.name == old row.name and (row.cost == old row.cost or old row.cost == saved.cost)
  claim every name: Text {
    used(row, name) == used(old row, name) or used(old row, name) == used(saved, name)
  }

  if earlier.cost != saved.cost {
    if row.cost != saved.cost { fail Obstacle.other_cost(row.name) }
    row.cost = earlier.cost
  }

  for service in services {
    if earlier.use_of(service) == saved.use_of(service) { continue }
    if row.use_of(service) != saved.use_of(service) {
      fail Obstacle.other_use(row.name, service.name)
    }

    row.set_use(service.name, earlier.use_of(service))
  }
}

fn Undo.new_rows(self) -> [Department] { @after.departments[@before.departments.size..] }

// The change's own figures are gone by now, so any that a new row has are a colleague's.
fn Undo.without_new_rows(self, rows: [Department]) -> List<Department> {
  claim if succeeds {
    every row in rows {
      has_same_cost(result, row) and every service: Text { has_same_use(result, row, service) }
    }
  }

  names = Set.of(@new_rows().map(row => copy row.name))
  var kept = List<Department>()
  for at, row in rows {
    invariant every each in kept { not names.has(each.name) }
    invariant every done in rows[..at] {
      if names.has(done.name) {
        is_blank(done)
      } else {
        any each in kept { is_like(each, done) }
      }
    }

    is_new = names.has(row.name)
    if is_new and row.cost > 0 { fail Obstacle.other_cost(row.name) }
    for service, quantity in row.usage {
      if quantity > 0 and (is_new or names.has(service)) {
        fail Obstacle.other_use(row.name, service)
      }
    }

    if not is_new { kept.push(without_zeros(row)) }
  }

  kept
}

spec fn is_blank(row: Department) -> Bool {
  row.cost == 0 and every service: Text { used(row, service) == 0 }
}

spec fn is_like(row: Department, other: Department) -> Bool {
  row.name == other.name
    and row.cost == other.cost
    and every service: Text { used(row, service) == used(other, service) }
}

// A file that was edited by hand may spell out a use of zero, whose service may be about to go.
fn without_zeros(take row: Department) -> Department {
  claim is_like(result, old row)

  row.usage.retain((_, quantity) => quantity > 0)
  row
}

fn Undo.with_row_back(self, current: Sheet, name: Str) -> List<Department> {
  at = @before.position_of(name)
  removed = without_zeros(@before.departments[at])
  var rows = current.departments
  for other in @before.departments {
    if other.name == name { continue }
    if other.serves(removed) { current.check_unit_since(@after, other.name) }
    if removed.serves(other) {
      rows[current.position_since(@after, other.name)].set_use(name, other.use_of(removed))
    }
  }

  rows.insert(@place_for(current, at), removed)
  rows
}

// Where the row that was removed from `at` belongs now.
fn Undo.place_for(self, current: Sheet, at: Size) -> Size {
  if at == 0 { return 0 }
  if @find(current, at - 1) is some(above) { return above + 1 }
  @find(current, at + 1) else min(at, current.departments.size)
}

// Where the row that was at `at` before the change is now.
fn Undo.find(self, current: Sheet, at: Size) -> Size? {
  row = try @before.departments.get(at)
  current.position_since(@after, row.name) catch _ { none }
}

// A quantity that was entered in the new unit would mean something else in the old one.
fn Undo.with_old_unit(self, current: Sheet, name: Str) -> Sheet {
  current.check_unit_since(@after, name)
  service = @before.departments[@before.position_of(name)]
  for user in current.departments {
    if not service.serves(user) { continue }
    _ = current.position_since(@after, user.name)
    if user.use_of(service) != @after.use_of(user.name, name) {
      fail Obstacle.used_in_new_unit(user.name, name)
    }
  }

  current.changed(:set_unit(name, service.serves_in()))
}

// What the change was, in words.
pub fn Undo.describe(self) -> Text {
  :typed(change) = @cause else return "all that the CSV file changed"
  match change {
    :add(name, _) => "adding {name}"
    :remove(name) => "removing {name}"
    :rename(name, new_name) => "renaming {name} to {new_name}"
    :set_unit(name, _) => "the change to the unit of {name}"
    :set_cost(name, _) => "the change to the own cost of {name}"
    :set_use(user, service, _) => "the change to what {user} got from {service}"
    :swap(name, _) => "moving {name}"
  }
}
