// Takes back a change that was saved, and keeps what colleagues have saved since.
import ./sheet { Change, Department, Sheet }

pub type Cause = typed(Change) | spreadsheet

// The table as the file held it just before a change, and just after.
pub type Undo { cause: Cause, before: Sheet, after: Sheet }

// Why a change can't be taken back.
pub type Obstacle =
  | names(sheet.Problem)
  | other_cost(name: Text)
  | other_use(user: Text, service: Text)
  | used_in_new_unit(user: Text, service: Text)
  | moved(name: Text, other: Text)

pub fn Obstacle.message(self) -> Text {
  match self {
    :names(problem) => problem.message()
    :other_cost(name) => "The own cost of {name} has been changed since."
    :other_use(user, service) => "What {user} got from {service} has been changed since."
    :used_in_new_unit(user, service) =>
      "Since then, {user} has been renamed, or its use of {service} entered in the new unit."
    :moved(name, other) => "The rows around {name} and {other} have been changed since."
  }
}

// Returns none if the table was left as it was.
pub fn Undo.of(take cause: Cause, take before: Sheet, take after: Sheet) -> Undo? {
  // A file that was edited by hand may spell out a use of zero, so that can't be left to `==`.
  is_same = match cause {
    :typed(:set_use(user, service, quantity)) => before.use_of(user, service) == quantity
    else => before == after
  }

  if is_same { none } else { Undo { cause, before, after } }
}

// Returns the table without the change, given what the file holds now.
pub fn Undo.applied_to(self, current: Sheet) -> Sheet {
  if current == @after { return current.with_rows_of(@before) }
  merged = @merge(current) catch sheet.Problem(problem) { fail Obstacle.names(problem) }
  current.with_rows_of(merged)
}

// Colleagues have changed the table, so this touches only what the change did.
fn Undo.merge(self, current: Sheet) -> Sheet {
  match @cause {
    :spreadsheet | :typed(:add(_, _) | :set_cost(_, _) | :set_use(_, _, _)) =>
      Sheet.of(@without_new_rows(@with_old_figures(current)))
    :typed(:remove(name)) => Sheet.of(@with_row_back(current, name))
    :typed(:rename(name, new_name)) => {
      _ = current.position_since(@after, new_name)
      current.changed(:rename(new_name, name))
    }
    :typed(:set_unit(name, _)) => @with_old_unit(current, name)
    :typed(:swap(name, other)) => {
      distance = current.position_since(@after, name) - current.position_since(@after, other)
      if distance != @after.position_of(name) - @after.position_of(other) {
        fail Obstacle.moved(name, other)
      }

      current.changed(:swap(name, other))
    }
  }
}

// The change kept every row in its place, and put any new ones last. Their old figures are zero.
fn Undo.with_old_figures(self, current: Sheet) -> List<Department> {
  saved = @after.departments
  earlier =
    @before.departments + @new_rows().map(row => Department { name: row.name, kind: row.kind })
  for at, service in saved {
    is_touched = at >= @before.departments.size
      or any user in 0..saved.size { earlier[user].use_of(service) != saved[user].use_of(service) }
    if is_touched { current.check_unit_since(@after, service.name) }
  }

  var rows = current.departments
  for at, row in saved {
    is_touched = row.cost != earlier[at].cost
      or saved.any(service => row.use_of(service) != earlier[at].use_of(service))
    if is_touched {
      restore_figures(edit rows[current.position_since(@after, row.name)], earlier[at], row, saved)
    }
  }

  rows
}

fn restore_figures(
  edit row: Department,
  earlier: Department,
  saved: Department,
  services: [Department],
) {
  if earlier.cost != saved.cost {
    if row.cost != saved.cost { fail Obstacle.other_cost(row.name) }
    row.cost = earlier.cost
  }

  for service in services {
    if earlier.use_of(service) == saved.use_of(service) { continue }
    if row.use_of(service) != saved.use_of(service) {
      fail Obstacle.other_use(row.name, service.name)
    }

    row.set_use(service.name, earlier.use_of(service))
  }
}

fn Undo.new_rows(self) -> [Department] { @after.departments[@before.departments.size..] }

// The change's own figures are gone by now, so any that a new row has are a colleague's.
fn Undo.without_new_rows(self, take rows: List<Department>) -> List<Department> {
  names = Set.of(@new_rows().map(row => copy row.name))
  for edit row in rows {
    is_new = names.has(row.name)
    if is_new and row.cost > 0 { fail Obstacle.other_cost(row.name) }
    for service, used in row.usage {
      if used > 0 and (is_new or names.has(service)) { fail Obstacle.other_use(row.name, service) }
    }

    row.usage.retain((service, _) => not names.has(service))
  }

  rows.retain(row => not names.has(row.name))
  rows
}

fn Undo.with_row_back(self, current: Sheet, name: Str) -> List<Department> {
  at = @before.position_of(name)
  var rows = current.departments, removed = @before.departments[at]
  removed.usage.retain((_, used) => used > 0)
  for other in @before.departments {
    if other.name == name { continue }
    if other.serves(removed) { current.check_unit_since(@after, other.name) }
    if removed.serves(other) {
      rows[current.position_since(@after, other.name)].set_use(name, other.use_of(removed))
    }
  }

  rows.insert(@place_for(current, at), removed)
  rows
}

// Where the row that was removed from `at` belongs now.
fn Undo.place_for(self, current: Sheet, at: Size) -> Size {
  if at == 0 { return 0 }
  if @find(current, at - 1) is some(above) { return above + 1 }
  @find(current, at + 1) else min(at, current.departments.size)
}

// Where the row that was at `at` before the change is now.
fn Undo.find(self, current: Sheet, at: Size) -> Size? {
  row = try @before.departments.get(at)
  current.position_since(@after, row.name) catch _ { none }
}

// A quantity that was entered in the new unit would mean something else in the old one.
fn Undo.with_old_unit(self, current: Sheet, name: Str) -> Sheet {
  current.check_unit_since(@after, name)
  service = @before.departments[@before.position_of(name)]
  for user in current.departments {
    if not service.serves(user) { continue }
    _ = current.position_since(@after, user.name)
    if user.use_of(service) != @after.use_of(user.name, name) {
      fail Obstacle.used_in_new_unit(user.name, name)
    }
  }

  current.changed(:set_unit(name, service.serves_in()))
}

// What the change was, in words.
pub fn Undo.describe(self) -> Text {
  :typed(change) = @cause else return "all that the CSV file changed"
  match change {
    :add(name, _) => "adding {name}"
    :remove(name) => "removing {name}"
    :rename(name, new_name) => "renaming {name} to {new_name}"
    :set_unit(name, _) => "the change to the unit of {name}"
    :set_cost(name, _) => "the change to the own cost of {name}"
    :set_use(user, service, _) => "the change to what {user} got from {service}"
    :swap(name, _) => "moving {name}"
  }
}
