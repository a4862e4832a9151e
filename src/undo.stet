// Takes back a change that was saved.
import ./sheet { Change, Sheet }

pub type Cause = typed(Change) | spreadsheet

// The table as the file held it just before a change, and just after.
pub type Undo { cause: Cause, before: Sheet, after: Sheet }

// Why a change can't be taken back.
pub type Obstacle = table_changed

pub fn Obstacle.message(self) -> Text { "The table has been changed since." }

// Returns none if the table was left as it was.
pub fn Undo.of(take cause: Cause, take before: Sheet, take after: Sheet) -> Undo? {
  // A file that was edited by hand may spell out a use of zero, so that can't be left to `==`.
  is_same = match cause {
    :typed(:set_use(user, service, quantity)) => before.use_of(user, service) == quantity
    else => before == after
  }

  if is_same { none } else { Undo { cause, before, after } }
}

// Returns the table without the change, given what the file holds now.
pub fn Undo.applied_to(self, current: Sheet) -> Sheet {
  if current != @after { fail Obstacle.table_changed }
  current.with_rows_of(@before)
}

// What the change was, in words.
pub fn Undo.describe(self) -> Text {
  :typed(change) = @cause else return "all that the CSV file changed"
  match change {
    :add(name, _) => "adding {name}"
    :remove(name) => "removing {name}"
    :rename(name, new_name) => "renaming {name} to {new_name}"
    :set_unit(name, _) => "the change to the unit of {name}"
    :set_cost(name, _) => "the change to the own cost of {name}"
    :set_use(user, service, _) => "the change to what {user} got from {service}"
    :swap(name, _) => "moving {name}"
  }
}
