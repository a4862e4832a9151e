// Keeps the last change that this window saved, so that `u` can take it back.
import ./outcome { Refusal }
import ./revision { Revision }
import ./storage { SheetFile, Update }
import ./undo { Cause, Undo }

// It's frozen, since the state is copied at each key.
pub type LastChange { kept: Frozen<Undo>? = none }

pub fn LastChange.new() -> LastChange { LastChange {} }

// A save that was refused, or left the table as it was, doesn't count.
pub fn LastChange.record(edit self, take cause: Cause, take revision: Revision?) {
  Revision { before, after } = take revision else return
  @kept = Frozen.of(Undo.of(cause, before, after) else return)
}

// What `take_back` would take back, in words.
pub fn LastChange.describe(self) -> Text? { @kept?.value.describe() }

// Saves the table without the change. If that's refused, it can be tried again.
pub fn LastChange.take_back(edit self, edit file: SheetFile) -> Update {
  last = @kept else panic("there's a change to take back")
  update = file.update(current => last.value.applied_to(current) catch obstacle {
    fail Refusal.out_of_date("Can't undo {last.value.describe()}. {obstacle.message()}")
  })

  // If there's no telling, another try is safe, since it's refused once the change has gone.
  if update.outcome.is_written() { @kept = none }
  update
}
