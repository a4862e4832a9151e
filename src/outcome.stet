// How a save can end, and what the user sees for each ending. It's the same for the table, the
// statements and a CSV file.
import io

pub type Outcome =
  | saved
  // The disk reported an error, but the file has its new contents.
  | saved_despite_error(file_name: Text)
  // The disk reported an error, and there's no telling whether the file has them.
  | in_doubt(file_name: Text)
  | refused(Refusal)

// Why nothing was written.
pub type Refusal =
  // The fault is in the answer, or in the name of the file to write.
  | badly_written(reason: Text)
  // A colleague's change is in the way.
  | out_of_date(reason: Text)
  // The table's file is missing or invalid, or the disk is full, busy or failing.
  | failed(reason: Text)

pub type Message =
  // It's shown below the screen until the next key, and any question closes.
  | notice(Text)
  // It's shown in the question, which stays open to be corrected. With no question, it's a notice.
  | objection(Text)
  // It takes any question's place, and holds up every key until Escape. A notice would be missed by
  // someone who's typing a run of figures, and their later keys would land in the wrong cells.
  | alert(Alert, Text)

// The words that go above and below an alert's own.
pub table Alert | title: Str                | remark: Str {
  unsaved       | ""                        | ""
  out_of_date   | "Your change wasn't made" | "The table had changed since you saw it, and is now shown as it stands."
  disk_error    | ""                        | "What was written might not outlast a power cut."
}

// `success` is what to say if all went well, which may be nothing.
pub fn Outcome.message(self, success: Str) -> Message {
  match self {
    :saved => :notice(success)
    :saved_despite_error(file_name) =>
      :alert(:disk_error, "{file_name} was written, but the disk reported an error.")
    :in_doubt(file_name) => :alert(
      :disk_error,
      "The disk reported an error in saving {file_name}.\nThe program can't tell whether it was written.",
    )
    :refused(refusal) => refusal.message()
  }
}

pub fn Refusal.message(self) -> Message {
  match self {
    :badly_written(reason) => :objection(reason)
    :out_of_date(reason) => :alert(:out_of_date, reason)
    :failed(reason) => :alert(:unsaved, reason)
  }
}

// Whether the file is known to have its new contents.
pub fn Outcome.is_written(self) -> Bool { self is :saved | :saved_despite_error(_) }

pub fn cant_save(error: io.Error) -> Text { "Can't save {error.unquoted()}" }
