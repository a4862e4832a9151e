// Keeps the sheet in a JSON file, which several people may have open, and handles the files that
// are exchanged with it.
import io
import json { Json }
import system
import ./preview { Preview }
import ./sheet { Change, Department, Sheet }
import ./spreadsheet { Spreadsheet }
import ./undo { Cause, Undo }

// The screen is frozen while a save waits for another one.
const longest_wait = 3s

data Saved { departments: List<Department>, times_freed: Map<Text, Int> = Map() }
Saved is Json { is_saved = true }

// Nothing was written.
pub data Refusal {
  message: Text,
  // What the file holds, if the change was refused because the screen was out of date.
  latest: Sheet? = none,
  // Whether the fault is in the answer, or in the name of the file to write.
  is_badly_written: Bool = false,
}

fn badly_written(take message: Text) -> Refusal { Refusal { message, is_badly_written: true } }

// The disk reported an error in a save, but the file got its new contents, or may have.
pub data DiskError {
  file_name: Text,
  // If this is false, there's no telling.
  is_written: Bool,
  // What the table's file holds now, if that was being saved and can be read.
  latest: Sheet? = none,
}

pub fn DiskError.message(self) -> Text {
  if @is_written {
    "{@file_name} was written, but the disk reported an error."
  } else {
    "The disk reported an error in saving {@file_name}.\nThe program can't tell whether it was written."
  }
}

// Until it has been read or saved, a missing file is an empty table. From then on it's refused,
// since the table may live on elsewhere with figures that aren't on screen.
pub type SheetFile {
  pub readonly path: Path,
  has_existed: Bool = false,
  // The last one that was saved through this value. It's frozen, since that's copied at each key.
  last_change: Frozen<Undo>? = none,
}

pub fn SheetFile.new(take path: Path) -> SheetFile { SheetFile { path } }

pub fn SheetFile.load(edit self) -> Sheet { @sheet_in(@contents()) }

// Makes the change to what the file holds now, so that a colleague's changes are kept, and returns
// the result once it's saved.
pub fn SheetFile.apply(edit self, shown: Sheet, change: Change) -> Sheet {
  @record(:typed(change), current => {
    if current.conflict(shown, change) is some(problem) {
      fail Refusal { message: problem.message(), latest: current }
    }

    current.changed(change) catch problem {
      // If it would have done for the table on screen, a colleague's change is in its way.
      _ = shown.changed(change) catch _ { fail badly_written(problem.message()) }
      fail Refusal { message: problem.message(), latest: current }
    }
  })
}

// Saves all that was previewed as one change, if the file still holds the table that it was for.
pub fn SheetFile.accept(edit self, previewed: Preview) -> Sheet {
  @record(:spreadsheet, current => {
    if current != previewed.before {
      message = "Nothing was saved, because a colleague has changed the table since the preview."
      fail Refusal { message, latest: current }
    }

    previewed.after
  })
}

// What `take_back` would take back, in words.
pub fn SheetFile.describe_last_change(self) -> Text { @last().value.describe() }

// Returns the table once it's saved without the last change, and what that was, in words. If it's
// refused, it can be tried again.
pub fn SheetFile.take_back(edit self) -> (Sheet, Text) {
  last = @last()
  made = @update(current => last.value.applied_to(current) catch obstacle {
    message = "Can't undo {last.value.describe()}. {obstacle.message()}"
    fail Refusal { message, latest: current }
  })

  // If there's no telling, another try is safe, since it's refused once the change has gone.
  if made.error?.is_written else true { @last_change = none }
  if made.error is some(error) { fail error }
  (made.after, last.value.describe())
}

fn SheetFile.last(self) -> Frozen<Undo> {
  @last_change else fail Refusal { message: "Nothing to undo." }
}

// Saves a change, and keeps what's needed to take it back.
fn SheetFile.record(
  edit self,
  take cause: Cause,
  change: readonly fn(Sheet) -> Sheet fails Refusal,
) -> Sheet {
  made = @update(change)
  if Undo.of(cause, made.before, made.after) is some(step) { @last_change = Frozen.of(step) }
  if made.error is some(error) { fail error }
  made.after
}

// A save that wasn't refused.
data Update { before: Sheet, after: Sheet, error: DiskError? = none }

// No colleague can save between the reading and the writing.
fn SheetFile.update(edit self, change: readonly fn(Sheet) -> Sheet fails Refusal) -> Update {
  var found: List<u8>? = none, attempt: Update? = none
  io.update(copy @path, wait: longest_wait, contents => {
    before = @sheet_in(contents)
    after = change(before)
    (found, attempt) = (copy contents, Update { before, after })
    encode(after)
  }) catch io.Error(e) {
    if e.reason is :missing and @has_existed { fail @missing() }  // Its folder has gone too.
    if attempt is some(made) and @look_back(found, made) is some(error) {
      return Update { ..made, error }
    }

    fail Refusal { message: "Can't save {e.unquoted()}" }
  }

  @has_existed = true
  attempt else panic("the change was made")
}

// An error doesn't say whether it came before the file was replaced. Returns none if it did, since
// the file is as it was `found`. Colleagues may have saved since, as the last sync holds no lock.
fn SheetFile.look_back(edit self, found: [u8]?, made: Update) -> DiskError? {
  file_name = "{@path.display()}"
  {
    contents = @contents()
    if contents == found { return none }
    latest = @sheet_in(contents)
    DiskError { file_name, is_written: latest.has_change(made.before, made.after), latest }
  } catch _ {
    DiskError { file_name, is_written: false }
  }
}

// Returns none if the file is missing.
fn SheetFile.contents(self) -> List<u8>? {
  io.read(@path) catch e {
    if e.reason is :missing { return none }
    fail Refusal { message: "Can't read {e.unquoted()}" }
  }
}

fn SheetFile.sheet_in(edit self, contents: [u8]?) -> Sheet {
  bytes = contents else {
    if @has_existed { fail @missing() }
    return Sheet.empty()
  }

  @has_existed = true
  decode(bytes)
}

fn SheetFile.missing(self) -> Refusal {
  Refusal { message: "The file {@path.display()} is missing. Put it back to go on." }
}

pub fn save_statements(path: Path, sheet_path: Path, pages: Str) {
  {
    if io.is_same_file(path, sheet_path) {
      fail badly_written("The statements can't be saved over the table.")
    }

    write_out(path, pages, may_replace: true)
  } catch io.Error(e) {
    fail not_written_out(e)
  }
}

// Fails with an io.Error only if the file didn't get this text.
fn write_out(path: Path, text: Str, may_replace: Bool) {
  earlier = io.stat(path)
  {
    if may_replace { io.save(path, text) } else { io.save_new(path, text, wait: longest_wait) }
  } catch e {
    if not_written_out(e).is_badly_written { fail e }
    file_name = "{path.display()}"
    is_written = was_replaced(path, earlier, text) catch _ {
      fail DiskError { file_name, is_written: false }
    }

    if is_written { fail DiskError { file_name, is_written } }
    fail e
  }
}

// The earlier file may have had the same text, so that alone wouldn't tell.
fn was_replaced(path: Path, earlier: io.Stat?, text: Str) -> Bool {
  now = io.stat(path) else return false
  not (earlier is some(was) and was.is_same_file(now)) and io.read(path) == text.bytes
}

fn not_written_out(error: io.Error) -> Refusal {
  is_badly_written = error.reason is :missing | :exists | :denied | :read_only | :invalid
    | :not_folder | :is_folder | :not_file
  Refusal { message: "Can't save {error.unquoted()}", is_badly_written }
}

// A CSV file that the user has named.
pub type CsvFile { path: Path }

// The name comes from the keyboard, so like one on the command line, it may lead anywhere.
pub fn CsvFile.new(name: Str) -> CsvFile { CsvFile { path: system.any_path(name) } }

pub fn CsvFile.read(self) -> Spreadsheet {
  {
    @check_kind()
    spreadsheet.read(io.read(@path))
  } catch e {
    message: Text = match e {
      io.Error(problem) if problem.reason is :missing =>
        "The CSV file {@path.display()} is missing."
      io.Error(problem) => "Can't read {problem.unquoted()}"
      spreadsheet.Unreadable(problem) => problem.message()
    }

    fail Refusal { message }
  }
}

// Whether saving would replace a file. It's refused if that's one that can't be replaced.
pub fn CsvFile.is_taken(self, table: SheetFile) -> Bool {
  {
    @check_apart_from(table)
    io.exists(@path)
  } catch io.Error(e) {
    fail not_written_out(e)
  }
}

pub fn CsvFile.save(self, table: SheetFile, text: Str, may_replace: Bool) {
  {
    @check_apart_from(table)
    write_out(@path, text, may_replace)
  } catch io.Error(e) {
    fail not_written_out(e)
  }
}

fn CsvFile.check_apart_from(self, table: SheetFile) {
  @check_kind()

  // `is_within` also knows the table's place before its first change has made the file.
  if io.is_same_file(@path, table.path) or io.is_within(@path, table.path) {
    fail badly_written("That's the table's own file. Choose another name.")
  }

  // But it doesn't follow a broken link, so it can't tell whether one of these leads to the other.
  for path in [@path, table.path] {
    if io.exists(path) and io.stat(path) is none {
      fail badly_written("{path.display()} is a link to a file that doesn't exist.")
    }
  }
}

// A pipe or a device could freeze the screen.
fn CsvFile.check_kind(self) {
  if io.stat(@path) is some(found) and found.kind is not :file { fail io.error(@path, :not_file) }
}

fn encode(figures: Sheet) -> List<u8> {
  saved = Saved { departments: figures.departments, times_freed: figures.times_freed }
  concat([json.pretty(json.encode(saved)), "\n"])
}

fn decode(contents: [u8]) -> Sheet {
  {
    saved = json.decode_saved<Saved>(contents)
    Sheet.of(saved.departments, saved.times_freed)
  } catch e {
    reason: Text = match e {
      json.Error(problem) => "{problem}"
      sheet.Problem(problem) => problem.message()
    }

    fail Refusal { message: "The file isn't a valid table: {reason}" }
  }
}
