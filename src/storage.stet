// Keeps the sheet in a JSON file, which several people may have open, and handles the files that
// are exchanged with it.
import io
import json { Json }
import system
import ./outcome { Outcome, Refusal, cant_save }
import ./preview { Preview }
import ./sheet { Change, Department, Sheet }
import ./spreadsheet { Spreadsheet }
import ./undo { Cause, Undo }

// The screen is frozen while a save waits for another one.
const longest_wait = 3s

data Saved { departments: List<Department>, times_freed: Map<Text, Int> = Map() }
Saved is Json { is_saved = true }

pub data ReadError { message: Text }

// How a save of the table ended.
pub data Update {
  outcome: Outcome,
  // What the file holds now. It's none if the table on screen is to stay as it was.
  latest: Sheet? = none,
  // The change that the file got, or may have. It's none if the save was refused.
  revision: Revision? = none,
}

// The table as the file held it just before a save, and as that save had it.
pub data Revision { before: Sheet, after: Sheet }

// Until it has been read or saved, a missing file is an empty table. From then on it's refused,
// since the table may live on elsewhere with figures that aren't on screen.
pub type SheetFile {
  pub readonly path: Path,
  has_existed: Bool = false,
  // The last one that was saved through this value. It's frozen, since that's copied at each key.
  last_change: Frozen<Undo>? = none,
}

pub fn SheetFile.new(take path: Path) -> SheetFile { SheetFile { path } }

pub fn SheetFile.load(edit self) -> Sheet { @sheet_in(@contents()) }

// Makes the change to what the file holds now, so that a colleague's changes are kept.
pub fn SheetFile.apply(edit self, shown: Sheet, change: Change) -> Update {
  @record(:typed(change), current => {
    if current.conflict(shown, change) is some(problem) {
      fail Refusal.out_of_date(problem.message())
    }

    current.changed(change) catch problem {
      // If it would have done for the table on screen, a colleague's change is in its way.
      _ = shown.changed(change) catch _ { fail Refusal.badly_written(problem.message()) }
      fail Refusal.out_of_date(problem.message())
    }
  })
}

// Saves all that was previewed as one change, if the file still holds the table that it was for.
pub fn SheetFile.accept(edit self, previewed: Preview) -> Update {
  @record(:spreadsheet, current => {
    if current != previewed.before {
      fail Refusal.out_of_date(
        "Nothing was saved, because a colleague has changed the table since the preview."
      )
    }

    previewed.after
  })
}

// What `take_back` would take back, in words.
pub fn SheetFile.describe_last_change(self) -> Text? { @last_change?.value.describe() }

// Saves the table without the last change. If that's refused, it can be tried again.
pub fn SheetFile.take_back(edit self) -> Update {
  last = @last_change else panic("there's a change to take back")
  update = @update(current => last.value.applied_to(current) catch obstacle {
    fail Refusal.out_of_date("Can't undo {last.value.describe()}. {obstacle.message()}")
  })

  // If there's no telling, another try is safe, since it's refused once the change has gone.
  if update.outcome.is_written() { @last_change = none }
  update
}

// Saves a change, and keeps what's needed to take it back.
fn SheetFile.record(
  edit self,
  take cause: Cause,
  change: readonly fn(Sheet) -> Sheet fails Refusal,
) -> Update {
  update = @update(change)
  if update.revision is some(made) and Undo.of(cause, made.before, made.after) is some(step) {
    @last_change = Frozen.of(step)
  }

  update
}

// No colleague can save between the reading and the writing.
fn SheetFile.update(edit self, change: readonly fn(Sheet) -> Sheet fails Refusal) -> Update {
  var found: List<u8>? = none, attempt: Revision? = none, latest: Sheet? = none
  io.update(copy @path, wait: longest_wait, contents => {
    before = @sheet_in(contents)
    after = change(before) catch refusal {
      if refusal is :out_of_date(_) { latest = before }
      fail refusal
    }

    (found, attempt) = (copy contents, Revision { before, after })
    encode(after)
  }) catch e {
    return match e {
      Refusal(refusal) => Update { outcome: :refused(refusal), latest }
      ReadError(error) => failed(error.message)
      io.Error(error) => @look_back(error, found, attempt)
    }
  }

  @has_existed = true
  made = attempt else panic("the change was made")
  Update { outcome: :saved, latest: made.after, revision: made }
}

fn failed(take reason: Text) -> Update { Update { outcome: :refused(:failed(reason)) } }

// An error doesn't say whether it came before the file was replaced. It did if the file is as it
// was `found`. Colleagues may have saved since, as the last sync holds no lock.
fn SheetFile.look_back(
  edit self,
  error: io.Error,
  found: [u8]?,
  take attempt: Revision?,
) -> Update {
  // Its folder has gone too.
  if error.reason is :missing and @has_existed { return failed(@missing()) }
  made = attempt else return failed(cant_save(error))
  file_name = "{@path.display()}"
  latest = {
    contents = @contents()
    if contents == found { return failed(cant_save(error)) }
    @sheet_in(contents)
  } catch _ {
    return Update { outcome: :in_doubt(file_name), revision: made }
  }

  is_written = latest.has_change(made.before, made.after)
  outcome: Outcome = if is_written { :saved_despite_error(file_name) } else { :in_doubt(file_name) }
  Update { outcome, latest, revision: made }
}

// Returns none if the file is missing.
fn SheetFile.contents(self) -> List<u8>? {
  io.read(@path) catch e {
    if e.reason is :missing { return none }
    fail ReadError { message: "Can't read {e.unquoted()}" }
  }
}

fn SheetFile.sheet_in(edit self, contents: [u8]?) -> Sheet {
  bytes = contents else {
    if @has_existed { fail ReadError { message: @missing() } }
    return Sheet.empty()
  }

  @has_existed = true
  decode(bytes)
}

fn SheetFile.missing(self) -> Text {
  "The file {@path.display()} is missing. Put it back to go on."
}

pub fn save_statements(path: Path, sheet_path: Path, pages: Str) -> Outcome {
  is_table = io.is_same_file(path, sheet_path) catch error { return :refused(refusal_for(error)) }
  if is_table {
    return :refused(:badly_written("The statements can't be saved over the table."))
  }

  write_out(path, pages, may_replace: true)
}

fn write_out(path: Path, text: Str, may_replace: Bool) -> Outcome {
  earlier = io.stat(path) catch error { return :refused(refusal_for(error)) }
  {
    if may_replace { io.save(path, text) } else { io.save_new(path, text, wait: longest_wait) }
  } catch error {
    refusal = refusal_for(error)
    if refusal is :badly_written(_) { return :refused(refusal) }
    file_name = "{path.display()}"
    is_written = was_replaced(path, earlier, text) catch _ { return :in_doubt(file_name) }
    return if is_written { :saved_despite_error(file_name) } else { :refused(refusal) }
  }

  :saved
}

// The earlier file may have had the same text, so that alone wouldn't tell.
fn was_replaced(path: Path, earlier: io.Stat?, text: Str) -> Bool {
  now = io.stat(path) else return false
  not (earlier is some(was) and was.is_same_file(now)) and io.read(path) == text.bytes
}

fn refusal_for(error: io.Error) -> Refusal {
  match error.reason {
    :missing | :exists | :denied | :read_only | :invalid | :not_folder | :is_folder | :not_file =>
      :badly_written(cant_save(error))
    else => :failed(cant_save(error))
  }
}

// A CSV file that the user has named.
pub type CsvFile { path: Path }

// The name comes from the keyboard, so like one on the command line, it may lead anywhere.
pub fn CsvFile.new(name: Str) -> CsvFile { CsvFile { path: system.any_path(name) } }

pub fn CsvFile.read(self) -> Spreadsheet {
  {
    @check_kind()
    spreadsheet.read(io.read(@path))
  } catch e {
    message: Text = match e {
      io.Error(problem) if problem.reason is :missing =>
        "The CSV file {@path.display()} is missing."
      io.Error(problem) => "Can't read {problem.unquoted()}"
      spreadsheet.Unreadable(problem) => problem.message()
    }

    fail ReadError { message }
  }
}

// Whether saving would replace a file. It's refused if that's one that can't be replaced.
pub fn CsvFile.is_taken(self, table: SheetFile) -> Bool {
  @check_apart_from(table)
  io.exists(@path) catch error { fail refusal_for(error) }
}

pub fn CsvFile.save(self, table: SheetFile, text: Str, may_replace: Bool) -> Outcome {
  @check_apart_from(table) catch refusal { return :refused(refusal) }
  write_out(@path, text, may_replace)
}

fn CsvFile.check_apart_from(self, table: SheetFile) {
  {
    @check_kind()

    // `is_within` also knows the table's place before its first change has made the file.
    if io.is_same_file(@path, table.path) or io.is_within(@path, table.path) {
      fail Refusal.badly_written("That's the table's own file. Choose another name.")
    }

    // But it doesn't follow a broken link, so it can't tell whether one of these leads to the
    // other.
    for path in [@path, table.path] {
      if io.exists(path) and io.stat(path) is none {
        fail Refusal.badly_written("{path.display()} is a link to a file that doesn't exist.")
      }
    }
  } catch io.Error(error) {
    fail refusal_for(error)
  }
}

// A pipe or a device could freeze the screen.
fn CsvFile.check_kind(self) {
  if io.stat(@path) is some(found) and found.kind is not :file { fail io.error(@path, :not_file) }
}

fn encode(figures: Sheet) -> List<u8> {
  saved = Saved { departments: figures.departments, times_freed: figures.times_freed }
  concat([json.pretty(json.encode(saved)), "\n"])
}

fn decode(contents: [u8]) -> Sheet {
  {
    saved = json.decode_saved<Saved>(contents)
    Sheet.of(saved.departments, saved.times_freed)
  } catch e {
    reason: Text = match e {
      json.Error(problem) => "{problem}"
      sheet.Problem(problem) => problem.message()
    }

    fail ReadError { message: "The file isn't a valid table: {reason}" }
  }
}
