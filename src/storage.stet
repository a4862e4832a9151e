// Keeps the sheet in a JSON file, which several people may have open.
import io
import json { Json }
import ./sheet { Change, Department, Sheet }

// The screen is frozen while a save waits for another one.
const longest_wait = 3s

data Saved { departments: List<Department>, times_freed: Map<Text, Int> = Map() }
Saved is Json { is_saved = true }

// `latest` is what the file holds, if the change was refused because the screen was out of date.
pub data Refusal { message: Text, latest: Sheet? = none }

// Until it has been read or saved, a missing file is an empty table. From then on it's refused,
// since the table may live on elsewhere with figures that aren't on screen.
pub type SheetFile { pub readonly path: Path, has_existed: Bool = false }

pub fn SheetFile.new(take path: Path) -> SheetFile { SheetFile { path } }

pub fn SheetFile.load(edit self) -> Sheet {
  contents = io.read(@path) catch e {
    if e.reason is :missing { return @sheet_in(none) }
    fail Refusal { message: "Can't read {e.unquoted()}" }
  }

  @sheet_in(contents)
}

// Makes the change to what the file holds now, so that a colleague's changes are kept, and returns
// the result once it's saved.
pub fn SheetFile.apply(edit self, shown: Sheet, change: Change) -> Sheet {
  var changed = Sheet.empty()
  io.update(copy @path, wait: longest_wait, contents => {
    current = @sheet_in(contents)
    if current.conflict(shown, change) is some(problem) {
      fail Refusal { message: problem.message(), latest: current }
    }

    changed = current.changed(change) catch problem { fail Refusal { message: problem.message() } }
    encode(changed)
  }) catch io.Error(e) {
    if e.reason is :missing and @has_existed { fail @missing() }  // Its folder has gone too.
    fail Refusal { message: "Can't save {e.unquoted()}" }
  }

  @has_existed = true
  changed
}

fn SheetFile.sheet_in(edit self, contents: [u8]?) -> Sheet {
  bytes = contents else {
    if @has_existed { fail @missing() }
    return Sheet.empty()
  }

  @has_existed = true
  decode(bytes)
}

fn SheetFile.missing(self) -> Refusal {
  Refusal { message: "The file {@path.display()} is missing. Put it back to go on." }
}

pub fn save_statements(path: Path, sheet_path: Path, pages: Str) {
  {
    if io.is_same_file(path, sheet_path) {
      fail Refusal { message: "The statements can't be saved over the table." }
    }

    io.save(path, pages)
  } catch io.Error(e) {
    fail Refusal { message: "Can't save {e.unquoted()}" }
  }
}

fn encode(figures: Sheet) -> List<u8> {
  saved = Saved { departments: figures.departments, times_freed: figures.times_freed }
  concat([json.pretty(json.encode(saved)), "\n"])
}

fn decode(contents: [u8]) -> Sheet {
  {
    saved = json.decode_saved<Saved>(contents)
    Sheet.of(saved.departments, saved.times_freed)
  } catch e {
    reason: Text = match e {
      json.Error(problem) => "{problem}"
      sheet.Problem(problem) => problem.message()
    }

    fail Refusal { message: "The file isn't a valid table: {reason}" }
  }
}
