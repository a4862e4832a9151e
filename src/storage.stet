// Keeps the sheet in a JSON file, which several people may have open.
import io
import json { Json }
import ./sheet { Change, Department, Sheet }

// The screen is frozen while a save waits for another one.
const longest_wait = 3s

data Saved { departments: List<Department>, times_freed: Map<Text, Int> = Map() }
Saved is Json { is_saved = true }

// `latest` is what the file holds, if the change was refused because the screen was out of date.
pub data Refusal { message: Text, latest: Sheet? = none }

// Returns none if there's no such file.
pub fn load(path: Path) -> Sheet? {
  contents = io.read(path) catch e {
    if e.reason is :missing { return none }
    fail Refusal { message: "Can't read {e.unquoted()}" }
  }

  decode(contents)
}

// Makes the change to what the file holds now, so that a colleague's changes are kept, and returns
// the result once it's saved. If there's no file, it starts from `shown`.
pub fn apply(path: Path, shown: Sheet, change: Change) -> Sheet {
  var changed = Sheet.empty()
  io.update(path, wait: longest_wait, contents => {
    current = if contents is some(bytes) { decode(bytes) } else { shown }
    if current.conflict(shown, change) is some(problem) {
      fail Refusal { message: problem.message(), latest: current }
    }

    changed = current.changed(change) catch problem { fail Refusal { message: problem.message() } }
    encode(changed)
  }) catch io.Error(e) {
    fail Refusal { message: "Can't save {e.unquoted()}" }
  }

  changed
}

pub fn save_statements(path: Path, sheet_path: Path, pages: Str) {
  {
    if io.is_same_file(path, sheet_path) {
      fail Refusal { message: "The statements can't be saved over the table." }
    }

    io.save(path, pages)
  } catch io.Error(e) {
    fail Refusal { message: "Can't save {e.unquoted()}" }
  }
}

fn encode(figures: Sheet) -> List<u8> {
  saved = Saved { departments: figures.departments, times_freed: figures.times_freed }
  concat([json.pretty(json.encode(saved)), "\n"])
}

fn decode(contents: [u8]) -> Sheet {
  {
    saved = json.decode_saved<Saved>(contents)
    Sheet.of(saved.departments, saved.times_freed)
  } catch e {
    reason: Text = match e {
      json.Error(problem) => "{problem}"
      sheet.Problem(problem) => problem.message()
    }

    fail Refusal { message: "The file isn't a valid table: {reason}" }
  }
}
