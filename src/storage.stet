// Keeps the sheet in a JSON file, which several people may have open.
import io
import json { Json }
import ./outcome { Outcome, Refusal, cant_save }
import ./preview { Preview }
import ./revision { Revision }
import ./sheet { Change, Department, Sheet }

// The screen is frozen while a save waits for another one.
pub const longest_wait = 3s

data Saved { departments: List<Department>, times_freed: Map<Text, Int> = Map() }
Saved is Json { is_saved = true }

pub data ReadError { message: Text }

// How a save of the table ended.
pub data Update {
  outcome: Outcome,
  // What the file holds now. It's none if the table on screen is to stay as it was.
  latest: Sheet? = none,
  // The change that the file got, or may have. It's none if the save was refused.
  revision: Revision? = none,
}

// Until it has been read or saved, a missing file is an empty table. From then on it's refused,
// since the table may live on elsewhere with figures that aren't on screen.
pub type SheetFile { pub readonly path: Path, has_existed: Bool = false }

pub fn SheetFile.new(take path: Path) -> SheetFile { SheetFile { path } }

pub fn SheetFile.load(edit self) -> Sheet { @sheet_in(@contents()) }

// Makes the change to what the file holds now, so that a colleague's changes are kept.
pub fn SheetFile.apply(edit self, shown: Sheet, change: Change) -> Update {
  @update(current => {
    if current.conflict(shown, change) is some(problem) {
      fail Refusal.out_of_date(problem.message())
    }

    current.with_typed(change) catch problem {
      // If it would have done for the table on screen, a colleague's change is in its way.
      _ = shown.with_typed(change) catch _ { fail Refusal.badly_written(problem.message()) }
      fail Refusal.out_of_date(problem.message())
    }
  })
}

// Saves all that was previewed as one change, if the file still holds the table that it was for.
pub fn SheetFile.accept(edit self, previewed: Preview) -> Update {
  @update(current => {
    if current != previewed.before {
      fail Refusal.out_of_date(
        "Nothing was saved, because a colleague has changed the table since the preview."
      )
    }

    previewed.after
  })
}

// Saves what `change` makes of the file's table. No colleague can save between the reading and the
// writing.
pub fn SheetFile.update(edit self, change: readonly fn(Sheet) -> Sheet fails Refusal) -> Update {
  var found: List<u8>? = none, attempt: Revision? = none, latest: Sheet? = none
  io.update(copy @path, wait: longest_wait, contents => {
    before = @sheet_in(contents)
    after = change(before) catch refusal {
      if refusal is :out_of_date(_) { latest = before }
      fail refusal
    }

    (found, attempt) = (copy contents, Revision { before, after })
    encode(after)
  }) catch e {
    return match e {
      Refusal(refusal) => Update { outcome: :refused(refusal), latest }
      ReadError(error) => failed(error.message)
      io.Error(error) => @look_back(error, found, attempt)
    }
  }

  @has_existed = true
  made = attempt else panic("the change was made")
  Update { outcome: :saved, latest: made.after, revision: made }
}

fn failed(take reason: Text) -> Update { Update { outcome: :refused(:failed(reason)) } }

// An error doesn't say whether it came before the file was replaced. It did if the file is as it
// was `found`. Colleagues may have saved since, as the last sync holds no lock. So unlike
// `output.look_back`, this can't go by which file it is, or expect its own text, and looks for the
// change among theirs.
fn SheetFile.look_back(
  edit self,
  error: io.Error,
  found: [u8]?,
  take attempt: Revision?,
) -> Update {
  // The file's folder has gone too.
  if error.reason is :missing and @has_existed { return failed(@missing()) }
  made = attempt else return failed(cant_save(error))
  file_name = "{@path.display()}"
  latest = {
    contents = @contents()
    if contents == found { return failed(cant_save(error)) }
    @sheet_in(contents)
  } catch _ {
    return Update { outcome: :in_doubt(file_name), revision: made }
  }

  is_written = made.is_in(latest)
  outcome: Outcome = if is_written { :saved_despite_error(file_name) } else { :in_doubt(file_name) }
  Update { outcome, latest, revision: made }
}

// Returns none if the file is missing.
fn SheetFile.contents(self) -> List<u8>? {
  io.read(@path) catch e {
    if e.reason is :missing { return none }
    fail ReadError { message: "Can't read {e.unquoted()}" }
  }
}

fn SheetFile.sheet_in(edit self, contents: [u8]?) -> Sheet {
  bytes = contents else {
    if @has_existed { fail ReadError { message: @missing() } }
    return Sheet.empty()
  }

  @has_existed = true
  decode(bytes)
}

fn SheetFile.missing(self) -> Text {
  "The file {@path.display()} is missing. Put it back to go on."
}

fn encode(figures: Sheet) -> List<u8> {
  saved = Saved { departments: figures.departments, times_freed: figures.times_freed }
  concat([json.pretty(json.encode(saved)), "\n"])
}

fn decode(contents: [u8]) -> Sheet {
  {
    saved = json.decode_saved<Saved>(contents)
    Sheet.of(saved.departments, saved.times_freed)
  } catch e {
    reason: Text = match e {
      json.Error(problem) => "{problem}"
      sheet.Problem(problem) => problem.message()
    }

    fail ReadError { message: "The file isn't a valid table: {reason}" }
  }
}
