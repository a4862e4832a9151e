// Reads or writes a CSV file that the user has named. No other code turns typed text into a path.
import io
import system
import ./outcome { Outcome, Refusal }
import ./output { refusal_for }
import ./spreadsheet { Spreadsheet }
import ./storage { ReadError, SheetFile }

pub type CsvFile { path: Path }

// The name comes from the keyboard, so like one on the command line, it may lead anywhere.
pub fn CsvFile.new(name: Str) -> CsvFile { CsvFile { path: system.any_path(name) } }

pub fn CsvFile.read(self) -> Spreadsheet {
  {
    @check_kind()
    spreadsheet.read(io.read(@path))
  } catch e {
    message: Text = match e {
      io.Error(problem) if problem.reason is :missing =>
        "The CSV file {@path.display()} is missing."
      io.Error(problem) => "Can't read {problem.unquoted()}"
      spreadsheet.Unreadable(problem) => problem.message()
    }

    fail ReadError { message }
  }
}

// Whether saving would replace a file. It's refused if that's one that can't be replaced.
pub fn CsvFile.is_taken(self, table: SheetFile) -> Bool {
  @check_apart_from(table)
  io.exists(@path) catch error { fail refusal_for(error) }
}

pub fn CsvFile.save(self, table: SheetFile, text: Str, may_replace: Bool) -> Outcome {
  @check_apart_from(table) catch refusal { return :refused(refusal) }
  output.save(@path, text, may_replace)
}

// This asks more than `output.save_statements` does, since an empty table can be written out before
// its first change has made the table's file.
fn CsvFile.check_apart_from(self, table: SheetFile) {
  {
    @check_kind()

    // `is_within` knows the place of a file that isn't there yet.
    if io.is_same_file(@path, table.path) or io.is_within(@path, table.path) {
      fail Refusal.badly_written("That's the table's own file. Choose another name.")
    }

    // But it doesn't follow a broken link, so it can't tell whether one leads to the other.
    for path in [@path, table.path] {
      if io.exists(path) and io.stat(path) is none {
        fail Refusal.badly_written("{path.display()} is a link to a file that doesn't exist.")
      }
    }
  } catch io.Error(error) {
    fail refusal_for(error)
  }
}

// A pipe or a device could freeze the screen.
fn CsvFile.check_kind(self) {
  if io.stat(@path) is some(found) and found.kind is not :file { fail io.error(@path, :not_file) }
}
