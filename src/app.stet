// The state of the interface, and what the user can do to it.
import ./export { Subject }
import ./grid { Grid }
import ./prompt { Prompt }
import ./results { Results }
import ./review { Review }
import ./shares { Shares }
import ./sheet { Change }
import ./statement
import ./storage { CsvFile, DiskError, Refusal, SheetFile }

pub type Dialog =
  | asking(Prompt)
  | removing(name: Text)
  | undoing(change: Text)
  | printing
  | replacing(Subject, file_name: Text)
  | listing_dead_ends
  | out_of_date(reason: Text)
  | unsaved(reason: Text)
  | disk_error(message: Text)

// The table is hidden while there are `results` or a `review`, so they can't outlast a change to
// it.
pub data App {
  file: SheetFile,
  statements_file: Path,
  table: Grid,
  results: Results? = none,
  review: Review? = none,
  dialog: Dialog? = none,
  notice: Text = "",
}

pub fn App.open(take path: Path, take statements_file: Path) -> App {
  var file = SheetFile(path)
  figures = file.load()
  App { file, statements_file, table: Grid.of(figures) }
}

pub fn App.ask(edit self, take question: Prompt) { @dialog = :asking(question) }

// If the table's file is missing, the user hears of it before typing a name.
pub fn App.ask_for_file(edit self, take question: Prompt) {
  _ = @file.load() catch refusal { question.problem = refusal.message }
  @ask(question)
}

pub fn App.edit_cell(edit self) { @ask(Prompt.for_cell(@table) else return) }

// As in a spreadsheet, typing begins a new answer in the cell. That goes for any character, or else
// "-5" would be saved as 5, and a word's later letters would act as shortcuts.
pub fn App.type_over(edit self, first: Char) { @ask(Prompt.for_cell(@table, first) else return) }

// Returns true if the table has the answer. The question stays open if that can be corrected.
pub fn App.submit(edit self, take question: Prompt) -> Bool {
  @dialog = none
  match question.answer(@table.figures) {
    :unchanged => return true
    :next(following) => @ask(following)
    :refused(message) => @ask_again(question, message)
    :change(change) => return @save(change) catch refusal {
      @ask_again(question, refusal.message)
      false
    }
    :read(name) => @read_in(name) catch refusal { @ask_again(question, refusal.message) }
    :write(subject, name) => @write_out(subject, name) catch refusal {
      // The list of dead ends takes the question's place.
      if @dialog is none {
        @ask_again(question, refusal.message)
      } else {
        @notice = refusal.message
      }
    }
  }

  false
}

pub fn App.ask_to_remove(edit self) { @dialog = :removing(@table.selected()?.name else return) }

pub fn App.remove(edit self, name: Str) {
  @dialog = none
  _ = @save(:remove(name)) catch refusal { @notice = refusal.message }
}

pub fn App.move_department(edit self, down: Int) {
  moved = @table.selected() else return
  neighbor = @table.figures.departments.get(@table.row + down) else return
  _ = @save(:swap(moved.name, neighbor.name)) catch refusal { @notice = refusal.message }
}

pub fn App.ask_to_undo(edit self) {
  change = @file.describe_last_change() catch refusal { return @notice.add(refusal.message) }
  @dialog = :undoing(change)
}

pub fn App.undo(edit self) {
  @dialog = none
  (restored, taken_back) = @file.take_back() catch e {
    return match e {
      Refusal(refusal) => @alert(refusal)
      DiskError(error) => @warn(error)
    }
  }

  @table.update(restored)
  @notice = "Undone: {taken_back}."
}

pub fn App.show_shares(edit self) {
  _ = @issue() catch refusal { return @notice.add(refusal.message) }
}

pub fn App.open_statement(edit self, workshop: Str) {
  @refresh_results() catch refusal { return @notice.add(refusal.message) }
  if edit @results is some(results) { results.open(workshop) }
}

pub fn App.print_statements(edit self) {
  @dialog = none
  @write_statements() catch refusal { @notice.add(refusal.message) }
}

fn App.write_statements(edit self) {
  pages = statement.print_all(@issue())
  storage.save_statements(@statements_file, @file.path, pages) catch e {
    return match e {
      Refusal(refusal) => @alert_or_fail(refusal)
      DiskError(error) => @warn(error)
    }
  }

  @notice = "The statements are in {@statements_file.display()}."
}

fn App.read_in(edit self, name: Str) {
  @table.update(@file.load())
  @review = Review.of(@table.figures, Frozen.of(CsvFile(name).read()))
  if @review is none {
    @notice = "Nothing would change: the table has all that {name} gives."
  }
}

pub fn App.accept_preview(edit self) {
  @dialog = none
  shown = @review else return
  saved = @file.accept(shown.preview?.value else return) catch e {
    return match e {
      Refusal(refusal) => @preview_again(shown, refusal)
      DiskError(error) => @warn(error)
    }
  }

  @table.update(saved)
  @review = none
  @notice = "The file's changes are saved."
}

fn App.preview_again(edit self, shown: Review, refusal: Refusal) {
  @table.update(refusal.latest else return @alert(refusal))
  @review = shown.afresh(@table.figures, refusal.message)
  if @review is none {
    @dialog = :out_of_date("{refusal.message} Now nothing would change.")
  }
}

pub fn App.replace_file(edit self, subject: Subject, name: Str) {
  @dialog = none
  @write_out(subject, name, may_replace: true) catch refusal { @notice = refusal.message }
}

fn App.write_out(edit self, subject: Subject, name: Str, may_replace: Bool = false) {
  figures = @file.load() catch refusal {
    @results = none
    fail refusal
  }

  target = CsvFile(name)
  if not may_replace and (target.is_taken(@file) catch refusal { return @alert_or_fail(refusal) }) {
    @dialog = :replacing(subject, name)
    return
  }

  text = match subject {
    :table => {
      @table.update(figures)
      export.table_text(@table.figures)
    }
    :shares => export.shares_text(@issue())
  }

  target.save(@file, text, may_replace) catch e {
    return match e {
      Refusal(refusal) => @alert_or_fail(refusal)
      DiskError(error) => @warn(error)
    }
  }

  @notice = "Wrote the {subject.name} to {name}."
}

// A large table takes seconds, so the shares are kept if the file still holds their figures.
fn App.refresh_results(edit self) {
  shown = @results.take()
  if @file.load() == @table.figures { @results = shown } else { _ = @issue() }
}

// Reads the file again first, since a colleague may have changed it.
fn App.issue(edit self) -> Shares {
  @results = none
  @table.update(@file.load())
  if @table.figures.departments.is_empty() {
    fail Refusal { message: "There's nothing to share yet." }
  }

  :issued(issued) = shares.allocate(@table.figures) else {
    @dialog = :listing_dead_ends
    fail Refusal { message: "No shares are issued while there's a dead end." }
  }

  @results = Results.of(issued)
  issued
}

fn App.ask_again(edit self, take question: Prompt, problem: Str) {
  question.problem = problem
  @ask(question)
}

// Returns true if the change was written.
fn App.save(edit self, change: Change) -> Bool {
  @table.update(@file.apply(@table.figures, change)) catch e {
    match e {
      Refusal(refusal) => @alert_or_fail(refusal)
      DiskError(error) => @warn(error)
    }

    if e is not DiskError { is_written: true, .. } { return false }
  }

  if change is :add(name, _) | :rename(_, name) { @table.select(name) }
  true
}

// A preview closes, since it says that nothing is saved yet.
fn App.warn(edit self, error: DiskError) {
  if error.latest is some(latest) { @table.update(latest) }
  @review = none
  @dialog = :disk_error(error.message())
}

// Drops what couldn't be saved, since the keys that follow may have been typed for other cells, and
// its names may now mean something else.
fn App.alert(edit self, refusal: Refusal) {
  if refusal.latest is some(latest) {
    @table.update(latest)
    @dialog = :out_of_date(refusal.message)
  } else {
    @dialog = :unsaved(refusal.message)
  }
}

// Passes the refusal on if the user can correct what they wrote.
fn App.alert_or_fail(edit self, refusal: Refusal) {
  if refusal.is_badly_written { fail refusal }
  @alert(refusal)
}
