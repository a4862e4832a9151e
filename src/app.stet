// The state of the interface, and what the user can do to it.
import ./csv_file { CsvFile }
import ./export { Subject }
import ./grid { Grid }
import ./last_change { LastChange }
import ./outcome { Alert, Message }
import ./output
import ./preview_view { PreviewView }
import ./prompt { Prompt }
import ./results { Results }
import ./shares { Shares }
import ./sheet { Change, Sheet }
import ./statement
import ./storage { SheetFile }

pub type Dialog = asking(Prompt) | confirming(Action) | listing_dead_ends | alerting(Alert, Text)

// What's only done once the user has pressed y. `change` is in words.
pub type Action =
  | remove(name: Text)
  | undo(change: Text)
  | print
  | replace(Subject, file_name: Text)

// The results and the preview hide the table, so they can't outlast a change to it.
pub type Screen = table | results(Results) | preview(PreviewView)

pub data App {
  file: SheetFile,
  statements_file: Path,
  table: Grid,
  last_change: LastChange = LastChange(),
  screen: Screen = :table,
  dialog: Dialog? = none,
  notice: Text = "",
}

pub fn App.open(take path: Path, take statements_file: Path) -> App {
  var file = SheetFile(path)
  figures = file.load()
  App { file, statements_file, table: Grid.of(figures) }
}

pub fn App.ask(edit self, take question: Prompt) { @dialog = :asking(question) }

// If the table's file is missing, the user hears of it before typing a name.
pub fn App.ask_for_file(edit self, take question: Prompt) {
  @ask(question)
  _ = @file.load() catch error { @tell(:objection(error.message)) }
}

pub fn App.edit_cell(edit self) { @ask(Prompt.for_cell(@table) else return) }

// As in a spreadsheet, typing begins a new answer in the cell. That goes for any character, or else
// "-5" would be saved as 5, and a word's later letters would act as shortcuts.
pub fn App.type_over(edit self, first: Char) { @ask(Prompt.for_cell(@table, first) else return) }

// Returns true if the table has the answer. The question stays open if that can be corrected.
pub fn App.submit(edit self, take question: Prompt) -> Bool {
  answer = question.answer(@table.figures)
  @ask(question)
  match answer {
    :unchanged => {
      @dialog = none
      return true
    }
    :change(change) => return @save(change)
    :next(following) => @ask(following)
    :refused(reason) => @tell(:objection(reason))
    :read(name) => @read_csv(name)
    :write(subject, name) => @write_csv(subject, name)
  }

  false
}

pub fn App.confirm(edit self, take action: Action) { @dialog = :confirming(action) }

pub fn App.ask_to_remove(edit self) { @confirm(:remove(@table.selected()?.name else return)) }

pub fn App.ask_to_undo(edit self) {
  change = @last_change.describe() else return @tell(:notice("Nothing to undo."))
  @confirm(:undo(change))
}

pub fn App.go_ahead(edit self, action: Action) {
  match action {
    :remove(name) => _ = @save(:remove(name))
    :undo(change) => @undo(change)
    :print => @print_statements()
    :replace(subject, name) => @write_csv(subject, name, may_replace: true)
  }
}

pub fn App.move_department(edit self, down: Int) {
  moved = @table.selected() else return
  neighbor = @table.figures.departments.get(@table.row + down) else return
  _ = @save(:swap(moved.name, neighbor.name))
}

// Returns true if the change was written.
fn App.save(edit self, change: Change) -> Bool {
  update = @file.apply(@table.figures, change)
  @last_change.record(:typed(change), take update.revision)
  @catch_up(take update.latest)
  @tell(update.outcome.message(success: ""))
  is_written = update.outcome.is_written()
  if is_written and change is :add(name, _) | :rename(_, name) { @table.select(name) }
  is_written
}

fn App.undo(edit self, change: Str) {
  update = @last_change.take_back(edit @file)
  @catch_up(take update.latest)
  @tell(update.outcome.message(success: "Undone: {change}."))
}

pub fn App.show_shares(edit self) { _ = @issue() }

pub fn App.open_statement(edit self, workshop: Str) {
  // A large table takes seconds, so the shares are kept if the file still holds their figures.
  figures = @load() else return
  if figures != @table.figures { _ = @issue() }
  if edit @screen is :results(results) { results.open(workshop) }
}

fn App.print_statements(edit self) {
  pages = statement.print_all(@issue() else return)
  outcome = output.save_statements(@statements_file, @file, pages)
  @tell(outcome.message(success: "The statements are in {@statements_file.display()}."))
}

fn App.read_csv(edit self, name: Str) {
  @table.update(@load() else return)
  contents = CsvFile(name).read() catch error { return @tell(:objection(error.message)) }
  shown = PreviewView.of(@table.figures, Frozen.of(contents))
    else return @tell(:notice("Nothing would change: the table has all that {name} gives."))

  (@screen, @dialog) = (:preview(shown), none)
}

pub fn App.accept_preview(edit self) {
  :preview(shown) = copy @screen else return
  update = @file.accept(shown.preview?.value else return)
  @last_change.record(:spreadsheet, take update.revision)
  @catch_up(take update.latest)
  match update.outcome {
    :refused(:out_of_date(reason)) => return @preview_again(shown, reason)
    :refused(_) => {}         // The preview stays behind the message, to be tried again.
    else => @screen = :table  // It says that nothing is saved yet.
  }

  @tell(update.outcome.message(success: "The file's changes are saved."))
}

fn App.preview_again(edit self, shown: PreviewView, reason: Str) {
  @drop_preview()
  fresh = shown.afresh(@table.figures, reason)
    else return @tell(:alert(:out_of_date, "{reason} Now nothing would change."))

  @screen = :preview(fresh)
}

// The message that it couldn't be saved goes with it.
pub fn App.drop_preview(edit self) { (@screen, @dialog) = (:table, none) }

fn App.write_csv(edit self, subject: Subject, name: Str, may_replace: Bool = false) {
  figures = @load() else return
  target = CsvFile(name)
  if not may_replace {
    is_taken = target.is_taken(@file) catch refusal { return @tell(refusal.message()) }
    if is_taken { return @confirm(:replace(subject, name)) }
  }

  text = match subject {
    :table => {
      @table.update(figures)
      export.table_text(@table.figures)
    }
    :shares => export.shares_text(@issue() else return)
  }

  outcome = target.save(@file, text, may_replace)
  @tell(outcome.message(success: "Wrote the {subject.name} to {name}."))
}

// Shows the shares, or else tells the user why there are none. It reads the file again first, since
// a colleague may have changed it.
fn App.issue(edit self) -> Shares? {
  @screen = :table
  @table.update(try @load())
  if @table.figures.departments.is_empty() {
    @tell(:objection("There's nothing to share yet."))
    return none
  }

  :issued(issued) = shares.allocate(@table.figures) else {
    @tell(:notice("No shares are issued while there's a dead end."))
    @dialog = :listing_dead_ends
    return none
  }

  @screen = :results(Results.of(issued))
  issued
}

// Returns what the file holds now. If it can't be read, the user is told why, and any shares close.
fn App.load(edit self) -> Sheet? {
  @file.load() catch error {
    @screen = :table
    @tell(:objection(error.message))
    none
  }
}

fn App.catch_up(edit self, take latest: Sheet?) { @table.update(latest else return) }

fn App.tell(edit self, take message: Message) {
  match message {
    :objection(reason) if edit @dialog is some(:asking(question)) => question.problem = reason
    :objection(text) | :notice(text) => (@dialog, @notice) = (none, text)
    :alert(alert, text) => @dialog = :alerting(alert, text)
  }
}
