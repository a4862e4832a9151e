// A question to the user, and what its answer asks for.
import unicode
import extra/tui { Editor }
import ./amounts { Amount }
import ./export { Subject }
import ./grid { Grid }
import ./sheet { Change, Sheet }

type Question =
  | new_workshop
  | new_service
  | unit_of_new(name: Text)
  | new_name(name: Text)
  | unit(name: Text)
  | cost(name: Text)
  | quantity(user: Text, service: Text)
  | file_to_read
  | file_to_write(Subject)

pub type Prompt {
  question: Question,
  pub readonly title: Text,
  pub readonly hint: Text = "",
  pub readonly typed: Editor = Editor.new([]),
  // Whether it was opened by typing on its cell, and not by Enter.
  pub readonly is_typed_over: Bool = false,
  pub problem: Text = "",
}

pub type Answer =
  | change(Change)
  | read(file_name: Text)
  | write(Subject, file_name: Text)
  | next(Prompt)
  | unchanged
  | refused(Text)

pub fn Prompt.for_workshop() -> Prompt {
  Prompt { question: :new_workshop, title: "The name of a workshop that sells goods" }
}

pub fn Prompt.for_service() -> Prompt {
  Prompt { question: :new_service, title: "The name of a department that serves others" }
}

pub fn Prompt.for_reading() -> Prompt {
  Prompt { question: :file_to_read, title: "The name of a CSV file to read figures from" }
}

pub fn Prompt.for_writing(subject: Subject) -> Prompt {
  title = "The name of a CSV file to write the {subject.name} to"
  Prompt { question: :file_to_write(subject), title }
}

// `first` begins a new answer. Without it, words are there to be amended, while a number is typed
// afresh. Returns none if there's nothing to ask.
pub fn Prompt.for_cell(table: Grid, first: Char? = none) -> Prompt? {
  department = try table.selected()
  (name, column) = (department.name, table.columns[table.column])
  question: Question = match column {
    :department => :new_name(name)
    // A word that's typed there will be refused, but its letters mustn't act as shortcuts.
    :unit if department.is_workshop() and first is none => return none
    :unit => :unit(name)
    :cost => :cost(name)
    :use_of(row) => :quantity(name, table.figures.departments[row].name)
  }

  now = table.cell(table.row, column)
  (amended, hint): (Text, Text) = if column.holds_words() { (now, "") } else { ("", now) }
  typed = Editor.with_text(if first is some(char) { "{char}" } else { amended }, [])
  Prompt { question, title: table.caption(), hint, typed, is_typed_over: first is not none }
}

pub fn Prompt.is_for_cell(self) -> Bool {
  @question is :new_name(_) | :unit(_) | :cost(_) | :quantity(_, _)
}

// Edits the answer, and returns false if the event isn't for it.
pub fn Prompt.handle_event(edit self, event: tui.Event) -> Bool {
  match event {
    :paste(text) => @paste(text)
    :key(:enter, _) | :key(:char('j'), :ctrl) => return false  // The editor would begin a new line.
    else => return @typed.handle_event(event)
  }

  true
}

fn Prompt.paste(edit self, text: Str) {
  cell = unicode.trim_where(text, separates_cells)
  if cell.chars.any(separates_cells) {
    @problem = "Paste one cell at a time."
  } else {
    @problem.clear()
    _ = @typed.handle_event(:paste(cell))
  }
}

// A tab, or any of Unicode's line breaks.
fn separates_cells(char: Char) -> Bool {
  char is '\t' | '\n' | '\r' | '\x0b' | '\x0c' | '\u{85}' | '\u{2028}' | '\u{2029}'
}

pub fn Prompt.answer(self, figures: Sheet) -> Answer {
  text = @typed.text()
  typed = unicode.trim(text)
  match @question {
    :new_workshop => :change(:add(typed, :workshop))
    :new_service => ask_for_unit(typed, figures)
    :unit_of_new(name) => :change(:add(name, :service(typed)))
    :new_name(name) => :change(:rename(name, typed))
    :unit(name) => :change(:set_unit(name, typed))
    :cost(name) => with_amount(typed, cost => :set_cost(name, cost))
    :quantity(user, service) => with_amount(typed, used => :set_use(user, service, used))
    :file_to_read | :file_to_write(_) if typed.is_empty() => :unchanged
    :file_to_read => :read(typed)
    :file_to_write(subject) => :write(subject, typed)
  }
}

// A name that won't do is refused now, while it can still be amended.
fn ask_for_unit(name: Str, figures: Sheet) -> Answer {
  _ = figures.changed(:add(name, :workshop)) catch problem { return :refused(problem.message()) }
  title = "The unit in which the use of {name} is counted"
  :next(Prompt { question: :unit_of_new(name), title, hint: "meals, hours, m²…" })
}

fn with_amount(typed: Str, change: fn(Amount) -> Change) -> Answer {
  if typed.is_empty() { return :unchanged }
  amount = amounts.parse(typed) else return :refused(
    "Type a number such as 1250 or 1250.75, with no sign and at most two decimals."
  )
  :change(change(amount))
}
