// A question to the user, and the change that its answer makes.
import unicode
import ./amounts { Amount }
import ./grid { Grid }
import ./sheet { Change, Sheet }

type Question =
  | new_workshop
  | new_service
  | unit_of_new(name: Text)
  | new_name(name: Text)
  | unit(name: Text)
  | cost(name: Text)
  | quantity(user: Text, service: Text)

pub type Prompt {
  question: Question,
  pub readonly title: Text,
  pub readonly hint: Text = "",
  pub typed: Text = "",
  pub problem: Text = "",
}

pub type Answer = change(Change) | next(Prompt) | unchanged | refused(Text)

pub fn Prompt.for_workshop() -> Prompt {
  Prompt { question: :new_workshop, title: "The name of a workshop that sells goods" }
}

pub fn Prompt.for_service() -> Prompt {
  Prompt { question: :new_service, title: "The name of a department that serves others" }
}

// Returns none if the cursor isn't on something that can be edited. Words are there to be amended,
// while a number is typed afresh.
pub fn Prompt.for_cell(table: Grid) -> Prompt? {
  department = try table.selected()
  column = table.columns[table.column]
  (name, title, now) = (department.name, table.caption(), table.cell(table.row, column))
  match column {
    :department => Prompt { question: :new_name(name), title, typed: now }
    :unit if department.is_workshop() => none
    :unit => Prompt { question: :unit(name), title, typed: now }
    :cost => Prompt { question: :cost(name), title, hint: now }
    :use_of(row) => Prompt {
      question: :quantity(name, table.figures.departments[row].name),
      title,
      hint: now,
    }
  }
}

pub fn Prompt.answer(self, figures: Sheet) -> Answer {
  typed = unicode.trim(@typed)
  match @question {
    :new_workshop => :change(:add(typed, :workshop))
    :new_service => ask_for_unit(typed, figures)
    :unit_of_new(name) => :change(:add(name, :service(typed)))
    :new_name(name) => :change(:rename(name, typed))
    :unit(name) => :change(:set_unit(name, typed))
    :cost(name) => with_amount(typed, cost => :set_cost(name, cost))
    :quantity(user, service) => with_amount(typed, used => :set_use(user, service, used))
  }
}

// A name that won't do is refused now, while it can still be amended.
fn ask_for_unit(name: Str, figures: Sheet) -> Answer {
  _ = figures.changed(:add(name, :workshop)) catch problem { return :refused(problem.message()) }
  title = "The unit in which the use of {name} is counted"
  :next(Prompt { question: :unit_of_new(name), title, hint: "meals, hours, m²…" })
}

fn with_amount(typed: Str, change: fn(Amount) -> Change) -> Answer {
  if typed.is_empty() { return :unchanged }
  amount = amounts.parse(typed) else return :refused(
    "Type a number such as 1250 or 1250.75, with no sign and at most two decimals."
  )
  :change(change(amount))
}
