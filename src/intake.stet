// Works out the table that a spreadsheet would make, or else all that's wrong with it.
import unicode { name_key }
import ./amounts
import ./sheet { Department, Kind, Sheet, is_label, is_workshop_mark, workshop_mark }
import ./spreadsheet { Row, Spreadsheet, cost_heading, is_heading, unit_heading }

pub type Fault =
  | bad_name
  | bad_unit
  | bad_figure(Text)
  | row_again(name: Text, first_row: Size)
  | unknown_row(name: Text)
  | other_kind(name: Text, in_table: Text, given: Text)
  | cell_count(found: Size, headings: Size)
  | no_heading(column: Size)
  | column_again
  | unknown_column
  | workshop_column

// `heading` is as the file spells it, or empty if the problem isn't in one column.
pub data Problem { row: Size, heading: Text, fault: Fault }

// In order of row.
pub data Problems { all: List<Problem> }

// What the cells below a heading are. The figures of a column that's refused are only checked.
type Column = words | cost | use_of(service: Text) | refused

type Intake {
  headings: Row,
  // The table's rows, and then the new ones.
  departments: List<Department>,
  // By each name's key, its position in `departments`, and the row that first gave it.
  positions: Map<Text, Size>,
  first_rows: Map<Text, Size> = Map(),
  problems: List<Problem> = [],
}

pub fn merge(figures: Sheet, file: Spreadsheet) -> Sheet {
  claim if succeeds { sheet.keeps_rows(figures.departments, result.departments) }

  var intake = Intake {
    headings: file.headings,
    departments: figures.departments,
    positions: Map(),
  }

  for at, department in figures.departments { intake.positions[name_key(department.name)] = at }

  // The rows come first, since a column may be that of a new department.
  for row in file.rows { intake.admit(row, figures.departments.size) }
  columns = intake.columns()
  for row in file.rows { intake.enter_figures(row, columns) }

  if not intake.problems.is_empty() {
    fail Problems { all: intake.problems.sorted_by(problem => problem.row) }
  }

  Sheet.of(intake.departments, figures.times_freed) catch _ { panic("every rule was checked") }
}

// Checks a row's name and its `Serves in`, and adds it if it isn't among the first `known`.
fn Intake.admit(edit self, row: Row, known: Size) {
  name = row.cells[0]
  key = name_key(name)
  is_first = is_label(name) and not @first_rows.has(key)
  if is_first {
    @first_rows[key] = row.number
  } else if is_label(name) and @first_rows.get(key) is some(first) {
    @note(row, 0, :row_again(name, first))
  } else {
    @note(row, 0, :bad_name)
  }

  serves_in: Str = if @has_units() { row.cells.get(1) else "" } else { "" }
  if @positions.get(key) is some(at) and at < known {
    if not serves_in.is_empty() and not is_kind(serves_in, @departments[at].kind) {
      @note(row, 1, :other_kind(@departments[at].name, @departments[at].serves_in(), serves_in))
    }
  } else if serves_in.is_empty() {
    if is_first { @note(row, 0, :unknown_row(name)) }
  } else {
    if not is_label(serves_in) { @note(row, 1, :bad_unit) }
    if is_first {
      kind: Kind = if is_workshop_mark(serves_in) { :workshop } else { :service(serves_in) }
      @positions[key] = @departments.size
      @departments.push(Department { name, kind })
    }
  }
}

// Whether a known row's `Serves in` agrees with the table. It's read by the row's own kind, so that
// a table reads back unchanged even if it's an older one, with the workshop's mark as a unit.
fn is_kind(serves_in: Str, kind: Kind) -> Bool {
  match kind {
    :workshop => is_workshop_mark(serves_in)
    :service(unit) => serves_in == unicode.trim(unit)
  }
}

fn Intake.has_units(self) -> Bool {
  @headings.cells.get(1) is some(heading) and is_heading(heading, unit_heading)
}

fn Intake.columns(edit self) -> List<Column> {
  headings = copy @headings
  var columns: List<Column> = if @has_units() { [:words, :words] } else { [:words] }
  if headings.cells.get(columns.size) is some(heading) and is_heading(heading, cost_heading) {
    columns.push(:cost)
  }

  first_use = columns.size
  keys = headings.cells.map(heading => name_key(heading))
  for at in first_use..keys.size {
    column = @use_column(keys, first_use, at) catch fault {
      @note(headings, at, fault)
      :refused
    }

    columns.push(column)
  }

  columns
}

// A department may be called Own cost, so the first headings only clash with an unknown one.
fn Intake.use_column(self, keys: [Text], first_use: Size, at: Size) -> Column {
  key = keys[at]
  if key.is_empty() { fail Fault.no_heading(at + 1) }
  if keys[first_use..at].has(key) { fail Fault.column_again }
  position = @positions.get(key) else {
    fail if keys[..first_use].has(key) { Fault.column_again } else { Fault.unknown_column }
  }

  if @departments[position].is_workshop() { fail Fault.workshop_column }
  :use_of(@departments[position].name)
}

fn Intake.enter_figures(edit self, row: Row, columns: [Column]) {
  // The cells may be in the wrong columns, so they aren't checked.
  if row.cells.size != columns.size {
    fault = Fault.cell_count(row.cells.size, columns.size)
    return @problems.push(Problem { row: row.number, heading: "", fault })
  }

  position = copy @positions.get(name_key(row.cells[0]))
  for at, cell in row.cells {
    if columns[at] is :words { continue }
    figure = amounts.parse(if cell.is_empty() { "0" } else { cell }) else {
      @note(row, at, :bad_figure(cell))
      continue
    }

    edit department = @departments[position else continue]
    match columns[at] {
      :cost => department.cost = figure
      :use_of(service) => department.set_use(service, figure)
      :words | :refused => {}
    }
  }
}

fn Intake.note(edit self, row: Row, column: Size, take fault: Fault) {
  @problems.push(Problem { row: row.number, heading: @headings.cells[column], fault })
}

pub fn Problem.message(self) -> Text {
  column: Text = if @heading.is_empty() { "" } else { ", {@heading}" }
  made_visible("Row {@row}{column}: {@fault.message()}")
}

fn Fault.message(self) -> Text {
  match self {
    :bad_name => sheet.Problem.bad_name.message()
    :bad_unit => sheet.Problem.bad_unit.message()
    :bad_figure(cell) =>
      "\"{cell}\" isn't a figure such as 1250 or 1250.75, with no sign and at most two decimals."
    :row_again(name, first) => "{name} is given again, after row {first}."
    :unknown_row(name) =>
      "{name} isn't in the table, and a new row needs {unit_heading}: a unit, or {workshop_mark}."
    :other_kind(name, in_table, given) =>
      "The table has \"{in_table}\" for {name}, and not \"{given}\"."
    :cell_count(found, headings) if found < headings =>
      "It has too few cells: {found} of {headings}."
    :cell_count(found, headings) => "It has too many cells: {found} in place of {headings}."
    :no_heading(column) => "Column {column} has no heading."
    :column_again => "This column is given twice."
    :unknown_column => "This column is unknown: it isn't a department in the table, or a new one."
    :workshop_column => "This column is a workshop's, and a workshop serves nobody."
  }
}

// Or else a figure with a no-break space in it would look like a good one.
fn made_visible(text: Str) -> Text {
  var shown = ""
  for char in text.chars {
    if char.is_unsafe_to_print() or (char.is_space() and char != ' ') {
      shown.add("<U+{Int(char).hex(4).upper_ascii()}>")
    } else {
      shown.push_char(char)
    }
  }

  shown
}
