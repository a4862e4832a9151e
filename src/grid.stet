// The sheet as rows and columns, with a cursor on one cell.
import ./amounts
import ./dead_ends { DeadEnds }
import ./sheet { Department, Sheet }

// `use_of` holds the service's row.
pub type Column = department | unit | cost | use_of(Size)

pub fn Column.holds_words(self) -> Bool { self is :department | :unit }

pub type Grid {
  pub readonly figures: Sheet,
  pub readonly dead_ends: DeadEnds?,
  pub readonly columns: List<Column>,
  pub readonly row: Size = 0,
  pub readonly column: Size = 0,
}
  // The warnings are never out of date.
  claim (@dead_ends is not none) == dead_ends.has_dead_end(@figures.departments)
  claim if @dead_ends is some(found) { found.are_those_of(@figures.departments) }

pub fn Grid.of(take figures: Sheet) -> Grid {
  var columns: List<Column> = [:department, :unit, :cost]
  for at, department in figures.departments {
    if not department.is_workshop() { columns.push(:use_of(at)) }
  }

  Grid { dead_ends: dead_ends.find(figures.departments), figures, columns }
}

// Rows and columns may have moved, so the cursor finds its department and its service by name.
pub fn Grid.update(edit self, take figures: Sheet) {
  var updated = Grid.of(figures)
  updated.move(@row, @column)
  if @selected() is some(department) { updated.select(department.name) }
  heading = @heading(@columns[@column])
  if updated.columns.find_where(column => updated.heading(column) == heading) is some(at) {
    updated.column = at
  }

  self = updated
}

// The cursor stays where it is if there's no such department.
pub fn Grid.select(edit self, name: Str) {
  if @figures.departments.find_where(department => department.name == name) is some(at) {
    @row = at
  }
}

// The cursor stops at the edges.
pub fn Grid.move(edit self, down: Int, right: Int) {
  @row = (@row + down).clamp(0, max(@figures.departments.size - 1, 0))
  @column = (@column + right).clamp(0, @columns.size - 1)
}

pub fn Grid.selected(self) -> read Department? { @figures.departments.get(@row) }

// The two lines above a column.
pub fn Grid.heading(self, column: Column) -> (Text, Text) {
  match column {
    :department => ("Name", "")
    :unit => ("Serves in", "")
    :cost => ("Own cost", "€")
    :use_of(service) => (@figures.departments[service].name, @cell(service, :unit))
  }
}

pub fn Grid.cell(self, row: Size, column: Column) -> Text {
  department = @figures.departments[row]
  match column {
    :department => department.name
    :unit => department.serves_in()
    :cost => amounts.money(department.cost.units)
    :use_of(service) => {
      used = department.use_of(@figures.departments[service])
      if used == 0 { "·" } else { amounts.quantity(used.units) }
    }
  }
}

pub fn Grid.total(self, column: Column) -> Text {
  departments = @figures.departments
  match column {
    :department => "Total"
    :unit => ""
    :cost => amounts.money(sheet.total_cost(departments))
    :use_of(service) => amounts.quantity(sheet.total_use(departments, departments[service]))
  }
}

// What the cell under the cursor holds, in words.
pub fn Grid.caption(self) -> Text {
  department = @selected() else return ""
  match @columns[@column] {
    :department => "The name of {department.name}"
    :unit if department.is_workshop() => "{department.name} sells goods, and passes no costs on"
    :unit => "The unit in which the use of {department.name} is counted"
    :cost => "What {department.name} spent itself, in euros"
    :use_of(service) =>
      "The {@cell(service, :unit)} that {department.name} got from {@cell(service, :department)}"
  }
}
