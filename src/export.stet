// What's written out for a spreadsheet.
import ./amounts
import ./shares { Shares }
import ./sheet { Department, Sheet }
import ./spreadsheet { cost_heading, name_heading, unit_heading }

part proofs/export

pub type Subject = table | shares

pub fn table_text(figures: Sheet) -> Text {
  services = figures.departments.filter(department => not department.is_workshop())
  headings: List<Text> = [name_heading, unit_heading, cost_heading]
  var rows: List<List<Text>> = [headings + services.map(service => copy service.name)]
  for department in figures.departments {
    cost = amounts.with_comma(department.cost.units)
    var cells: List<Text> = [department.name, department.serves_in(), cost]
    for service in services {
      used = department.use_of(service)
      cells.push(if used == 0 { "" } else { amounts.with_comma(used.units) })
    }

    rows.push(cells)
  }

  spreadsheet.write(rows)
}

// In cents. `parts` has one for each service.
data ShareRow { name: Text, own: i128, parts: List<i128>, share: i128 }

spec fn ShareRow.adds_up(self) -> Bool { @own + @parts.sum() == @share }

// `services` are positions in the shares' departments.
data ShareTable { services: List<Size>, rows: List<ShareRow>, total: ShareRow }

pub fn shares_text(issued: Shares) -> Text {
  shown = ShareTable.of(issued)
  headings: List<Text> = ["Workshop", cost_heading]
  names = shown.services.map(at => copy issued.departments[at].name)
  var rows: List<List<Text>> = [headings + names + ["Final share"]]
  for row in shown.rows { rows.push(row.cells()) }
  rows.push(shown.total.cells())
  spreadsheet.write(rows)
}

fn ShareTable.of(issued: Shares) -> ShareTable {
  // Each workshop has a row, with the same parts and share as its statement.
  claim result.rows.size == issued.workshops.size
    and lists_services(issued.departments, result.services)
  claim every column, row in result.rows { row.is_that_of(issued, result.services, column) }

  // It adds up across, and down.
  claim result.total.adds_up() and every row in result.rows { row.adds_up() }
  claim result.total.own == result.rows.sum(row => row.own)
  claim result.total.share == result.rows.sum(row => row.share)
  claim result.total.parts.size == result.services.size and every at, cost in result.total.parts {
    cost == result.rows.sum(row => row.parts.get(at) else 0)
  }

  services = service_positions(issued.departments)
  rows = List.filled_by(issued.workshops.size, column => workshop_row(issued, services, column))
  prove every at in 0..services.size {
    rows.sum(row => row.parts.get(at) else 0) == cost_of(issued, services[at])
  } by {
    column_adds_up(issued, services, rows, at)
  }

  ShareTable { total: total_row(issued, services), services, rows }
}

spec fn ShareRow.is_that_of(self, issued: Shares, services: [Size], column: Int) -> Bool {
  position = issued.workshops.get(column) else return false
  workshop = issued.departments.get(position) else return false
  @name == workshop.name
    and @own == workshop.cost.units
    and issued.totals.get(column) == @share
    and @parts.size == services.size
    and every at, service in services { @parts[at] == part_of(issued, service, column) }
}

spec fn cost_of(issued: Shares, at: Int) -> Int { issued.departments.get(at)?.cost.units else 0 }

spec fn part_of(issued: Shares, origin: Int, column: Int) -> Int {
  issued.parts.get(origin)?.get(column) else 0
}

fn workshop_row(issued: Shares, services: [Size], column: Size) -> ShareRow {
  proved require column < issued.workshops.size and lists_services(issued.departments, services)

  claim result.is_that_of(issued, services, column)
  claim result.adds_up() by { row_adds_up(issued, services, column, result.parts) }

  ShareRow {
    name: issued.workshop(column).name,
    own: issued.workshop(column).cost.units,
    parts: services.map(at => i128(issued.parts[at][column])),
    share: issued.totals[column],
  }
}

// These are the original costs.
fn total_row(issued: Shares, services: [Size]) -> ShareRow {
  proved require lists_services(issued.departments, services)

  claim result.adds_up() by { costs_add_up(issued, services, result.parts) }

  ShareRow {
    name: "Total",
    own: issued.workshops.sum(at => i128(issued.departments[at].cost.units)),
    parts: services.map(at => i128(issued.departments[at].cost.units)),
    share: sheet.total_cost(issued.departments),
  }
}

fn ShareRow.cells(self) -> List<Text> {
  var cells: List<Text> = [@name, amounts.with_comma(@own)]
  for part in @parts { cells.push(amounts.with_comma(part)) }
  cells.push(amounts.with_comma(@share))
  cells
}

// `positions` has each service's, once and in order, and no workshop's.
spec fn lists_services(departments: [Department], positions: [Size]) -> Bool {
  positions.strictly_sorted((a, b) => a < b)
    and every at in positions { sheet.is_service(departments, at) }
    and every at in 0..departments.size {
      not sheet.is_service(departments, at) or any each in positions { each == at }
    }
}

fn service_positions(departments: [Department]) -> List<Size> {
  claim lists_services(departments, result)

  var positions = List<Size>()
  for at, department in departments {
    if not department.is_workshop() { positions.push(at) }
  }

  positions
}
