// What's written out for a spreadsheet.
import ./amounts
import ./shares { Shares }
import ./sheet { Department, Sheet }
import ./spreadsheet { cost_heading, name_heading, unit_heading }

pub type Subject = table | shares

pub fn table_text(figures: Sheet) -> Text {
  services = figures.departments.filter(department => not department.is_workshop())
  headings: List<Text> = [name_heading, unit_heading, cost_heading]
  var rows: List<List<Text>> = [headings + services.map(service => copy service.name)]
  for department in figures.departments {
    cost = amounts.with_comma(department.cost.units)
    var cells: List<Text> = [department.name, department.serves_in(), cost]
    for service in services {
      used = department.use_of(service)
      cells.push(if used == 0 { "" } else { amounts.with_comma(used.units) })
    }

    rows.push(cells)
  }

  spreadsheet.write(rows)
}

// In cents. `parts` has one for each service.
data ShareRow { name: Text, own: i128, parts: List<i128>, share: i128 }

pub fn shares_text(issued: Shares) -> Text {
  services = service_positions(issued.departments)
  headings: List<Text> = ["Workshop", cost_heading]
  names = services.map(at => copy issued.departments[at].name)
  var rows: List<List<Text>> = [headings + names + ["Final share"]]
  for column in 0..issued.workshops.size {
    rows.push(workshop_row(issued, services, column).cells())
  }

  rows.push(total_row(issued, services).cells())
  spreadsheet.write(rows)
}

fn workshop_row(issued: Shares, services: [Size], column: Size) -> ShareRow {
  ShareRow {
    name: issued.workshop(column).name,
    own: issued.workshop(column).cost.units,
    parts: services.map(at => i128(issued.parts[at][column])),
    share: issued.totals[column],
  }
}

// These are the original costs.
fn total_row(issued: Shares, services: [Size]) -> ShareRow {
  ShareRow {
    name: "Total",
    own: issued.workshops.sum(at => i128(issued.departments[at].cost.units)),
    parts: services.map(at => i128(issued.departments[at].cost.units)),
    share: sheet.total_cost(issued.departments),
  }
}

fn ShareRow.cells(self) -> List<Text> {
  var cells: List<Text> = [@name, amounts.with_comma(@own)]
  for part in @parts { cells.push(amounts.with_comma(part)) }
  cells.push(amounts.with_comma(@share))
  cells
}

fn service_positions(departments: [Department]) -> List<Size> {
  var positions = List<Size>()
  for at, department in departments {
    if not department.is_workshop() { positions.push(at) }
  }

  positions
}
