// What's written out for a spreadsheet.
import ./amounts
import ./sheet { Sheet }
import ./spreadsheet { cost_heading, name_heading, unit_heading, workshop_mark }

pub fn table_text(figures: Sheet) -> Text {
  services = figures.departments.filter(department => not department.is_workshop())
  headings: List<Text> = [name_heading, unit_heading, cost_heading]
  var rows: List<List<Text>> = [headings + services.map(service => copy service.name)]
  for department in figures.departments {
    unit: Text = if department.kind is :service(unit) { unit } else { workshop_mark }
    var cells: List<Text> = [department.name, unit, amounts.with_comma(department.cost.units)]
    for service in services {
      used = department.use_of(service)
      cells.push(if used == 0 { "" } else { amounts.with_comma(used.units) })
    }

    rows.push(cells)
  }

  spreadsheet.write(rows)
}
