// The CSV files that are exchanged with a spreadsheet, as rows of cells.
import csv

// The headings that come before the departments', and what a workshop has under the second.
pub const name_heading = "Name"
pub const unit_heading = "Serves in"
pub const cost_heading = "Own cost"
pub const workshop_mark = "(workshop)"

// Without this, Excel misreads accented letters.
const byte_order_mark = "\u{feff}"

pub fn write(rows: [List<Text>]) -> Text {
  // `for_people` would alter some names, and quote cells that don't need it.
  var writer = csv.Writer.for_programs(';')
  for row in rows { writer.write_row(row) }
  "{byte_order_mark}{writer.take_text()}"
}
