// The CSV files that are exchanged with a spreadsheet, as rows of cells.
import csv
import unicode

// The headings that come before the departments'.
pub const name_heading = "Name"
pub const unit_heading = "Serves in"
pub const cost_heading = "Own cost"

// Without this, Excel misreads accented letters.
const byte_order_mark = "\u{feff}"

pub fn write(rows: [List<Text>]) -> Text {
  // `for_people` would alter some names, and quote cells that don't need it.
  var writer = csv.Writer.for_programs(';')
  for row in rows { writer.write_row(row) }
  "{byte_order_mark}{writer.take_text()}"
}

// `number` is the one that a spreadsheet shows beside the row. The cells are trimmed.
pub data Row { number: Size, cells: List<Text> } where not cells.is_empty()

// Blank rows are left out.
pub data Spreadsheet { headings: Row, rows: List<Row> }

pub type Unreadable = not_utf8 | empty | malformed(row: Size, csv.ErrorKind) | not_headed_name

pub fn Unreadable.message(self) -> Text {
  match self {
    :not_utf8 => "The file is not UTF-8. Save it from the spreadsheet as CSV UTF-8."
    :empty => "The file is empty."
    :malformed(row, :bare_cr) => "Row {row} doesn't end in LF or CR LF."
    :malformed(row, kind) => "Row {row} is badly quoted: {kind.message()}."
    :not_headed_name => "The file's first heading isn't {name_heading}."
  }
}

pub fn read(contents: [u8]) -> Spreadsheet {
  text = contents.utf8() else fail Unreadable.not_utf8
  var rows = filled_rows(text, separator_of(text) else fail Unreadable.empty)
  if rows.is_empty() { fail Unreadable.empty }
  headings = rows.remove(0)
  if not is_heading(headings.cells[0], name_heading) { fail Unreadable.not_headed_name }
  Spreadsheet { headings, rows }
}

pub fn is_heading(cell: Str, heading: Str) -> Bool {
  unicode.name_key(cell) == unicode.name_key(heading)
}

// The one that follows the first heading, or none if there are only blank cells.
fn separator_of(text: Str) -> csv.Separator? {
  var is_in_heading = false
  for char in text.trim_prefix(byte_order_mark).chars {
    if is_in_heading {
      match char {
        ',' => return ','
        '\t' => return '\t'
        ';' | '\n' => break
        else => {}
      }
    } else {
      is_in_heading = not (char.is_space() or char is ',' | ';' | '"')
    }
  }

  // A file of one column has no separator, so any will do.
  if is_in_heading { ';' } else { none }
}

fn filled_rows(text: Str, separator: csv.Separator) -> List<Row> {
  strict = csv.repair(text, separator, csv.Leniency { trim_around_quotes: true })
  var reader = csv.reader(strict, separator), rows = List<Row>()
  while reader.next() catch e { fail Unreadable.malformed(reader.row_number, e.kind) } {
    cells = reader.row.map(cell => copy unicode.trim(cell))
    if cells.any(cell => not cell.is_empty()) {
      rows.push(Row { number: reader.row_number, cells })
    }
  }

  rows
}
