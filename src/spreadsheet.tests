fn rows_in(text: Str) -> List<(Int, List<Text>)> {
  file = read(text)
  ([file.headings] + file.rows).map(row => (Int(row.number), copy row.cells))
}

test "the separator is the one after the first heading, whichever others the cells hold" {
  expect rows_in("Name,a;b;c\tx\n1;2,3") == [(1, ["Name", "a;b;c\tx"]), (2, ["1;2", "3"])]
  expect rows_in("NAME ;a,b,c\n1,2;3") == [(1, ["NAME", "a,b,c"]), (2, ["1,2", "3"])]
  expect rows_in("\"name\"\ta,b;c\n1,2\t") == [(1, ["name", "a,b;c"]), (2, ["1,2", ""])]
  expect rows_in("Name\nA, B") == [(1, ["Name"]), (2, ["A, B"])]
  expect rows_in("Name,") == [(1, ["Name", ""])]
}

test "rows have a spreadsheet's numbers, and blank ones are left out" {
  expect rows_in("\n,\"\", \nName,A\n\n\"x\ny\",1\n,,,,\nz,2\n\n")
    == [(3, ["Name", "A"]), (5, ["x\ny", "1"]), (7, ["z", "2"])]
}

test "a file that can't be read is refused with its reason" {
  expect read(concat(["Name;Serves in\nBuilding;m", [0xb2]])) fails :not_utf8
  expect read(each("", "\u{feff}", " \r\n", ",,\n,,", "\"\";\"\"")) fails :empty
  expect read(each("Workshop;Own cost", ";Name", "Names", "Name|A")) fails :not_headed_name
  expect read("Name;A\n\n\"x;1\ny;2") fails :malformed(3, :unclosed_quote)
  expect read("Name;A\n5\" pipes;1") fails :malformed(2, :bare_quote)
  expect read("Name;A\n\"1\"2;1") fails :malformed(2, :text_after_quote)
  expect read("Name;A\rx;1") fails :malformed(1, :bare_cr)
}

table Piece | text: Str {
  letter    | "é"
  space     | " "
  comma     | ","
  semicolon | ";"
  tab       | "\t"
  quote     | "\""
  lf        | "\n"
  cr_lf     | "\r\n"
}

fn joined(pieces: [Piece]) -> Text { pieces.map(piece => copy piece.text).join("") }

data Cell { pieces: List<Piece>, is_quoted: Bool, is_padded: Bool }

fn Cell.spelled(self, separator: Str) -> Text {
  text = joined(@pieces)
  needs_quotes = text.contains(separator) or text.has('"') or text.has('\n')
  cell = if @is_quoted or needs_quotes { "\"{text.replace("\"", "\"\"")}\"" } else { text }
  if @is_padded { "  {cell} " } else { cell }
}

test "cells read the same however they're separated, quoted and padded" (rows: [[Cell; 3]; 3]) {
  (separator, ending) = (each(",", ";", "\t"), each("\n", "\r\n"))
  var text = "{each("", "\u{feff}")}{each("Name", " \"Name\" ")}{separator}A"
  var expected: List<(Int, List<Text>)> = [(1, ["Name", "A"])]
  for at, row in rows {
    text.add(ending + row.map(cell => cell.spelled(separator)).join(separator))
    cells = row.map(cell => copy joined(cell.pieces).trim())
    if cells != ["", "", ""] { expected.push((at + 2, cells)) }
  }

  expect rows_in(text) == expected
}

test "any file is read or refused" (contents: List<u8>, pieces: List<Piece>) {
  _ = read(each(contents, concat([joined(pieces), "Name", joined(pieces)]))) catch _ { return }
}
