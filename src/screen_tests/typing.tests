// Typing straight onto the table: figures, words, and the keys that lead from cell to cell.
import system { FakeDisk, FakeLog }
import ../amounts
import ../samples { cooperative }
import ../sheet { Sheet }
import ./desk { Desk, files_on_disk, outcome_of, saved_costs, saved_names, saved_sheet }
import ./keys {
  Stride, back_tab, clear, ctrl_c, down, end, escape, home, left, other_chars, other_inputs,
  page_down, page_up, right, shortcuts, up,
}

with Fs, Disk, FileInfo, FileControl = FakeDisk.new(), Log = FakeLog.new()

test "a sign or a decimal mark that begins a figure isn't dropped" {
  var desk = Desk(cooperative())
  screen = desk.press("{right}{right}{each("-120", ",5", ".75")}\r")
  expect desk.state.table.figures == cooperative() and screen.contains("Type a number")
}

test "a cell gets what all the typed keys mean, or is left alone" (is_cost: Bool, number: u16) {
  keys = List.filled_by(95, at => Char(u8(at + 32))) + "€−–·¼５".char_list()
  var desk = Desk(cooperative())
  _ = desk.press(right.repeat(if is_cost { 2 } else { 4 }))
  for first in keys.filter(key => not shortcuts.char_list().has(key)) {
    (typed, before) = ("{first}{number}", copy desk.state.table.figures)
    _ = desk.press("{typed}\r{escape}")
    expect desk.state.table.figures == match amounts.parse(typed) {
      some(cost) if is_cost => before.changed(:set_cost("Canteen", cost))
      some(used) => before.changed(:set_use("Canteen", "Repairs", used))
      none => before
    }
  }
}

test "Down ends a figure, and the next one goes to the row below" {
  var desk = Desk.with_example()
  expect desk.press("{right}{right}500{down}600\r").contains("Total 570 700.25")
  expect saved_costs()[..2] == [500, 600]
}

test "Tab, Right and Up each end a figure" {
  var desk = Desk.with_example()
  screen = desk.press("{page_down}{right.repeat(3)}500\t400{right}200{up}")
  expect screen.contains("Stoves (workshop) 97 800.00 500 400 200 650")
  expect screen.contains("The hours that Bicycles got from Computers")
}

test "after Enter, Left moves within the answer, and a refused answer moves nothing" {
  var desk = Desk.with_example()
  expect desk.press("{right}{right}\r500{left}7{down}").contains("Canteen meals 5 070.00")
  expect desk.cursor() == (1, 2)
  expect desk.press("-5{each(down, up, left, "\t")}").contains("Type a number")
  expect desk.cursor() == (1, 2) and saved_costs()[1] == 91_350.50
  expect desk.press("{clear}5{down}").contains("Repairs hours 5.00") and desk.cursor() == (2, 2)
}

test "the questions for a new row or a file's name aren't ended by a cursor key" {
  opening = each("w", "d", "dNurse\r", "i", "e")
  keys = each(up, down, right, end, page_up, page_down, "\t", back_tab)
  expect outcome_of("{opening}a{keys}b\r") == outcome_of("{opening}ab\r")
}

test "in any cell's question, a cursor key does what Enter and then that key do" {
  stride = each(Stride.all)
  answer = "{down}{right.repeat(each(0..4))}\r7"
  if stride.is_for_text() {
    expect outcome_of(answer + stride.keys) == outcome_of(answer)
  } else {
    expect outcome_of(answer + stride.keys) == outcome_of("{answer}\r{stride.keys}")
  }
}

// A figure, the key that leaves its cell, and whether Enter comes before or after it.
data Entry { figure: u16, stride: Stride, is_opened: Bool, is_entered: Bool }

fn Entry.keys(self) -> Text {
  opening = if @is_opened { "\r" } else { "" }
  closing = if @is_entered or (@is_opened and @stride.is_for_text()) { "\r" } else { "" }
  "{opening}{@figure}{closing}{@stride.keys}"
}

// A model of someone who fills in the cooperative's table. The first two columns are passed over.
data Typist { wanted: Sheet, row: Int = 0, column: Int = 2 }

// Returns the keys that they press.
fn Typist.make(edit self, entry: Entry) -> Text {
  names = @wanted.departments.map(department => copy department.name)
  figure = amounts.TwoPlaces.units(Int(entry.figure) * 100)
  keys: Text = if @column < 2 { entry.stride.keys } else { entry.keys() }
  if @column == 2 { @wanted = @wanted.changed(:set_cost(names[@row], figure)) }
  if @column > 2 {
    @wanted = @wanted.changed(:set_use(names[@row], names[@column - 3], figure))
  }

  @row = (@row + entry.stride.rows).clamp(0, 4)
  @column = (@column + entry.stride.columns).clamp(0, 5)
  keys
}

test "each figure goes to its own cell, whichever keys lead from one to the next" (
  entries: [Entry; 10],
) {
  run_as_written()  // This expects each figure to be saved.
  var desk = Desk(cooperative()), typist = Typist { wanted: cooperative() }
  _ = desk.press(right + right)
  for entry in entries {
    _ = desk.press(typist.make(entry))
    expect saved_sheet() == typist.wanted and desk.cursor() == (typist.row, typist.column)
  }
}

test "a name or a unit is typed over, and no figure is lost" {
  var desk = Desk.with_example()
  _ = desk.press("{right}{right}50 000\r{home}Lunch club\r{down.repeat(3)}Oxygen\r")
  screen = desk.press("{up}{up}{right}man-days\r")
  expect screen.contains("Lunch club meals 50 000.00") and screen.contains("Total 710 950.75")
  expect screen.contains("Repairs man-days 91 350.50") and screen.contains("Oxygen m² 37 500.00")
  expect saved_names().size == 7
}

fn char_among(chars: Str, choice: u8) -> Char { chars.char_list()[choice % chars.char_count()] }

test "a word that doesn't begin with a shortcut goes to its own cell, and does nothing else" (
  first: u8,
  rest: [u8; 8],
  row: u8,
  column: u8,
  stride: Stride?,
) {
  run_as_written()  // This expects the word to be saved.
  var word = "{char_among(other_chars, first)}"
  for choice in rest { word.push_char(char_among("{shortcuts}yyy", choice)) }
  var desk = Desk(cooperative())
  _ = desk.press("{right}{right}7\r{home}{down.repeat(row % 5)}{right.repeat(column % 6)}")
  before = saved_sheet()
  department = before.departments[row % 5]
  _ = desk.press("{word}{stride?.keys else "\r"}")

  // It's no figure, and a workshop has no unit.
  expect saved_sheet() == match column % 6 {
    0 => before.changed(:rename(department.name, word))
    1 if not department.is_workshop() => before.changed(:set_unit(department.name, word))
    else => before
  }
}

test "a word that begins with u or x changes nothing" {
  var desk = Desk.with_example()
  _ = desk.press("{right}{right}50 000\r")
  before = files_on_disk()
  expect desk.press("{down}{left}utility").contains("The name of a CSV file to read")
  _ = desk.press("{escape}{down}{down}{home}xa")
  expect desk.state.dialog is none
  _ = desk.press(escape)
  expect files_on_disk() == before
  expect desk.press("uy").contains("Canteen meals 48 200.00")
}

test "after u or x, y goes ahead, Ctrl-C quits, and any other key only cancels" {
  var desk = Desk(cooperative())
  screen = desk.press("{right}{right}7\r{down}")
  (before, question) = (files_on_disk(), each("u", "x"))
  for keys in other_inputs().filter(keys => keys != "y") + [escape] {
    expect desk.press(question) != screen
    expect desk.press(keys) == screen and files_on_disk() == before and not desk.session.has_quit()
  }

  last = each("y", ctrl_c)
  _ = desk.press(question + last)
  expect (files_on_disk() != before) == (last == "y") and desk.session.has_quit() == (last != "y")
}
