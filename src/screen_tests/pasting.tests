// Pasting into a question.
import system { FakeDisk, FakeLog }
import ../amounts
import ../samples { cooperative }
import ./desk { Desk, outcome_of, saved_sheet }
import ./errands { Errand }
import ./keys { left, paste, right }

with Fs, Disk, FileInfo, FileControl = FakeDisk.new(), Log = FakeLog.new()

test "two pasted cells don't become one figure" {
  var desk = Desk.with_example()
  cells = "100{each("\n", "\r", "\r\n", "\t")}200"
  screen = desk.press("{right}{right}\r{paste(cells)}")
  expect desk.press("\r").contains("Canteen meals 48 200.00") and desk.state.dialog is none
  expect screen.contains("Paste one cell at a time.")
}

test "two pasted cells don't become one name" {
  var desk = Desk.with_example()
  screen = desk.press("\r" + paste("Stores\nLegal"))
  expect screen.contains("│ Canteen │") and screen.contains("Paste one cell at a time.")
}

test "one cell is pasted without the line break that ends it" {
  var desk = Desk.with_example()
  expect desk.press("{right}{right}\r{paste("1 250,75\r\n")}\r").contains("Canteen meals 1 250.75")
}

test "the warning about a paste goes when one cell is pasted" {
  var desk = Desk(cooperative())
  screen = desk.press("w" + paste("Kilns\tLamps") + paste("Kilns"))
  expect screen.contains("│ Kilns │") and not screen.contains("Paste one cell")
}

table Separator | text: Str {
  lf            | "\n"
  cr            | "\r"
  cr_lf         | "\r\n"
  tab           | "\t"
  vertical_tab  | "\x0b"
  form_feed     | "\x0c"
  next_line     | "\u{85}"
  line          | "\u{2028}"
  paragraph     | "\u{2029}"
}

fn joined(separators: [Separator]) -> Text { separators.map(each => copy each.text).join("") }

// Opens each question in turn, types in it, and moves back into what was typed.
fn begin_answer(steps_back: u8) -> Text {
  errand = each(
    Errand.add_workshop, :add_service, :amend_name, :amend_unit, :set_cost, :set_use, :read_in,
    :write_table,
  )
  opening: Text = match errand {
    :add_service => each("d", errand.first_keys)
    // Left moves within a figure only if Enter opened its question.
    :set_cost | :set_use if steps_back % 3 > 0 => errand.first_keys.replace("7", "\r7")
    else => errand.first_keys
  }

  "{opening}12{left.repeat(steps_back % 3)}"
}

test "in any question, pasting one cell is the same as typing it" (
  steps_back: u8,
  before: List<Separator>,
  number: u16?,
  after: List<Separator>,
) {
  start = begin_answer(steps_back)
  cell: Text = if number is some(whole) { amounts.quantity(Int(whole) * 100) } else { "" }
  pasted = paste("{joined(before)}{cell}{joined(after)}")
  expect outcome_of("{start}{pasted}9\r") == outcome_of("{start}{cell}9\r")
}

test "in any question, a paste of several cells is refused and leaves no trace" (
  steps_back: u8,
  cells: (u16, u16),
  between: Separator,
  others: [List<Separator>; 3],
) {
  start = begin_answer(steps_back)
  inside = "{cells.0}{between.text}{joined(others[0])}{cells.1}"
  var desk = Desk(cooperative())
  screen = desk.press(start + paste("{joined(others[1])}{inside}{joined(others[2])}"))
  expect screen.contains("Paste one cell at a time.") and saved_sheet() == cooperative()
  outcome = (desk.press("9\r"), saved_sheet())
  expect outcome == outcome_of("{start}9\r")
}
