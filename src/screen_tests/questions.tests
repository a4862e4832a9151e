// Answering a question: a cell's, a new row's or a file's.
import io
import system { FakeDisk, FakeLog }
import ../samples { cooperative, example, long_name, service, workshop }
import ../sheet { Sheet }
import ./desk { Desk, files_on_disk, saved_names, saved_sheet }
import ./keys { clear, down, escape, home, left, right }

with Fs, Disk, FileInfo, FileControl = FakeDisk.new(), Log = FakeLog.new()

test "a table is typed in from nothing, and each figure is saved" {
  var desk = Desk.open()
  expect desk.press("").contains("The table is empty")
  _ = desk.press("dCanteen\rmeals\r{right}{right}1200,5\rwFoundry\r{right}30\r")
  expect saved_sheet() == Sheet.of([
    service("Canteen", 1200.50, unit: "meals"),
    workshop("Foundry", 0, [("Canteen", 30)]),
  ])
}

test "a name and a unit are amended" {
  var desk = Desk(cooperative())
  expect desk.press("\r{clear}Jantokia\r{right}\r served\r")
    .contains("Jantokia meals served 500.00")
}

test "a question shows the cell's figure until something is typed" {
  var desk = Desk(cooperative())
  expect desk.press("{right}{right}\r").contains("│ 500.00 │")
  expect desk.press("7").contains("│ 7 │")
}

test "an answer stays on one row, which scrolls to its cursor" {
  var desk = Desk(cooperative())
  expect desk.press("w{long_name(70, "\n\x1b[13;2uZ")}").contains("ArrasatZ │")
  expect desk.press(home).contains("│ Mantenimiento")
}

test "a bad answer is refused with its reason, and Escape or no answer changes nothing" {
  var desk = Desk(cooperative())
  expect desk.press("dfoundry\r").contains("The name foundry is taken.")
  expect desk.press("{escape}{right}{right}1.000\r").contains("Type a number")
  _ = desk.press("{escape}\r\r")
  expect desk.state.dialog is none and desk.state.table.figures == cooperative()
}

test "a name that was already taken on screen can be corrected in place" {
  var desk = Desk.with_example()
  expect desk.press("{each("", "w")}Stoves\r").contains("The name Stoves is taken.")
  _ = desk.press(" 2\r")
  expect saved_names().has("Stoves 2")
}

test "on a workshop's unit, Enter opens nothing, and a word is refused in its question" {
  var desk = Desk.with_example()
  screen = desk.press(down.repeat(4) + right)
  expect desk.press("\r") == screen
  refused = desk.press("tons\r")
  expect refused.contains("│ tons │")
  expect refused.contains("Foundry is a workshop, so it serves nobody.")
  expect io.read("costs.json") == example
  expect desk.press("{escape}u").contains("Nothing to undo.")
}

test "(workshop) is refused as a unit, with the way to add a workshop" {
  var desk = Desk.with_example()
  _ = desk.press(each("{down.repeat(3)}{right}", "dNurse\r") + each("(workshop)\r", "(Workshop)\r"))
  expect desk.dialog_words().contains("To add a workshop, press Escape and then w.")
  expect io.read("costs.json") == example
  expect desk.press("{clear}workshop hours\r").contains("workshop hours")
  expect saved_sheet().departments.any(row => row.kind == :service("workshop hours"))
}

test "an older table with the unit (workshop) can be opened, changed, read back and mended" {
  unit = each("(workshop)", "(Workshop)")
  var desk = Desk(Sheet.of([service("S", 1, unit: unit), workshop("W", 0, [("S", 1)])]))
  expect desk.press("{right}{right}7\r").contains("S {unit} 7.00")
  expect desk.press("etable.csv\ritable.csv\r").contains("Nothing would change")
  expect desk.press("{left}m²\r").contains("S m² 7.00")
  var colleague = Desk.open()
  _ = colleague.press(each("", "wKilns\r"))
  expect desk.press("uy").contains("S {unit} 7.00")
}

test "on a new table, s has nothing to share, an empty name closes i and e, and no file is made" {
  var desk = Desk.open()
  empty = desk.press("")
  expect desk.press("s").contains("There's nothing to share yet.")
  expect desk.press(down) == empty
  for key in ["i", "e"] {
    expect desk.press(key).contains("The name of a CSV file")
    expect desk.press("\r") == empty
  }

  expect files_on_disk().is_empty()
}
