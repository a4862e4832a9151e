// Taking a change back, with u.
import io
import system { FakeDisk, FakeLog }
import ../samples { service, workshop }
import ../sheet { Sheet }
import ./csv_samples { as_written, example_table, nurse_file }
import ./desk { Desk, files_on_disk, saved_costs, saved_names, saved_shares, saved_sheet }
import ./errands { Errand, saves }
import ./keys { clear, down, end, escape, home, left, page_down, right, up }

with Fs, Disk, FileInfo, FileControl = FakeDisk.new(), Log = FakeLog.new()

test "u asks first, and names the change" {
  var desk = Desk.with_example()
  expect desk.press("u").contains("Nothing to undo.") and desk.state.dialog is none
  expect desk.press("{right}{right}500{down}600\ru").contains("the own cost of Repairs?")
  expect saved_costs()[..2] == [500, 600]
  expect desk.press("y").contains("Total 661 450.75") and saved_costs()[..2] == [500, 91_350.50]
}

test "u takes back one change, and that's saved" {
  var desk = Desk.with_example()
  expect desk.press("u").contains("Nothing to undo.")
  expect desk.press("{right}{right}50 000\r").contains("Total 710 950.75")
  expect desk.undo() == "Undone: the change to the own cost of Canteen."
  screen = desk.press("u")
  expect screen.contains("Canteen meals 48 200.00") and screen.contains("Total 709 150.75")
  expect screen.contains("Nothing to undo.")

  var restarted = Desk.open()
  expect restarted.press("").contains("Canteen meals 48 200.00")
}

test "u takes back only the last change" {
  var desk = Desk.with_example()
  _ = desk.press("{down.repeat(6)}{right.repeat(3)}500\r{up}{up}0\r")
  expect desk.undo() == "Undone: the change to what Foundry got from Canteen."
  screen = desk.press("u")
  expect screen.contains("212 000.00 3 300") and screen.contains("97 800.00 500")
  expect saved_shares() == "Bicycles 250 738.91, Foundry 322 740.73, Stoves 135 671.11"
}

test "a removed row returns to its place, with its figures and its column" {
  var desk = Desk.with_example()
  expect desk.press("ebefore.csv\r{down}xy").contains("Total 617 800.25")
  expect desk.undo() == "Undone: removing Repairs."
  expect desk.press("eafter.csv\r").contains("180 Repairs hours 91 350.50 880 · · 120")
  expect io.read("after.csv") == io.read("before.csv")
  expect io.read("after.csv") == as_written(example_table)
  expect saved_shares() == "Bicycles 252 240.62, Foundry 324 624.75, Stoves 132 285.38"
}

test "a name, a unit, a move and a new row are each taken back" {
  var desk = Desk.with_example()
  (keys, told) = each(
    ("\r{clear}Lunch club\r", "renaming Canteen to Lunch club"),
    ("{down}{right}\r{clear}days\r", "the change to the unit of Repairs"),
    ("{down.repeat(6)}<", "moving Stoves"),
    ("dNurse\rvisits\r", "adding Nurse"),
  )
  expect desk.press(keys).contains("Dead end") == (told == "adding Nurse")
  expect not desk.has_example()
  expect desk.undo() == "Undone: {told}."
  expect desk.has_example() and not desk.press("").contains("Dead end")
}

test "a spreadsheet is taken back as one change, even after the shares were shown" {
  var desk = Desk.with_example()
  _ = desk.read_in(nurse_file)
  expect desk.press("y").contains("Total 754 150.75")
  screen = desk.press("s")
  expect desk.press("u") == screen
  expect desk.press("py{escape}").contains("Total 754 150.75") and io.exists("out.txt")
  expect desk.undo() == "Undone: all that the CSV file changed."
  expect desk.has_example() and desk.press("").contains("Total 709 150.75")
}

test "an answer that's refused, cancelled or leaves the table as it was isn't a change" {
  var desk = Desk.with_example()
  expect desk.press("{right}{right}50 000\r50 000\r-5\r").contains("Type a number")
  _ = desk.press(escape)
  _ = desk.read_in(nurse_file)
  _ = desk.press("{escape}{each("", "{home}\r\r", "{left}\r\r", "{right}0\r", "<", "x{escape}")}")
  _ = desk.press(
    each("", "etable.csv\ritable.csv\r", "seshares.csv\r{escape}", "wStoves\r{escape}")
  )
  expect desk.undo().contains("Canteen") and desk.has_example()
}

test "clearing a zero that the file spells out isn't a change to take back" {
  var desk = Desk(Sheet.of([service("S", 1), workshop("W", 0, [("S", 0)])]))
  expect desk.press("{down}{end}0\ru").contains("Nothing to undo.")
}

test "u empties a new table, and works on an empty one" {
  var desk = Desk.open()
  expect desk.press("u").contains("Nothing to undo.") and not io.exists("costs.json")
  expect desk.press("wFoundry\ruy").contains("The table is empty")
  expect io.exists("costs.json") and saved_sheet().departments.is_empty()
  expect desk.press("wFoundry\r{right}{right}100\rxy").contains("The table is empty")
  expect desk.press("uy").contains("Foundry (workshop) 100.00")
}

test "u does nothing on the shares, a statement, a preview or the question about printing" {
  var desk = Desk.with_example()
  io.save("in.csv", nurse_file)
  screen = desk.press(">" + each("s", "s\t", "s\r", "sp", "iin.csv\r"))
  before = files_on_disk()
  expect desk.press("u") == screen and files_on_disk() == before
}

// The keys of each change that u can take back, made from the first row and from the second.
fn slips() -> List<Text> {
  keys = saves().filter(errand => errand is not :undo).map(errand => errand.keys())
  keys + keys.map(slip => down + slip)
}

test "the statements are the same after a change is taken straight back" {
  var desk = Desk.with_example()
  io.save("in.csv", nurse_file)
  _ = desk.press("spy{escape}")
  pages = io.read_text("out.txt")
  io.remove("out.txt")
  _ = desk.press(each(slips()))
  _ = desk.undo()
  _ = desk.press("spy")
  expect io.read_text("out.txt") == pages and desk.has_example()
}

// Ane makes the slip, and Jon then opens the file and types these keys.
fn after_slip(slip: Str, keys: Str) -> Desk {
  var ane = Desk.with_example()
  io.save("in.csv", nurse_file)
  _ = ane.press(slip)
  var jon = Desk.open()
  _ = jon.press(keys)
  expect saved_sheet() != ane.state.table.figures
  ane
}

test "u keeps a colleague's later changes, and shows them" {
  var ane = after_slip(each(slips()), "wLamps\r{right}{right}9\r")
  _ = ane.undo()
  expect ane.press("").contains("650 Lamps (workshop) 9.00")
  _ = ane.press("{page_down}xy")
  expect ane.has_example()
}

test "u is refused, with its reason, where it would lose or alter what a colleague entered" {
  (slip, keys, reason) = each(
    (Errand.set_cost, "{right}{right}8\r", "The own cost of Canteen has been changed since."),
    (:set_cost, "xywCanteen\r{right}{right}70\r", "Canteen was renamed or removed"),
    (:use_by_tab, "{down}{right.repeat(3)}0\r", "What Repairs got from Canteen has been changed"),
    (:use_by_tab, "{right}\rs\r", "The use of Canteen is now counted in another unit."),
    (:amend_name, "wCANTEEN\r", "The name CANTEEN is taken."),
    (:amend_name, "\rs\r", "Canteens isn't in the table."),
    (:amend_unit, "{right}\rs\r", "The use of Canteen is now counted in another unit."),
    (:amend_unit, "{right.repeat(3)}8\r", "its use of Canteen entered in the new unit."),
    (:amend_unit, "{down}xywRepairs\r{right.repeat(3)}880\r", "Repairs was renamed or removed"),
    (:move_down, ">", "The rows around Canteen and Repairs have been changed since."),
    (:add_service, "{page_down}{right}{right}8\r", "The own cost of Nurse has been changed since."),
    (
      :add_service,
      "{page_down}{right.repeat(3)}8\r",
      "What Nurse got from Canteen has been changed",
    ),
    (:add_service, "{end}8\r", "What Canteen got from Nurse has been changed since."),
    (:add_service, "{page_down}{right}\rs\r", "The use of Nurse is now counted in another unit."),
    (:remove, "dRepairs\rhours\r", "The name Repairs is taken."),
    (:remove, "{right}\rs\r", "The use of Canteen is now counted in another unit."),
    (:remove, "{page_down}xywStoves\r", "Stoves was renamed or removed"),
    (
      :accept_preview,
      "{down.repeat(4)}{right}{right}8\r",
      "The own cost of Foundry has been changed",
    ),
    (:accept_preview, "{end}8\r", "What Canteen got from Nurse has been changed since."),
  )

  // These two slips are made on Repairs, and the others on Canteen.
  row = if slip is :use_by_tab | :remove { 1 } else { 0 }
  var ane = after_slip(down.repeat(row) + slip.keys(), keys)
  before = files_on_disk()
  _ = ane.press("uy")
  message = ane.dialog_words()
  expect message.contains("Can't undo") and message.contains(reason)
  expect files_on_disk() == before and ane.state.table.figures == saved_sheet()
}

test "each window takes back its own change, and a refused u can be tried again" {
  var ane = Desk.with_example(), jon = Desk.open()
  _ = ane.press("{right}{right}50 000\r")
  expect jon.press("u").contains("Nothing to undo.")
  _ = jon.press("{right}{right}60 000\r")
  expect ane.press("uy").contains("Can't undo")

  // Jon never saw Ane's figure, but it's the one that he typed over.
  expect jon.press("uy").contains("Canteen meals 50 000.00")
  expect ane.press("{escape}uy").contains("Undone:") and ane.has_example()
}

test "a removed row returns beside its old neighbors, though a colleague has changed the list" {
  var ane = Desk(Sheet.of(["A", "B", "C", "D", "E"].map(name => workshop(name, 1))))
  _ = ane.press("{down}{down}xy")
  var jon = Desk.open()
  (keys, names) = each(
    ("xy", "B C D E"),
    ("{down}xy", "A C D E"),
    ("{down}\r2\r{down}\r2\r", "A B2 C D2 E"),
    ("xyxyxyxy", "C"),
  )
  _ = jon.press(keys)
  _ = ane.undo()
  expect saved_names().join(" ") == names
}

test "a colleague's change doesn't reach a later row that has the name of one that u took back" {
  var ane = Desk.with_example()
  _ = ane.press("wKilns\r")
  var jon = Desk.open()
  _ = ane.press("uydKilns\rfirings\r")
  expect jon.press("{page_down}{right}{right}7\r").contains("Your change wasn't made")
  expect saved_sheet() == ane.state.table.figures
}
