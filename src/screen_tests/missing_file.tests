// What's refused while the table's file is missing.
import io
import system { FakeDisk, FakeLog }
import extra/term_ui as ui
import ../samples { example }
import ./csv_samples { as_written, canteen_file, example_table }
import ./desk { Desk, files_on_disk, saved_costs }
import ./errands { Errand }
import ./keys { down, end, escape, home, right, up }

with Fs, Disk, FileInfo, FileControl = FakeDisk.new(), Log = FakeLog.new()

test "the first change makes the file, and no later one makes it again" {
  var desk = Desk.open()
  _ = desk.press("wFoundry\r")
  expect io.exists("costs.json")
  io.remove("costs.json")
  expect desk.press("wStoves\r").contains("costs.json is missing") and not io.exists("costs.json")
}

test "a file isn't missed if the first change was never saved" {
  var desk = Desk.open()
  Fs.free_bytes = 0
  _ = desk.press(each("s", "w\r", "wFoundry\r") + escape)
  Fs.free_bytes = 1 << 20
  expect desk.press("wFoundry\r").contains("Foundry (workshop)") and io.exists("costs.json")
}

test "a file that a colleague made is missed once it's been read, even for a refused change" {
  var desk = Desk.open()
  io.save("costs.json", example)
  _ = desk.press(each("s", "wKilns\r", "wFoundry\r") + escape)
  io.remove("costs.json")
  expect desk.press(each("s", "wLamps\r")).contains("costs.json is missing")
  expect not io.exists("costs.json")
}

test "the shares and every change are refused while the file is missing" {
  var desk = Desk.with_example()
  io.rename("costs.json", "moved.json")
  screen = desk.press(each("s", "{right}{right}1\r", "wKilns\r", ">", "xy"))
  expect screen.contains("costs.json is missing") and not screen.contains("Final share")
  expect desk.press(escape).contains("Canteen meals 48 200.00") and not io.exists("costs.json")
}

test "a figure that was refused for a missing file isn't joined to the next, once that's back" {
  var desk = Desk.with_example()
  io.rename("costs.json", "moved.json")
  expect desk.press("{down}{right}{right}70\r").contains("costs.json is missing")
  io.rename("moved.json", "costs.json")
  expect desk.press("{down}80\r").contains("costs.json is missing")
  expect io.read("costs.json") == example
  _ = desk.press(escape)
  expect desk.cursor() == (1, 2) and ui.highlighted_text(desk.frame()).trim() == "91 350.50"
  expect desk.press("70\r").contains("Repairs hours 70.00") and saved_costs()[1] == 70
}

test "u is refused while the file is missing, and works once it's back" {
  var desk = Desk.with_example()
  _ = desk.press("{right}{right}50 000\r")
  io.rename("costs.json", "moved.json")
  before = files_on_disk()
  screen = desk.press("uy")
  expect screen.contains("costs.json is missing") and screen.contains("Canteen meals 50 000.00")
  expect files_on_disk() == before
  io.rename("moved.json", "costs.json")
  expect desk.press("{escape}uy").contains("Canteen meals 48 200.00")
}

test "no statement comes from a missing file, and work goes on when it's back" {
  var ane = Desk.with_example(), jon = Desk.open()
  _ = ane.press("spy")
  pages = io.read_text("out.txt")
  _ = jon.press("{right}{right}50 000\r")
  io.rename("costs.json", "moved.json")
  screen = ane.press(each("py", "\r"))
  expect screen.contains("costs.json is missing") and not screen.contains("Final share")
  expect io.read_text("out.txt") == pages

  io.rename("moved.json", "costs.json")
  expect ane.press("s").contains("Total 468 200.25 242 750.50 710 950.75")
}

test "nothing is read in or written out while the table's file is missing" {
  var desk = Desk.with_example()
  _ = desk.read_in(canteen_file)
  io.rename("costs.json", "moved.json")
  before = files_on_disk()
  expect desk.press("y").contains("costs.json is missing")
  for keys in ["i", "iin.csv\r", "e", "enew.csv\r", "ein.csv\r", "ecosts.json\r"] {
    expect desk.press(escape + keys).contains("costs.json is missing")
    expect desk.state.screen is not :preview(_) and files_on_disk() == before
  }

  io.rename("moved.json", "costs.json")
  io.save("in.csv", concat(["Name;Serves in\r\nBuilding;m", [0xb2]]))
  expect desk.press("{escape}iin.csv\r").contains("The file is not UTF-8.")
}

test "y replaces no CSV file while the table's file is missing, and does once that's back" {
  var desk = Desk.with_example()
  io.save("old.csv", "last year's")
  expect desk.press("eold.csv\r").contains("Replace it?")
  io.rename("costs.json", "moved.json")
  expect desk.press("y").contains("costs.json is missing") and desk.state.dialog is none
  expect io.read_text("old.csv") == "last year's"

  io.rename("moved.json", "costs.json")
  expect desk.press("eold.csv\ry").contains("Wrote the table to old.csv.")
  expect io.read("old.csv") == as_written(example_table)
}

// A preview and u go by the table as it was earlier, and have tests of their own.
type FreshErrand = Errand where it is not :accept_preview | :undo

test "each errand is done on what the file holds then, or is refused if that's missing" (
  errand: FreshErrand,
  is_new: Bool,
  cost: u32,
) {
  file: Path = "books/costs.json"
  io.make_folders("books")
  io.save("in.csv", "Name;Own cost\nCanteen;0,5")
  if not is_new { io.save(file, example) }
  var ane = Desk.open(file)
  if is_new {
    _ = ane.press("dCanteen\rmeals\rwFoundry\r{end}1\r{up}{home}")
  }

  _ = ane.press(errand.first_keys)
  var jon = Desk.open(file)
  _ = jon.press("{right}{right}{cost}\r")

  moved: Path? = each(none, some(file), some("books"))
  if moved is some(path) {
    io.rename(path, "elsewhere")
    (before, shown) = (files_on_disk(), copy ane.state.table.figures)
    screen = ane.press(errand.last_key)
    expect screen.contains("books/costs.json is missing") and screen.contains("Canteen meals")
    expect ane.state.screen is not :results(_) and ane.state.table.figures == shown
    expect files_on_disk() == before and not io.exists(path)
    io.rename("elsewhere", path)
    _ = ane.press("{escape}{home}{up}{errand.first_keys}")
  }

  // The outcome is the same as for someone who has only just opened the file.
  contents = io.read(file)
  outcome = (ane.press(errand.last_key), files_on_disk())
  io.save(file, contents)
  io.remove("new.csv")
  var newcomer = Desk.open(file)
  expect outcome == (newcomer.press(errand.keys()), files_on_disk())
}
