// Reading a CSV file in, with i, and its preview.
import io
import system { FakeDisk, FakeLog }
import ../amounts
import ../export
import ../samples { NameLength, Sketch, Slot, Small, example, long_name, service, workshop }
import ../sheet { Change, Sheet }
import ../storage { SheetFile }
import ./csv_samples { canteen_file, nurse_file }
import ./desk { Desk, breaks_a_figure, saved_names, saved_shares, saved_sheet }
import ./keys { down, escape, right }

with Fs, Disk, FileInfo, FileControl = FakeDisk.new(), Log = FakeLog.new()

test "the canteen's column is previewed, dropped by Escape and saved by y" {
  var desk = Desk.with_example()
  names = saved_names()
  screen = desk.read_in(canteen_file)
  expect screen.contains("709 150.75 € before, and 709 150.75 € after")
  expect screen.contains("stay as they are Canteen, Repairs, Computers, Building Changed figures")
  expect screen.contains("Foundry, meals from Canteen: 3 300 → 3 100")
  expect screen.contains("Bicycles, meals from Canteen: 2 640 → 0")
  expect screen.contains("Stoves, meals from Canteen: 0 → 1 250.5") and screen.count("→") == 3
  expect desk.press(escape + "y").contains("Serves in") and io.read("costs.json") == example

  _ = desk.press(escape)  // That y began a new name.
  _ = desk.read_in(canteen_file)
  io.save("in.csv", "Name,Canteen\nFoundry,1")
  expect desk.press("y").contains("Stoves (workshop) 97 800.00 1 250.5") and saved_names() == names
  expect saved_shares() == "Bicycles 233 538.09, Foundry 330 919.08, Stoves 144 693.58"
}

test "a CSV file adds a department and a workshop" {
  var desk = Desk.with_example()
  screen = desk.read_in(nurse_file.replace("215000", "212000"))  // Foundry's cost stays as it is.
  expect screen.contains("709 150.75 € before, and 751 150.75 € after")
  expect screen.contains("Nurse, a department that serves in visits Moulds; Dies, a workshop")
  _ = desk.press("yetable.csv\rseshares.csv\r")
  expect saved_names()[6..] == ["Stoves", "Nurse", "Moulds; Dies"]
  expect saved_shares()
    == "Bicycles 252 240.62, Foundry 333 624.75, Moulds; Dies 33 000.00, Stoves 132 285.38"
  expect io.read_text(each("table.csv", "shares.csv")).contains("\r\n\"Moulds; Dies\";")
}

test "in a CSV file, (WORKSHOP) means a workshop" {
  var desk = Desk.with_example()
  _ = desk.read_in("Name;Serves in;Own cost\nMoulds;(WORKSHOP);30000")
  expect desk.press("y").contains("Total 739 150.75")
  expect saved_sheet().departments[7] == workshop("Moulds", 30_000)
}

test "the table that was written out would change nothing, and makes the same table anew" {
  var desk = Desk.with_example()
  expect desk.press("etable.csv\ritable.csv\r").contains("Nothing would change")
  _ = desk.press("spy")
  pages = io.read_text("out.txt")

  var fresh = Desk.open("new.json")
  expect fresh.press("itable.csv\r").contains("New rows") and not io.exists("new.json")
  io.remove("out.txt")
  _ = fresh.press("yspy")
  expect SheetFile("new.json").load() == saved_sheet() and io.read_text("out.txt") == pages
}

test "a dead end is named in the preview, and doesn't refuse the file" {
  var desk = Desk.with_example()
  screen = desk.read_in(nurse_file.replace(";30\n", ";\n").replace(";90", ";"))
  expect screen.contains("Dead end: no other department uses Nurse.")
  expect desk.press("ys").contains("No shares are issued") and saved_names().has("Nurse")
}

test "every problem in a CSV file is listed at once, and y saves nothing" {
  var desk = Desk.with_example()
  screen = desk.read_in("""
    Name;Serves in;Own cost;Stoves
    Canteen;meals;50000;
    Repairs;days;91350,50;

    Building;;1.000;
    Fundry;;5;
    canteen;;50000;
    Computers;hours
    """)
  expect screen.contains("It has 6 problems.") and screen.count("Row ") == 6
  expect screen.contains("Row 1, Stoves: This column is a workshop's")
  expect screen.contains(`Row 3, Serves in: The table has "hours" for Repairs, and not "days".`)
  expect screen.contains(`Row 5, Own cost: "1.000" isn't a figure`)
  expect screen.contains("Row 6, Name: Fundry isn't in the table, and a new row needs Serves in")
  expect screen.contains("Row 7, Name: canteen is given again, after row 2.")
  expect screen.contains("Row 8: It has too few cells")
  expect desk.press("y" + escape).contains("Canteen meals 48 200.00")
  expect io.read("costs.json") == example
}

test "a file that can't be read says why, and its name can be amended" {
  var desk = Desk.with_example()
  io.make_folders("books")
  expect desk.press("ibooks\r").contains("Can't read books")
  expect desk.press("/in.csv\r").contains("The CSV file books/in.csv is missing.")
  for (text, reason) in [
    ("", "is empty"),
    ("Name\n\"", "Row 2 is badly quoted"),
    ("A", "isn't Name"),
  ] {
    io.save("books/in.csv", text)
    expect desk.press("\r").contains(reason)
  }
}

test "the table's keys do nothing behind a preview" {
  var desk = Desk.with_example()
  _ = desk.press(right + right)
  screen = desk.read_in(canteen_file)
  expect desk.press("7\r>xwKilns\rsie") == screen and io.read("costs.json") == example
}

test "a change can be read whole, however long its names and figures" (length: NameLength) {
  (giver, user) = (long_name(length, "1"), long_name(length, "2"))
  var desk =
    Desk(Sheet.of([service(giver, 0, unit: giver), workshop(user, 0, [(giver, 1_234_567)])]))
  screen = desk.read_in("Name;{giver}\n{user};92233720368547758,07")
  expect screen.contains("{user}, {giver} from {giver}: 1 234 567 → 92 233 720 368 547 758.07")
  expect not breaks_a_figure(desk.frame().text())
}

test "y shows the preview afresh if a colleague has changed the table" {
  var ane = Desk.with_example(), jon = Desk.open()
  _ = ane.read_in(canteen_file)
  _ = jon.press("{down}{right}{right}90 000\r{down.repeat(3)}{right}3 000\r")
  screen = ane.press("y")
  expect screen.contains("Nothing was saved, because a colleague has changed the table")
  expect screen.contains("Foundry, meals from Canteen: 3 000 → 3 100")
  expect screen.contains("707 800.25 € after") and saved_sheet() == jon.state.table.figures

  io.remove("in.csv")
  expect ane.press("y").contains("Repairs hours 90 000.00")
  expect saved_sheet()
    == jon.state.table.figures
      .changed(:set_use("Foundry", "Canteen", 3100))
      .changed(:set_use("Bicycles", "Canteen", 0))
      .changed(:set_use("Stoves", "Canteen", 1250.50))
}

test "after a colleague's change, the file may have problems, or nothing left to change" {
  var ane = Desk.with_example(), jon = Desk.open()
  _ = ane.read_in(canteen_file)
  is_renamed = each(true, false)
  _ = jon.press(if is_renamed { "\rs\r" } else { "iin.csv\ry" })
  screen = ane.press("yy")
  expect screen.contains("Nothing was saved") and saved_sheet() == jon.state.table.figures
  expect screen.contains(
    if is_renamed { "Row 1, CANTEEN: This column is unknown" } else { "nothing would change" }
  )
}

// The change that a row of the preview tells of, once its old figure has been checked.
fn change_told(row: Str, figures: Sheet) -> Change? {
  (name, rest) = row.trim().cut_text(", ")
  told = try rest
  if told == "a workshop" { return :add(name, :workshop) }
  if told.strip_prefix("a department that serves in ") is some(unit) {
    return :add(name, :service(unit))
  }

  (what, some(both)) = told.cut_text(": ") else return none
  (was, some(now)) = both.cut_text(" → ") else panic("it has both figures")
  expect was != now and figures.changed(figure_change(name, what, was)) == figures
  figure_change(name, what, now)
}

fn figure_change(name: Str, what: Str, figure: Str) -> Change {
  amount = amounts.parse(figure) else panic("it's a figure")
  if what == "own cost" { return :set_cost(name, amount) }
  :set_use(name, what.trim_prefix("hours from "), amount)
}

// A Sketch spells out some uses of zero, which the program doesn't store.
fn without_zeros(figures: Sheet) -> Sheet {
  var departments = figures.departments
  for edit user in departments { user.usage.retain((_, used) => used > 0) }
  Sheet.of(departments)
}

test "y makes just the changes that are on screen" (
  sketch: Sketch,
  links: [(Slot, Slot, Small); 24],
  costs: [(Slot, u32); 3],
  unknown: [Slot; 2],
) {
  var before = sketch.sheet(), wanted = Sketch { ..sketch, links }
  for (at, cents) in costs { wanted.departments[at].1 = cents }
  for at in Set.of(unknown) {
    if at <= sketch.size { before = before.changed(:remove("D{at}")) }
  }

  var desk = Desk(without_zeros(before), (100, 120))
  var told = saved_sheet()
  _ = desk.read_in(export.table_text(wanted.sheet()))
  for row in desk.frame().text().lines() {
    if change_told(row, told) is some(change) { told = told.changed(change) }
  }

  _ = desk.press("y")
  expect saved_sheet() == told
  expect told.departments.sorted_by(each => copy each.name)
    == without_zeros(wanted.sheet()).departments
}
