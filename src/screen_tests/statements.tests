// Statements, on screen and on paper.
import io
import system { FakeDisk, FakeLog }
import ../amounts
import ../samples { NameLength, cooperative, long_name, service, workshop }
import ../sheet { Sheet }
import ./desk { Desk, breaks_a_figure, saved_sheet }
import ./keys { down, escape, right, up }

with Fs, Disk, FileInfo, FileControl = FakeDisk.new(), Log = FakeLog.new()

test "the example in README.md leads from a figure to the statements" {
  var desk = Desk.with_example()
  expect desk.press("{right}{right}50000\r").contains("Canteen meals 50 000.00 · · 60 180")
  shares = desk.press("s")
  expect shares.contains("Foundry 212 000.00 113 596.67 325 596.67")
  expect shares.contains("Total 468 200.25 242 750.50 710 950.75")

  headline = "Foundry bears 325 596.67 € of the 710 950.75 € that was spent."
  screen = desk.press("{down}\r")
  expect screen.contains(headline) and screen.contains("Canteen: 3 300 meals at 7.7097 25 441.99")
  expect screen.contains("Repairs → Computers → Canteen → Repairs → … → Foundry 34.92")
  _ = desk.press("py")
  expect io.read_text("out.txt").contains(headline)
}

test "a statement is opened, one of its routes is followed, and Escape leads back" {
  var desk = Desk(cooperative())
  expect desk.press("s{down}\r").contains("Foundry bears 1 500.00 €")
  expect desk.press("{down.repeat(10)}\r")
    .contains("Repairs → Computers → Canteen → Repairs → Foundry 87.50")
  expect desk.press(escape).contains("Passed on")
  expect desk.press(escape).contains("Serves in")
}

test "a statement's headline doesn't break an amount in two" {
  var desk = Desk(Sheet.of([workshop("Taller de mecanizado de precisión Norte", 1_234_872.50)]))
  _ = desk.press("s\r")
  expect desk.frame().text().contains("1 234 872.50 € that was spent")
}

test "no statement breaks a figure, on screen or paper" (
  length: NameLength,
  cents: u32,
  extra: u8,
) {
  (name, figure) = (long_name(length, "s"), amounts.TwoPlaces.units(Int(cents) + 100_000))
  figures =
    Sheet.of([service(name, figure), workshop(long_name(length, "w"), figure, [(name, figure)])])
  var desk = Desk(figures, (50 + extra % 50, 60))
  _ = desk.press("s\r")
  expect not breaks_a_figure(desk.frame().text())
  _ = desk.press("py")
  pages = io.read_text("out.txt")
  expect not breaks_a_figure(pages)

  // A printer would break a longer row wherever it happened to end.
  expect pages.lines().all(row => row.char_count() <= 78)
}

test "p asks, and then writes a page for each workshop" {
  var desk = Desk(cooperative())
  expect desk.press("sp").contains("out.txt") and not io.exists("out.txt")
  expect desk.press("y").contains("The statements are in out.txt.")
  pages = io.read_text("out.txt")
  expect pages.starts_with("Bicycles bears 900.00") and pages.contains("\x0cFoundry bears 1 500.00")
}

test "p says until the next key that a folder is missing, and works once that's made" {
  var desk = Desk.with_example()
  desk.state.statements_file = "out/members.txt"
  shares = desk.press("s")
  expect desk.press("p").contains("out/members.txt")
  expect desk.press("y").contains("Can't save out/members.txt") and desk.state.dialog is none
  expect desk.press(up) == shares

  io.make_folders("out")
  expect desk.press("py").contains("The statements are in out/members.txt.")
  expect io.read_text("out/members.txt").starts_with("Bicycles bears 252 240.62 €")
}

test "the statements are never written over the table" {
  var desk = Desk(cooperative())
  desk.state.statements_file = "./costs.json"
  expect desk.press(">spy").contains("can't be saved over the table")
  expect saved_sheet() == desk.state.table.figures
}
