// What the table shows, and moving and removing its rows.
import system { FakeDisk, FakeLog }
import extra/term_ui as ui
import ../amounts
import ../samples { NameLength, cooperative, long_name, service, workshop }
import ../sheet { Sheet }
import ./desk { Desk, saved_sheet }
import ./keys { down, end, escape, right }

with Fs, Disk, FileInfo, FileControl = FakeDisk.new(), Log = FakeLog.new()

test "the table shows costs, use and totals, and says what the cursor is on" {
  var desk = Desk(cooperative())
  screen = desk.press(down + right.repeat(3))
  expect screen.contains("Repairs hours 1 400.00 150 · ·")
  expect screen.contains("Foundry (workshop) 100.00 100 40 ·")
  expect screen.contains("Total 2 400.00 300 80 40")
  expect screen.contains("The meals that Repairs got from Canteen")
  expect ui.highlighted_text(desk.frame()).trim() == "150"
}

test "a dead end is named below the table" {
  var desk =
    Desk(Sheet.of([service("A", 1, [("B", 1)]), service("B", 1, [("A", 1)]), workshop("W", 1)]))
  expect desk.press("").contains("Dead end: A and B serve only each other.")
}

test "a large table scrolls both ways, and keeps its names in view" {
  var desk = Desk(Sheet.of(List.filled_by(40, at => service("S{at}", 1, [("S39", 7)]))))
  expect desk.press("").contains("more →")
  screen = desk.press(down.repeat(50) + end)
  expect screen.contains("← more") and screen.contains("to 40 of 40") and screen.contains("S39 ·")
  expect ui.highlighted_text(desk.frame()).trim() == "7"
}

test "a figure that doesn't fit a narrow table isn't shown as a smaller one" {
  var desk = Desk(Sheet.of([workshop("Taller de mecanizado Sur", 1_234_567)]), (34, 24))
  expect desk.press(right + right).contains("Sur 1 234…")
}

test "the figure under the cursor is whole or marked as cut" (
  length: NameLength,
  cents: u32,
  extra: u8,
) {
  figures = Sheet.of([workshop(long_name(length, "w"), amounts.TwoPlaces.units(cents))])
  var desk = Desk(figures, (30 + extra % 20, 24))
  _ = desk.press(end)
  shown = ui.highlighted_text(desk.frame())
  expect shown.trim() == amounts.money(cents) or shown.ends_with("…")
}

test "the cursor stays on its cell when a department moves" {
  var desk = Desk(cooperative())
  expect desk.press("{down}{right}{right}{right}<<")
    .contains("The meals that Repairs got from Canteen")
  expect desk.state.table.row == 0
}

test "removing asks first" {
  var desk = Desk(cooperative())
  expect desk.press("x").contains("Remove Canteen")
  expect desk.press(escape).contains("Canteen")
  expect not desk.press("xy").contains("Canteen")
}

test "u is listed with the table's keys, and works on any cell" {
  var desk = Desk.open()
  expect desk.press("").contains("u undo")
  desk = Desk.with_example()
  screen = desk.press(">{down.repeat(each(0, 5))}{right.repeat(each(0..7))}")
  expect screen.contains("u undo") and screen.contains("e write CSV") and screen.contains("q quit")
  expect desk.undo() == "Undone: moving Canteen." and desk.has_example()
}

test "any keys can be pressed, on a screen of any size" (choices: [u8; 40], width: u8, height: u8) {
  var desk = Desk(cooperative(), (width % 100, height % 30))
  for choice in choices {
    _ = desk.frame()
    var events = desk.session.active_events().filter(event => event is not :key(:char('q'), _))

    // That list has only the shortcuts, and not the keys that begin a number.
    for key in "0123456789-,".chars { events.push(:key(:char(key), :plain)) }
    desk.session.send_event(events[choice % events.size])
    expect desk.state.table.figures == saved_sheet()
    expect desk.state.screen is not :results(_) or desk.state.table.dead_ends is none
  }
}
