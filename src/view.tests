// A Session runs the view with no terminal.
import system { FakeDisk, FakeLog }
import ./samples { cooperative, service, workshop }
import ./sheet { Sheet }

const down = "\x1b[B"
const right = "\x1b[C"
const end = "\x1b[F"

with Fs, Disk, FileInfo, FileControl = FakeDisk.new(), Log = FakeLog.new()

type Desk { state: App, session: ui.Session }

fn Desk.new(take figures: Sheet, size: (Int, Int) = (80, 24)) -> Desk {
  Desk { state: App { file: "costs.json", table: Grid.of(figures) }, session: ui.Session.new(size) }
}

fn Desk.frame(edit self) -> tui.Frame {
  @session.render((edit provider) => with ui.View = edit provider { show(edit @state) })
}

// Types the keys, and returns the words on the screen, with one space between them.
fn Desk.press(edit self, keys: Str) -> Text {
  @session.send_keys(keys, uses_alt: false)
  @frame().text().words().list().join(" ")
}

test "the table shows costs, use and totals, and says what the cursor is on" {
  var desk = Desk(cooperative())
  screen = desk.press(down + right.repeat(3))
  expect screen.contains("Repairs hours 1 400.00 150 · ·")
  expect screen.contains("Foundry (workshop) 100.00 100 40 ·")
  expect screen.contains("Total 2 400.00 300 80 40")
  expect screen.contains("The meals that Repairs got from Canteen")
  expect ui.highlighted_text(desk.frame()).trim() == "150"
}

test "a dead end is named below the table" {
  var desk =
    Desk(Sheet.of([service("A", 1, [("B", 1)]), service("B", 1, [("A", 1)]), workshop("W", 1)]))
  expect desk.press("").contains("Dead end: A and B serve only each other.")
}

test "a large table scrolls both ways, and keeps its names in view" {
  var desk = Desk(Sheet.of(List.filled_by(40, at => service("S{at}", 1, [("S39", 7)]))))
  expect desk.press("").contains("more →")
  screen = desk.press(down.repeat(50) + end)
  expect screen.contains("← more") and screen.contains("to 40 of 40") and screen.contains("S39 ·")
  expect ui.highlighted_text(desk.frame()).trim() == "7"
}
