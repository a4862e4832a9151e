// A Desk runs the view with no terminal. It types keys, and reads the screen and the files.
import io
import json
import system { FakeDisk }
import extra/term_ui as ui
import extra/tui
import ../amounts { Amount }
import ../app { App }
import ../samples { cooperative, example }
import ../sheet { Change, Sheet }
import ../storage { SheetFile }
import ../view
import ./csv_samples { nurse_file }
import ./keys { down, home, other_inputs, right }

// This says which fake the helpers look inside. They run on the disk of the test that calls them.
with Fs, Disk, FileInfo, FileControl = FakeDisk.new()

pub data Desk { state: App, session: ui.Session }

pub fn Desk.new(take figures: Sheet, size: (Int, Int) = (80, 24)) -> Desk {
  io.save("costs.json", "\{\"departments\":{json.encode(figures.departments)}}")
  Desk.open(size: size)
}

pub fn Desk.open(file: Path = "costs.json", size: (Int, Int) = (80, 24)) -> Desk {
  Desk { state: App.open(file, "out.txt"), session: ui.Session.new(size) }
}

pub fn Desk.with_example() -> Desk {
  io.save("costs.json", example)
  Desk.open()
}

// Has the example, and a change to take back. The cursor is on Repairs' name.
pub fn Desk.about_to_save() -> Desk {
  var desk = Desk.with_example()
  io.save("in.csv", nurse_file)
  _ = desk.press("{down}{right}{right}9\r{home}")
  desk
}

pub fn Desk.frame(edit self) -> tui.Frame {
  @session.render((edit provider) => with ui.View = edit provider { view.show(edit @state) })
}

// Types the keys, and returns the words on the screen, with one space between them.
pub fn Desk.press(edit self, keys: Str) -> Text {
  @session.send_keys(keys, uses_alt: false)
  @frame().text().words().list().join(" ")
}

// The words between the dialog's borders, with one space between them.
pub fn Desk.dialog_words(edit self) -> Text {
  rows = @frame().text().lines().filter_map(row => copy row.split_text("│").get(1))
  rows.join(" ").words().list().join(" ")
}

pub fn Desk.cursor(self) -> (Int, Int) { (@state.table.row, @state.table.column) }

// Saves the text as a CSV file and reads it in.
pub fn Desk.read_in(edit self, text: Str) -> Text {
  io.save("in.csv", text)
  @press("iin.csv\r")
}

// Presses u and y, and returns the line that says what was taken back.
pub fn Desk.undo(edit self) -> Text {
  _ = @press("uy")
  rows = @frame().text().lines().map(row => copy row.trim())
  rows.first_where(row => row.starts_with("Undone:")) else panic("nothing was undone: {rows}")
}

// The example's file has no count of names, so only the rows are compared.
pub fn Desk.has_example(self) -> Bool {
  io.save("example.json", example)
  rows = SheetFile("example.json").load().departments
  saved_sheet().departments == rows and @state.table.figures.departments == rows
}

// Presses every key but Escape, Ctrl-C and `except`, and expects none to do anything.
pub fn Desk.expect_to_be_held(edit self, except: Str = "") {
  (screen, before, cursor) = (@press(""), files_on_disk(), @cursor())
  for keys in other_inputs().filter(keys => keys != except) {
    expect @press(keys) == screen and files_on_disk() == before and @cursor() == cursor
  }

  expect not @session.has_quit()
}

// The screen and the saved table after these keys.
pub fn outcome_of(keys: Str) -> (Text, Sheet) {
  Fs.files.clear()
  var desk = Desk(cooperative())
  (desk.press(keys), saved_sheet())
}

pub fn files_on_disk() -> Map<Text, List<u8>> { Fs.files }

pub fn saved_sheet() -> Sheet { SheetFile("costs.json").load() }

pub fn saved_names() -> List<Text> {
  saved_sheet().departments.map(department => copy department.name)
}

// The saved table's own costs, from the top.
pub fn saved_costs() -> List<Amount> {
  saved_sheet().departments.map(department => department.cost)
}

// The saved table's final shares, by name.
pub fn saved_shares() -> Text {
  issued = samples.issued(saved_sheet())
  List
    .filled_by(
      issued.totals.size,
      at => "{issued.workshop(at).name} {amounts.money(issued.totals[at])}",
    )
    .join(", ")
}

pub fn save_as_colleague(change: Change) {
  expect SheetFile("costs.json").apply(saved_sheet(), change).outcome is :saved
}

// Whether a row ends in a whole number that the next row could be the rest of.
pub fn breaks_a_figure(page: Str) -> Bool {
  rows = page.lines().map(row => copy row.trim())
  List.filled_by(rows.size - 1, at => at).any(at => {
    last_word = rows[at].words().last() else return false
    last_word.to_int() is not none and rows[at + 1].first_bytes(3).to_int() is not none
  })
}

test "the helpers see the files on this test's disk" {
  _ = Desk.with_example()
  expect files_on_disk() == Fs.files and files_on_disk().has("costs.json")
}
