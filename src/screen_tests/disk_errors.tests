// Errors that may come after a file has its new contents, and what's said of such a save.
import io
import system { FakeDisk, FakeLog }
import tasks
import extra/term_ui as ui
import ../app { App }
import ../samples { cooperative, example }
import ../sheet { Change, Sheet }
import ./csv_samples { nurse_file }
import ./desk { Desk, save_as_colleague, saved_costs, saved_sheet }
import ./errands { saves }
import ./keys { down, escape, right }

with Fs, Disk, FileInfo, FileControl = FakeDisk.new(), Log = FakeLog.new()

const written_anyway = "was written, but the disk reported an error."

// Presses the keys on a disk whose sync fails once the file has been replaced.
fn Desk.press_with_late_error(edit self, keys: Str) -> Text {
  Fs.syncs_before_failure = 1
  screen = @press(keys)
  Fs.syncs_before_failure = none
  screen
}

test "a removal that the disk fails at the very end of is said to be written, and is taken back" {
  var desk = Desk.with_example()
  expect desk.press_with_late_error("{down}xy").contains("costs.json {written_anyway}")
  screen = desk.press(escape)
  expect not screen.contains("Repairs") and screen.contains("Total 617 800.25")
  expect desk.press("uy").contains("Total 709 150.75") and desk.has_example()
}

test "a spreadsheet that's written despite an error closes its preview, and blames no colleague" {
  var desk = Desk.with_example()
  _ = desk.read_in(nurse_file)
  screen = desk.press_with_late_error("y")
  expect screen.contains(written_anyway) and not screen.contains("Nothing is saved yet")
  expect desk.press("y") == screen and not screen.contains("colleague")
  expect desk.press(escape).contains("Total 754 150.75")
  expect desk.undo() == "Undone: all that the CSV file changed." and desk.has_example()
}

test "the first change makes the file, though the disk fails at the very end" {
  var desk = Desk.open()
  expect desk.press_with_late_error("wKilns\r").contains(written_anyway)
  io.remove("costs.json")
  expect desk.press("{escape}wLamps\r").contains("costs.json is missing")
}

test "whatever is saved, the message that it was written despite an error stays until Escape" {
  var desk = Desk.about_to_save()
  keys = each(saves().map(save => save.keys()) + ["enew.csv\r", "spy"])
  expect desk.press_with_late_error(keys).contains(written_anyway)
  desk.expect_to_be_held()
  expect desk.press(escape).contains("e write CSV")
}

test "a colleague who saves while the disk is failing doesn't hide that a change was written" {
  run_as_written()
  (save, is_clashing) = (each(saves()), each(false, true))
  var desk = Desk.about_to_save()
  _ = desk.press(save.first_keys)
  before = saved_sheet()
  (screen, _) = simulate(
    replay: "slow(Disk.sync_yielding, 2, 1s)",
    () => tasks.all(
      () => desk.press(save.last_key),
      () => {
        _ = tasks.sleep(500ms)
        var change: Change = :add("Lamps", :workshop)
        if is_clashing { change = :rename(saved_sheet().departments[1].name, "Lamps") }
        save_as_colleague(change)
        Fs.failing_syncs = 1
      },
    ),
  )
  expect saved_sheet() != before and desk.state.table.figures == saved_sheet()
  expect screen.contains(written_anyway) or (is_clashing and screen.contains("can't tell whether"))
}

// More than the file calls that any key makes.
const most_calls = 70

// Presses the key on a disk that lets `passing` calls through, and fails the next. One that dies
// fails the rest too. Returns the message, if the key made that many calls.
fn Desk.press_failing(edit self, key: Str, passing: Int, dies: Bool) -> Text? {
  calls = [passing] + List.filled(if dies { most_calls } else { 0 }, 0)
  Fs.failing_calls = calls
  screen = @press(key)
  has_failed = Fs.failing_calls.size < calls.size
  Fs.failing_calls = []
  if has_failed { screen } else { none }
}

// What's on screen and in the file, and what the file holds after u.
fn Desk.aftermath(edit self) -> (Sheet, (Int, Int), Sheet, Sheet) {
  _ = @press(escape)
  (shown, cursor, saved) = (copy @state.table.figures, @cursor(), saved_sheet())
  _ = @press("uy")
  (shown, cursor, saved, saved_sheet())
}

// A window in the same state, on a file that has these contents again.
fn Desk.again(self, contents: [u8]) -> Desk {
  io.save("costs.json", contents)
  var desk = Desk { state: @state, session: ui.Session.new((80, 24)) }
  _ = desk.frame()
  desk
}

test "wherever the disk fails, a change is refused and not made, or counts like any other" {
  set_time_limit(120s)
  run_as_written()  // It fails each call itself.
  (save, dies) = (each(saves()), each(false, true))
  var ready = Desk.about_to_save()
  _ = ready.press(save.first_keys)
  contents = io.read("costs.json")
  var dropped = ready.again(contents), made = ready.again(contents)
  without = dropped.aftermath()
  io.save("costs.json", contents)
  _ = made.press(save.last_key)
  with_it = made.aftermath()

  for passing in 0..=most_calls {
    expect passing < most_calls
    var desk = ready.again(contents)
    screen = desk.press_failing(save.last_key, passing, dies) else break
    is_replaced = io.read("costs.json") != contents
    if screen.contains("Can't save") {
      expect not is_replaced and desk.aftermath() == without
    } else if screen.contains("can't tell whether it was written") {
      // If it was, it can still be taken back, and if it wasn't, u takes back nothing else.
      expect dies
      (_, _, _, undone) = desk.aftermath()
      expect undone.departments
        == (if is_replaced or save is :undo { with_it.3 } else { without.2 }).departments
    } else {
      expect is_replaced and desk.aftermath() == with_it
    }
  }
}

test "wherever the disk fails, a file is said to be written out just if it was" {
  set_time_limit(120s)
  run_as_written()  // It fails each call itself.
  (keys, last_key, name) = each(
    ("enew.csv", "\r", "new.csv"),
    ("seold.csv\r", "y", "old.csv"),
    ("sp", "y", "out.txt"),
    ("spyp", "y", "out.txt"),
  )
  dies = each(false, true)
  for passing in 0..=most_calls {
    expect passing < most_calls
    Fs.files.clear()
    io.save("old.csv", "last year's")
    var desk = Desk(cooperative())
    _ = desk.press(keys)

    // The last of these writes what the file has already, so its contents wouldn't tell.
    earlier = io.stat("./{name}")?.inode
    screen = desk.press_failing(last_key, passing, dies) else break
    if screen.contains("can't tell whether it was written") {
      expect dies
    } else {
      expect (io.stat("./{name}")?.inode == earlier) == screen.contains("Can't ")
    }
  }
}

test "whatever fails while colleagues save together, a figure is in the file unless it's refused" {
  io.save("costs.json", example)
  states = List.filled(2, App.open("costs.json", "out.txt"))
  screens = simulate(() => tasks.map([0, 1], row => {
    var desk = Desk { state: states[row], session: ui.Session.new((80, 24)) }
    desk.press("{down.repeat(row)}{right}{right}7\r")
  }))

  for row, screen in screens {
    if not screen.contains("can't tell whether") {
      expect (saved_costs()[row] == 7) == not screen.contains("Can't save")
    }
  }
}
