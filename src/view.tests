import io
import system { FakeDisk, FakeLog }
import tasks
import ./samples {
  NameLength, Sketch, Slot, Small, Tangle, cooperative, example, long_name, service, workshop,
}
import ./sheet { Change, Sheet }
import ./screen_tests/csv_samples {
  as_written, canteen_file, example_shares, example_table, nurse_file,
}
import ./screen_tests/desk {
  Desk, breaks_a_figure, files_on_disk, outcome_of, save_as_colleague, saved_costs, saved_names,
  saved_shares, saved_sheet,
}
import ./screen_tests/errands { Errand, saves }
import ./screen_tests/keys {
  Stride, back_tab, clear, ctrl_c, down, end, escape, home, left, other_chars, other_inputs,
  page_down, page_up, paste, right, shortcuts, up,
}

with Fs, Disk, FileInfo, FileControl = FakeDisk.new(), Log = FakeLog.new()

test "the helpers see the files on this test's disk" {
  _ = Desk.with_example()
  expect files_on_disk() == Fs.files and files_on_disk().has("costs.json")
}

test "a figure that can't be saved isn't shown as entered, and can be tried again" {
  var desk = Desk(cooperative())
  Fs.free_bytes = 0
  expect desk.press("{right}{right}77\r").contains("Can't save")
  expect desk.state.table.figures == cooperative()
  Fs.free_bytes = 1 << 20
  expect desk.press("{escape}77\r").contains("Canteen meals 77.00")
}

test "statements that can't be saved aren't said to be written" {
  var desk = Desk(cooperative())
  Fs.free_bytes = 0
  screen = desk.press("spy")
  expect screen.contains("Can't save") and not screen.contains("The statements are in")
}

test "a removal or a move that can't be saved says so, and changes nothing" {
  var desk = Desk(cooperative())
  Fs.free_bytes = 0
  expect desk.press(each("xy", ">")).contains("Can't save")
  expect desk.state.table.figures == cooperative()
}

test "a preview that can't be saved stays open, and can be tried again" {
  var desk = Desk.with_example()
  _ = desk.read_in(nurse_file)
  Fs.free_bytes = 0
  expect desk.press("y").contains("Can't save") and io.read("costs.json") == example
  Fs.free_bytes = 1 << 20
  expect desk.press("y").contains("Nurse visits 12 000.00")
}

test "u says so if it can't save, and a change that wasn't saved doesn't take its turn" {
  var desk = Desk.with_example()
  _ = desk.press("{right}{right}50 000\r")
  Fs.free_bytes = 0
  screen = desk.press(">{escape}uy")
  expect screen.contains("Can't save") and screen.contains("Canteen meals 50 000.00")
  Fs.free_bytes = 1 << 20
  _ = desk.press(escape)
  expect desk.undo().contains("own cost") and desk.has_example()
}

test "figures that are typed while a colleague's save is slow are each saved, or else none is" {
  var desk = Desk.with_example()
  _ = desk.press("{down}{right}{right}")
  keys = each("70\r{down}80\r{down}90\r", "70{down}80{down}90\r")
  (screen, _) = simulate(
    replay: "slow(Disk.sync_yielding, 1, 4500ms)",
    () => tasks.all(
      () => {
        _ = tasks.sleep(100ms)
        desk.press(keys)
      },
      () => {
        var colleague = Desk.open()
        colleague.press("{right}{right}5\r")
      },
    ),
  )
  expect screen.contains("Can't save costs.json: it's busy")
  expect saved_costs()[..4] == [5, 91_350.50, 63_900, 37_500]
}

// Has the example, and a change to take back. The cursor is on Repairs' name.
fn Desk.about_to_save() -> Desk {
  var desk = Desk.with_example()
  io.save("in.csv", nurse_file)
  _ = desk.press("{down}{right}{right}9\r{home}")
  desk
}

type Trouble = missing | invalid | full | failing | colleague

// Presses the key while there's this trouble. Only a colleague's change outlasts it.
fn Desk.press_despite(edit self, key: Str, trouble: Trouble) -> Text {
  contents = io.read("costs.json")
  match trouble {
    :missing => io.remove("costs.json")
    :invalid => io.save("costs.json", "shopping list")
    :full => Fs.free_bytes = 0
    :failing => Fs.failing_syncs = 1
    :colleague => {
      // Every errand needs that row, or one of these names.
      save_as_colleague(:rename("Repairs", "Kilns"))
      save_as_colleague(:add("Nurse", :workshop))
    }
  }

  screen = @press(key)
  Fs.free_bytes = 1 << 20
  if trouble is :missing | :invalid { io.save("costs.json", contents) }
  screen
}

// Presses every key but Escape, Ctrl-C and `except`, and expects none to do anything.
fn Desk.expect_to_be_held(edit self, except: Str = "") {
  (screen, before, cursor) = (@press(""), files_on_disk(), @cursor())
  for keys in other_inputs().filter(keys => keys != except) {
    expect @press(keys) == screen and files_on_disk() == before and @cursor() == cursor
  }

  expect not @session.has_quit()
}

test "whatever keeps a change from being saved, its message stays until Escape drops it" {
  set_time_limit(120s)
  (save, trouble) = (each(saves()), each(Trouble.all))

  // There a colleague's change gets a fresh preview.
  if save is :accept_preview and trouble is :colleague { return }
  var desk = Desk.about_to_save()
  _ = desk.press(save.first_keys)
  cursor = desk.cursor()
  screen = desk.press_despite(save.last_key, trouble)
  expect screen.contains(match trouble {
    :missing => "costs.json is missing"
    :invalid => "isn't a valid table"
    :full | :failing => "Can't save costs.json"
    :colleague => "Your change wasn't made"
  })

  desk.expect_to_be_held(except: if save is :accept_preview { "y" } else { "" })

  expect desk.press(escape).contains("x remove") and desk.cursor() == cursor
  expect desk.state.table.figures == saved_sheet()
  before = saved_sheet()
  _ = desk.press("{page_up}{home}{right}{right}80\r")
  expect saved_sheet() == before.changed(:set_cost("Canteen", 80))
}

test "so does the message that the disk failed to take a CSV file or the statements" {
  var desk = Desk.with_example()
  io.save("old.csv", "last year's")
  _ = desk.press(each("enew.csv", "senew.csv", "eold.csv\r", "sp"))
  key = if desk.state.dialog is some(:asking(_)) { "\r" } else { "y" }
  expect desk.press_despite(key, each(Trouble.full, :failing)).contains("Can't save")
  desk.expect_to_be_held()
  expect desk.press(escape).contains("e write CSV")
}

test "Ctrl-C quits while such a message stays" {
  var desk = Desk.about_to_save()
  _ = desk.press_despite("{right}{right}70\r", each(Trouble.all))
  _ = desk.press(ctrl_c)
  expect desk.session.has_quit()
}

const written_anyway = "was written, but the disk reported an error."

// Presses the keys on a disk whose sync fails once the file has been replaced.
fn Desk.press_with_late_error(edit self, keys: Str) -> Text {
  Fs.syncs_before_failure = 1
  screen = @press(keys)
  Fs.syncs_before_failure = none
  screen
}

test "a removal that the disk fails at the very end of is said to be written, and is taken back" {
  var desk = Desk.with_example()
  expect desk.press_with_late_error("{down}xy").contains("costs.json {written_anyway}")
  screen = desk.press(escape)
  expect not screen.contains("Repairs") and screen.contains("Total 617 800.25")
  expect desk.press("uy").contains("Total 709 150.75") and desk.has_example()
}

test "so is a spreadsheet, whose preview closes, and no colleague is blamed" {
  var desk = Desk.with_example()
  _ = desk.read_in(nurse_file)
  screen = desk.press_with_late_error("y")
  expect screen.contains(written_anyway) and not screen.contains("Nothing is saved yet")
  expect desk.press("y") == screen and not screen.contains("colleague")
  expect desk.press(escape).contains("Total 754 150.75")
  expect desk.undo() == "Undone: all that the CSV file changed." and desk.has_example()
}

test "the first change makes the file, though the disk fails at the very end" {
  var desk = Desk.open()
  expect desk.press_with_late_error("wKilns\r").contains(written_anyway)
  io.remove("costs.json")
  expect desk.press("{escape}wLamps\r").contains("costs.json is missing")
}

// More than the file calls that any key makes.
const most_calls = 70

// Presses the key on a disk that lets `passing` calls through, and fails the next. One that dies
// fails the rest too. Returns the message, if the key made that many calls.
fn Desk.press_failing(edit self, key: Str, passing: Int, dies: Bool) -> Text? {
  calls = [passing] + List.filled(if dies { most_calls } else { 0 }, 0)
  Fs.failing_calls = calls
  screen = @press(key)
  has_failed = Fs.failing_calls.size < calls.size
  Fs.failing_calls = []
  if has_failed { screen } else { none }
}

// What's on screen and in the file, and what the file holds after u.
fn Desk.aftermath(edit self) -> (Sheet, (Int, Int), Sheet, Sheet) {
  _ = @press(escape)
  (shown, cursor, saved) = (copy @state.table.figures, @cursor(), saved_sheet())
  _ = @press("uy")
  (shown, cursor, saved, saved_sheet())
}

test "wherever the disk fails, a change is refused and not made, or counts like any other" {
  set_time_limit(120s)
  run_as_written()  // It fails each call itself.
  (save, dies) = (each(saves()), each(false, true))
  var ready = Desk.about_to_save()
  _ = ready.press(save.first_keys)
  contents = io.read("costs.json")
  var dropped = ready.again(contents), made = ready.again(contents)
  without = dropped.aftermath()
  io.save("costs.json", contents)
  _ = made.press(save.last_key)
  with_it = made.aftermath()

  for passing in 0..=most_calls {
    expect passing < most_calls
    var desk = ready.again(contents)
    screen = desk.press_failing(save.last_key, passing, dies) else break
    is_replaced = io.read("costs.json") != contents
    if screen.contains("Can't save") {
      expect not is_replaced and desk.aftermath() == without
    } else if screen.contains("can't tell whether it was written") {
      // If it was, it can still be taken back, and if it wasn't, u takes back nothing else.
      expect dies
      (_, _, _, undone) = desk.aftermath()
      expect undone.departments
        == (if is_replaced or save is :undo { with_it.3 } else { without.2 }).departments
    } else {
      expect is_replaced and desk.aftermath() == with_it
    }
  }
}

// A window in the same state, on a file that has these contents again.
fn Desk.again(self, contents: [u8]) -> Desk {
  io.save("costs.json", contents)
  var desk = Desk { state: @state, session: ui.Session.new((80, 24)) }
  _ = desk.frame()
  desk
}

test "wherever the disk fails, a file is said to be written out just if it was" {
  set_time_limit(120s)
  run_as_written()  // It fails each call itself.
  (keys, last_key, name) = each(
    ("enew.csv", "\r", "new.csv"),
    ("seold.csv\r", "y", "old.csv"),
    ("sp", "y", "out.txt"),
    ("spyp", "y", "out.txt"),
  )
  dies = each(false, true)
  for passing in 0..=most_calls {
    expect passing < most_calls
    Fs.files.clear()
    io.save("old.csv", "last year's")
    var desk = Desk(cooperative())
    _ = desk.press(keys)

    // The last of these writes what the file has already, so its contents wouldn't tell.
    earlier = io.stat("./{name}")?.inode
    screen = desk.press_failing(last_key, passing, dies) else break
    if screen.contains("can't tell whether it was written") {
      expect dies
    } else {
      expect (io.stat("./{name}")?.inode == earlier) == screen.contains("Can't ")
    }
  }
}

test "whatever is saved, the message that it was written despite an error stays until Escape" {
  var desk = Desk.about_to_save()
  keys = each(saves().map(save => save.keys()) + ["enew.csv\r", "spy"])
  expect desk.press_with_late_error(keys).contains(written_anyway)
  desk.expect_to_be_held()
  expect desk.press(escape).contains("e write CSV")
}

test "a colleague who saves while the disk is failing doesn't hide that a change was written" {
  run_as_written()
  (save, is_clashing) = (each(saves()), each(false, true))
  var desk = Desk.about_to_save()
  _ = desk.press(save.first_keys)
  before = saved_sheet()
  (screen, _) = simulate(
    replay: "slow(Disk.sync_yielding, 2, 1s)",
    () => tasks.all(
      () => desk.press(save.last_key),
      () => {
        _ = tasks.sleep(500ms)
        var change: Change = :add("Lamps", :workshop)
        if is_clashing { change = :rename(saved_sheet().departments[1].name, "Lamps") }
        save_as_colleague(change)
        Fs.failing_syncs = 1
      },
    ),
  )
  expect saved_sheet() != before and desk.state.table.figures == saved_sheet()
  expect screen.contains(written_anyway) or (is_clashing and screen.contains("can't tell whether"))
}

test "whatever fails while colleagues save together, a figure is in the file unless it's refused" {
  io.save("costs.json", example)
  states = List.filled(2, App.open("costs.json", "out.txt"))
  screens = simulate(() => tasks.map([0, 1], row => {
    var desk = Desk { state: states[row], session: ui.Session.new((80, 24)) }
    desk.press("{down.repeat(row)}{right}{right}7\r")
  }))

  for row, screen in screens {
    if not screen.contains("can't tell whether") {
      expect (saved_costs()[row] == 7) == not screen.contains("Can't save")
    }
  }
}
