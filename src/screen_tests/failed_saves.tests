// Saves that are refused because of the disk or the file, and the message that then stays.
import io
import system { FakeDisk, FakeLog }
import tasks
import ../samples { cooperative, example }
import ./csv_samples { nurse_file }
import ./desk { Desk, save_as_colleague, saved_costs, saved_sheet }
import ./errands { saves }
import ./keys { ctrl_c, down, escape, home, page_up, right }

with Fs, Disk, FileInfo, FileControl = FakeDisk.new(), Log = FakeLog.new()

test "a figure that can't be saved isn't shown as entered, and can be tried again" {
  var desk = Desk(cooperative())
  Fs.free_bytes = 0
  expect desk.press("{right}{right}77\r").contains("Can't save")
  expect desk.state.table.figures == cooperative()
  Fs.free_bytes = 1 << 20
  expect desk.press("{escape}77\r").contains("Canteen meals 77.00")
}

test "a removal or a move that can't be saved says so, and changes nothing" {
  var desk = Desk(cooperative())
  Fs.free_bytes = 0
  expect desk.press(each("xy", ">")).contains("Can't save")
  expect desk.state.table.figures == cooperative()
}

test "u says so if it can't save, and a change that wasn't saved doesn't take its turn" {
  var desk = Desk.with_example()
  _ = desk.press("{right}{right}50 000\r")
  Fs.free_bytes = 0
  screen = desk.press(">{escape}uy")
  expect screen.contains("Can't save") and screen.contains("Canteen meals 50 000.00")
  Fs.free_bytes = 1 << 20
  _ = desk.press(escape)
  expect desk.undo().contains("own cost") and desk.has_example()
}

test "a preview that can't be saved stays open, and can be tried again" {
  var desk = Desk.with_example()
  _ = desk.read_in(nurse_file)
  Fs.free_bytes = 0
  expect desk.press("y").contains("Can't save") and io.read("costs.json") == example
  Fs.free_bytes = 1 << 20
  expect desk.press("y").contains("Nurse visits 12 000.00")
}

test "statements that can't be saved aren't said to be written" {
  var desk = Desk(cooperative())
  Fs.free_bytes = 0
  screen = desk.press("spy")
  expect screen.contains("Can't save") and not screen.contains("The statements are in")
}

test "figures that are typed while a colleague's save is slow are each saved, or else none is" {
  var desk = Desk.with_example()
  _ = desk.press("{down}{right}{right}")
  keys = each("70\r{down}80\r{down}90\r", "70{down}80{down}90\r")
  (screen, _) = simulate(
    replay: "slow(Disk.sync_yielding, 1, 4500ms)",
    () => tasks.all(
      () => {
        _ = tasks.sleep(100ms)
        desk.press(keys)
      },
      () => {
        var colleague = Desk.open()
        colleague.press("{right}{right}5\r")
      },
    ),
  )
  expect screen.contains("Can't save costs.json: it's busy")
  expect saved_costs()[..4] == [5, 91_350.50, 63_900, 37_500]
}

type Trouble = missing | invalid | full | failing | colleague

// Presses the key while there's this trouble. Only a colleague's change outlasts it.
fn Desk.press_despite(edit self, key: Str, trouble: Trouble) -> Text {
  contents = io.read("costs.json")
  match trouble {
    :missing => io.remove("costs.json")
    :invalid => io.save("costs.json", "shopping list")
    :full => Fs.free_bytes = 0
    :failing => Fs.failing_syncs = 1
    :colleague => {
      // Every errand needs that row, or one of these names.
      save_as_colleague(:rename("Repairs", "Kilns"))
      save_as_colleague(:add("Nurse", :workshop))
    }
  }

  screen = @press(key)
  Fs.free_bytes = 1 << 20
  if trouble is :missing | :invalid { io.save("costs.json", contents) }
  screen
}

test "whatever keeps a change from being saved, its message stays until Escape drops it" {
  set_time_limit(120s)
  (save, trouble) = (each(saves()), each(Trouble.all))

  // There a colleague's change gets a fresh preview.
  if save is :accept_preview and trouble is :colleague { return }
  var desk = Desk.about_to_save()
  _ = desk.press(save.first_keys)
  cursor = desk.cursor()
  screen = desk.press_despite(save.last_key, trouble)
  expect screen.contains(match trouble {
    :missing => "costs.json is missing"
    :invalid => "isn't a valid table"
    :full | :failing => "Can't save costs.json"
    :colleague => "Your change wasn't made"
  })

  desk.expect_to_be_held(except: if save is :accept_preview { "y" } else { "" })

  expect desk.press(escape).contains("x remove") and desk.cursor() == cursor
  expect desk.state.table.figures == saved_sheet()
  before = saved_sheet()
  _ = desk.press("{page_up}{home}{right}{right}80\r")
  expect saved_sheet() == before.changed(:set_cost("Canteen", 80))
}

test "the message that the disk failed to take a CSV file or the statements stays until Escape" {
  var desk = Desk.with_example()
  io.save("old.csv", "last year's")
  _ = desk.press(each("enew.csv", "senew.csv", "eold.csv\r", "sp"))
  key = if desk.state.dialog is some(:asking(_)) { "\r" } else { "y" }
  expect desk.press_despite(key, each(Trouble.full, :failing)).contains("Can't save")
  desk.expect_to_be_held()
  expect desk.press(escape).contains("e write CSV")
}

test "Ctrl-C quits while the message of a failed save stays" {
  var desk = Desk.about_to_save()
  _ = desk.press_despite("{right}{right}70\r", each(Trouble.all))
  _ = desk.press(ctrl_c)
  expect desk.session.has_quit()
}
