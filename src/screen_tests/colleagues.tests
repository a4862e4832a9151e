// Several windows on one file, whose screens go out of date.
import io
import system { FakeDisk, FakeLog }
import ../samples { cooperative, workshop }
import ./desk { Desk, files_on_disk, saved_sheet }
import ./keys { clear, down, escape, right, up }

with Fs, Disk, FileInfo, FileControl = FakeDisk.new(), Log = FakeLog.new()

test "colleagues see each other's figures when they next save" {
  var ane = Desk(cooperative()), jon = Desk(cooperative())
  _ = ane.press("{right}{right}11\r")
  screen = jon.press("{down}{right}{right}22\r")
  expect screen.contains("Canteen meals 11.00") and screen.contains("Repairs hours 22.00")
}

test "keeping a name as it is doesn't put a colleague's screen out of date" {
  var ane = Desk(cooperative()), jon = Desk(cooperative())
  _ = jon.press("\r\r")
  expect ane.press("{right}{right}1\r").contains("Canteen meals 1.00")
}

test "clearing a use isn't accepted if a colleague has renamed the service" {
  var ane = Desk(cooperative()), jon = Desk(cooperative())
  _ = jon.press("\r{clear}Jantokia\r")
  expect ane.press("{down}{right.repeat(3)}0\r").contains("Canteen isn't in the table.")
}

test "a change isn't made to another department that has since taken the name" {
  var ane = Desk(cooperative()), jon = Desk(cooperative())
  _ = jon.press(
    each("\r{clear}Jantokia\r{down}\r{clear}Canteen\r", "xywCanteen\r{right}{right}900\r")
  )
  _ = ane.press(each("{right}{right}1\r", "xy"))
  expect saved_sheet() == jon.state.table.figures
}

test "a quantity isn't saved in a unit that a colleague has since changed" {
  var ane = Desk(cooperative()), jon = Desk(cooperative())
  _ = jon.press("{down}{right}\r{clear}days\r")
  expect ane.press("{right.repeat(4)}80").contains("The hours that Canteen got from Repairs")
  _ = ane.press("\r")
  expect saved_sheet() == jon.state.table.figures
}

test "a new department isn't added if a colleague takes its name while its unit is asked for" {
  var ane = Desk.with_example(), jon = Desk.open()
  _ = ane.press("dNurse\r")
  _ = jon.press("wNURSE\r")
  screen = ane.press("visits\r")
  expect screen.contains("Your change wasn't made") and screen.contains("The name Nurse is taken.")
  expect ane.press("7\r") == screen
  expect ane.press(escape).contains("650 NURSE (workshop)")
  expect ane.state.table.figures.departments[7..] == [workshop("NURSE", 0)]
  expect ane.press("u").contains("Nothing to undo.")
}

test "a change from an old screen is refused until Escape, and can then be made on the new one" {
  var ane = Desk(cooperative()), jon = Desk(cooperative())
  _ = jon.press("\r{clear}Jantokia\r{down}\r{clear}Canteen\r")
  expect ane.press("{right}{right}1\r\r{down}2\r").contains("Your change wasn't made")
  expect saved_sheet() == jon.state.table.figures
  expect ane.press(escape).contains("Jantokia meals 500.00")
  expect ane.press("{up}1\r").contains("Jantokia meals 1.00")
}

test "Enter opens the chosen workshop's statement, though a colleague has added one before it" {
  var ane = Desk(cooperative()), jon = Desk.open()
  _ = ane.press("s{down}")
  _ = jon.press("wAnvils\r")
  expect ane.press("\r").contains("Foundry bears 1 500.00 €")
}

test "Enter on a workshop that a colleague has removed shows the shares afresh" {
  var ane = Desk(cooperative()), jon = Desk.open()
  _ = ane.press("s{down}")
  _ = jon.press("{down.repeat(3)}xy")
  screen = ane.press("\r")
  expect screen.contains("Bicycles 0.00 2 300.00 2 300.00") and not screen.contains("Foundry")
}

test "nothing is printed if a colleague has made a dead end since the shares were shown" {
  var ane = Desk(cooperative()), jon = Desk(cooperative())
  _ = ane.press("s")
  _ = jon.press("dArchive\rboxes\r")
  expect ane.press("py").contains("no other department uses Archive") and not io.exists("out.txt")
}

test "no shares are written out if a colleague has made a dead end since they were shown" {
  var ane = Desk.with_example(), jon = Desk.open()
  is_replacing = each(false, true)
  if is_replacing { io.save("shares.csv", "last year's") }
  _ = ane.press("seshares.csv{if is_replacing { "\r" } else { "" }}")
  _ = jon.press("dArchive\rboxes\r")
  before = files_on_disk()
  screen = ane.press(if is_replacing { "y" } else { "\r" })
  expect screen.contains("no other department uses Archive") and screen.contains("No shares")
  expect files_on_disk() == before
}

test "a statement isn't made from old figures after writing out was called off" {
  var ane = Desk.with_example(), jon = Desk.open()
  io.save("shares.csv", "last year's")
  _ = ane.press("s")
  _ = jon.press("{right}{right}50 000\r")
  expect ane.press("eshares.csv\r{escape}\r").contains("of the 710 950.75 €")
}
