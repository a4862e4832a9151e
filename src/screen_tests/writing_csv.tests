// Writing the table or the shares to a CSV file, with e.
import file_details
import io
import system { FakeDisk, FakeLog }
import ../samples { example }
import ./csv_samples { as_written, example_shares, example_table }
import ./desk { Desk }
import ./keys { clear, escape, right }

with Fs, Disk, FileInfo, FileControl = FakeDisk.new(), Log = FakeLog.new()

test "e writes the table out" {
  var desk = Desk.with_example()
  expect desk.press("etable.csv\r").contains("Wrote the table to table.csv.")
  expect io.read("table.csv") == as_written(example_table)
}

test "a table is written out though it's empty, or has a dead end" {
  var desk = Desk.open()
  _ = desk.press("eempty.csv\rdArchive\rboxes\retable.csv\r")
  expect io.read("empty.csv") == as_written("Name;Serves in;Own cost")
  expect io.read("table.csv") == as_written("Name;Serves in;Own cost;Archive\nArchive;boxes;0,00;")
}

test "e on the shares or a statement writes the shares out, and returns to their list" {
  var desk = Desk.with_example()
  screen = desk.press("{each("s", "s\r")}eshares.csv\r")
  expect screen.contains("Wrote the shares to shares.csv.") and screen.contains("Passed on")
  expect io.read("shares.csv") == as_written(example_shares)
}

test "e asks before it replaces a file, and then writes what the table holds by then" {
  var ane = Desk.with_example(), jon = Desk.open()
  io.save("table.csv", "last year's")
  expect ane.press("etable.csv\r").contains("table.csv exists already. Replace it?")
  _ = ane.press("\r{escape}etable.csv\r")
  expect io.read_text("table.csv") == "last year's"
  _ = jon.press("{right}{right}7\r")
  _ = ane.press("y")
  expect io.read("table.csv") == as_written(example_table.replace("48200", "7"))
}

test "a CSV file that can't be saved says so, and its name can be amended" {
  var desk = Desk.with_example()
  io.make_folders("books")
  expect desk.press("e{each("books", "nowhere/table.csv")}\r").contains("Can't save")
  expect desk.press("{clear}books/table.csv\r").contains("Wrote the table to books/table.csv.")
}

test "the table's own file is never written over, by any name" {
  var desk = Desk.with_example()
  io.make_folders("books")
  file_details.make_symlink("costs.json", "link.csv")
  name = each("costs.json", "./costs.json", "books/../costs.json", "link.csv")
  expect desk.press("{each("", "s")}e{name}\r").contains("That's the table's own file.")
  _ = desk.press("y")
  expect io.read("costs.json") == example
}

test "y doesn't replace a file that has become the table's since it was asked about" {
  var desk = Desk.with_example()
  io.save("table.csv", "last year's")
  _ = desk.press("etable.csv\r")
  io.remove("table.csv")
  file_details.make_symlink("costs.json", "table.csv")
  expect desk.press("y").contains("That's the table's own file.")
  expect io.read("costs.json") == example
}

test "nothing is written where a new table's file will be" {
  var desk = Desk.open()
  expect desk.press("e./costs.json\r").contains("the table's own file")
  expect not io.exists("costs.json")
}

test "nothing is written through a broken link to where a new table's file will be" {
  file_details.make_symlink("costs.json", "link")
  is_table_linked = each(false, true)
  var desk = Desk.open(if is_table_linked { "link" } else { "costs.json" })
  screen = desk.press(if is_table_linked { "ecosts.json\ry" } else { "elink\ry" })
  expect screen.contains("link is a link to a file that doesn't exist")
    and not io.exists("costs.json")
}
