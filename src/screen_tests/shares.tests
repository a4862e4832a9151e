// The list of shares, and the dead ends that prevent it.
import system { FakeDisk, FakeLog }
import ../amounts
import ../samples { NameLength, Tangle, cooperative, long_name, service, workshop }
import ../sheet { Sheet }
import ./desk { Desk }
import ./keys { down, end, escape, page_down, up }

with Fs, Disk, FileInfo, FileControl = FakeDisk.new(), Log = FakeLog.new()

test "s shows the shares and the rates" {
  var desk = Desk(cooperative())
  screen = desk.press("s")
  expect screen.contains("Bicycles 0.00 900.00 900.00")
  expect screen.contains("Foundry 100.00 1 400.00 1 500.00")
  expect screen.contains("Total 100.00 2 300.00 2 400.00")
  expect screen.contains("Canteen meals 4.0000 € each")
}

test "each workshop's row has its own share, and opens its own statement" (tangle: Tangle) {
  set_time_limit(120s)
  issued = samples.issued(tangle.sheet())
  var desk = Desk(tangle.sheet(), (120, 24))
  _ = desk.press("s")
  for column, share in issued.totals {
    (name, own) = (issued.workshop(column).name, issued.workshop(column).cost.units)
    row = [own, share - own, share].map(cents => amounts.money(cents)).join(" ")
    expect desk.press("\r").contains("{name} bears {amounts.money(share)} €")
    expect desk.press(escape + down).contains("{name} {row}")
  }
}

test "names go by character code, in the list of shares and in a tie over a cent" {
  var desk = Desk.open()
  _ = desk.read_in("""
    Name;Serves in;Own cost;Vans
    Vans;km;100;
    Área;(workshop);;1
    altzairua;(workshop);;1
    Zura;(workshop);;1
    """)
  expect desk.press("ys")
    .replace("■", "")
    .contains("Zura 0.00 33.34 33.34  altzairua 0.00 33.33 33.33  Área 0.00 33.33 33.33")
}

test "workshops whose long names begin alike can be told apart in the list of shares" {
  var desk = Desk(Sheet.of([
    workshop("Taller de mecanizado de precisión Norte", 1),
    workshop("Taller de mecanizado de precisión Sur", 2),
  ]))
  screen = desk.press("s")
  expect screen.contains("Norte") and screen.contains("Sur")
}

test "the shares and rates have every figure and word, however long the names and units" (
  name_length: NameLength,
  unit_length: NameLength,
  cents: u32,
) {
  (giver, user) = (long_name(name_length, "1"), long_name(name_length, "2"))
  unit = long_name(unit_length, "3")
  cost = amounts.TwoPlaces.units(cents)
  var desk = Desk(Sheet.of([service(giver, cost, unit: unit), workshop(user, 0, [(giver, 1)])]))
  screen = desk.press("s")
  shown = amounts.money(cents)
  zeros = match cents {
    1..=9 => "0000"
    10..=99 => "000"
    else => "00"
  }

  expect screen.contains("0.00 {shown} {shown}") and screen.contains("{shown}{zeros} € each")
  words = screen.words().list()
  for label in [giver, user, unit] { expect label.words().all(word => words.has(word)) }
}

test "any name and unit that are accepted get their share, rate and statement" (label: Text) {
  name = each(
    label,
    "a".repeat(70),
    "\u{ad}",
    "{"a".repeat(24)}\u{ad}",
    "{"a".repeat(24)} \u{200b} ",
    "  工房".repeat(9),
  )
  figures = Sheet.of([service(name, 7, unit: name), workshop("W{name}", 0, [(name, 2)])]) catch _ {
    return
  }

  var desk = Desk(figures, (80, 200))
  screen = desk.press("s")
  expect screen.contains("0.00 7.00 7.00") and screen.contains("3.5000 € each")
  expect desk.press("\r").contains("Final share 7.00")
}

test "no shares are shown until a dead end is fixed" {
  var desk = Desk(cooperative())
  screen = desk.press("dArchive\rboxes\rs")
  expect screen.contains("no other department uses Archive")
    and screen.contains("No shares are issued")
  expect not screen.contains("Final share")
  fixed = desk.press("{escape}{up}{end}3\rs")
  expect fixed.contains("Final share") and not fixed.contains("No shares")
}

test "every dead end is named, however many there are" {
  var desk = Desk(Sheet.of(List.filled_by(30, at => service("S{at}", 1))))
  screens = desk.press("s") + desk.press(page_down)
  for at in 0..30 { expect screens.contains("no other department uses S{at}.") }
}
