// The rates, below the shares and in a statement.
import io
import system { FakeDisk, FakeLog }
import ../amounts { Amount }
import ../model { Fraction }
import ../samples { cooperative, service, workshop }
import ../sheet { Sheet }
import ./desk { Desk }
import ./keys { end }

with Fs, Disk, FileInfo, FileControl = FakeDisk.new(), Log = FakeLog.new()

test "a long unit doesn't hide the rates" {
  unit = "square meters of heated floor space, averaged over the whole year"
  var desk = Desk(cooperative().changed(:set_unit("Repairs", unit)))
  expect desk.press("s").contains("Canteen meals 4.0000 € each")
}

test "Tab goes to the rates, which scroll while the shares stay in view" {
  services = List.filled_by(30, at => {
    service("D{(at + 1).zero_pad(2)}", amounts.TwoPlaces.units((at + 1) * 100))
  })

  foundry =
    workshop("Foundry", 0, services.map(used => (copy used.name, amounts.TwoPlaces.units(100))))
  var desk = Desk(Sheet.of(services + [foundry]), (80, 24))
  screen = desk.press("s")
  expect screen.contains("Foundry 0.00 465.00 465.00") and not screen.contains("D30")
  scrolled = desk.press("\t{end}")
  expect scrolled.contains("D30 hours 30.0000 € each")
  expect scrolled.contains("Foundry 0.00 465.00 465.00")
}

// From the list of shares, returns the words of the first statement on screen, and then on paper.
fn Desk.first_statements(edit self) -> List<Text> {
  screen = @press("\r")
  _ = @press("py")
  pages = io.read_text("out.txt")
  [screen, pages.cut('\x0c').0.words().list().join(" ")]
}

test "a small rate explains its charge, in the list, on screen and on paper" {
  var desk = Desk(Sheet.of([
    service("Water", 27_400, unit: "litres"),
    service("Storage", 1_200, unit: "kB"),
    workshop("Foundry", 0, [("Water", 15_000_000), ("Storage", 75_000_000)]),
    workshop("Stoves", 0, [("Water", 5_000_000), ("Storage", 25_000_000)]),
  ]))
  expect desk.press("s").contains("Storage kB 0.000012000 € each Water litres 0.0013700 € each")
  for statement in desk.first_statements() {
    expect statement.contains("Water: 15 000 000 litres at 0.0013700 20 550.00")
    expect statement.contains("Storage: 75 000 000 kB at 0.000012000 900.00")
  }
}

// The rate of a service that has one user. It has to be the same everywhere, and the charge has to
// be the whole cost.
fn shown_rate(cost: Amount, used: Amount) -> Text {
  var desk = Desk(Sheet.of([service("S", cost), workshop("W", 0, [("S", used)])]))
  screen = desk.press("s")
  (_, some(rest)) = screen.cut_text("S hours ") else panic("the rate is listed")
  rate = rest.cut_text(" € each").0
  for statement in desk.first_statements() {
    expect statement.contains("hours at {rate} {amounts.money(cost.units)} Final share")
  }

  rate
}

test "a rate below one euro has five significant digits, and others have four decimals" {
  expect shown_rate(2, 3) == "0.66667"
  expect shown_rate(9_999.96, 10_000) == "1.00000"
  expect shown_rate(3, 3) == "1.0000"
  expect shown_rate(0, 3) == "0.0000"
}

test "a rate has twelve decimals at most" {
  expect shown_rate(0.01, 3_000_000) == "0.000000003333"
  expect shown_rate(0.01, 100_000_000_000) == "<0.000000000001"
}

test "a rate's edges and ties go by the exact rate" {
  expect shown_rate(1, 10) == "0.10000"
  expect shown_rate(9_999.96, 100_000) == "0.100000"
  expect shown_rate(123_445, 1_000_000) == "0.12345"
  expect shown_rate(100_005, 100_000) == "1.0001"
  expect shown_rate(0.05, 20_000_000_000) == "0.000000000003"
  expect shown_rate(0.01, 10_000_000_000) == "0.000000000001"
  expect shown_rate(0.01, 10_000_000_000.01) == "<0.000000000001"
}

test "a rate of any size is shown as its exact digits say, and as zero only if it is" (
  cents: u16,
  digits: u8,
  zeros: u8,
) {
  hundredths = (Int(digits) + 1) * Int(10).pow(zeros % 17)
  rate = shown_rate(amounts.TwoPlaces.units(cents), amounts.TwoPlaces.units(hundredths))
  expect rate.bytes.any(digit => digit is '1'..='9') == (cents > 0)
  expect rate.replace(" ", "") == Fraction.of(cents, hundredths).as_rate()
}
