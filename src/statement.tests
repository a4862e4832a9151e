import ./model { Fraction }
import ./samples { Sketch, Tangle, cooperative, service, workshop }
import ./sheet { Department, Sheet }

test "the foundry's statement has the expected lines" {
  pages = print_all(samples.issued(cooperative())).split('\x0c').map(page => copy page)
  expect pages.size == 2 and pages[0].starts_with("Bicycles bears 900.00 €")
  expect pages[1].trim() == """
    Foundry bears 1 500.00 € of the 2 400.00 € that was spent.

    What it used
      Its own costs                                                         100.00
      Canteen: 100 meals at 4.0000                                          400.00
      Repairs: 40 hours at 25.0000                                        1 000.00
      Final share                                                         1 500.00

    Who first spent the money, and how it got here
      Repairs, which spent 1 400.00                                         933.34
        Repairs → Foundry                                       700.00
        Repairs → Computers → Canteen → Foundry                 116.67
        Repairs → Computers → Canteen → Repairs → … → Foundry   116.67
      Canteen, which spent 500.00                                           333.33
        Canteen → Foundry                                       166.67
        Canteen → Repairs → Foundry                             125.00
        Canteen → Repairs → Computers → Canteen → … → Foundry    41.66
      Computers, which spent 400.00                                         133.33
        Computers → Canteen → Foundry                            66.67
        Computers → Canteen → Repairs → Foundry                  50.00
        Computers → Canteen → Repairs → Computers → … → Foundry  16.66
      Foundry itself                                                        100.00
      Final share                                                         1 500.00
    """
}

test "a cent by which the charges miss the share is shown" {
  issued = samples.issued(Sheet.of([
    service("S", 0.01),
    workshop("A", 0, [("S", 1)]),
    workshop("B", 0, [("S", 1)]),
  ]))
  lines = [0, 1].flat_map(column => bill.charges(issued, column))
  expect lines.filter(line => line.text == "Rounding").map(line => line.cents) == [some(-1)]
}

test "a long name doesn't push its amount off the row" {
  line = Line { role: :item, text: "Lehiakortasuna", cents: 100 }
  expect line.rows(16) == ["  Lehiakortasuna", "            1.00"]
}

test "a printed page doesn't break an amount in two" {
  name = "Mantenimiento de maquinaria y de instalaciones"
  figures = Sheet.of([service(name, 1_291_350.50), workshop("W", 0, [(name, 1)])])
  page = print_all(samples.issued(figures))
  expect page.contains("1 291 350.5000") and not page.contains("spent 1\n")
}

test "both halves of a statement add up, with no more than rounding between them" (sketch: Sketch) {
  issued = samples.issued(sketch.without_dead_ends())
  for column, share in issued.totals {
    var sum: i128 = 0, count = 0
    for line in Statement.of(Frozen.of(issued), column).lines() {
      cents = line.cents else continue
      if line.text == "Rounding" { expect -count <= 2 * cents <= count }
      if line.role is :item { (sum, count) = (sum + cents, count + 1) }
      if line.role is :total {
        expect sum == share and cents == share
        (sum, count) = (0, 0)
      }
    }
  }
}

// An amount on a printed page, with the words before it and the entries that are set in below it.
data Entry { words: Text, cents: i128, below: List<Entry> = [] }

// Reads a number's digits, and so gives the cents of "1 234.50".
fn digits_of(text: Str) -> i128 {
  var number: i128 = 0
  for byte in text.bytes {
    if byte.to_digit(10) is some(digit) { number = number * 10 + digit }
  }

  if text.starts_with("-") { -number } else { number }
}

// Reads the rows below a heading. An entry's words may take several rows.
fn read_entries(section: Str) -> List<Entry> {
  var entries = List<Entry>(), words = ""
  for row in section.trim().lines()[1..] {
    (text, amount) = row.trim().cut_text("  ")
    words.add(" {text}")
    entry = Entry { words: words.trim(), cents: digits_of(amount?.trim() else continue) }
    if row.starts_with("    ") {
      entries[entries.size - 1].below.push(entry)
    } else {
      entries.push(entry)
    }

    words.clear()
  }

  entries
}

// Reads one half of the first workshop's page, checks that it adds up, and drops its total.
fn printed_half(issued: Shares, heading: Str) -> List<Entry> {
  page = Statement.of(Frozen.of(issued), 0).page()
  section = page.split_text("\n\n").first_where(each => each.starts_with(heading))
  var entries = read_entries(section else panic("the page has that heading"))
  expect entries.pop() == Entry { words: "Final share", cents: issued.totals[0] }
  expect entries.sum(entry => entry.cents) == issued.totals[0]
  entries
}

fn position_of(departments: [Department], name: Str) -> Size {
  departments.find_where(each => each.name == name) else panic("{name} isn't a department")
}

test "the printed page says who really spent each cent, and how it came" (tangle: Tangle) {
  set_time_limit(120s)
  issued = samples.issued(tangle.sheet())
  (departments, end) = (issued.departments, issued.workshops[0])
  ends = model.destinations(departments)
  for source in printed_half(issued, "Who first spent") {
    if source.words == "{departments[end].name} itself" {
      expect source.cents == departments[end].cost.units and source.below.is_empty()
      continue
    }

    (name, some(spent)) = source.words.cut_text(", which spent ") else panic("it names a spender")
    origin = position_of(departments, name)
    cost = Fraction.of(departments[origin].cost.units)
    expect digits_of(spent) == departments[origin].cost.units
    expect cost.times(ends[origin][end]).rounds_to(source.cents)
    expect source.below.sum(route => route.cents) == source.cents
    for route in source.below {
      (known, _) = route.words.cut_text(" → … → ")
      stops = known.split_text(" → ").map(stop => position_of(departments, stop))
      exact = cost.times(model.along(departments, stops)).times(ends[stops[stops.size - 1]][end])
      expect stops[0] == origin and route.words.ends_with(" → {departments[end].name}")
      expect route.cents > 0 and exact.rounds_to(route.cents)
    }
  }
}

// What a service hands straight to a workshop is what another workshop would bear, if that took
// over just this use.
fn exact_charge(take departments: List<Department>, user: Size, name: Str) -> Fraction {
  used = departments[user].usage.swap_remove(name) else panic("the workshop uses {name}")
  departments.push(workshop("Stand-in", 0, [(name, used)]))
  var charge = Fraction.of(0)
  for origin, ends in model.destinations(departments) {
    charge = charge.plus(ends[ends.size - 1].times(Fraction.of(departments[origin].cost.units)))
  }

  charge
}

test "the printed page charges for what the workshop used, at the real rate" (
  tangle: Tangle,
  choice: u8,
) {
  set_time_limit(120s)
  issued = samples.issued(tangle.sheet())
  user = issued.workshop(0)
  entries = printed_half(issued, "What it used").filter(entry => entry.words != "Rounding")
  expect entries[0] == Entry { words: "Its own costs", cents: user.cost.units }
  charges = entries[1..]
  expect charges.map(charge => copy charge.words.cut(':').0) == user.usage.keys().sorted()

  charge = charges[choice % charges.size]
  (name, some(terms)) = charge.words.cut_text(": ") else panic("it names a service")
  (used, some(unit_rate)) = terms.cut_text(" hours at ") else panic("it gives a rate")
  exact = exact_charge(issued.departments, issued.workshops[0], name)
  expect amounts.parse(used) == user.usage[name]
  expect exact.rounds_to(charge.cents)
  expect unit_rate.replace(" ", "") == exact.times(Fraction.of(1, user.usage[name].units)).as_rate()
}
