import ./samples { Sketch, cooperative, service, workshop }
import ./sheet { Sheet }

test "the foundry's statement" {
  pages = print_all(samples.issued(cooperative())).split('\x0c').map(page => copy page)
  expect pages.size == 2 and pages[0].starts_with("Bicycles bears 900.00 €")
  expect pages[1].trim() == """
    Foundry bears 1 500.00 € of the 2 400.00 € that was spent.

    What it used
      Its own costs                                                         100.00
      Canteen: 100 meals at 4.0000                                          400.00
      Repairs: 40 hours at 25.0000                                        1 000.00
      Final share                                                         1 500.00

    Who first spent the money, and how it got here
      Repairs, which spent 1 400.00                                         933.34
        Repairs → Foundry                                       700.00
        Repairs → Computers → Canteen → Foundry                 116.67
        Repairs → Computers → Canteen → Repairs → … → Foundry   116.67
      Canteen, which spent 500.00                                           333.33
        Canteen → Foundry                                       166.67
        Canteen → Repairs → Foundry                             125.00
        Canteen → Repairs → Computers → Canteen → … → Foundry    41.66
      Computers, which spent 400.00                                         133.33
        Computers → Canteen → Foundry                            66.67
        Computers → Canteen → Repairs → Foundry                  50.00
        Computers → Canteen → Repairs → Computers → … → Foundry  16.66
      Foundry itself                                                        100.00
      Final share                                                         1 500.00
    """
}

test "a cent by which the charges miss the share is shown" {
  issued = samples.issued(Sheet.of([
    service("S", 0.01),
    workshop("A", 0, [("S", 1)]),
    workshop("B", 0, [("S", 1)]),
  ]))
  lines = [0, 1].flat_map(column => Statement.of(issued, column).charges(issued))
  expect lines.filter(line => line.text == "Rounding").map(line => line.cents) == [some(-1)]
}

test "a long name doesn't push its amount off the row" {
  line = Line { role: :item, text: "Lehiakortasuna", cents: 100 }
  expect line.rows(16) == ["  Lehiakortasuna", "            1.00"]
}

test "both halves of a statement add up, with no more than rounding between them" (sketch: Sketch) {
  issued = samples.issued(sketch.without_dead_ends())
  for column, share in issued.totals {
    var sum: i128 = 0, count = 0
    for line in Statement.of(issued, column).lines(issued) {
      cents = line.cents else continue
      if line.text == "Rounding" { expect -count <= 2 * cents <= count }
      if line.role is :item { (sum, count) = (sum + cents, count + 1) }
      if line.role is :total {
        expect sum == share and cents == share
        (sum, count) = (0, 0)
      }
    }
  }
}
