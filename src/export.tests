import csv
import ./samples { Sketch, Tangle, service, workshop }
import ./statement { Statement }

test "a name or a unit is quoted just where it has to be" {
  figures = Sheet.of([
    service(`The "Hut"`, 0.05, unit: "kg, net"),
    workshop("Moulds; Dies", 1_234_567, [(`The "Hut"`, 1_000.5)]),
  ])
  expect table_text(figures).split_text("\r\n").list() == [
    "\u{feff}" + `Name;Serves in;Own cost;"The ""Hut"""`,
    `"The ""Hut""";kg, net;0,05;`,
    `"Moulds; Dies";(workshop);1234567,00;1000,50`,
    "",
  ]
}

fn cents_in(cell: Str) -> i128 {
  (euros, some(cents)) = cell.cut(',') else panic("it has a decimal comma")
  expect cents.size == 2
  var number: i128 = 0
  for byte in "{euros}{cents}".bytes {
    number = number * 10 + (byte.to_digit(10) else panic("it's a digit"))
  }

  number
}

// Reads the written shares back, and compares them with each workshop's statement.
fn check_shares(figures: Sheet) {
  issued = Frozen.of(samples.issued(figures))
  cells = csv.rows(shares_text(issued.value), ';')
  (workshops, last) = (cells.size - 2, cells[0].size - 2)
  (names, services) = (cells[1..=workshops].map(row => copy row[0]), cells[0][2..=last])
  expect names.is_sorted() and services.is_sorted()
  expect names.size + services.size == figures.departments.size

  rows = cells[1..].map(row => row[1..].map(cell => cents_in(cell)))
  for row in rows { expect row[..last].sum() == row[last] }
  for at, total in rows[workshops] { expect rows[..workshops].sum(row => row[at]) == total }

  for column, name in names {
    told = Statement.of(issued, column)
    lines = told.lines()
    expect told.headline().starts_with("{name} bears {amounts.money(rows[column][last])} €")
    sources = ["{name} itself"] + services.map(giver => "{giver}, which spent")
    for at, source in sources {
      line = lines.first_where(each => each.text.starts_with(source))
      expect (line?.cents else 0) == rows[column][at]
    }
  }
}

test "the written shares agree with the statements, and add up both ways" (sketch: Sketch) {
  check_shares(sketch.without_dead_ends())
}

test "the written shares of large circles agree and add up, with figures of any size" (
  tangle: Tangle,
) {
  set_time_limit(120s)
  check_shares(tangle.sheet())
}
