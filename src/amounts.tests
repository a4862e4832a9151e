test "a point and a comma are both decimal marks" {
  expect parse(each("1234.5", "1234,50", " 1 234.50 ", "01234.5"))?.units == 123_450
  expect parse("0")?.units == 0
}

test "what could be misread is refused" {
  expect parse(each("1.234", "1,000", "1,234.50", "1.234,50", "12 50", "1. 5", "1e3")) is none
  expect parse(each("", ".", "5.", "-1", "+1", "ten", "5 €")) is none
}

test "an amount that's too large to hold is refused" {
  expect parse("92233720368547758.07")?.units == Int.max_value()
  expect parse("92233720368547758.08") is none
}

test "money has two places, and a quantity has those it needs" {
  expect [0, 5, 100_000].map(cents => money(cents)) == ["0.00", "0.05", "1 000.00"]
  expect money(-1) == "-0.01"
  expect [0, 725, 750, 120_000].map(each => quantity(each)) == ["0", "7.25", "7.5", "1 200"]
}

test "what's shown can be typed back" (amount: Amount) {
  expect parse(money(amount.units)) == amount
  expect parse(quantity(amount.units)) == amount
  expect parse(with_comma(amount.units)) == amount
}

test "any text is read or refused" (typed: Text) { _ = parse(typed) }
