import ./samples { cooperative, service, workshop }

fn flows_of(departments: [Department]) -> Flows {
  Flows.of(departments, sheet.workshop_positions(departments))
}

fn Flows.times(self, numerator: Nat, factor: u64) -> Text {
  division = numerator.mul(Nat.from_u64(factor)).div_rem(@whole) else panic("the whole isn't zero")
  if division.remainder.is_zero() { division.quotient.decimal() } else { "not whole" }
}

test "the circle's fractions and rates are those worked out by hand" {
  flows = flows_of(cooperative().departments)
  expect flows.fractions.map(row => row.map(part => flows.times(part, 21)).join(":"))
    == ["14:7", "14:7", "7:14", "21:0", "0:21"]
  expect flows.rates.map(rate => flows.times(rate, 1)) == ["4", "25", "35", "150000", "90000"]
}

test "a service's use of itself changes nothing" {
  expect flows_of(cooperative().changed(:set_use("Canteen", "Canteen", 77)).departments)
    == flows_of(cooperative().departments)
}

test "everything gets through the smallest leak from the tightest circle" {
  flows = flows_of([
    service("A", 1, [("B", 92233720368547758.07)]),
    service("B", 2, [("A", 92233720368547758.07)]),
    workshop("W", 0, [("A", 0.01)]),
  ])
  expect flows.times(flows.rates[2], 1) == "300"
}
