import ./model { Fraction }
import ./samples { Sketch, Tangle, cooperative, service, workshop }
import ./sheet { Sheet }

// Positions in the cooperative's shares.
const canteen = 1
const foundry_column = 1

fn described(issued: Shares, routes: [Route]) -> List<Text> {
  routes.map(route => "{route.describe(issued, foundry_column)}: {route.cents}")
}

test "a route is left open where it comes full circle, and can be followed from there" {
  issued = samples.issued(cooperative().changed(:set_cost("Canteen", 720)))
  var routes = from_origin(issued, foundry_column, canteen)
  expect described(issued, routes) == [
    "Canteen → Foundry: 24000",
    "Canteen → Repairs → Foundry: 18000",
    "Canteen → Repairs → Computers → Canteen → … → Foundry: 6000",
  ]

  follow(issued, foundry_column, edit routes, 2)
  expect described(issued, routes[2..]) == [
    "Canteen → Repairs → Computers → Canteen → Foundry: 3000",
    "Canteen → Repairs → Computers → Canteen → Repairs → … → Foundry: 3000",
  ]
}

test "a route that carries a round sum shows it, though its source was rounded down" {
  issued = samples.issued(cooperative())
  routes = from_origin(issued, foundry_column, canteen)
  expect described(issued, routes).has("Canteen → Repairs → Foundry: 12500")
}

test "a cost that never reaches a workshop has no route to it" {
  issued =
    samples.issued(Sheet.of([workshop("A", 0, [("S", 1)]), workshop("B", 0), service("S", 5)]))
  expect from_origin(issued, 1, 2).is_empty()
}

test "a route follows real use, and carries what those uses hand on" (sketch: Sketch) {
  issued = samples.issued(sketch.without_dead_ends())
  for column, end in issued.workshops {
    for origin, spender in issued.departments {
      for route in from_origin(issued, column, origin) {
        expect route.stops[0] == origin
        var exact = F64(spender.cost.units)
        for step in 1..route.stops.size {
          giver = issued.departments[route.stops[step - 1]]
          used = issued.departments[route.stops[step]].use_of(giver).units
          expect used > 0
          others = issued.departments.filter(other => other.name != giver.name)
          exact *= F64(used) / F64(others.sum(other => other.use_of(giver).units))
        }

        if route.is_open(issued) { continue }

        // The thousandth of a cent allows for this test's own floats.
        expect (F64(route.cents) - exact).abs() < 1.001
        expect route.last_stop() == end
      }
    }
  }
}

test "however far routes are followed, each is within a cent of exact" (
  tangle: Tangle,
  choices: [u8; 30],
) {
  set_time_limit(120s)
  issued = samples.issued(tangle.sheet())
  column = choices[0] % issued.workshops.size
  origin = choices[1] % issued.departments.size
  var routes = from_origin(issued, column, origin)
  for choice in choices[2..] {
    open = List.filled_by(routes.size, at => at).filter(at => routes[at].is_open(issued))
    if open.is_empty() { break }
    follow(issued, column, edit routes, open[choice % open.size])
  }

  ends = model.destinations(issued.departments)
  cost = Fraction.of(issued.departments[origin].cost.units)
  for route in routes {
    rest = ends[route.last_stop()][issued.workshops[column]]
    expect route.cents > 0
    expect cost
      .times(model.along(issued.departments, route.stops))
      .times(rest)
      .rounds_to(route.cents)
  }
}
