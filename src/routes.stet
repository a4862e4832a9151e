// Traces a cost from the department that spent it to a workshop. A circle makes the routes endless,
// so a route may be left open, and then stands for every way onward from its last stop.
import big { Nat }
import ./rounding { Cents, Part, is_within_a_cent }
import ./shares { Shares }
import ./sheet { Department, all_use, entered_use, is_service }

part proofs/routes

// `stops` are positions in the Shares' departments, and begin where the money was spent.
pub data Route { stops: List<Size>, cents: Cents } where not stops.is_empty()

// The route begins at `origin`, each stop used the one before, and it's open or ends in this
// column's workshop. It carries what those uses hand on to that workshop, to within a cent.
pub spec fn Route.is_true(self, issued: Shares, column: Int, origin: Int) -> Bool {
  (departments, last) = (issued.departments, @stops[@stops.size - 1])
  0 <= column < issued.workshops.size
    and @stops[0] == origin
    and is_chain(departments, @stops)
    and (is_service(departments, last) or last == issued.workshops[column])
    and is_within_a_cent(
      @cents,
      departments[origin].cost.units
        * (use_along(departments, @stops) * issued.flows.reaching(column)[last]),
      issued.flows.whole.value() * use_on_offer(departments, @stops),
    )
}

spec fn is_chain(departments: [Department], stops: [Size]) -> Bool {
  every stop in stops { stop < departments.size }
    and every step in 1..stops.size { handed_on(departments, stops[step], stops[step - 1]) > 0 }
}

spec fn handed_on(departments: [Department], user: Int, service: Int) -> Int {
  if user == service { 0 } else { entered_use(departments, user, service) }
}

// The fraction of a cost that's handed through these stops is `use_along` over `use_on_offer`.
spec fn use_along(departments: [Department], stops: [Size]) -> Int {
  last = stops.size - 1
  if last <= 0 { return 1 }
  use_along(departments, stops[..last]) * handed_on(departments, stops[last], stops[last - 1])
}

spec fn use_on_offer(departments: [Department], stops: [Size]) -> Int {
  last = stops.size - 1
  if last <= 0 { return 1 }
  use_on_offer(departments, stops[..last]) * all_handed_on(departments, stops[last - 1])
}

spec fn all_handed_on(departments: [Department], service: Int) -> Int {
  all_use(departments, service) - entered_use(departments, service, service)
}

// Once a cost has this many routes, the open ones are followed only if the reader asks.
const enough_routes = 6

// The routes by which one department's cost reaches the workshop in this column of the shares.
pub fn from_origin(issued: Shares, column: Size, origin: Size) -> List<Route> {
  claim result.sum(route => route.cents) == issued.parts[origin][column]
  claim every route in result { route.is_true(issued, column, origin) }

  cents = issued.parts[origin][column]
  if cents == 0 { return [] }

  var routes: List<Route> = [Route { stops: [origin], cents }]
  while routes.size < enough_routes {
    invariant every route in routes { route.is_true(issued, column, origin) }

    at = routes.find_where(route => route.is_open(issued) and not route.has_circled()) else break
    follow(issued, column, edit routes, at)
    routes.sort_by(route => -route.cents)
  }

  routes
}

// Replaces an open route with those that go one stop further.
pub fn follow(issued: Shares, column: Size, edit routes: List<Route>, at: Size) {
  require at < routes.size

  claim routes.sum(route => route.cents) == (old routes).sum(route => route.cents)
  claim every origin: Size {
    if every route in old routes { route.is_true(issued, column, origin) } {
      every route in routes { route.is_true(issued, column, origin) }
    }
  }

  routes = routes[..at] + onward(issued, column, routes[at]) + routes[at + 1..]
}

pub fn Route.is_open(self, issued: Shares) -> Bool {
  not issued.departments[@last_stop()].is_workshop()
}

// The text names each stop in turn, and ends with the workshop if the last stop doesn't.
pub spec fn Route.is_described_by(self, issued: Shares, column: Int, text: [u8]) -> Bool {
  path = @stops.map(stop => name_at(issued.departments, stop)).join(" → ")
  if not is_service(issued.departments, @stops[@stops.size - 1]) { return text == path }
  issued.workshops.get(column) is some(end)
    and text == path + " → … → " + name_at(issued.departments, end)
}

spec fn name_at(departments: [Department], at: Int) -> [u8] {
  if 0 <= at < departments.size { departments[at].name.bytes } else { [] }
}

pub fn Route.describe(self, issued: Shares, column: Size) -> Text {
  claim @is_described_by(issued, column, result)

  path = @stops.map(stop => copy issued.departments[stop].name).join(" → ")
  if @is_open(issued) { "{path} → … → {issued.workshop(column).name}" } else { path }
}

fn Route.last_stop(self) -> Size { @stops[@stops.size - 1] }

fn Route.has_circled(self) -> Bool { @stops[..@stops.size - 1].has(@last_stop()) }

fn onward(issued: Shares, column: Size, route: Route) -> List<Route> {
  claim result.sum(longer => longer.cents) == route.cents
  claim every longer in result { longer.is_true(issued, column, route.stops[0]) }

  (numerator, denominator) = fraction_per_unit(issued, route.stops)

  // Each part is worked out from the cost itself, so that rounding doesn't build up along a route.
  cost = issued.departments[route.stops[0]].cost.units
  var users = List<Size>(), parts = List<Part>()
  for user, used in use_by_others(issued, route.last_stop()) {
    invariant users.size == parts.size
    invariant every at in 0..users.size {
      is_exact_part(issued, column, route.stops + [users[at]], parts[at])
    }

    weight = numerator.mul(used).mul(issued.flows.fractions[user][column])
    if weight.is_zero() { continue }
    part = rounding.exact_part(cost, weight, denominator)
    proof one_stop_further(issued.departments, route.stops, user)
    prove weight.value()
      == use_along(issued.departments, route.stops + [user]) * issued.flows.reaching(column)[user]
    prove denominator.value()
      == issued.flows.whole.value() * use_on_offer(issued.departments, route.stops + [user])
    prove is_exact_part(issued, column, route.stops + [user], part)
    users.push(user)
    parts.push(part)
  }

  amounts = rounding.round_to(route.cents, parts)
  var found = List<Route>()
  for at, cents in amounts {
    if cents > 0 {
      next = Route { stops: route.stops + [users[at]], cents }
      proof rounded_part_is_true(issued, column, next, parts[at])
      found.push(next)
    }
  }

  found.sort_by(longer => -longer.cents)
  found
}

// The fraction of the cost that gets to the last stop, divided by all the use of that stop. The
// denominator includes that of the flows.
fn fraction_per_unit(issued: Shares, stops: [Size]) -> (Nat, Nat) {
  require not stops.is_empty()

  claim every stop in stops { stop < issued.departments.size }
  claim result.0.value() == use_along(issued.departments, stops)
  claim result.1.value()
    == issued.flows.whole.value() * use_on_offer(issued.departments, stops)
      * all_handed_on(issued.departments, stops[stops.size - 1])

  var numerator = Nat.from_u64(1), denominator = issued.flows.whole
  for step in 1..stops.size {
    invariant numerator.value() == use_along(issued.departments, stops[..step])
    invariant denominator.value()
      == issued.flows.whole.value() * use_on_offer(issued.departments, stops[..step])

    given = use_by_others(issued, stops[step - 1])
    numerator = numerator.mul(given[stops[step]])
    denominator = denominator.mul(rounding.total(given))
  }

  (numerator, denominator.mul(rounding.total(use_by_others(issued, stops[stops.size - 1]))))
}

// How much of a service each department uses. What it uses of itself goes nowhere, so that isn't a
// stop on any route.
fn use_by_others(issued: Shares, service: Size) -> List<Nat> {
  require service < issued.departments.size and not issued.departments[service].is_workshop()

  claim result.size == issued.departments.size
  claim every user, each in result { each.value() == handed_on(issued.departments, user, service) }
  claim result.sum(each => each.value()) == all_handed_on(issued.departments, service)

  var used = issued.departments.map(
    user => Nat.from_u64(u64(user.use_of(issued.departments[service]).units))
  )
  used[service] = Nat.zero()
  proof sum_differs_at(
    range_list(0, used.size),
    service,
    user => used.get(user)?.value() else 0,
    user => entered_use(issued.departments, user, service),
  )
  used
}
