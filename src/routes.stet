// Traces a cost from the department that spent it to a workshop. A circle makes the routes endless,
// so a route may be left open, and then stands for every way onward from its last stop.
import big { Nat }
import ./rounding { Cents, Part }
import ./shares { Shares }

// `stops` are positions in the Shares' departments, and begin where the money was spent.
pub data Route { stops: List<Size>, cents: Cents } where not stops.is_empty()

// Once a cost has this many routes, the open ones are followed only if the reader asks.
const enough_routes = 6

// The routes by which one department's cost reaches the workshop in this column of the shares.
pub fn from_origin(issued: Shares, column: Size, origin: Size) -> List<Route> {
  claim result.sum(route => route.cents) == issued.parts[origin][column]

  cents = issued.parts[origin][column]
  if cents == 0 { return [] }

  var routes: List<Route> = [Route { stops: [origin], cents }]
  while routes.size < enough_routes {
    at = routes.find_where(route => route.is_open(issued) and not route.has_circled()) else break
    follow(issued, column, edit routes, at)
    routes.sort_by(route => -route.cents)
  }

  routes
}

// Replaces an open route with those that go one stop further.
pub fn follow(issued: Shares, column: Size, edit routes: List<Route>, at: Size) {
  require at < routes.size

  claim routes.sum(route => route.cents) == (old routes).sum(route => route.cents)

  routes = routes[..at] + onward(issued, column, routes[at]) + routes[at + 1..]
}

pub fn Route.is_open(self, issued: Shares) -> Bool {
  not issued.departments[@last_stop()].is_workshop()
}

pub fn Route.describe(self, issued: Shares, column: Size) -> Text {
  path = @stops.map(stop => copy issued.departments[stop].name).join(" → ")
  if @is_open(issued) { "{path} → … → {issued.workshop(column).name}" } else { path }
}

fn Route.last_stop(self) -> Size { @stops[@stops.size - 1] }

fn Route.has_circled(self) -> Bool { @stops[..@stops.size - 1].has(@last_stop()) }

fn onward(issued: Shares, column: Size, route: Route) -> List<Route> {
  claim result.sum(longer => longer.cents) == route.cents

  // The fraction of the cost that gets to the last stop, divided by all the use of that stop.
  var numerator = Nat.from_u64(1), denominator = issued.flows.whole
  for step, stop in route.stops {
    given = use_by_others(issued, stop)
    denominator = denominator.mul(rounding.total(given))
    if route.stops.get(step + 1) is some(next) { numerator = numerator.mul(given[next]) }
  }

  // Each part is worked out from the cost itself, so that rounding doesn't build up along a route.
  cost = issued.departments[route.stops[0]].cost.units
  var users = List<Size>(), parts = List<Part>()
  for user, used in use_by_others(issued, route.last_stop()) {
    weight = numerator.mul(used).mul(issued.flows.fractions[user][column])
    if weight.is_zero() { continue }
    users.push(user)
    parts.push(rounding.exact_part(cost, weight, denominator))
  }

  amounts = rounding.round_to(route.cents, parts)
  var found = List<Route>()
  for at, cents in amounts {
    if cents > 0 {
      found.push(Route { stops: route.stops + [users[at]], cents })
    }
  }

  found.sort_by(longer => -longer.cents)
  found
}

// How much of a service each department uses. What it uses of itself goes nowhere, so that isn't a
// stop on any route.
fn use_by_others(issued: Shares, service: Size) -> List<Nat> {
  var used = issued.departments.map(
    user => Nat.from_u64(u64(user.use_of(issued.departments[service]).units))
  )
  used[service] = Nat.zero()
  used
}
