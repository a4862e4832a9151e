// Solves the circular charges, with no rounding. Accountants call this the reciprocal method.
import big { Integer, Nat }
import ./dead_ends { has_dead_end }
import ./equations { Solution }
import ./sheet { Department, all_use, entered_use, is_service, total_use }

part proofs/flows, proofs/method

// Both tables hold numerators over `whole`.
pub data Flows {
  // For each department, the fraction of its cost that ends in each workshop.
  fractions: List<List<Nat>>,
  // For each service, the cents that it charges for a hundredth of its unit, which cover its own
  // cost and what the others charge it. For each workshop, the cents that it bears.
  rates: List<Nat>,
  whole: Nat,
}

// The rule of the method, for one workshop. `reaching` has the fraction of each department's cost
// that ends there, over `whole`. A workshop keeps its own cost, and a service's fraction is the
// average of its users' fractions, weighted by the use that was entered.
pub spec fn follows_use(
  departments: [Department],
  workshop: Int,
  reaching: [Int],
  whole: Int,
) -> Bool {
  reaching.size == departments.size and every at in 0..departments.size {
    if is_service(departments, at) {
      is_average(departments, at, reaching)
    } else {
      reaching[at] == if at == workshop { whole } else { 0 }
    }
  }
}

pub spec fn is_average(departments: [Department], service: Int, values: [Int]) -> Bool {
  all_use(departments, service) * item(values, service)
    == weighted_by_use(departments, service, values)
}

spec fn item(values: [Int], at: Int) -> Int { values.get(at) else 0 }

// Adds up each user's value, times its use of the service.
pub spec fn weighted_by_use(departments: [Department], service: Int, values: [Int]) -> Int {
  range_list(0, departments.size)
    .sum(user => entered_use(departments, user, service) * item(values, user))
}

// What these fractions of the costs come to.
pub spec fn borne(departments: [Department], reaching: [Int]) -> Int {
  range_list(0, departments.size)
    .sum(at => (departments.get(at)?.cost.units else 0) * item(reaching, at))
}

// At these rates, over `whole`, each department passes on or bears its own cost and its charges.
pub spec fn covers_costs(departments: [Department], rates: [Int], whole: Int) -> Bool {
  rates.size == departments.size and every at in 0..departments.size {
    units_out(departments, at) * rates[at]
      == departments[at].cost.units * whole + charged(departments, at, rates)
  }
}

pub spec fn charged(departments: [Department], user: Int, rates: [Int]) -> Int {
  range_list(0, departments.size)
    .sum(service => entered_use(departments, user, service) * item(rates, service))
}

// A workshop counts as passing on one unit, which nobody takes.
spec fn units_out(departments: [Department], at: Int) -> Int {
  if is_service(departments, at) { all_use(departments, at) } else { 1 }
}

// The fraction of each department's cost that ends in the workshop of this column.
pub spec fn Flows.reaching(self, column: Int) -> [Int] {
  @fractions.map(row => row.get(column)?.value() else 0)
}

pub spec fn Flows.rate_values(self) -> [Int] { @rates.map(rate => rate.value()) }

pub spec fn Flows.are_exact(self, departments: [Department], workshops: [Size]) -> Bool {
  @whole.value() > 0
    and @fractions.size == departments.size
    and every row in @fractions { row.size == workshops.size }
    and every column in 0..workshops.size {
      follows_use(departments, workshops[column], @reaching(column), @whole.value())
    }
    and covers_costs(departments, @rate_values(), @whole.value())
}

// The departments mustn't have a dead end.
pub fn Flows.of(departments: [Department], workshops: [Size]) -> Flows {
  proved require sheet.lists_workshops(departments, workshops)

  claim result.are_exact(departments, workshops)

  destinations = solve_destinations(departments, workshops)
  prices = solve_prices(departments)
  if prices.denominator != destinations.denominator {
    panic("a matrix and its transpose have the same determinant")
  }

  flows = Flows {
    fractions: destinations.numerators.map(row => row.map(natural)),
    rates: prices.numerators.map(row => natural(row[0])),
    whole: natural(destinations.denominator),
  }

  prove flows.rate_values() == prices.column(0)
  prove every column in 0..workshops.size { flows.reaching(column) == destinations.column(column) }
  flows
}

// A service's cost ends where its users' costs do, and a workshop's ends in that workshop.
fn solve_destinations(departments: [Department], workshops: [Size]) -> Solution {
  proved require sheet.lists_workshops(departments, workshops)

  claim result.denominator.value() > 0 and result.numerators.size == departments.size
  claim every row in result.numerators { row.size == workshops.size }
  claim every column in 0..workshops.size {
    follows_use(departments, workshops[column], result.column(column), result.denominator.value())
  }

  size = departments.size
  left =
    List.filled_by(size, giver => List.filled_by(size, user => balance(departments, giver, user)))
  right = List.filled_by(
    size,
    giver => workshops.map(workshop => Integer.from_int(if giver == workshop { 1 } else { 0 })),
  )
  solution = equations.solve(left, right)
  prove every column in 0..workshops.size {
    every giver in 0..size {
      units_out(departments, giver) * solution.column(column)[giver]
          - weighted_by_use(departments, giver, solution.column(column))
        == if giver == workshops[column] { solution.denominator.value() } else { 0 }
    }
  } by {
    giver_equation(departments, giver, left[giver], solution.column(column))
  }

  solution
}

// What a department passes on, less what it's charged, is its own cost.
fn solve_prices(departments: [Department]) -> Solution {
  claim covers_costs(departments, result.column(0), result.denominator.value())

  size = departments.size
  left =
    List.filled_by(size, user => List.filled_by(size, giver => balance(departments, giver, user)))
  right = departments.map(user => List.filled(1, Integer.from_int(user.cost.units)))
  solution = equations.solve(left, right)
  prove every user in 0..size {
    units_out(departments, user) * solution.column(0)[user]
        - charged(departments, user, solution.column(0))
      == departments[user].cost.units * solution.denominator.value()
  } by {
    user_equation(departments, user, left[user], solution.column(0))
  }

  solution
}

// How many of the giver's units the user passes on, less how many it takes.
fn balance(departments: [Department], giver: Size, user: Size) -> Integer {
  claim result.value() == exact_balance(departments, giver, user)

  if departments[giver].is_workshop() {
    return Integer.from_int(if giver == user { 1 } else { 0 })
  }

  given: i128 = if giver == user { total_use(departments, departments[giver]) } else { 0 }
  Integer.from_i128(given - departments[user].use_of(departments[giver]).units)
}

fn natural(number: Integer) -> Nat {
  claim result.value() == number.value()

  if number.negative { panic("no cost or use is negative, so no answer is") }
  number.magnitude
}
