// Solves the circular charges, with no rounding. Accountants call this the reciprocal method.
import big { Integer, Nat }
import ./equations
import ./sheet { Department, total_use }

// Both tables hold numerators over `whole`.
pub data Flows {
  // For each department, the fraction of its cost that ends in each workshop.
  fractions: List<List<Nat>>,
  // For each service, the cents that it charges for a hundredth of its unit, which cover its own
  // cost and what the others charge it. For each workshop, the cents that it bears.
  rates: List<Nat>,
  whole: Nat,
}

// The departments mustn't have a dead end.
pub fn Flows.of(departments: [Department]) -> Flows {
  workshops = departments.filter(department => department.is_workshop())

  // A service's cost ends where its users' costs do, and a workshop's ends in that workshop.
  destinations = equations.solve(
    departments.map(giver => departments.map(user => balance(departments, giver, user))),
    departments.map(giver => workshops.map(workshop => {
      Integer.from_int(if giver.name == workshop.name { 1 } else { 0 })
    })),
  )

  // What a department passes on, less what it's charged, is its own cost. This matrix is the first
  // one transposed, so it has the same determinant, and the answers have the same denominator.
  prices = equations.solve(
    departments.map(user => departments.map(giver => balance(departments, giver, user))),
    departments.map(user => List.filled(1, Integer.from_int(user.cost.units))),
  )

  Flows {
    fractions: destinations.numerators.map(row => row.map(natural)),
    rates: prices.numerators.map(row => natural(row[0])),
    whole: natural(destinations.denominator),
  }
}

// How many of the giver's units the user passes on, less how many it takes. A workshop counts as
// passing on one unit, which nobody takes.
fn balance(departments: [Department], giver: Department, user: Department) -> Integer {
  given: i128 = if giver.name != user.name {
    0
  } else if giver.is_workshop() {
    1
  } else {
    total_use(departments, giver)
  }

  Integer.from_i128(given - user.use_of(giver).units)
}

fn natural(number: Integer) -> Nat {
  if number.negative { panic("no cost or use is negative, so no answer is") }
  number.magnitude
}
