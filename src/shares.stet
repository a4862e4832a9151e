// Passes every cost on to the workshops, or says why it can't.
import big { Integer, Nat }
import ./balancing
import ./dead_ends { DeadEnds }
import ./flows { Flows }
import ./rounding { Cents, is_within_a_cent }
import ./sheet { Department, Sheet }

pub type Shares {
  // In order of name.
  pub readonly departments: List<Department>,
  // Their positions in `departments`.
  pub readonly workshops: List<Size>,
  pub readonly flows: Flows,
  // For each department, the part of its cost that each workshop bears.
  pub readonly parts: List<List<Cents>>,
  // What each workshop finally bears, in cents.
  pub readonly totals: List<i128>,
}
  // No cent is lost or made up, of any one cost or of them all.
  claim @parts.size == @departments.size and @totals.size == @workshops.size
  claim every at, row in @parts {
    row.size == @totals.size and row.sum() == @departments[at].cost.units
  }
  claim @totals.sum() == @departments.sum(department => department.cost.units)
  claim are_column_totals(@parts, @totals)
  // There's no dead end, no workshop is left out, and `flows` follows the use that was entered.
  claim not dead_ends.has_dead_end(@departments)
  claim sheet.lists_workshops(@departments, @workshops)
  claim @flows.are_exact(@departments, @workshops)
  // Each part and each share is less than a cent from exact.
  claim every origin in 0..@departments.size {
    every column in 0..@workshops.size {
      is_within_a_cent(
        @parts[origin][column],
        @departments[origin].cost.units * @flows.reaching(column)[origin],
        @flows.whole.value(),
      )
    }
  }
  claim every column, total in @totals {
    is_within_a_cent(
      total,
      flows.borne(@departments, @flows.reaching(column)),
      @flows.whole.value(),
    )
  }

// A workshop's column is its position in `workshops`, in `totals` and in each row of `parts`.
pub fn Shares.workshop(self, column: Size) -> read Department { @departments[@workshops[column]] }

pub type Outcome = issued(Shares) | blocked(DeadEnds)

pub fn allocate(figures: Sheet) -> Outcome {
  claim (result is :blocked(_)) == dead_ends.has_dead_end(in_name_order(figures))
  claim if result is :blocked(found) { found.are_those_of(in_name_order(figures)) }
  claim if result is :issued(shares) { is_permutation(shares.departments, figures.departments) }
  claim if result is :issued(shares) {
    shares.totals.sum() == figures.departments.sum(department => department.cost.units)
  }

  departments = in_name_order(figures)
  allocate_in_order(departments)
}

// Listing the same departments in another order changes nothing in the outcome.
pub proof fn order_changes_nothing(one: Sheet, other: Sheet) {
  require is_permutation(one.departments, other.departments)

  claim if allocate(one) returns first {
    if allocate(other) returns second { identical(first, second) }
  }

  permutation_sorted(in_name_order(one), in_name_order(other), (a, b) => a.name < b.name)
}

// A workshop pays nothing toward a group of departments whose services never get to it. Any other
// workshop is such a group by itself.
pub proof fn nobody_pays_for_what_never_reaches_them(issued: Shares, group: [Bool], column: Size) {
  require sheet.is_closed(issued.departments, group)
  require column < issued.workshops.size and not group[issued.workshops[column]]

  claim every origin in 0..group.size {
    if group[origin] { issued.parts[origin][column] == 0 }
  }

  flows.nothing_leaves_a_closed_group(
    issued.departments, issued.workshops, issued.flows, group, column,
  )
}

// Ties over an odd cent are settled by position, so the positions mustn't be the user's.
fn in_name_order(figures: Sheet) -> List<Department> {
  claim is_permutation(result, figures.departments)
  claim result.strictly_sorted((a, b) => a.name < b.name)

  var departments = figures.departments
  departments.sort_with((a, b) => a.name < b.name)
  departments
}

fn allocate_in_order(take departments: List<Department>) -> Outcome {
  claim (result is :blocked(_)) == dead_ends.has_dead_end(old departments)
  claim if result is :blocked(found) { found.are_those_of(old departments) }
  claim if result is :issued(shares) { identical(shares.departments, old departments) }

  if dead_ends.find(departments) is some(found) { return :blocked(found) }

  :issued(Shares.of(departments))
}

fn Shares.of(take departments: List<Department>) -> Shares {
  proved require not dead_ends.has_dead_end(departments)

  claim identical(result.departments, old departments)

  workshops = sheet.workshop_positions(departments)
  exact = Flows.of(departments, workshops)
  proof flows.every_cost_ends_in_workshops(departments, workshops, exact)

  costs = departments.map(department => Cents(department.cost.units))
  parts = balancing.split_all(costs, exact.fractions, exact.whole)
  totals = column_totals(parts, workshops.size)

  // The search that places the odd cents isn't proved, so its totals are checked.
  if not are_near(totals, workshops.map(at => copy exact.rates[at]), exact.whole) {
    panic("a share is a cent or more from exact")
  }

  prove every column in 0..workshops.size {
    exact.rate_values()[workshops[column]] == flows.borne(departments, exact.reaching(column))
  } by {
    flows.bill_equals_costs_borne(departments, workshops, exact, column)
  }

  Shares { departments, workshops, flows: exact, parts, totals }
}

fn are_near(totals: [i128], exact: [Nat], whole: Nat) -> Bool {
  require totals.size == exact.size

  claim result
    == every at, total in totals { is_within_a_cent(total, exact[at].value(), whole.value()) }

  denominator = whole.to_integer()
  for at, total in totals {
    error = Integer.from_i128(total).mul(denominator).sub(exact[at].to_integer())
    if error.magnitude.compare(whole) >= 0 { return false }
  }

  true
}

spec fn are_column_totals(rows: [List<Cents>], totals: [i128]) -> Bool {
  every column, total in totals { total == rows.sum(row => row.get(column) else 0) }
}

fn column_totals(rows: [List<Cents>], width: Size) -> List<i128> {
  require rows.all(row => row.size == width)

  claim result.size == width and are_column_totals(rows, result)
  claim result.sum() == rows.sum(row => row.sum())

  var totals = List.filled(width, i128(0))
  for row in rows { add_row(edit totals, row) }
  totals
}

fn add_row(edit totals: List<i128>, row: [Cents]) {
  require row.size == totals.size

  claim totals.size == row.size and totals.sum() == (old totals).sum() + row.sum()
  claim every column, cents in row { totals[column] == (old totals)[column] + cents }

  for column, cents in row { totals[column] += cents }
}
