// Why the written shares add up.
part of export

proof fn row_adds_up(issued: Shares, services: [Size], column: Size, parts: [i128]) {
  require column < issued.workshops.size and lists_services(issued.departments, services)
  require parts.size == services.size
  require every at, service in services { parts[at] == part_of(issued, service, column) }

  spec own = issued.departments[issued.workshops[column]].cost.units
  claim own + parts.sum() == issued.totals[column]

  // Of the workshops' costs, it bears all of its own and none of the others'.
  prove every at in 0..issued.workshops.size {
    part_of(issued, issued.workshops[at], column) == if at == column { own } else { 0 }
  } by {
    workshop_keeps_its_cost(issued, at, column)
  }

  sum_differs_at(issued.workshops, column, at => part_of(issued, at, column), _ => 0)
  sum_by_kind(issued.departments, issued.workshops, services, at => part_of(issued, at, column))
  sums_match(
    issued.parts,
    range_list(0, issued.departments.size),
    row => row.get(column) else 0,
    at => part_of(issued, at, column),
  )
}

proof fn workshop_keeps_its_cost(issued: Shares, spender: Size, column: Size) {
  require spender < issued.workshops.size and column < issued.workshops.size

  spec origin = issued.workshops[spender]
  claim part_of(issued, origin, column)
    == if spender == column { issued.departments[origin].cost.units } else { 0 }

  prove issued.flows.reaching(column)[origin]
    == if spender == column { issued.flows.whole.value() } else { 0 }
}

proof fn costs_add_up(issued: Shares, services: [Size], costs: [i128]) {
  require lists_services(issued.departments, services) and costs.size == services.size
  require every at, service in services { costs[at] == cost_of(issued, service) }

  claim issued.workshops.sum(at => cost_of(issued, at)) + costs.sum() == issued.totals.sum()

  sum_by_kind(issued.departments, issued.workshops, services, at => cost_of(issued, at))
}

proof fn column_adds_up(issued: Shares, services: [Size], rows: [ShareRow], at: Size) {
  require at < services.size and services[at] < issued.departments.size
  require rows.size == issued.workshops.size
  require every column, row in rows { row.is_that_of(issued, services, column) }

  claim rows.sum(row => row.parts.get(at) else 0) == cost_of(issued, services[at])

  sums_match(rows, issued.parts[services[at]], row => row.parts.get(at) else 0, part => part)
}

proof fn sum_by_kind(
  departments: [Department],
  workshops: [Size],
  services: [Size],
  f: fn(Int) -> Int,
) {
  require sheet.lists_workshops(departments, workshops) and lists_services(departments, services)

  claim workshops.sum(at => f(at)) + services.sum(at => f(at))
    == range_list(0, departments.size).sum(f)

  sum_of_two_parts(
    workshops,
    services,
    departments.size,
    at => sheet.is_service(departments, at),
    f,
  )
}

// `inside` has the numbers below `end` that pass the test, and `outside` has the others.
proof fn sum_of_two_parts(
  outside: [Size],
  inside: [Size],
  end: Int,
  passes: fn(Int) -> Bool,
  f: fn(Int) -> Int,
) {
  require end >= 0
  require outside.strictly_sorted((a, b) => a < b) and inside.strictly_sorted((a, b) => a < b)
  require every at in outside { at < end and not passes(at) }
  require every at in inside { at < end and passes(at) }
  require every at in 0..end {
    passes(at) or any each in outside { each == at }
  }

  require every at in 0..end {
    not passes(at) or any each in inside { each == at }
  }

  decreases end

  claim outside.sum(at => f(at)) + inside.sum(at => f(at)) == range_list(0, end).sum(f)

  if end > 0 and passes(end - 1) {
    sum_of_two_parts(outside, inside[..inside.size - 1], end - 1, passes, f)
  } else if end > 0 {
    sum_of_two_parts(outside[..outside.size - 1], inside, end - 1, passes, f)
  }
}

proof fn sums_match<A: Exact, B: Exact>(xs: [A], ys: [B], f: fn(A) -> Int, g: fn(B) -> Int) {
  require xs.size == ys.size and every at in 0..xs.size { f(xs[at]) == g(ys[at]) }
  decreases xs.size

  claim xs.sum(f) == ys.sum(g)

  if xs.size > 0 { sums_match(xs[..xs.size - 1], ys[..ys.size - 1], f, g) }
}
