// What follows from the rules in flows.stet, however their equations are solved.
part of flows

// A workshop's bill, at the rates, comes to just the costs that reach it. Both are found in the
// sum, over every use, of its charge times the fraction of that which goes on to the workshop.
pub proof fn bill_equals_costs_borne(
  departments: [Department],
  workshops: [Size],
  flows: Flows,
  column: Int,
) {
  require sheet.lists_workshops(departments, workshops) and flows.are_exact(departments, workshops)
  require 0 <= column < workshops.size

  claim flows.rate_values()[workshops[column]] == borne(departments, flows.reaching(column))

  (rates, reaching, whole) = (flows.rate_values(), flows.reaching(column), flows.whole.value())
  all = range_list(0, departments.size)
  charges_by_giver_or_user(departments, rates, reaching)
  prove follows_use(departments, workshops[column], reaching, whole)
  prove every at in all {
    is_service(departments, at) or weighted_by_use(departments, at, reaching) == 0
  }

  sum_differs_at(
    all,
    workshops[column],
    at => item(rates, at) * (units_out(departments, at) * item(reaching, at)),
    at => item(rates, at) * weighted_by_use(departments, at, reaching),
  )
  sum_scaled(
    all,
    whole,
    at => (departments.get(at)?.cost.units else 0) * item(reaching, at),
    at => item(rates, at) * (units_out(departments, at) * item(reaching, at))
      - item(reaching, at) * charged(departments, at, rates),
  )
  prove whole * rates[workshops[column]] == whole * borne(departments, reaching)
}

proof fn charges_by_giver_or_user(departments: [Department], rates: [Int], reaching: [Int]) {
  spec all = range_list(0, departments.size)
  claim all.sum(giver => item(rates, giver) * weighted_by_use(departments, giver, reaching))
    == all.sum(user => item(reaching, user) * charged(departments, user, rates))

  prove every giver in all {
    item(rates, giver) * weighted_by_use(departments, giver, reaching)
      == all.sum(user => onward_charge(departments, rates, reaching, giver, user))
  } by {
    sum_scaled(
      all,
      item(rates, giver),
      user => entered_use(departments, user, giver) * item(reaching, user),
      user => onward_charge(departments, rates, reaching, giver, user),
    )
  }

  prove every user in all {
    item(reaching, user) * charged(departments, user, rates)
      == all.sum(giver => onward_charge(departments, rates, reaching, giver, user))
  } by {
    sum_scaled(
      all,
      item(reaching, user),
      giver => entered_use(departments, user, giver) * item(rates, giver),
      giver => onward_charge(departments, rates, reaching, giver, user),
    )
  }

  sum_by_rows_or_columns(
    all,
    all,
    (giver, user) => onward_charge(departments, rates, reaching, giver, user),
    giver => item(rates, giver) * weighted_by_use(departments, giver, reaching),
    user => item(reaching, user) * charged(departments, user, rates),
  )
}

spec fn onward_charge(
  departments: [Department],
  rates: [Int],
  reaching: [Int],
  giver: Int,
  user: Int,
) -> Int {
  item(rates, giver) * entered_use(departments, user, giver) * item(reaching, user)
}

// Each cost's fractions add up to one.
pub proof fn every_cost_ends_in_workshops(
  departments: [Department],
  workshops: [Size],
  flows: Flows,
) {
  require not has_dead_end(departments) and sheet.lists_workshops(departments, workshops)
  require flows.are_exact(departments, workshops)

  claim every row in flows.fractions { row.sum(each => each.value()) == flows.whole.value() }

  all = range_list(0, departments.size)
  sums = flows.reaching_any(workshops.size)
  ones = all.map(_ => flows.whole.value())
  sums_follow_use(departments, workshops, flows, workshops.size)
  prove every at in all { is_average(departments, at, ones) } by {
    constant_is_average(departments, at, ones, flows.whole.value())
  }

  workshops_decide(departments, all.map(_ => true), sums, ones)
  workshops_decide(departments, all.map(_ => true), ones, sums)
}

// The rule leaves no choice: any two answers that follow it have the same fractions.
pub proof fn there_is_one_answer(
  departments: [Department],
  workshops: [Size],
  one: Flows,
  other: Flows,
  column: Size,
) {
  require not has_dead_end(departments) and column < workshops.size
  require one.are_exact(departments, workshops) and other.are_exact(departments, workshops)

  claim every origin in 0..departments.size {
    one.reaching(column)[origin] * other.whole.value()
      == other.reaching(column)[origin] * one.whole.value()
  }

  first = one.reaching(column).map(each => each * other.whole.value())
  second = other.reaching(column).map(each => each * one.whole.value())
  scaling_follows_use(
    departments,
    workshops[column],
    one.reaching(column),
    one.whole.value(),
    other.whole.value(),
  )
  scaling_follows_use(
    departments,
    workshops[column],
    other.reaching(column),
    other.whole.value(),
    one.whole.value(),
  )
  workshops_decide(departments, departments.map(_ => true), first, second)
  workshops_decide(departments, departments.map(_ => true), second, first)
}

proof fn scaling_follows_use(
  departments: [Department],
  workshop: Int,
  reaching: [Int],
  whole: Int,
  factor: Int,
) {
  require follows_use(departments, workshop, reaching, whole)

  spec scaled = reaching.map(each => each * factor)
  claim follows_use(departments, workshop, scaled, whole * factor)

  prove every at in 0..departments.size {
    weighted_by_use(departments, at, scaled) == factor * weighted_by_use(departments, at, reaching)
  } by {
    sum_scaled(
      range_list(0, departments.size),
      factor,
      user => entered_use(departments, user, at) * item(reaching, user),
      user => entered_use(departments, user, at) * item(scaled, user),
    )
  }
}

pub proof fn nothing_leaves_a_closed_group(
  departments: [Department],
  workshops: [Size],
  flows: Flows,
  group: [Bool],
  column: Size,
) {
  require not has_dead_end(departments) and flows.are_exact(departments, workshops)
  require sheet.is_closed(departments, group)
  require column < workshops.size and group.get(workshops[column]) == false

  claim every at in 0..group.size {
    if group[at] { flows.reaching(column)[at] == 0 }
  }

  zeros = departments.map(_ => 0)
  prove every at in 0..departments.size { is_average(departments, at, zeros) }

  workshops_decide(departments, group, flows.reaching(column), zeros)
}

// The fraction of each cost that ends in the first `count` workshops.
spec fn Flows.reaching_any(self, count: Int) -> [Int] {
  @fractions.map(row => range_list(0, count).sum(column => row.get(column)?.value() else 0))
}

proof fn sums_follow_use(departments: [Department], workshops: [Size], flows: Flows, count: Int) {
  require sheet.lists_workshops(departments, workshops) and flows.are_exact(departments, workshops)
  require 0 <= count <= workshops.size

  claim every at in 0..departments.size {
    if is_service(departments, at) {
      is_average(departments, at, flows.reaching_any(count))
    } else {
      flows.reaching_any(count)[at]
        == if any column in 0..count { workshops[column] == at } { flows.whole.value() } else { 0 }
    }
  }

  if count == 0 {
    prove every at in 0..departments.size {
      is_average(departments, at, flows.reaching_any(0))
    } by {
      constant_is_average(departments, at, flows.reaching_any(0), 0)
    }

    return
  }

  sums_follow_use(departments, workshops, flows, count - 1)
  (earlier, last, sums) =
    (flows.reaching_any(count - 1), flows.reaching(count - 1), flows.reaching_any(count))
  prove follows_use(departments, workshops[count - 1], last, flows.whole.value())
  weighting_adds_up(departments, earlier, last, sums)
}

proof fn weighting_adds_up(departments: [Department], a: [Int], b: [Int], sums: [Int]) {
  require a.size == departments.size and b.size == a.size and sums.size == a.size
  require every at in 0..sums.size { sums[at] == a[at] + b[at] }

  claim every at in 0..sums.size {
    weighted_by_use(departments, at, sums)
      == weighted_by_use(departments, at, a) + weighted_by_use(departments, at, b)
  }
}

proof fn constant_is_average(departments: [Department], at: Int, values: [Int], value: Int) {
  require 0 <= at < values.size
    and values.size == departments.size
    and every each in values { each == value }

  claim is_average(departments, at, values)

  sum_scaled(
    range_list(0, departments.size),
    value,
    user => entered_use(departments, user, at),
    user => entered_use(departments, user, at) * item(values, user),
  )
}

// Take two sets of values, in which each service's is the average of its users'. If one is no
// higher than the other at a closed group's workshops, then it's no higher anywhere in the group.
// Otherwise the services where it's highest by most would be a dead end.
proof fn workshops_decide(departments: [Department], group: [Bool], low: [Int], high: [Int]) {
  require not has_dead_end(departments) and sheet.is_closed(departments, group)
  require group.size <= Size.max_items() and low.size == group.size and high.size == group.size
  require every at in 0..group.size {
    if is_service(departments, at) {
      is_average(departments, at, low) and is_average(departments, at, high)
    } else if group[at] {
      low[at] <= high[at]
    }
  }

  claim every at in 0..group.size {
    if group[at] { low[at] <= high[at] }
  }

  all = range_list(0, group.size)
  excess = all.map(at => item(low, at) - item(high, at))
  most = highest(excess, group, group.size)
  if most == 0 { return }

  weighting_adds_up(departments, high, excess, low)
  peak = all.map(at => group.get(at) == true and item(excess, at) == most)
  prove every member in 0..group.size {
    every user in 0..group.size {
      if peak[member] and entered_use(departments, user, member) > 0 { peak[user] }
    }
  } by {
    users_share_the_peak(departments, excess, member, user)
  }

  prove dead_ends.is_dead_end(departments, peak)
}

// An average that none of its terms is above has none below it either.
proof fn users_share_the_peak(departments: [Department], values: [Int], service: Int, user: Int) {
  require values.size == departments.size and entered_use(departments, user, service) > 0
  require is_average(departments, service, values)
  require every at in 0..values.size {
    if entered_use(departments, at, service) > 0 { values[at] <= values[service] }
  }

  claim values[user] == values[service]

  all = range_list(0, departments.size)
  peak = values[service]
  sum_scaled(
    all,
    peak,
    at => entered_use(departments, at, service),
    at => entered_use(departments, at, service) * (peak - item(values, at))
      + entered_use(departments, at, service) * item(values, at),
  )

  // The users' shortfalls from the peak add up to nothing, and none is negative.
  prove all.sum(at => entered_use(departments, at, service) * (peak - item(values, at))) == 0
  prove every at in all {
    entered_use(departments, at, service) * (peak - item(values, at)) >= 0
  }

  sum_without(all, user, at => entered_use(departments, at, service) * (peak - item(values, at)))
}

// The highest value among the group's members before `end`, or zero if that's higher.
spec fn highest(values: [Int], group: [Bool], end: Int) -> Int {
  require 0 <= end <= group.size and values.size == group.size

  claim result >= 0 and every at in 0..end {
    if group[at] { values[at] <= result }
  }

  claim result == 0 or any at in 0..end { group[at] and values[at] == result }

  if end == 0 { return 0 }
  max(highest(values, group, end - 1), if group[end - 1] { values[end - 1] } else { 0 })
}
