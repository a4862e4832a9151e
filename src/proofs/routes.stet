// Why a route that's followed one stop further is true.
part of routes

// `part` is just what these stops carry to the workshop, and some fraction does go that way.
spec fn is_exact_part(issued: Shares, column: Int, stops: [Size], part: Part) -> Bool {
  departments = issued.departments
  if stops.is_empty() or not 0 <= column < issued.workshops.size { return false }
  if not every stop in stops { stop < departments.size } { return false }

  weight = use_along(departments, stops) * issued.flows.reaching(column)[stops[stops.size - 1]]
  whole = issued.flows.whole.value() * use_on_offer(departments, stops)
  weight != 0
    and part.remainder.value() < whole
    and part.cents * whole + part.remainder.value() == departments[stops[0]].cost.units * weight
}

proof fn rounded_part_is_true(issued: Shares, column: Int, route: Route, part: Part) {
  require is_exact_part(issued, column, route.stops, part) and part.rounds_to(route.cents)

  claim route.is_true(issued, column, route.stops[0])

  only_a_chain_hands_on(issued.departments, route.stops)
}

proof fn only_a_chain_hands_on(departments: [Department], stops: [Size]) {
  require use_along(departments, stops) != 0 and every stop in stops { stop < departments.size }

  claim is_chain(departments, stops)

  if stops.size > 1 { only_a_chain_hands_on(departments, stops[..stops.size - 1]) }
}

proof fn one_stop_further(departments: [Department], stops: [Size], next: Size) {
  require not stops.is_empty()

  spec last = stops[stops.size - 1]
  claim use_along(departments, stops + [next])
    == use_along(departments, stops) * handed_on(departments, next, last)
  claim use_on_offer(departments, stops + [next])
    == use_on_offer(departments, stops) * all_handed_on(departments, last)
}
