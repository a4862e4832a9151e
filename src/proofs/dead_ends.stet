// Why the circles that dead_ends.stet finds are just the smallest dead ends.
part of dead_ends

spec fn is_survey(departments: [Department], is_stuck: [Bool], reached: [List<Bool>]) -> Bool {
  departments.size <= Size.max_items()
    and reached.size == departments.size
    and serves_only_itself(departments, is_stuck)
    and every at in 0..reached.size {
      if is_stuck[at] { is_downstream(departments, at, reached[at]) }
    }
}

// A dead end that has one member of a circle has its first, and so has them all.
proof fn circle_is_smallest(
  departments: [Department],
  is_stuck: [Bool],
  reached: [List<Bool>],
  first: Size,
) {
  require is_survey(departments, is_stuck, reached)
  require first < reached.size and is_stuck[first] and leads_a_circle(reached, first)

  claim is_smallest_dead_end(departments, reached[first])
}

proof fn no_dead_end_is_missed(
  departments: [Department],
  is_stuck: [Bool],
  reached: [List<Bool>],
  groups: [List<Text>],
  group: [Bool],
) {
  require is_survey(departments, is_stuck, reached) and holds_every_dead_end(departments, is_stuck)
  require every at in 0..reached.size {
    if is_stuck[at] and leads_a_circle(reached, at) { is_named(departments, reached[at], groups) }
  }

  require is_dead_end(departments, group)

  claim holds_a_named_group(departments, group, groups)

  start = group.find(true) else return
  reaches_a_circle(departments, is_stuck, reached, start)
}

// A department that leads no circle reaches one that reaches fewer, or as many and comes earlier.
proof fn reaches_a_circle(
  departments: [Department],
  is_stuck: [Bool],
  reached: [List<Bool>],
  start: Int,
) {
  require is_survey(departments, is_stuck, reached)
    and 0 <= start < reached.size
    and is_stuck[start]
  decreases (member_count(reached[start], reached.size), start)

  claim any first in 0..reached.size { reached[start][first] and leads_a_circle(reached, first) }

  next = range_list(0, reached.size).first_where(member => {
    reached[start].get(member) == true
      and (member < start or reached.get(member)?.get(start) != true)
  }) else {
    prove leads_a_circle(reached, start)
    return
  }

  fewer_members(reached[next], reached[start], reached.size)
  reaches_a_circle(departments, is_stuck, reached, next)
}

spec fn member_count(group: [Bool], end: Int) -> Int {
  claim result >= 0

  if end <= 0 {
    0
  } else {
    member_count(group, end - 1) + if group.get(end - 1) == true { 1 } else { 0 }
  }
}

proof fn fewer_members(inner: [Bool], outer: [Bool], end: Int) {
  require is_within(inner, outer) and 0 <= end <= outer.size

  claim member_count(inner, end) <= member_count(outer, end)
  claim every at in 0..end {
    if outer[at] and not inner[at] { member_count(inner, end) < member_count(outer, end) }
  }

  if end > 0 { fewer_members(inner, outer, end - 1) }
}
