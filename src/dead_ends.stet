// Finds the departments whose costs can never reach a workshop.
import ./downstream { is_downstream }
import ./sheet { Department, entered_use, is_closed, is_service, is_within }

part proofs/dead_ends

// Each of `groups` serves only itself, and has no smaller group inside it that does. `held_up` are
// the other services whose costs all end in those groups, and which need no fix of their own.
pub data DeadEnds { groups: List<List<Text>>, held_up: List<Text> }

// `group` has a flag for each department, which is set for its members.
pub spec fn serves_only_itself(departments: [Department], group: [Bool]) -> Bool {
  is_closed(departments, group) and every member in 0..group.size {
    if group[member] { is_service(departments, member) }
  }
}

pub spec fn is_dead_end(departments: [Department], group: [Bool]) -> Bool {
  group.has(true) and serves_only_itself(departments, group)
}

pub spec fn has_dead_end(departments: [Department]) -> Bool {
  any group: List<Bool> { is_dead_end(departments, group) }
}

spec fn is_smallest_dead_end(departments: [Department], group: [Bool]) -> Bool {
  is_dead_end(departments, group) and every inner: List<Bool> {
    if is_dead_end(departments, inner) and is_within(inner, group) { is_within(group, inner) }
  }
}

spec fn are_names_of(departments: [Department], group: [Bool], names: [Text]) -> Bool {
  group.size == departments.size
    and every at in 0..group.size {
      if group[at] { names.has(departments[at].name) }
    }
    and every name in names {
      any at in 0..group.size { group[at] and departments[at].name == name }
    }
}

spec fn names_a_smallest_dead_end(departments: [Department], names: [Text]) -> Bool {
  any group: List<Bool> {
    is_smallest_dead_end(departments, group) and are_names_of(departments, group, names)
  }
}

spec fn is_named(departments: [Department], group: [Bool], groups: [List<Text>]) -> Bool {
  any names in groups { are_names_of(departments, group, names) }
}

// The groups are just the smallest dead ends, and every dead end has one of them inside it.
spec fn are_the_dead_ends(departments: [Department], groups: [List<Text>]) -> Bool {
  every names in groups { names_a_smallest_dead_end(departments, names) }
    and every group: List<Bool> {
      if is_dead_end(departments, group) { holds_a_named_group(departments, group, groups) }
    }
}

spec fn holds_a_named_group(
  departments: [Department],
  group: [Bool],
  groups: [List<Text>],
) -> Bool {
  any inner: List<Bool> {
    is_dead_end(departments, inner)
      and is_within(inner, group)
      and is_named(departments, inner, groups)
  }
}

// Whether the department is in some dead end, but in none of these groups.
spec fn is_held_up(departments: [Department], at: Int, groups: [List<Text>]) -> Bool {
  0 <= at < departments.size
    and any group: List<Bool> { serves_only_itself(departments, group) and group[at] }
    and not groups.any(names => names.has(departments[at].name))
}

spec fn are_held_up(departments: [Department], groups: [List<Text>], names: [Text]) -> Bool {
  every at in 0..departments.size {
    if is_held_up(departments, at, groups) { names.has(departments[at].name) }
  }
    and every name in names {
      any at in 0..departments.size {
        is_held_up(departments, at, groups) and departments[at].name == name
      }
    }
}

pub spec fn DeadEnds.are_those_of(self, departments: [Department]) -> Bool {
  are_the_dead_ends(departments, @groups) and are_held_up(departments, @groups, @held_up)
}

pub fn find(departments: [Department]) -> DeadEnds? {
  claim (result is not none) == has_dead_end(departments)
  claim if result is some(found) { found.are_those_of(departments) }

  is_stuck = stuck(departments)
  if not is_stuck.has(true) { return none }

  groups = smallest_groups(departments, is_stuck)
  DeadEnds { held_up: held_up_by(departments, is_stuck, groups), groups }
}

// A sentence for each group, and one for those that are held up.
pub fn DeadEnds.sentences(self) -> List<Text> {
  claim result.size == @groups.size + if @held_up.is_empty() { 0 } else { 1 }
  claim every at, names in @groups {
    result[at].starts_with("Dead end: ") and mentions(result[at], names)
  }

  claim @held_up.is_empty() or mentions(result[@groups.size], @held_up)

  var sentences = @groups.map(dead_end_sentence)
  if not @held_up.is_empty() {
    sentences.push(sentence("That also holds up ", @held_up, "."))
  }

  sentences
}

// Returns the largest group that serves only itself. It starts as all the services, and loses each
// one that serves somebody outside it.
fn stuck(departments: [Department]) -> List<Bool> {
  claim serves_only_itself(departments, result)
  claim holds_every_dead_end(departments, result)

  var is_stuck = departments.map(department => not department.is_workshop())
  loop {
    // A service that serves somebody who's in no dead end can't be in one either.
    invariant holds_every_dead_end(departments, is_stuck)

    (member, _) = way_out(departments, is_stuck) else return is_stuck
    is_stuck[member] = false
  }
}

spec fn holds_every_dead_end(departments: [Department], is_stuck: [Bool]) -> Bool {
  is_stuck.size == departments.size and every group: List<Bool> {
    if serves_only_itself(departments, group) {
      every at in 0..group.size {
        if group[at] { is_stuck[at] }
      }
    }
  }
}

// Returns a member of the group, and a user of it that's outside the group.
fn way_out(departments: [Department], group: [Bool]) -> (Size, Size)? {
  require group.size == departments.size

  claim if result is some((member, user)) {
    entered_use(departments, user, member) > 0 and group[member] and not group[user]
  } else {
    is_closed(departments, group)
  }

  for member, service in departments {
    if not group[member] { continue }
    for outsider, user in departments {
      if not group[outsider] and service.serves(user) { return (member, outsider) }
    }
  }

  none
}

// A smallest dead end is all that's downstream of its first member, which is downstream of them
// all.
fn smallest_groups(departments: [Department], is_stuck: [Bool]) -> List<List<Text>> {
  proved require serves_only_itself(departments, is_stuck)
    and holds_every_dead_end(departments, is_stuck)

  claim are_the_dead_ends(departments, result)

  reached = downstream.of_each(departments, is_stuck)
  var groups = List<List<Text>>()
  for first in 0..departments.size {
    invariant every names in groups { names_a_smallest_dead_end(departments, names) }
    invariant every at in 0..first {
      if is_stuck[at] and leads_a_circle(reached, at) { is_named(departments, reached[at], groups) }
    }

    if is_stuck[first] and leads_a_circle(reached, first) {
      proof circle_is_smallest(departments, is_stuck, reached, first)
      groups.push(names_of(departments, reached[first]))
    }
  }

  groups.sort()
  prove every group: List<Bool> {
    if is_dead_end(departments, group) { holds_a_named_group(departments, group, groups) }
  } by {
    no_dead_end_is_missed(departments, is_stuck, reached, groups, group)
  }

  groups
}

// Whether all that this department reaches come after it, and reach it in turn.
fn leads_a_circle(reached: [List<Bool>], first: Size) -> Bool {
  first < reached.size and every member in 0..reached.size {
    reached[first].get(member) != true or (first <= member and reached[member].get(first) == true)
  }
}

fn held_up_by(departments: [Department], is_stuck: [Bool], groups: [List<Text>]) -> List<Text> {
  proved require serves_only_itself(departments, is_stuck)
    and holds_every_dead_end(departments, is_stuck)

  claim are_held_up(departments, groups, result)

  others = List.filled_by(
    departments.size,
    at => is_stuck[at] and not groups.any(names => names.has(departments[at].name)),
  )
  names_of(departments, others)
}

fn names_of(departments: [Department], group: [Bool]) -> List<Text> {
  require group.size == departments.size

  claim are_names_of(departments, group, result)

  var names = List<Text>()
  for at, department in departments {
    if group[at] { names.push(department.name) }
  }

  names.sorted()
}

spec fn mentions(text: [u8], names: [Text]) -> Bool {
  every name in names { text.contains(name) }
}

fn dead_end_sentence(names: [Text]) -> Text {
  claim result.starts_with("Dead end: ") and mentions(result, names)

  if names.size == 1 {
    sentence("Dead end: no other department uses ", names, ".")
  } else {
    sentence("Dead end: ", names, " serve only each other.")
  }
}

// Puts the names, as in "A, B and C", between the opening and the ending.
fn sentence(opening: Str, names: [Text], ending: Str) -> Text {
  claim result.starts_with(opening) and mentions(result, names)

  var text: Text = opening
  for at, name in names {
    invariant text.starts_with(opening) and mentions(text, names[..at])

    separator: Str = if at == 0 { "" } else if at == names.size - 1 { " and " } else { ", " }
    text.add(separator)
    text.add(name)
  }

  text + ending
}
