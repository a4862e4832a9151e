// Finds the departments whose costs can never reach a workshop.
import graph { Graph }
import ./sheet { Department }

// Each of `groups` serves only itself, and has no smaller group inside it that does. `held_up` are
// the other services whose costs all end in those groups, and which need no fix of their own.
pub data DeadEnds { groups: List<List<Text>>, held_up: List<Text> }

pub fn serves(service: Department, user: Department) -> Bool {
  not service.is_workshop() and user.use_of(service) > 0
}

// `group` has a flag for each department, which is set for its members.
pub spec fn serves_only_itself(departments: [Department], group: [Bool]) -> Bool {
  group.size == departments.size and every member in 0..group.size {
    if group[member] {
      not departments[member].is_workshop() and every user in 0..group.size {
        if serves(departments[member], departments[user]) { group[user] }
      }
    }
  }
}

pub spec fn has_dead_end(departments: [Department]) -> Bool {
  any group: List<Bool> { group.has(true) and serves_only_itself(departments, group) }
}

pub fn find(departments: [Department]) -> DeadEnds? {
  claim (result is not none) == has_dead_end(departments)

  is_stuck = stuck(departments)
  if not is_stuck.has(true) { return none }

  groups = smallest_groups(departments)
  var held_up = List<Text>()
  for at, department in departments {
    if is_stuck[at] and not groups.any(group => group.has(department.name)) {
      held_up.push(department.name)
    }
  }

  DeadEnds { groups, held_up: held_up.sorted() }
}

// A sentence for each group, and one for those that are held up.
pub fn DeadEnds.sentences(self) -> List<Text> {
  var sentences = @groups.map(group => match group {
    [name] => "Dead end: no other department uses {name}."
    else => "Dead end: {in_words(group)} serve only each other."
  })

  if not @held_up.is_empty() { sentences.push("That also holds up {in_words(@held_up)}.") }
  sentences
}

// Returns the largest group that serves only itself. It starts as all the services, and loses each
// one that serves somebody outside it.
fn stuck(departments: [Department]) -> List<Bool> {
  claim serves_only_itself(departments, result)
  claim holds_every_dead_end(departments, result)

  var is_stuck = departments.map(department => not department.is_workshop())
  loop {
    invariant every at in 0..is_stuck.size {
      if is_stuck[at] { not departments[at].is_workshop() }
    }

    // A service that serves somebody who's in no dead end can't be in one either.
    invariant holds_every_dead_end(departments, is_stuck)

    (member, _) = way_out(departments, is_stuck) else return is_stuck
    is_stuck[member] = false
  }
}

spec fn holds_every_dead_end(departments: [Department], is_stuck: [Bool]) -> Bool {
  is_stuck.size == departments.size and every group: List<Bool> {
    if serves_only_itself(departments, group) {
      every at in 0..group.size {
        if group[at] { is_stuck[at] }
      }
    }
  }
}

// Returns a member of the group, and a user of it that's outside the group.
fn way_out(departments: [Department], group: [Bool]) -> (Size, Size)? {
  require group.size == departments.size

  for member, service in departments {
    if not group[member] { continue }
    for outsider, user in departments {
      if not group[outsider] and serves(service, user) { return (member, outsider) }
    }
  }

  none
}

fn smallest_groups(departments: [Department]) -> List<List<Text>> {
  users = Graph.of(departments, (edit edges, service) => {
    for at, user in departments {
      if serves(service, user) { edges.add(at) }
    }
  })

  var groups = List<List<Text>>()
  for circle in users.strongly_connected_components().to_lists() {
    is_closed = circle.all(member => {
      not departments[member].is_workshop()
        and users.successors(member).all(user => circle.has(user))
    })

    if is_closed {
      groups.push(circle.map(member => copy departments[member].name).sorted())
    }
  }

  groups.sorted()
}

fn in_words(names: [Text]) -> Text {
  require not names.is_empty()

  last = names.size - 1
  if last == 0 { names[0] } else { "{names[..last].join(", ")} and {names[last]}" }
}
