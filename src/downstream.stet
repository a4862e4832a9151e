// Finds everyone that a department's cost is handed on to: its users, their users, and so on.
import ./sheet { Department, entered_use, is_closed, is_within }

// `reached` is the smallest closed group that has `start` in it.
pub spec fn is_downstream(departments: [Department], start: Int, reached: [Bool]) -> Bool {
  is_closed(departments, reached)
    and reached.get(start) == true
    and has_no_strangers(departments, start, reached)
}

// Returns a group for each department that's flagged in `starts`, and an empty list for the others.
pub fn of_each(departments: [Department], starts: [Bool]) -> List<List<Bool>> {
  require starts.size == departments.size

  claim result.size == starts.size
  claim every at in 0..starts.size {
    if starts[at] { is_downstream(departments, at, result[at]) }
  }

  users = List.filled_by(departments.size, service => users_of(departments, service))
  List.filled_by(departments.size, at => if starts[at] {
    search(departments, users, at)
  } else {
    []
  })
}

spec fn has_no_strangers(departments: [Department], start: Int, reached: [Bool]) -> Bool {
  every group: List<Bool> {
    if is_closed(departments, group) and group.get(start) == true { is_within(reached, group) }
  }
}

spec fn are_users_of(departments: [Department], service: Int, users: [Size]) -> Bool {
  every user in users { entered_use(departments, user, service) > 0 }
    and every user in 0..departments.size {
      if entered_use(departments, user, service) > 0 {
        any each in users { each == user }
      }
    }
}

fn users_of(departments: [Department], service: Size) -> List<Size> {
  require service < departments.size

  claim are_users_of(departments, service, result)

  var users = List<Size>()
  for at, user in departments {
    invariant every each in users { entered_use(departments, each, service) > 0 }
    invariant every done in 0..at {
      if entered_use(departments, done, service) > 0 { users.has(done) }
    }

    if departments[service].serves(user) { users.push(at) }
  }

  users
}

fn search(departments: [Department], users: [List<Size>], start: Size) -> List<Bool> {
  require start < departments.size and users.size == departments.size
  proved require every at in 0..users.size { are_users_of(departments, at, users[at]) }

  claim is_downstream(departments, start, result)

  var reached = List.filled(departments.size, false), found: List<Size> = [start], done = 0
  reached[start] = true
  while done < found.size {
    invariant every member in found { member < reached.size and reached[member] }
    invariant every member in 0..reached.size {
      if reached[member] { found.has(member) }
    }

    invariant every at in 0..done {
      every user in users[found[at]] { reached.get(user) == true }
    }

    invariant has_no_strangers(departments, start, reached)

    add_new(edit reached, edit found, users[found[done]])
    done += 1
  }

  reached
}

fn add_new(edit reached: List<Bool>, edit found: List<Size>, users: [Size]) {
  claim reached.size == old reached.size and (old found).is_prefix_of(found)
  claim every at in 0..reached.size { reached[at] == ((old reached)[at] or users.has(at)) }
  claim every user in users {
    user < reached.size and ((old reached)[user] or found.has(user))
  }

  claim every member in found { (old found).has(member) or users.has(member) }

  for user in users {
    if not reached[user] {
      reached[user] = true
      found.push(user)
    }
  }
}
