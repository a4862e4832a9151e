import ./samples { Sketch, cooperative, service, workshop }

test "a circle with a way out is no dead end" {
  expect find(cooperative().departments) is none
  expect find([]) is none
}

test "each dead end is named, apart from what it holds up" {
  found = find([
    service("Repairs", 1, [("Canteen", 1), ("Cleaning", 1), ("Heating", 1)]),
    service("Canteen", 1, [("Computers", 1)]),
    service("Computers", 1, [("Repairs", 1)]),
    service("Cleaning", 1),
    service("Heating", 1),
    service("Archive", 0),
    service("Library", 1, [("Library", 5)]),
    workshop("Foundry", 1, [("Heating", 1), ("Library", 0)]),
  ])
  expect found?.sentences() == some([
    "Dead end: no other department uses Archive.",
    "Dead end: Canteen, Computers and Repairs serve only each other.",
    "Dead end: no other department uses Library.",
    "That also holds up Cleaning.",
  ])
}

test "the groups are the smallest that trying every group finds" (sketch: Sketch) {
  departments = sketch.sheet().departments
  var candidates: List<List<Department>> = [[]]
  for department in departments.filter(each => not each.is_workshop()) {
    candidates += candidates.map(group => group + [department])
  }

  closed = candidates[1..].filter(group => {
    departments.all(user => group.has(user) or group.all(member => user.use_of(member) == 0))
  })

  smallest = closed.filter(group => closed.count(other => other.all(each => group.has(each))) == 1)
  names = smallest.map(group => group.map(member => copy member.name)).sorted()
  expect (find(departments)?.groups else []) == names
  expect find(departments.reversed()) == find(departments)
}
