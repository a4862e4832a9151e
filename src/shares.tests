import random
import ./amounts
import ./model { Fraction }
import ./samples { Sketch, Tangle, cooperative, issued, service, workshop }

test "the circle's shares are those worked out by hand" {
  shares = issued(cooperative())
  expect shares.workshops.map(at => copy shares.departments[at].name) == ["Bicycles", "Foundry"]
  expect shares.totals == [90_000, 150_000]
}

test "one dead end stops every share, until it's fixed" {
  stuck = cooperative().changed(:add("Archive", :service("boxes")))
  expect allocate(stuck) is :blocked(found) and found.groups == [["Archive"]]
  expect allocate(stuck.changed(:set_use("Canteen", "Archive", 1))) is :issued(_)
}

test "an empty sheet gets its shares, and so does one with only workshops" {
  expect issued(Sheet.empty()).totals.is_empty()
  expect issued(Sheet.of([workshop("B", 2), workshop("A", 1)])).totals == [100, 200]
}

test "the same workshop gets an odd cent in either order" {
  listed = [service("S", 0.01), workshop("A", 0, [("S", 1)]), workshop("B", 0, [("S", 1)])]
  expect issued(Sheet.of(listed.reversed())).totals == issued(Sheet.of(listed)).totals
}

test "the odd cent goes to the workshop that used most, however slightly" {
  most = each(0..3)
  users = List.filled_by(3, at => {
    workshop("W{at}", 0, [("S", if at == most { 50_000_000_000.01 } else { 50_000_000_000 })])
  })

  expect issued(Sheet.of(users + [service("S", 1)])).totals[most] == 34
}

test "a tie over an odd cent goes to the earlier name" {
  // Both exact totals are a cent and a half, though their parts differ.
  (a, b) = each(("A", "B"), ("B", "A"))
  shares = issued(Sheet.of([
    service("S", 0.01),
    service("T", 0.01),
    workshop(a, 0.01, [("S", 4), ("T", 1)]),
    workshop(b, 0, [("S", 6), ("T", 9)]),
  ]))
  expect shares.totals == [2, 1]
}

test "a share can be larger than the largest cost" {
  largest: amounts.Amount = 92233720368547758.07
  figures = Sheet.of([service("S", largest), workshop("W", largest, [("S", largest)])])
  expect issued(figures).totals == [i128(largest.units) * 2]
}

test "the check on the totals refuses one that's a whole cent out" {
  (thirds, total) = (each(u64(3), 4), each(0..4))
  expect are_near([i128(total)], [Nat.from_u64(thirds)], Nat.from_u64(3))
    == (total == 1 or (total == 2 and thirds == 4))
}

// The plain model: each service hands what it holds to its users, over and over. Each round here
// doubles the number of handovers. Returns the fraction of each cost that's in each department.
fn passed_on(departments: [Department]) -> List<List<F64>> {
  size = departments.size
  var held = departments.map(giver => in_proportion(departments.map(user => {
    if giver.kind is :workshop {
      return if user.name == giver.name { 1.0 } else { 0.0 }
    }

    F64(user.usage.get(giver.name)?.units else 0)
  })))

  for _ in 0..48 {
    held = held.map(row => in_proportion(List.filled_by(size, to => {
      List.filled_by(size, via => row[via] * held[via][to]).sum()
    })))
  }

  held
}

fn in_proportion(weights: [F64]) -> List<F64> { weights.map(weight => weight / weights.sum()) }

// The thousandth of a cent allows for the model's own floats.
fn is_near(cents: F64, exact: F64) -> Bool {
  if exact == 0.0 { cents == 0.0 } else { (cents - exact).abs() < 1.001 }
}

test "each share and each part is within a cent of the plain model's" (sketch: Sketch) {
  shares = issued(sketch.without_dead_ends())
  held = passed_on(shares.departments)
  for column, end in shares.workshops {
    var total = 0.0
    for origin, department in shares.departments {
      exact = F64(department.cost.units) * held[origin][end]
      expect is_near(F64(shares.parts[origin][column]), exact)
      total += exact
    }

    expect is_near(F64(shares.totals[column]), total)
  }
}

test "a shuffled sheet gets the same parts" (sketch: Sketch, seed: u32) {
  figures = sketch.without_dead_ends()
  var shuffled = figures.departments, rng = random.new(seed)
  rng.shuffle(edit shuffled)
  expect issued(Sheet.of(shuffled)).parts == issued(figures).parts
}

test "circles with figures of any size get shares within a cent of exact" (tangle: Tangle) {
  set_time_limit(120s)
  shares = issued(tangle.sheet())
  ends = model.destinations(shares.departments)
  for column, end in shares.workshops {
    var total = Fraction.of(0)
    for origin, department in shares.departments {
      exact = ends[origin][end].times(Fraction.of(department.cost.units))
      expect exact.rounds_to(shares.parts[origin][column])
      total = total.plus(exact)
    }

    expect total.rounds_to(shares.totals[column])
  }
}
