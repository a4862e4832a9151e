import sim
import system { FakeDisk, FakeLog }
import tasks
import ./amounts { Amount, TwoPlaces }
import ./samples { Sketch, cooperative }

const example: [u8] = embed "../examples/cooperative.json"

with Fs, Disk, FileInfo, FileControl = FakeDisk.new(), Log = FakeLog.new()

fn saved_departments() -> List<Department> {
  figures = load("costs.json") else panic("the file is there")
  figures.departments
}

test "a sheet reads back as it was saved" (sketch: Sketch) {
  expect decode(encode(sketch.sheet())) == sketch.sheet()
}

test "the example can be shared out" {
  expect samples.issued(decode(example)).totals.sum() == 70_915_075
}

test "the first change makes the file" {
  expect load("costs.json") is none
  changed = apply("costs.json", cooperative(), :set_cost("Canteen", 92233720368547758.07))
  expect load("costs.json") == changed and changed.departments.size == 5
}

test "a file that isn't a valid table is refused, and left alone" {
  contents = each(
    "",
    "shopping list",
    `{"departments":[{"name":"A","kind":"workshop","cost":-1}]}`,
    `{"departments":[{"name":"A","kind":"workshop","cost":1.005}]}`,
    `{"departments":[{"name":"A","kind":"workshop","csot":1}]}`,
    `{"departments":[{"name":"A","kind":"workshop","usage":{"B":1}}]}`,
    `{"departments":[{"name":"A","kind":{"service":"h"},"usage":{"A":1,"A":2}}]}`,
    `{"departments":[{"name":"A","kind":"workshop"},{"name":"a","kind":"workshop"}]}`,
  )
  io.save("costs.json", contents)
  expect load("costs.json") fails Refusal { .. }
  expect apply("costs.json", Sheet.empty(), :add("C", :workshop)) fails Refusal { .. }
  expect io.read_text("costs.json") == contents
}

test "colleagues who save at the same time keep each other's figures" {
  shown = cooperative()
  names: List<Text> = ["Canteen", "Repairs", "Computers"]
  is_accepted = simulate(() => tasks.map(names, name => {
    _ = apply("costs.json", shown, :set_cost(name, 7)) catch _ { return false }
    true
  }))

  for at in 0..names.size {
    if is_accepted[at] { expect saved_departments()[at].cost == 7 }
  }
}

test "whatever fails, the file has the old figures or the new, and the new if they were accepted" {
  before = cooperative()
  after = before.changed(:set_cost("Canteen", 7))
  io.save("costs.json", encode(before))
  is_accepted = simulate(() => sim.with_crashes(() => {
    _ = apply("costs.json", before, :set_cost("Canteen", 7)) catch _ { return false }
    true
  }))

  Disk.restart(Sim.below(9))
  found = saved_departments()
  expect found == after.departments or (found == before.departments and not is_accepted)
}

test "a file that can't be read isn't taken for a missing one" {
  io.make_folders("costs.json")
  expect load("costs.json") fails Refusal { .. }
}

// The cooperative's departments go by their first positions here, and the first three are services.
type Id = Int where 0 <= it < 5
type Figure = Int where 0 <= it <= 2
type Step = set_cost(Id, Figure) | set_use(Id, Id, Figure) | rename(Id) | swap(Id, Id) | remove(Id)

// A plain model of the figures, which no name or position can disturb.
data Ledger { costs: Map<Int, Amount> = Map(), usage: Map<(Int, Int), Amount> = Map() }

fn Ledger.of(figures: Sheet, names: [Text]) -> Ledger {
  var ledger = Ledger {}
  for user in figures.departments {
    id = names.find(user.name) else panic("the name is known")
    ledger.costs[id] = user.cost
    for name, quantity in user.usage {
      ledger.usage[(id, names.find(name) else panic("the name is known"))] = quantity
    }
  }

  ledger
}

fn Ledger.record(edit self, step: Step) {
  match step {
    :set_cost(id, figure) => @costs[id] = TwoPlaces.units(figure)
    :set_use(user, service, 0) => _ = @usage.swap_remove((user, service))
    :set_use(user, service, figure) => @usage[(user, service)] = TwoPlaces.units(figure)
    :rename(_) | :swap(_, _) => {}
    :remove(id) => {
      _ = @costs.swap_remove(id)
      @usage.retain((pair, _) => pair.0 != id and pair.1 != id)
    }
  }
}

// The change as it's made by someone who sees these names, and the departments that it's about.
fn Step.as_change(self, names: [Text], new_name: Str) -> (Change, List<Id>) {
  match self {
    :set_cost(id, figure) => (:set_cost(names[id], TwoPlaces.units(figure)), [id])
    :set_use(user, service, figure) =>
      (:set_use(names[user], names[service], TwoPlaces.units(figure)), [user, service])
    :rename(id) => (:rename(names[id], new_name), [id])
    :swap(id, other) => (:swap(names[id], names[other]), [id, other])
    :remove(id) => (:remove(names[id]), [id])
  }
}

test "the file has every figure that was accepted from two colleagues" (steps: [(Bool, Step); 10]) {
  run_as_written()  // The tests above try failures. This one expects each fair change to be saved.
  var names = cooperative().departments.map(department => copy department.name)
  var on_screen = [names, names], ledger = Ledger.of(cooperative(), names)
  io.save("costs.json", encode(cooperative()))
  for at, (is_ane, step) in steps {
    colleague = if is_ane { 0 } else { 1 }
    (change, ids) = step.as_change(on_screen[colleague], "Name {at}")
    is_fair = ids.all(id => ledger.costs.has(id) and on_screen[colleague][id] == names[id])
      and step is not :set_use(_, 3 | 4, _)
    if is_fair {
      _ = apply("costs.json", Sheet.empty(), change)
      ledger.record(step)
      if step is :rename(id) { names[id] = "Name {at}" }
      on_screen[colleague] = names
    } else {
      expect apply("costs.json", Sheet.empty(), change) fails Refusal { .. }
    }

    expect Ledger.of(Sheet.of(saved_departments()), names) == ledger
  }
}
