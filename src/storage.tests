import sim
import system { FakeDisk, FakeLog }
import tasks
import ./samples { Sketch, cooperative }

const example: [u8] = embed "../examples/cooperative.json"

with Fs, Disk, FileInfo, FileControl = FakeDisk.new(), Log = FakeLog.new()

fn saved_departments() -> List<Department> {
  figures = load("costs.json") else panic("the file is there")
  figures.departments
}

test "a sheet reads back as it was saved" (sketch: Sketch) {
  expect decode(encode(sketch.sheet())) == sketch.sheet()
}

test "the example can be shared out" {
  expect samples.issued(decode(example)).totals.sum() == 70_915_075
}

test "the first change makes the file" {
  expect load("costs.json") is none
  changed = apply("costs.json", cooperative(), :set_cost("Canteen", 92233720368547758.07))
  expect load("costs.json") == changed and changed.departments.size == 5
}

test "a file that isn't a valid table is refused, and left alone" {
  contents = each(
    "",
    "shopping list",
    `{"departments":[{"name":"A","kind":"workshop","cost":-1}]}`,
    `{"departments":[{"name":"A","kind":"workshop","cost":1.005}]}`,
    `{"departments":[{"name":"A","kind":"workshop","csot":1}]}`,
    `{"departments":[{"name":"A","kind":"workshop","usage":{"B":1}}]}`,
    `{"departments":[{"name":"A","kind":{"service":"h"},"usage":{"A":1,"A":2}}]}`,
    `{"departments":[{"name":"A","kind":"workshop"},{"name":"a","kind":"workshop"}]}`,
  )
  io.save("costs.json", contents)
  expect load("costs.json") fails Refusal { .. }
  expect apply("costs.json", Sheet.empty(), :add("C", :workshop)) fails Refusal { .. }
  expect io.read_text("costs.json") == contents
}

test "colleagues who save at the same time keep each other's figures" {
  shown = cooperative()
  names: List<Text> = ["Canteen", "Repairs", "Computers"]
  is_accepted = simulate(() => tasks.map(names, name => {
    _ = apply("costs.json", shown, :set_cost(name, 7)) catch _ { return false }
    true
  }))

  for at in 0..names.size {
    if is_accepted[at] { expect saved_departments()[at].cost == 7 }
  }
}

test "whatever fails, the file has the old figures or the new, and the new if they were accepted" {
  before = cooperative()
  after = before.changed(:set_cost("Canteen", 7))
  io.save("costs.json", encode(before))
  is_accepted = simulate(() => sim.with_crashes(() => {
    _ = apply("costs.json", before, :set_cost("Canteen", 7)) catch _ { return false }
    true
  }))

  Disk.restart(Sim.below(9))
  found = saved_departments()
  expect found == after.departments or (found == before.departments and not is_accepted)
}
