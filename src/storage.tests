import sim
import system { FakeDisk, FakeLog }
import tasks
import ./amounts { Amount, TwoPlaces }
import ./last_change { LastChange }
import ./undo { Cause }
import ./samples { Sketch, cooperative, example }
import ./spreadsheet

with Fs, Disk, FileInfo, FileControl = FakeDisk.new(), Log = FakeLog.new()

fn costs() -> SheetFile { SheetFile("costs.json") }

fn saved_departments() -> List<Department> { decode(io.read("costs.json")).departments }

// The table, after a save that has to go well.
fn Update.saved(self) -> Sheet {
  expect @outcome is :saved
  @latest else panic("a save that goes well gives the table")
}

test "a sheet reads back as it was saved" (sketch: Sketch) {
  expect decode(encode(sketch.sheet())) == sketch.sheet()
}

test "the example can be shared out" {
  expect samples.issued(decode(example)).totals.sum() == 70_915_075
}

test "the first change makes the file" {
  var file = costs()
  expect file.load() == Sheet.empty() and not io.exists("costs.json")
  first = file.apply(Sheet.empty(), :add("Foundry", :workshop)).saved()
  expect saved_departments() == [samples.workshop("Foundry", 0)]
  changed = file.apply(first, :set_cost("Foundry", 92233720368547758.07)).saved()
  expect costs().load() == changed and changed.departments[0].cost == 92233720368547758.07
}

test "a file that isn't a valid table is refused, and left alone" {
  contents = each(
    "",
    "shopping list",
    `{"departments":[{"name":"A","kind":"workshop","cost":-1}]}`,
    `{"departments":[{"name":"A","kind":"workshop","cost":1.005}]}`,
    `{"departments":[{"name":"A","kind":"workshop","csot":1}]}`,
    `{"departments":[{"name":"A","kind":"workshop","usage":{"B":1}}]}`,
    `{"departments":[{"name":"A","kind":{"service":"h"},"usage":{"A":1,"A":2}}]}`,
    `{"departments":[{"name":"A","kind":"workshop"},{"name":"a","kind":"workshop"}]}`,
  )
  io.save("costs.json", contents)
  expect costs().load() fails ReadError { .. }
  expect costs().apply(Sheet.empty(), :add("C", :workshop)).outcome is :refused(_)
  expect io.read_text("costs.json") == contents
}

test "colleagues who save at the same time keep each other's figures" {
  shown = cooperative()
  io.save("costs.json", encode(shown))
  names: List<Text> = ["Canteen", "Repairs", "Computers"]
  is_accepted = simulate(
    () => tasks.map(names, name => costs().apply(shown, :set_cost(name, 7)).outcome is :saved)
  )

  for at in 0..names.size {
    if is_accepted[at] { expect saved_departments()[at].cost == 7 }
  }
}

test "whatever fails, the file has the old figures or the new, and the new if they were accepted" {
  before = cooperative()
  after = before.changed(:set_cost("Canteen", 7))
  io.save("costs.json", encode(before))
  is_accepted = simulate(
    () => sim.with_crashes(() => costs().apply(before, :set_cost("Canteen", 7)).outcome is :saved)
  )

  Disk.restart(Sim.below(9))
  found = saved_departments()
  expect found == after.departments or (found == before.departments and not is_accepted)
}

fn previewed(text: Str) -> Preview {
  Preview.of(cooperative(), spreadsheet.read(text)) else panic("it changes something")
}

test "whatever fails, a spreadsheet is taken whole or not at all, and whole if it was accepted" {
  offer = previewed("Name;Serves in;Own cost;Nurse\nNurse;visits;7;\nFoundry;;8;1\nCanteen;;9;2")
  io.save("costs.json", encode(cooperative()))
  is_accepted = simulate(() => sim.with_crashes(() => costs().accept(offer).outcome is :saved))

  Disk.restart(Sim.below(9))
  found = saved_departments()
  expect found == offer.after.departments
    or (found == cooperative().departments and not is_accepted)
}

test "spreadsheets and a figure that are saved at the same time don't undo each other" {
  offers = [previewed("Name;Own cost\nCanteen;7\nFoundry;7"), previewed("Name;Own cost\nRepairs;7")]
  io.save("costs.json", encode(cooperative()))
  is_accepted = simulate(() => tasks.map([0, 1, 2], at => {
    var file = costs()
    update = if at < 2 {
      file.accept(offers[at])
    } else {
      file.apply(cooperative(), :set_cost("Computers", 7))
    }

    update.outcome is :saved
  }))

  is_saved = saved_departments().map(department => department.cost == 7)
  for at in 0..3 {
    if is_accepted[at] { expect is_saved[at] }
  }

  // Each was previewed without the other, and the first has two figures.
  expect not (is_saved[0] and is_saved[1]) and is_saved[0] == is_saved[3]
}

test "whatever fails, a change is taken back whole or not at all, and whole if that was said" {
  io.save("costs.json", encode(cooperative()))
  var file = costs(), last = LastChange()
  cause: Cause = each(Cause.typed(:remove("Repairs")), :spreadsheet)
  update = match cause {
    :typed(change) => file.apply(cooperative(), change)
    :spreadsheet =>
      file.accept(previewed("Name;Serves in;Own cost;Nurse\nNurse;visits;7;\nFoundry;;8;1"))
  }

  changed = update.saved()
  last.record(cause, update.revision)

  // After a real crash there's nothing to undo, but here it's tried again, which asks for more.
  is_undone = simulate(() => sim.with_crashes(() => {
    var same_file = copy file, same_last = copy last
    same_last.take_back(edit same_file).outcome is :saved
  }))

  Disk.restart(Sim.below(9))
  found = saved_departments()
  expect found == cooperative().departments or (found == changed.departments and not is_undone)
}

test "changes that are taken back while a colleague saves don't lose that figure, or each other" {
  io.save("costs.json", encode(cooperative()))
  names: List<Text> = ["Canteen", "Repairs"]
  windows = names.map(name => {
    var file = costs(), last = LastChange()
    update = file.apply(cooperative(), :set_cost(name, 7))
    expect update.outcome is :saved
    last.record(:typed(:set_cost(name, 7)), update.revision)
    (file, last)
  })

  is_accepted = simulate(() => tasks.map([0, 1, 2], at => {
    var (file, last) = copy windows.get(at) else (costs(), LastChange())
    update = if at < 2 {
      last.take_back(edit file)
    } else {
      file.apply(cooperative(), :set_cost("Canteen", 9))
    }

    update.outcome is :saved
  }))

  found = saved_departments()
  if is_accepted[0] { expect found[0].cost != 7 }
  if is_accepted[1] { expect found[1].cost == 1400 }
  if is_accepted[2] { expect found[0].cost == 9 }
}

test "a file that can't be read isn't taken for a missing one" {
  io.make_folders("costs.json")
  expect costs().load() fails ReadError { .. }
}

// The cooperative's departments go by their first positions here, and the first three are services.
type Id = Int where 0 <= it < 5
type Figure = Int where 0 <= it <= 2

type Step =
  | set_cost(Id, Figure)
  | set_use(Id, Id, Figure)
  | set_unit(Id, Figure)
  | rename(Id)
  | swap(Id, Id)
  | remove(Id)
  | add(Id)

// A plain model of the figures, which no name or position can disturb.
data Ledger { costs: Map<Int, Amount> = Map(), usage: Map<(Int, Int), Amount> = Map() }

fn Ledger.of(figures: Sheet, names: [Text]) -> Ledger {
  var ledger = Ledger {}
  for user in figures.departments {
    id = names.find(user.name) else panic("the name is known")
    ledger.costs[id] = user.cost
    for name, quantity in user.usage {
      ledger.usage[(id, names.find(name) else panic("the name is known"))] = quantity
    }
  }

  ledger
}

fn Ledger.record(edit self, step: Step) {
  match step {
    :set_cost(id, figure) => @costs[id] = TwoPlaces.units(figure)
    :set_use(user, service, 0) => _ = @usage.swap_remove((user, service))
    :set_use(user, service, figure) => @usage[(user, service)] = TwoPlaces.units(figure)
    :set_unit(_, _) | :rename(_) | :swap(_, _) => {}
    :add(id) => @costs[id] = 0
    :remove(id) => {
      _ = @costs.swap_remove(id)
      @usage.retain((pair, _) => pair.0 != id and pair.1 != id)
    }
  }
}

// The change as it's made by someone who sees these names, and the departments that it's about.
fn Step.as_change(self, names: [Text], new_name: Str) -> (Change, List<Id>) {
  match self {
    :set_cost(id, figure) => (:set_cost(names[id], TwoPlaces.units(figure)), [id])
    :set_use(user, service, figure) =>
      (:set_use(names[user], names[service], TwoPlaces.units(figure)), [user, service])
    :set_unit(id, figure) => (:set_unit(names[id], "unit {figure}"), [id])
    :rename(id) => (:rename(names[id], new_name), [id])
    :swap(id, other) => (:swap(names[id], names[other]), [id, other])
    :remove(id) => (:remove(names[id]), [id])
    :add(id) => (:add(new_name, if id < 3 { :service("hours") } else { :workshop }), [])
  }
}

// A colleague's screen. `lost` are the departments that have since been renamed or removed.
data Screen { shown: Sheet, names: List<Text>, lost: List<Id> = [] }

fn Screen.kind_of(self, id: Id) -> sheet.Kind? {
  @shown.departments.first_where(each => each.name == @names[id])?.kind
}

fn Screen.may(self, step: Step, ids: [Id], latest: Screen) -> Bool {
  ids.all(id => @kind_of(id) is not none and not @lost.has(id)) and match step {
    :set_use(_, service, _) => service < 3 and @kind_of(service) == latest.kind_of(service)
    :set_unit(service, _) => service < 3
    else => true
  }
}

test "each change from two colleagues is made to what its author saw, or is refused" (
  steps: [(Bool, Step); 20],
) {
  run_as_written()  // The tests above try failures. This one expects each fair change to be saved.
  first_names = cooperative().departments.map(department => copy department.name)
  var latest = Screen { shown: cooperative(), names: first_names }
  var screens = [latest, latest], ledger = Ledger.of(cooperative(), first_names)
  io.save("costs.json", encode(cooperative()))
  for at, (is_ane, step) in steps {
    if step is :add(id) and ledger.costs.has(id) { continue }

    // A name that was given up is the first to be used again.
    new_name = first_names.first_where(name => not latest.names.has(name)) else "Name {at}"
    (author, other) = if is_ane { (0, 1) } else { (1, 0) }
    (change, ids) = step.as_change(screens[author].names, new_name)
    if screens[author].may(step, ids, latest) {
      latest.shown = costs().apply(screens[author].shown, change).saved()
      ledger.record(step)
      if step is :rename(id) | :remove(id) { screens[other].lost.push(id) }
      if step is :rename(id) | :add(id) { latest.names[id] = new_name }
      if step is :remove(id) { latest.names[id] = "" }
      screens[author] = latest
    } else {
      expect costs().apply(screens[author].shown, change).outcome is :refused(_)
    }

    expect Ledger.of(Sheet.of(saved_departments()), latest.names) == ledger
  }
}
