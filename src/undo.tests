import ./amounts { TwoPlaces }
import ./export
import ./intake
import ./samples { Sketch, Slot, Small }
import ./spreadsheet

type Figure = Int where 0 <= it <= 2
type NameId = Int where 0 <= it < 10

// Rows are picked by position. There are few names, units and figures, so that they often clash.
type Step =
  | set_cost(Slot, Figure)
  | set_use(Slot, Slot, Figure)
  | set_unit(Slot, Figure)
  | rename(Slot, NameId)
  | swap(Slot, Slot)
  | remove(Slot)
  | add(NameId, is_workshop: Bool)
  | read_in(added: NameId, user: Slot, service: Slot, figures: [Figure; 4])

// A table whose rows have ids, which no renaming or moving can disturb.
data Book { figures: Sheet, ids: Map<Text, Int>, next_id: Int }

fn Book.of(take figures: Sheet) -> Book {
  var book = Book { figures: Sheet.empty(), ids: Map(), next_id: 0 }
  book.replace(figures)
  book
}

// A name that stays keeps its id, and a new one gets a fresh id.
fn Book.replace(edit self, take figures: Sheet) {
  names = figures.departments.map(row => copy row.name)
  @ids.retain((name, _) => names.has(name))
  for name in names {
    _ = @ids.get_or_insert(name, @next_id)
    @next_id += 1
  }

  @figures = figures
}

fn Book.id(self, name: Str) -> Int { @ids.get(name) else panic("every row has an id") }

fn Book.order(self) -> List<Int> { @figures.departments.map(row => @id(row.name)) }

fn Book.name_at(self, at: Slot) -> Text {
  rows = @figures.departments
  if rows.is_empty() { "D0" } else { rows[at % rows.size].name }
}

// Returns none if the step is refused or changes nothing.
fn Book.make(edit self, step: Step) -> Undo? {
  before = copy @figures
  cause: Cause = match step {
    :set_cost(at, figure) => :typed(:set_cost(@name_at(at), TwoPlaces.units(figure)))
    :set_use(at, used, figure) =>
      :typed(:set_use(@name_at(at), @name_at(used), TwoPlaces.units(figure)))
    :set_unit(at, figure) => :typed(:set_unit(@name_at(at), "unit {figure}"))
    :rename(at, name) => :typed(:rename(@name_at(at), "D{name}"))
    :swap(at, other) => :typed(:swap(@name_at(at), @name_at(other)))
    :remove(at) => :typed(:remove(@name_at(at)))
    :add(name, is_workshop) =>
      :typed(:add("D{name}", if is_workshop { :workshop } else { :service("hours") }))
    :read_in(_, _, _, _) => :spreadsheet
  }

  after = match cause {
    :typed(change) => before.changed(change)
    :spreadsheet => intake.merge(before, spreadsheet.read(@file_for(step)))
  } catch _ {
    return none
  }

  if cause is :typed(:rename(name, new_name)) { @ids[new_name] = @id(name) }
  @replace(after)
  Undo.of(cause, before, after)
}

fn Book.file_for(self, step: Step) -> Text {
  :read_in(added, user, service, figures) = step else panic("it's a spreadsheet")
  """
    Name;Serves in;Own cost;D{added};{@name_at(service)}
    D{added};hours;{figures[0]};;{figures[1]}
    {@name_at(user)};;{figures[2]};{figures[3]};
    """
}

type Cell = name(Int) | unit(Int) | cost(Int) | quantity(user: Int, service: Int)

fn Cell.ids(self) -> List<Int> {
  match self {
    :name(id) | :unit(id) | :cost(id) => [id]
    :quantity(user, service) => [user, service]
  }
}

// Every cell but the zeros.
fn Book.cells(self) -> Map<Cell, Text> {
  var cells = Map<Cell, Text>()
  for row in @figures.departments {
    id = @id(row.name)
    cells[:name(id)] = row.name
    cells[:unit(id)] = row.serves_in()
    if row.cost > 0 { cells[:cost(id)] = "{row.cost}" }
    for service, used in row.usage {
      if used > 0 { cells[:quantity(id, @id(service))] = "{used}" }
    }
  }

  cells
}

fn differing(before: Book, after: Book) -> Set<Cell> {
  (was, now) = (before.cells(), after.cells())
  Set.of(was.keys() + now.keys()).filter(cell => was.get(cell) != now.get(cell))
}

test "a change that's taken straight back leaves the same rows and figures" (
  sketch: Sketch,
  steps: [Step; 6],
) {
  var book = Book.of(sketch.sheet())
  for step in steps {
    before = copy book
    made = book.make(step) else continue
    expect made.applied_to(book.figures).departments == before.figures.departments

    // So does the way that's used once a colleague has changed something.
    expect export.table_text(made.merge(book.figures)) == export.table_text(before.figures)
  }
}

test "just the change's own cells go back, and it's refused only if a colleague met it" (
  sketch: Sketch,
  own_steps: [Step; 4],
  later_steps: [[Step; 3]; 4],
) {
  for own in own_steps {
    before = Book.of(sketch.sheet())
    var after = copy before
    made = after.make(own) else continue
    for steps in later_steps {
      var current = copy after, met = Set<Int>()
      for step in steps {
        previous = copy current
        _ = current.make(step)
        for cell in differing(previous, current) { met.extend(cell.ids()) }
        check_undo(made, before, after, current, met)
      }
    }
  }
}

test "a row isn't needed if the change only cleared a zero that the file spelled out" {
  before = Sheet.of([samples.service("S", 0, [("S", 0)])])
  after = intake.merge(before, spreadsheet.read("Name;Serves in;S\nS;;\nW;(workshop);"))
  made = Undo.of(:spreadsheet, before, after) else panic("it adds a row")
  expect made.applied_to(after.changed(:remove("S"))).departments.is_empty()
}

// `met` has the rows whose cells or columns a colleague has changed.
fn check_undo(made: Undo, before: Book, after: Book, current: Book, met: Set<Int>) {
  own_cells = differing(before, after)
  restored = made.applied_to(current.figures) catch _ {
    // A name that's wanted back may be taken, and a move depends on the whole list.
    is_taken = before.ids.any((name, id) => not after.ids.has(name) and current.ids.has(name))
    is_reordered =
      made.cause is :typed(:swap(_, _)) and (current.order() != after.order() or not met.is_empty())

    // In the file, a renamed user looks just like a new one whose quantity is in the new unit.
    is_user_renamed = made.cause is :typed(:set_unit(service, _))
      and current.ids.any((name, id) => {
        is_renamed_back =
          current.figures.times_freed.get(name) != after.figures.times_freed.get(name)
        current.figures.use_of(name, service) > 0 and (after.ids.get(name) != id or is_renamed_back)
      })

    is_met = own_cells.any(cell => cell.ids().any(id => met.has(id)))
    expect is_met or is_taken or is_reordered or is_user_renamed
    return
  }

  (was, saved, found) = (before.cells(), after.cells(), current.cells())
  var wanted = copy found
  for cell in own_cells {
    expect found.get(cell) == saved.get(cell)
    if was.get(cell) is some(value) { wanted[cell] = value } else { _ = wanted.swap_remove(cell) }

    // A quantity goes back in the unit that it had.
    if cell is :quantity(_, service) {
      expect found.get(:unit(service)) == saved.get(:unit(service))
    }

    // A colleague's quantity keeps its unit.
    if cell is :unit(id) {
      expect found.all(
        (other, used) => not (other is :quantity(_, service) and service == id)
          or saved.get(other) == used
      )
    }
  }

  var outcome = Book { figures: restored, ids: Map(), next_id: 0 }
  for cell, name in wanted {
    if cell is :name(id) { outcome.ids[name] = id }
  }

  expect outcome.cells() == wanted

  // The other rows keep their order.
  moved: List<Int> = match made.cause {
    :typed(:swap(name, other)) => [after.id(name), after.id(other)]
    else => own_cells.filter_map(cell => if cell is :name(id) { some(id) } else { none })
  }

  expect outcome.order().filter(id => not moved.has(id))
    == current.order().filter(id => not moved.has(id))
  if current.order() == after.order() { expect outcome.order() == before.order() }
}
