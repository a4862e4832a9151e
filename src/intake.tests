import ./export
import ./samples { Sketch, Slot, Small, Tangle, cooperative, service, workshop }
import ./sheet { Change }

fn merged(text: Str, figures: Sheet = cooperative()) -> Sheet {
  merge(figures, spreadsheet.read(text))
}

fn problems_in(text: Str) -> List<(Int, Text, Fault)> {
  _ = merged(text) catch Problems(found) {
    return found.all.map(problem => (Int(problem.row), copy problem.heading, copy problem.fault))
  }

  []
}

test "a blank figure is zero, and what the file leaves out stays as it is" {
  expect merged("NAME;own cost;repairs\nbicycles;1 000,5;2\nFOUNDRY;;")
    == cooperative()
      .changed(:set_cost("Bicycles", 1000.50))
      .changed(:set_use("Bicycles", "Repairs", 2))
      .changed(:set_cost("Foundry", 0))
      .changed(:set_use("Foundry", "Repairs", 0))
}

test "new rows are added at the end, and a new department may have a column" {
  departments = merged("Name;Serves in;NURSE\nKilns;(workshop);3\nNurse;visits;1").departments
  expect departments
    == cooperative().departments
      + [workshop("Kilns", 0, [("Nurse", 3)]), service("Nurse", 0, [("Nurse", 1)], unit: "visits")]
}

test "a colleague's old screen still can't take a new row for one that was removed" {
  removed = cooperative().changed(:remove("Canteen"))
  added = merged("Name;Serves in\nCanteen;meals", removed)
  expect added.conflict(cooperative(), :set_cost("Canteen", 1)) == :replaced("Canteen")
}

test "each problem with a column is found" {
  expect problems_in(
    "Name;Serves in;Own cost;Canteen;CANTEEN;Garden;Kilns;;own cost\nKilns;(workshop);;;;;;;"
  )
    == [
      (1, "CANTEEN", :column_again),
      (1, "Garden", :unknown_column),
      (1, "Kilns", :workshop_column),
      (1, "", :no_heading(8)),
      (1, "own cost", :column_again),
    ]
  expect problems_in("\nName;Own cost;Serves in") == [(2, "Serves in", :unknown_column)]
}

test "each problem with a row is found" {
  text = """
    Name;Serves in;Own cost
    ;hours;1
    Nurse;a\tb;-1
    nurse;;1
    Canteen;Meals;1
    Foundry;tons;92233720368547758,08
    Repairs;(workshop);1
    Kilns;;1
    Bicycles;;x;
    Bicycles
    """
  expect problems_in(text) == [
    (2, "Name", :bad_name),
    (3, "Serves in", :bad_unit),
    (3, "Own cost", :bad_figure("-1")),
    (4, "Name", :row_again("nurse", 3)),
    (5, "Serves in", :other_kind("Canteen", "meals", "Meals")),
    (6, "Serves in", :other_kind("Foundry", "(workshop)", "tons")),
    (6, "Own cost", :bad_figure("92233720368547758,08")),
    (7, "Serves in", :other_kind("Repairs", "hours", "(workshop)")),
    (8, "Name", :unknown_row("Kilns")),
    (9, "", :cell_count(4, 3)),
    (10, "Name", :row_again("Bicycles", 9)),
    (10, "", :cell_count(1, 3)),
  ]
}

test "one problem doesn't hide a bad figure" {
  expect problems_in("Name;Garden\nKilns;x") == [
    (1, "Garden", :unknown_column),
    (2, "Name", :unknown_row("Kilns")),
    (2, "Garden", :bad_figure("x")),
  ]
}

test "a problem shows the characters that can't be seen" {
  problem = Problem { row: 2, heading: "a\nb", fault: :bad_figure("1\u{a0}250") }
  expect problem.message().starts_with(`Row 2, a<U+000A>b: "1<U+00A0>250" isn't a figure`)
}

test "a table that's written out reads back the same, into itself or into nothing" (
  tangle: Tangle,
) {
  figures = tangle.sheet()
  expect merged(export.table_text(figures), each(figures, Sheet.empty())) == figures
}

test "any name and unit that are accepted read back the same" (label: Text) {
  odd = each(
    label,
    "Name",
    "Serves in",
    "own cost",
    "(workshop)",
    "=1+1",
    "'=1",
    " a ",
    "\"",
    ";",
    "a,b",
  )
  figures = Sheet.of([
    service(odd, 7, [(odd, 1)], unit: odd),
    workshop("W{odd}", 0, [(odd, 2)]),
  ]) catch _ {
    return
  }

  expect merged(export.table_text(figures), figures) == figures
}

// The mark of a workshop, with a capital wherever there's a flag.
fn capitalized_mark(capitals: [Bool; 10]) -> Text {
  var mark = ""
  for at, char in "(workshop)".char_list() {
    mark.add(if capitals[at] { "{char}".upper_ascii() } else { "{char}" })
  }

  mark
}

test "no unit that can be entered reads as a workshop, and an empty table takes each one back" (
  capitals: [Bool; 10],
  other: Text,
) {
  mark = capitalized_mark(capitals)
  unit = copy unicode.trim(each(mark, other, "{mark}{other}", "{other}{mark}"))
  change: Change = each(Change.add("Nurse", :service(unit)), :set_unit("Canteen", unit))
  figures = cooperative().with_typed(change) catch _ {
    expect unit.lower_ascii() == "(workshop)" or not is_label(unit)
    return
  }

  for row in figures.departments {
    expect (row.serves_in().lower_ascii() == "(workshop)") == row.is_workshop()
  }

  expect merged(export.table_text(figures), Sheet.empty()).departments == figures.departments
}

test "a workshop's mark means the same however it's capitalized" (capitals: [Bool; 10]) {
  mark = capitalized_mark(capitals)
  expect merged("Name;Serves in\nKilns;{mark}\nFoundry;{mark}")
    == cooperative().changed(:add("Kilns", :workshop))
  expect problems_in("Name;Serves in\nRepairs;{mark}")
    == [(2, "Serves in", :other_kind("Repairs", "hours", mark))]
}

// The model makes the changes one at a time, as someone would who retyped the file. The file's rows
// and columns are drawn from a whole table, of which only some rows are known.
test "reading a file in is the same as typing its cells" (
  sketch: Sketch,
  unknown: [Slot; 3],
  rows: List<(Slot, [Small; 9])>,
  columns: List<Slot>,
  has_costs: Bool,
) {
  whole = sketch.sheet().departments
  var before = sketch.sheet()
  for at, department in whole {
    if unknown.has(at) { before = before.changed(:remove(department.name)) }
  }

  var typed = before, given = Map<Int, [Small; 9]>()
  for (slot, figures) in rows { given[slot % whole.size] = figures }
  for at, _ in given {
    if unknown.has(at) { typed = typed.changed(:add(whole[at].name, whole[at].kind)) }
  }

  services = Set.of(columns.map(slot => slot % whole.size))
    .filter(at => not whole[at].is_workshop() and (given.has(at) or not unknown.has(at)))
  var text: Text = if has_costs { "name,serves in,OWN COST" } else { "Name,Serves in" }
  for used in services { text.add(",{whole[used].name.lower_ascii()}") }
  for at, figures in given {
    name = whole[at].name
    serves_in: Text = if unknown.has(at) or figures[0] > 6 { whole[at].serves_in() } else { "" }
    text.add("\n{if unknown.has(at) { name } else { name.lower_ascii() }},{serves_in}")
    if has_costs {
      text.add(",{figures[8]}")
      typed = typed.changed(:set_cost(name, amounts.TwoPlaces.units(figures[8] * 100)))
    }

    for used in services {
      text.add(if figures[used] == 0 { "," } else { ",\"{figures[used]},0\"" })
      quantity = amounts.TwoPlaces.units(figures[used] * 100)
      typed = typed.changed(:set_use(name, whole[used].name, quantity))
    }
  }

  expect merged(text, before) == typed
}

test "any cells are taken or refused" (headings: List<Slot>, rows: List<List<Slot>>, other: Text) {
  words: List<Text> = ["", "1", "Serves in", "Own cost", "canteen", "Foundry", "(workshop)", other]
  var cells: List<List<Text>> = [["Name"]]
  for slot in headings.first_items(3) { cells[0].push(words[slot]) }
  for row in rows {
    cells.push(row.first_items(cells[0].size).map(slot => copy words[slot]))
  }

  for (row, _, _) in problems_in(spreadsheet.write(cells)) { expect 1 <= row <= cells.size }
}
