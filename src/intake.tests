import ./samples { cooperative, service, workshop }

fn merged(text: Str, figures: Sheet = cooperative()) -> Sheet {
  merge(figures, spreadsheet.read(text))
}

fn problems_in(text: Str) -> List<(Int, Text, Fault)> {
  _ = merged(text) catch Problems(found) {
    return found.all.map(problem => (Int(problem.row), copy problem.heading, copy problem.fault))
  }

  []
}

test "a blank figure is zero, and what the file leaves out stays as it is" {
  expect merged("NAME;own cost;repairs\nbicycles;1 000,5;2\nFOUNDRY;;")
    == cooperative()
      .changed(:set_cost("Bicycles", 1000.50))
      .changed(:set_use("Bicycles", "Repairs", 2))
      .changed(:set_cost("Foundry", 0))
      .changed(:set_use("Foundry", "Repairs", 0))
}

test "new rows are added at the end, and a new department may have a column" {
  departments = merged("Name;Serves in;NURSE\nKilns;(workshop);3\nNurse;visits;1").departments
  expect departments
    == cooperative().departments
      + [workshop("Kilns", 0, [("Nurse", 3)]), service("Nurse", 0, [("Nurse", 1)], unit: "visits")]
}

test "a colleague's old screen still can't take a new row for one that was removed" {
  removed = cooperative().changed(:remove("Canteen"))
  added = merged("Name;Serves in\nCanteen;meals", removed)
  expect added.conflict(cooperative(), :set_cost("Canteen", 1)) == :replaced("Canteen")
}

test "each problem with a column is found" {
  expect problems_in(
    "Name;Serves in;Own cost;Canteen;CANTEEN;Garden;Kilns;;own cost\nKilns;(workshop);;;;;;;"
  )
    == [
      (1, "CANTEEN", :column_again),
      (1, "Garden", :unknown_column),
      (1, "Kilns", :workshop_column),
      (1, "", :no_heading(8)),
      (1, "own cost", :column_again),
    ]
  expect problems_in("\nName;Own cost;Serves in") == [(2, "Serves in", :unknown_column)]
}

test "each problem with a row is found" {
  text = """
    Name;Serves in;Own cost
    ;hours;1
    Nurse;a\tb;-1
    nurse;;1
    Canteen;Meals;1
    Foundry;tons;92233720368547758,08
    Repairs;(workshop);1
    Kilns;;1
    Bicycles;;x;
    Bicycles
    """
  expect problems_in(text) == [
    (2, "Name", :bad_name),
    (3, "Serves in", :bad_unit),
    (3, "Own cost", :bad_figure("-1")),
    (4, "Name", :row_again("nurse", 3)),
    (5, "Serves in", :other_kind("Canteen", "meals", "Meals")),
    (6, "Serves in", :other_kind("Foundry", "(workshop)", "tons")),
    (6, "Own cost", :bad_figure("92233720368547758,08")),
    (7, "Serves in", :other_kind("Repairs", "hours", "(workshop)")),
    (8, "Name", :unknown_row("Kilns")),
    (9, "", :cell_count(4, 3)),
    (10, "Name", :row_again("Bicycles", 9)),
    (10, "", :cell_count(1, 3)),
  ]
}

test "one problem doesn't hide a bad figure" {
  expect problems_in("Name;Garden\nKilns;x") == [
    (1, "Garden", :unknown_column),
    (2, "Name", :unknown_row("Kilns")),
    (2, "Garden", :bad_figure("x")),
  ]
}

test "a problem shows the characters that can't be seen" {
  problem = Problem { row: 2, heading: "a\nb", fault: :bad_figure("1\u{a0}250") }
  expect problem.message().starts_with(`Row 2, a<U+000A>b: "1<U+00A0>250" isn't a figure`)
}
