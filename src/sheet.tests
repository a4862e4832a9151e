import ./samples { cooperative, service, workshop }

test "a sheet is built up by changes" {
  changes: List<Change> = [
    :add("Foundry", :workshop),
    :add("Canteen", :service("plates")),
    :set_unit("Canteen", "meals"),
    :set_cost("Canteen", 12.50),
    :set_use("Foundry", "Canteen", 3),
    :set_use("Canteen", "Canteen", 1),
    :set_use("Canteen", "Canteen", 0),
    :swap("Foundry", "Canteen"),
  ]
  var built = Sheet.empty()
  for change in changes { built = built.changed(change) }
  expect built.departments
    == [service("Canteen", 12.50, unit: "meals"), workshop("Foundry", 0, [("Canteen", 3)])]
}

test "a service keeps its users when it's renamed" {
  name = each("Jantokia", "CANTEEN", "Canteen")
  renamed = cooperative().changed(:rename("Canteen", name))
  expect renamed.departments[1] == service("Repairs", 1400, [(name, 150)])
}

test "the use of a service is removed with it" {
  expect cooperative().changed(:remove("Canteen")).departments[0] == service("Repairs", 1400)
}

test "two names can't differ only by case" {
  expect cooperative().changed(:add("canteen", :workshop)) fails :name_taken("canteen")
  expect cooperative().changed(:rename("Canteen", "Foundry")) fails :name_taken("Foundry")
}

test "names and units have to be visible" {
  label = each("", "  ", "\u{200b}", "a\nb", "a\tb", "\x1b[2J")
  expect cooperative().changed(:add(label, :workshop)) fails :bad_name
  expect cooperative().changed(:set_unit("Canteen", label)) fails :bad_unit
}

test "only a service that's in the table can be used" {
  used: Amount = each(0, 1)
  expect cooperative().changed(:set_use("Canteen", "Foundry", used)) fails :not_a_service("Foundry")
  expect cooperative().changed(:set_unit("Foundry", "tons")) fails :not_a_service("Foundry")
  expect cooperative().changed(:set_use("Canteen", "Garden", used)) fails :unknown("Garden")
  expect cooperative().changed(:set_cost("Garden", 1)) fails :unknown("Garden")
}

test "the totals add up every cost, and every use of a service" {
  departments = cooperative().departments
  expect total_cost(departments) == 240_000
  expect total_use(departments, departments[0]) == 30_000
}
