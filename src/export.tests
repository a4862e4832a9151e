import ./samples { service, workshop }

test "a name or a unit is quoted just where it has to be" {
  figures = Sheet.of([
    service(`The "Hut"`, 0.05, unit: "kg, net"),
    workshop("Moulds; Dies", 1_234_567, [(`The "Hut"`, 1_000.5)]),
  ])
  expect table_text(figures).split_text("\r\n").list() == [
    "\u{feff}" + `Name;Serves in;Own cost;"The ""Hut"""`,
    `"The ""Hut""";kg, net;0,05;`,
    `"Moulds; Dies";(workshop);1234567,00;1000,50`,
    "",
  ]
}
