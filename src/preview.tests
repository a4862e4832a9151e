import ./samples { cooperative, service, workshop }

fn preview_of(text: Str, figures: Sheet = cooperative()) -> List<Text>? {
  found = try Preview.of(figures, spreadsheet.read(text))
  found.lines().map(line => copy line.text)
}

test "a preview has the totals, the dead ends, and the rows and figures" {
  text = """
    Name;Serves in;Own cost;Canteen
    Nurse;visits;1200;7,5
    Kilns;(workshop);;
    bicycles;;;
    foundry;;99,99;100
    """
  expect preview_of(text)?.join("\n") == """
    Total cost: 2 400.00 € before, and 3 599.99 € after

    No shares would be issued until this is fixed
    Dead end: no other department uses Nurse.

    Rows that the file leaves out, which stay as they are
    Canteen, Repairs, Computers

    New rows
    Nurse, a department that serves in visits
    Kilns, a workshop

    Changed figures
    Foundry, own cost: 100.00 → 99.99
    Bicycles, meals from Canteen: 50 → 0
    Nurse, own cost: 0.00 → 1 200.00
    Nurse, meals from Canteen: 0 → 7.5
    """
}

test "a new row is a change, even with no figures" {
  expect preview_of("Name;Serves in\nKilns;(workshop)", Sheet.empty())?.join("\n") == """
    Total cost: 0.00 € before, and 0.00 € after

    New rows
    Kilns, a workshop
    """
}

test "a dead end that the file mends isn't named" {
  figures = Sheet.of([service("S", 1), workshop("W", 1)])
  expect preview_of("Name;S\nW;1", figures)?.any(line => line.contains("Dead end")) == false
}

test "there's no preview if nothing would change" {
  expect preview_of(each("Name", "Name;Canteen", "Name\nFoundry", "Name;Canteen\nFOUNDRY;100,00"))
    is none

  // A table that was edited by hand may spell out a use of zero.
  figures = Sheet.of([service("S", 1), workshop("W", 1, [("S", 0)])])
  expect preview_of("Name;S\nW;", figures) is none
}
