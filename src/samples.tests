// Sheets for the tests of every module.
import ./amounts { Amount }
import ./sheet { Department, Sheet }

pub fn service(
  name: Str,
  cost: Amount,
  usage: [(Text, Amount)] = [],
  unit: Str = "hours",
) -> Department {
  Department { name, kind: :service(unit), cost, usage: Map.of_pairs(usage) }
}

pub fn workshop(name: Str, cost: Amount, usage: [(Text, Amount)] = []) -> Department {
  Department { name, kind: :workshop, cost, usage: Map.of_pairs(usage) }
}

// The circle in SPEC.md. Each service gives half of its work to the next, so by hand, the whole
// costs are 1 200 for the canteen, 2 000 for repairs and 1 400 for computers.
pub fn cooperative() -> Sheet {
  Sheet.of([
    service("Canteen", 500, [("Computers", 20)], unit: "meals"),
    service("Repairs", 1400, [("Canteen", 150)]),
    service("Computers", 400, [("Repairs", 40)]),
    workshop("Foundry", 100, [("Canteen", 100), ("Repairs", 40)]),
    workshop("Bicycles", 0, [("Canteen", 50), ("Computers", 20)]),
  ])
}
