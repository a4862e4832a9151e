// Sheets for the tests of every module.
import ./amounts { Amount }
import ./dead_ends
import ./shares { Shares }
import ./sheet { Department, Sheet }

pub fn service(
  name: Str,
  cost: Amount,
  usage: [(Text, Amount)] = [],
  unit: Str = "hours",
) -> Department {
  Department { name, kind: :service(unit), cost, usage: Map.of_pairs(usage) }
}

pub fn workshop(name: Str, cost: Amount, usage: [(Text, Amount)] = []) -> Department {
  Department { name, kind: :workshop, cost, usage: Map.of_pairs(usage) }
}

// The circle in SPEC.md. Each service gives half of its work to the next, so by hand, the whole
// costs are 1 200 for the canteen, 2 000 for repairs and 1 400 for computers.
pub fn cooperative() -> Sheet {
  Sheet.of([
    service("Canteen", 500, [("Computers", 20)], unit: "meals"),
    service("Repairs", 1400, [("Canteen", 150)]),
    service("Computers", 400, [("Repairs", 40)]),
    workshop("Foundry", 100, [("Canteen", 100), ("Repairs", 40)]),
    workshop("Bicycles", 0, [("Canteen", 50), ("Computers", 20)]),
  ])
}

pub type Slot = Int where 0 <= it < 8
pub type Small = Int where 0 <= it <= 12

// A recipe for a sheet, for a test to generate. It has few departments and small quantities, so
// that circles, dead ends and ties are common.
pub data Sketch { departments: [(Bool, u32); 8], size: Slot, links: [(Slot, Slot, Small); 24] }

pub fn Sketch.sheet(self) -> Sheet {
  var departments = List<Department>()
  for at in 0..=@size {
    (is_workshop, cents) = @departments[at]
    cost = amounts.TwoPlaces.units(cents)
    departments.push(if is_workshop { workshop("D{at}", cost) } else { service("D{at}", cost) })
  }

  for (user, used, quantity) in @links {
    provider = departments[used % departments.size]
    if not provider.is_workshop() {
      departments[user % departments.size].usage[provider.name] = amounts.TwoPlaces.units(quantity)
    }
  }

  Sheet.of(departments)
}

// Adds a workshop, which uses a little of one member of each dead end.
pub fn Sketch.without_dead_ends(self) -> Sheet {
  var figures = @sheet().changed(:add("Outlet", :workshop))
  found = dead_ends.find(figures.departments) else return figures
  for group in found.groups {
    figures = figures.changed(:set_use("Outlet", group[0], 0.01))
  }

  figures
}

pub fn issued(figures: Sheet) -> Shares {
  :issued(found) = shares.allocate(figures) else panic("the sheet has no dead end")
  found
}
