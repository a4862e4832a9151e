// Sheets for the tests of every module.
import random { Rng }
import ./amounts { Amount }
import ./dead_ends
import ./shares { Shares }
import ./sheet { Department, Sheet }

pub const example: [u8] = embed "../examples/cooperative.json"

pub fn service(
  name: Str,
  cost: Amount,
  usage: [(Text, Amount)] = [],
  unit: Str = "hours",
) -> Department {
  Department { name, kind: :service(unit), cost, usage: Map.of_pairs(usage) }
}

pub fn workshop(name: Str, cost: Amount, usage: [(Text, Amount)] = []) -> Department {
  Department { name, kind: :workshop, cost, usage: Map.of_pairs(usage) }
}

// The circle in SPEC.md. Each service gives half of its work to the next, so by hand, the whole
// costs are 1 200 for the canteen, 2 000 for repairs and 1 400 for computers.
pub fn cooperative() -> Sheet {
  Sheet.of([
    service("Canteen", 500, [("Computers", 20)], unit: "meals"),
    service("Repairs", 1400, [("Canteen", 150)]),
    service("Computers", 400, [("Repairs", 40)]),
    workshop("Foundry", 100, [("Canteen", 100), ("Repairs", 40)]),
    workshop("Bicycles", 0, [("Canteen", 50), ("Computers", 20)]),
  ])
}

pub type Slot = Int where 0 <= it < 8
pub type Small = Int where 0 <= it <= 12

// A recipe for a sheet, for a test to generate. It has few departments and small quantities, so
// that circles, dead ends and ties are common.
pub data Sketch { departments: [(Bool, u32); 8], size: Slot, links: [(Slot, Slot, Small); 24] }

pub fn Sketch.sheet(self) -> Sheet {
  var departments = List<Department>()
  for at in 0..=@size {
    (is_workshop, cents) = @departments[at]
    cost = amounts.TwoPlaces.units(cents)
    departments.push(if is_workshop { workshop("D{at}", cost) } else { service("D{at}", cost) })
  }

  for (user, used, quantity) in @links {
    provider = departments[used % departments.size]
    if not provider.is_workshop() {
      departments[user % departments.size].usage[provider.name] = amounts.TwoPlaces.units(quantity)
    }
  }

  Sheet.of(departments)
}

// Adds a workshop, which uses a little of one member of each dead end.
pub fn Sketch.without_dead_ends(self) -> Sheet {
  var figures = @sheet().changed(:add("Outlet", :workshop))
  found = dead_ends.find(figures.departments) else return figures
  for group in found.groups {
    figures = figures.changed(:set_use("Outlet", group[0], 0.01))
  }

  figures
}

pub type Scale = tiny | ordinary | huge | uneven

fn Scale.draw(self, edit rng: Rng) -> Amount {
  amounts.TwoPlaces.units(match self {
    :tiny => 1 + rng.below(5)
    :ordinary => 1 + rng.below(10_000_000)
    :huge => Int.max_value() - rng.below(5)
    :uneven => max((Int.max_value() - rng.below(1 << 62)) >> (rng.below(4) * 21), 1)
  })
}

// Each department's chance, in percent, of using a service that it isn't made to use.
pub table Shape | chance: Int {
  one_circle    | 0
  sparse        | 15
  dense         | 90
}

pub type ServiceCount = Int where 2 <= it <= 16
pub type WorkshopCount = Int where 1 <= it <= 5

// A recipe for a larger sheet, with figures of any size. It has a circle and no dead end.
pub data Tangle {
  services: ServiceCount,
  workshops: WorkshopCount,
  shape: Shape,
  costs: Scale,
  quantities: Scale,
  seed: u32,
}

pub fn Tangle.sheet(self) -> Sheet {
  var rng = random.new(@seed)
  var names = List.filled_by(@services + @workshops, at => "D{at}")
  rng.shuffle(edit names)

  // Each service serves the next department, so every cost can get to the first workshop. The last
  // service also serves an earlier one, which closes the circle.
  circle_start = rng.below(@services - 1)
  var departments = List<Department>()
  for at, name in names {
    supplier = if at <= @services { at - 1 } else { rng.below(@services) }
    var usage = List<(Text, Amount)>()
    for used in 0..@services {
      closes_circle = at == circle_start and used == @services - 1
      if used == supplier or closes_circle or rng.below(100) < @shape.chance {
        usage.push((names[used], @quantities.draw(edit rng)))
      }
    }

    cost = @costs.draw(edit rng)
    departments.push(
      if at < @services { service(name, cost, usage) } else { workshop(name, cost, usage) }
    )
  }

  Sheet.of(departments)
}

pub fn issued(figures: Sheet) -> Shares {
  :issued(found) = shares.allocate(figures) else panic("the sheet has no dead end")
  found
}

pub type NameLength = Int where 0 <= it <= 70

// A name of several words, which others share but for the ending.
pub fn long_name(length: NameLength, ending: Str) -> Text {
  words = "Mantenimiento de maquinaria y de instalaciones de la planta de Arrasate"
  "{words[..length].trim()}{ending}"
}
