// The figures that the finance team enters, and the changes that it can make to them.
import json { Json }
import unicode
import ./amounts { Amount }

// A workshop sells goods, and bears what reaches it. A service passes all of its cost on to those
// who use it, in proportion to their meals, hours or other unit.
pub type Kind = workshop | service(unit: Text)

// `usage` is how much this department used of each service, by that service's name.
pub data Department { name: Text, kind: Kind, cost: Amount = 0, usage: Map<Text, Amount> = Map() }
pub Department is Json

pub fn Department.is_workshop(self) -> Bool { @kind is :workshop }

// What a workshop has in place of a unit.
pub const workshop_mark = "(workshop)"

pub fn is_workshop_mark(text: Str) -> Bool { unicode.name_key(text) == workshop_mark }

pub fn Department.serves_in(self) -> Text {
  if @kind is :service(unit) { unit } else { workshop_mark }
}

pub fn Department.use_of(self, service: Department) -> Amount { @usage.get(service.name) else 0 }

pub fn Department.set_use(edit self, service: Str, quantity: Amount) {
  if quantity > 0 { @usage[service] = quantity } else { _ = @usage.swap_remove(service) }
}

pub fn Department.serves(self, user: Department) -> Bool {
  not @is_workshop() and user.use_of(self) > 0
}

pub type Sheet {
  // In the order that the user chose.
  pub readonly departments: List<Department>,
  // How often each name has been given up, by a renaming or a removal. That tells a department from
  // an earlier one of the same name.
  pub readonly times_freed: Map<Text, Int> = Map(),
}
  claim has_distinct_names(@departments)

pub spec fn has_distinct_names(departments: [Department]) -> Bool {
  every i in 0..departments.size {
    every j in 0..i { departments[i].name != departments[j].name }
  }
}

// How much use was entered, in hundredths, by the positions of the user and the service.
pub spec fn entered_use(departments: [Department], user: Int, service: Int) -> Int {
  claim result >= 0

  if not is_service(departments, service) or not 0 <= user < departments.size { return 0 }
  departments[user].usage.get(departments[service].name)?.units else 0
}

// How much of a service was used in all.
pub spec fn all_use(departments: [Department], service: Int) -> Int {
  range_list(0, departments.size).sum(user => entered_use(departments, user, service))
}

pub spec fn is_service(departments: [Department], at: Int) -> Bool {
  0 <= at < departments.size and departments[at].kind is :service(_)
}

// Nobody outside the group uses a member. `group` has a flag for each department.
pub spec fn is_closed(departments: [Department], group: [Bool]) -> Bool {
  group.size == departments.size and every member in 0..group.size {
    every user in 0..group.size {
      if group[member] and entered_use(departments, user, member) > 0 { group[user] }
    }
  }
}

pub spec fn is_within(inner: [Bool], outer: [Bool]) -> Bool {
  inner.size == outer.size and every at in 0..inner.size {
    if inner[at] { outer[at] }
  }
}

// `positions` has each workshop's, once and in order, and no service's.
pub spec fn lists_workshops(departments: [Department], positions: [Size]) -> Bool {
  positions.strictly_sorted((a, b) => a < b)
    and every at in positions { at < departments.size and not is_service(departments, at) }
    and every at in 0..departments.size {
      is_service(departments, at) or any each in positions { each == at }
    }
}

// Every row keeps its place, its name and its unit, and any new ones come after them.
pub spec fn keeps_rows(before: [Department], after: [Department]) -> Bool {
  before.size <= after.size and every at in 0..before.size {
    after[at].name == before[at].name and after[at].kind == before[at].kind
  }
}

pub type Change =
  | add(name: Text, kind: Kind)
  | remove(name: Text)
  | rename(name: Text, new_name: Text)
  | set_unit(name: Text, unit: Text)
  | set_cost(name: Text, cost: Amount)
  | set_use(user: Text, service: Text, quantity: Amount)
  | swap(name: Text, other: Text)

// The departments that have to be there already.
fn Change.subjects(self) -> List<Text> {
  match self {
    :add(_, _) => []
    :remove(name) | :rename(name, _) | :set_unit(name, _) | :set_cost(name, _) => [name]
    :set_use(name, other, _) | :swap(name, other) => [name, other]
  }
}

pub type Problem =
  | bad_name
  | bad_unit
  | mark_as_unit
  | name_taken(Text)
  | unknown(Text)
  | not_a_service(Text)
  | replaced(Text)
  | other_unit(Text)

pub fn Problem.message(self) -> Text {
  match self {
    :bad_name => "A name can't be blank, or hold control characters."
    :bad_unit => "A unit can't be blank, or hold control characters."
    :mark_as_unit => "{workshop_mark} can't be a unit. To add a workshop, press Escape and then w."
    :name_taken(name) => "The name {name} is taken."
    :unknown(name) => "{name} isn't in the table."
    :not_a_service(name) => "{name} is a workshop, so it serves nobody."
    :replaced(name) => "{name} was renamed or removed, and that name has been used again."
    :other_unit(name) => "The use of {name} is now counted in another unit."
  }
}

pub fn Sheet.empty() -> Sheet { Sheet { departments: [] } }

// Files and changes both come through here, so they follow the same rules.
pub fn Sheet.of(
  take departments: List<Department>,
  take times_freed: Map<Text, Int> = Map(),
) -> Sheet {
  claim if succeeds { identical(result.departments, old departments) }

  keys = departments.map(department => unicode.name_key(department.name))
  for at, department in departments {
    invariant has_distinct_names(departments[..at])

    if not is_label(department.name) { fail Problem.bad_name }
    if department.kind is :service(unit) and not is_label(unit) { fail Problem.bad_unit }
    if keys[..at].has(keys[at]) { fail Problem.name_taken(department.name) }
  }

  for department in departments {
    for name, _ in department.usage { _ = service_position(departments, name) }
  }

  Sheet { departments, times_freed }
}

// Says why a change that was made while looking at `shown` wouldn't mean the same in this sheet.
pub fn Sheet.conflict(self, shown: Sheet, change: Change) -> Problem? {
  {
    for name in change.subjects() { _ = @position_since(shown, name) }
    if change is :set_use(_, service, _) { @check_unit_since(shown, service) }
    none
  } catch problem {
    problem
  }
}

pub fn Sheet.position_of(self, name: Str) -> Size { position(@departments, name) }

// Finds the department that had this name in `shown`. It fails if that was renamed or removed.
pub fn Sheet.position_since(self, shown: Sheet, name: Str) -> Size {
  at = @position_of(name)
  if @times_freed.get(name) != shown.times_freed.get(name) { fail Problem.replaced(name) }
  at
}

// Fails unless that department is still there, and has the unit that it had in `shown`.
pub fn Sheet.check_unit_since(self, shown: Sheet, name: Str) {
  if @departments[@position_since(shown, name)].kind != shown.kind_of(name) {
    fail Problem.other_unit(name)
  }
}

fn Sheet.kind_of(self, name: Str) -> Kind? {
  @departments.first_where(department => department.name == name)?.kind
}

// A row that isn't in the table uses nothing.
pub fn Sheet.use_of(self, user: Str, service: Str) -> Amount {
  @departments.first_where(department => department.name == user)?.usage.get(service) else 0
}

// Has the other sheet's rows in place of its own. The names that go are counted as given up, and no
// count goes back, or a colleague's change could reach a later department of the same name.
pub fn Sheet.with_rows_of(self, other: Sheet) -> Sheet {
  var times_freed = @times_freed
  for department in @departments {
    if other.kind_of(department.name) is none { times_freed.increment(department.name) }
  }

  Sheet { departments: other.departments, times_freed }
}

// If the change enters a cost or a quantity, the table has it.
spec fn has_figure(departments: [Department], change: Change) -> Bool {
  match change {
    :set_cost(name, cost) => any department in departments {
      department.name == name and department.cost == cost
    }
    :set_use(user, service, quantity) => any giver in departments {
      giver.name == service and not giver.is_workshop()
    }
      and any taker in departments {
        taker.name == user and (taker.usage.get(service) else 0) == quantity
      }
    else => true
  }
}

// Makes a change that the user has typed. The workshop's mark can't be typed as a unit, since its
// row would read as a workshop. That's a rule of typing, and not of the table: an older file may
// have that unit, and it still opens, can be changed, and gets the unit back from `u`.
pub fn Sheet.with_typed(self, change: Change) -> Sheet {
  // A figure that's accepted is in the new sheet.
  claim if succeeds { has_figure(result.departments, change) }

  if change is :add(_, :service(unit)) | :set_unit(_, unit) and is_workshop_mark(unit) {
    fail Problem.mark_as_unit
  }

  @changed(change)
}

pub fn Sheet.changed(self, change: Change) -> Sheet {
  claim if succeeds { has_figure(result.departments, change) }

  var departments = @departments, times_freed = @times_freed
  match change {
    :add(name, kind) => departments.push(Department { name, kind })
    :remove(name) => {
      _ = departments.remove(position(departments, name))
      for edit user in departments { user.usage.retain((used, _) => used != name) }
      times_freed.increment(name)
    }
    :rename(name, new_name) => {
      departments[position(departments, name)].name = new_name
      for edit user in departments {
        if user.usage.swap_remove(name) is some(quantity) { user.usage[new_name] = quantity }
      }

      if new_name != name { times_freed.increment(name) }
    }
    :set_unit(name, unit) => departments[service_position(departments, name)].kind = :service(unit)
    :set_cost(name, cost) => departments[position(departments, name)].cost = cost
    :set_use(user, service, quantity) => {
      // A zero isn't stored, so `Sheet.of` wouldn't notice that its service has gone.
      _ = service_position(departments, service)
      departments[position(departments, user)].set_use(service, quantity)
    }
    :swap(name, other) =>
      departments.swap(position(departments, name), position(departments, other))
  }

  Sheet.of(departments, times_freed)
}

pub fn workshop_positions(departments: [Department]) -> List<Size> {
  claim lists_workshops(departments, result)

  var positions = List<Size>()
  for at, department in departments {
    if department.is_workshop() { positions.push(at) }
  }

  positions
}

// In cents.
pub fn total_cost(departments: [Department]) -> i128 {
  departments.sum(department => i128(department.cost.units))
}

// In hundredths of the service's unit.
pub fn total_use(departments: [Department], service: Department) -> i128 {
  departments.sum(user => i128(user.use_of(service).units))
}

fn position(departments: [Department], name: Str) -> Size {
  departments.find_where(department => department.name == name) else fail Problem.unknown(name)
}

fn service_position(departments: [Department], name: Str) -> Size {
  at = position(departments, name)
  if departments[at].is_workshop() { fail Problem.not_a_service(name) }
  at
}

pub fn is_label(text: Str) -> Bool {
  unicode.display_width(unicode.trim(text)) > 0
    and not text.chars.any(char => char.is_unsafe_to_print())
}
