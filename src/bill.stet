// A share as a bill: the workshop's own costs, and its use of each service at that one's rate.
import big { Integer, Nat }
import ./amounts
import ./flows
import ./layout { Line }
import ./rounding
import ./shares { Shares }
import ./sheet { entered_use }

// A rate's decimals. Below one euro, there are four after its first significant digit.
const fewest_places = 4
const most_places = 12

// The workshop's own costs come first, and then a charge for each service that it used. Only a line
// for rounding may follow, of less than a cent plus half a cent for each charge.
pub spec fn is_bill(issued: Shares, column: Int, lines: [Line]) -> Bool {
  workshop = issued.workshops.get(column) else return false
  used = services_used(issued, workshop, issued.departments.size)
  if lines.size <= used.size { return false }

  lines[0].cents is some(own)
    and own == issued.departments[workshop].cost.units
    and every at, service in used { is_charge(issued, workshop, service, lines[at + 1]) }
    and (lines.size == used.size + 1
      or (lines.size == used.size + 2 and is_rounding(lines[used.size + 1], used.size)))
}

spec fn services_used(issued: Shares, user: Int, end: Int) -> [Int] {
  range_list(0, end).filter(service => entered_use(issued.departments, user, service) > 0)
}

// The line names the service, and has the use that was entered times the rate, to the nearest cent.
spec fn is_charge(issued: Shares, user: Int, service: Int, line: Line) -> Bool {
  cents = line.cents else return false
  whole = issued.flows.whole.value()
  0 <= service < issued.departments.size
    and line.text.starts_with(issued.departments[service].name)
    and -whole <= 2 * (cents * whole - exact_charge(issued, user, service)) <= whole
}

spec fn exact_charge(issued: Shares, user: Int, service: Int) -> Int {
  entered_use(issued.departments, user, service) * (issued.flows.rate_values().get(service) else 0)
}

spec fn is_rounding(line: Line, charge_count: Int) -> Bool {
  line.text == "Rounding"
    and line.cents is some(cents)
    and -2 - charge_count < 2 * cents < 2 + charge_count
}

pub fn charges(issued: Shares, column: Size) -> List<Line> {
  require column < issued.totals.size

  claim is_bill(issued, column, result)
  claim every line in result { line.role is :item }
  claim layout.item_total(result) == issued.totals[column]

  (workshop, share) = (issued.workshops[column], issued.totals[column])
  own = i128(issued.departments[workshop].cost.units)
  var billed = own
  var lines: List<Line> = [Line { role: :item, text: "Its own costs", cents: own }]
  spec whole = issued.flows.whole.value()
  for service in 0..issued.departments.size {
    invariant lines.size == services_used(issued, workshop, service).size + 1
      and lines[0].cents == own
    invariant every at, used in services_used(issued, workshop, service) {
      is_charge(issued, workshop, used, lines[at + 1])
    }

    invariant every line in lines { line.role is :item }
    invariant layout.item_total(lines) == billed
    invariant -(lines.size - 1) * whole
      <= 2 * (
        (billed - own) * whole
          - range_list(0, service).sum(at => exact_charge(issued, workshop, at))
      )
      <= (lines.size - 1) * whole

    (text, cents) = charge(issued, workshop, service) else continue
    lines.push(Line { role: :item, text, cents })
    billed += cents
  }

  proof exact_charges_make_the_share(issued, column)
  prove -(lines.size + 1) * whole < 2 * (share - billed) * whole < (lines.size + 1) * whole
  prove -(lines.size + 1) < 2 * (share - billed) < lines.size + 1
  if billed != share {
    lines.push(Line { role: :item, text: "Rounding", cents: share - billed })
  }

  lines
}

// The words and the cents for one use, or none if there was no use.
fn charge(issued: Shares, user: Size, service: Size) -> (Text, i128)? {
  claim (result is not none) == (entered_use(issued.departments, user, service) > 0)
  claim if result is some((text, cents)) {
    is_charge(issued, user, service, Line { role: :item, text, cents })
  }

  giver = issued.departments[service]
  :service(unit) = giver.kind else return none
  used = issued.departments[user].use_of(giver).units
  if used == 0 { return none }

  cents = price(issued, service, used).to_i128() else panic("a charge is within the total cost")
  ("{giver.name}: {amounts.quantity(used)} {unit} at {rate(issued, service)}", cents)
}

// What a service charges for one unit, in euros.
pub fn rate(issued: Shares, service: Size) -> Text {
  (digits, places) =
    rounded_rate(issued, service) else return "<" + amounts.fixed_point("1", most_places)
  amounts.fixed_point(digits.decimal(), places)
}

// The rate's digits, and how many of them are decimals. It's none if the rate is too small to show.
fn rounded_rate(issued: Shares, service: Size) -> (Integer, Size)? {
  require service < issued.flows.rates.size

  spec exact = issued.flows.rate_values()[service]
  spec euro = issued.flows.whole.value()
  claim (result is none) == (0 < exact * 1_000_000_000_000 < euro)
  claim if result is some((digits, places)) {
    4 <= places <= 12
      and big.is_rounded_quotient(digits.value(), Int(10).pow(places) * exact, euro, :half_up)
      and (digits.value() >= 10_000 or places == 12 or exact == 0)
  }

  // Nobody is charged at a rate that's given as zero.
  claim if result is some((digits, _)) { (digits.value() == 0) == (exact == 0) }

  (numerator, whole) = (issued.flows.rates[service], issued.flows.whole)
  if begins_after(most_places, numerator, whole) { return none }
  var places: Size = fewest_places
  while places < most_places and begins_after(places - fewest_places, numerator, whole) {
    places += 1
  }

  (price(issued, service, Int(10).pow(places)), places)
}

// Whether this fraction has a first significant digit, and it comes after so many decimals.
fn begins_after(places: Size, numerator: Nat, whole: Nat) -> Bool {
  not numerator.is_zero()
    and numerator.mul(Nat.from_u64(u64(Int(10).pow(places)))).compare(whole) < 0
}

// What a service charges for so many hundredths of its unit, to the nearest cent.
fn price(issued: Shares, service: Size, hundredths: Int) -> Integer {
  claim big.is_rounded_quotient(
    result.value(),
    hundredths * issued.flows.rate_values()[service],
    issued.flows.whole.value(),
    :half_up,
  )

  scaled = issued.flows.rates[service].to_integer().mul_int(hundredths)
  scaled.div_rounded(issued.flows.whole.to_integer(), :half_up) else panic("the whole isn't zero")
}

proof fn exact_charges_make_the_share(issued: Shares, column: Size) {
  require column < issued.workshops.size

  spec workshop = issued.workshops[column]
  spec charged =
    range_list(0, issued.departments.size).sum(at => exact_charge(issued, workshop, at))
  spec whole = issued.flows.whole.value()
  claim rounding.is_within_a_cent(
    issued.totals[column],
    issued.departments[workshop].cost.units * whole + charged,
    whole,
  )

  prove charged == flows.charged(issued.departments, workshop, issued.flows.rate_values())
  flows.bill_equals_costs_borne(issued.departments, issued.workshops, issued.flows, column)
}
