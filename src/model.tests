// An exact model of where costs end, which shares no code with the calculation. It closes the
// services one at a time, and whatever was handed to a closed one goes straight to that one's
// users.
import big { Nat }
import ./sheet { Department }

pub data Fraction { numerator: Nat, denominator: Nat }

pub fn Fraction.of(numerator: i128, denominator: i128 = 1) -> Fraction {
  Fraction { numerator: natural(numerator), denominator: natural(denominator) }
}

pub fn Fraction.times(self, other: Fraction) -> Fraction {
  Fraction {
    numerator: @numerator.mul(other.numerator),
    denominator: @denominator.mul(other.denominator),
  }
}

pub fn Fraction.plus(self, other: Fraction) -> Fraction {
  Fraction {
    numerator: @numerator.mul(other.denominator).add(other.numerator.mul(@denominator)),
    denominator: @denominator.mul(other.denominator),
  }
}

// Whether this is less than one from `cents`.
pub fn Fraction.rounds_to(self, cents: i128) -> Bool {
  error = natural(cents).mul(@denominator).to_integer().sub(@numerator.to_integer())
  cents >= 0 and error.magnitude.compare(@denominator) < 0
}

// This many euros as a rate is written, though with no spaces. It works as one would by hand, on
// the first thirteen decimals.
pub fn Fraction.as_rate(self) -> Text {
  if @numerator.is_zero() { return "0.0000" }
  division = @numerator.mul(natural(10).pow(13)).div_rem(@denominator) else panic("it's a number")
  digits = division.quotient.decimal().pad_start(14, '0')
  point = digits.size - 13
  first = digits[..point + 12].bytes.find_where(digit => digit != '0') else return "<0.000000000001"
  end = if first < point { point + 4 } else { min(first + 5, point + 12) }
  kept = Nat.parse_decimal(digits[..end]) else panic("they're digits")
  var rounded =
    kept.add(natural(if digits[end] >= '5' { 1 } else { 0 })).decimal().pad_start(end, '0')
  rounded.insert(rounded.size - (end - point), ".")
  rounded
}

// For each department, the fraction of its cost that ends in each department.
pub fn destinations(departments: [Department]) -> List<List<Fraction>> {
  var weights = departments.map(giver => departments.map(user => {
    if giver.kind is :workshop {
      return natural(if user.name == giver.name { 1 } else { 0 })
    }

    natural(user.usage.get(giver.name)?.units else 0)
  }))

  for closed, department in departments {
    if department.kind is :workshop { continue }
    weights[closed][closed] = Nat.zero()
    weights = weights.map(row => bypassing(row, closed, weights[closed]))
  }

  weights.map(row => row.map(weight => Fraction { numerator: weight, denominator: sum(row) }))
}

// The fraction of the first stop's cost that's handed on through just these stops.
pub fn along(departments: [Department], stops: [Size]) -> Fraction {
  var fraction = Fraction.of(1)
  for step in 1..stops.size {
    giver = departments[stops[step - 1]].name
    used = departments.map(
      user => i128(if user.name == giver { 0 } else { user.usage.get(giver)?.units else 0 })
    )
    fraction = fraction.times(Fraction.of(used[stops[step]], used.sum()))
  }

  fraction
}

// Shares out the row's weight for `closed` in the proportions of `onward`.
fn bypassing(row: [Nat], closed: Size, onward: [Nat]) -> List<Nat> {
  if row[closed].is_zero() { return row }
  whole = sum(onward)
  var weights = List.filled_by(row.size, to => row[to].mul(whole).add(row[closed].mul(onward[to])))
  weights[closed] = Nat.zero()

  // Without this, the numbers would double in length with each service.
  var common = Nat.zero()
  for weight in weights { common = common.gcd(weight) }
  weights.map(weight => weight.div_rem(common)?.quotient else panic("there's no dead end"))
}

fn sum(numbers: [Nat]) -> Nat {
  var total = Nat.zero()
  for number in numbers { total = total.add(number) }
  total
}

fn natural(number: i128) -> Nat { big.Integer.from_i128(number).magnitude }
