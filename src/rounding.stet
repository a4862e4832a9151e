// Turns exact parts of an amount into whole cents that still add up to it.
import big { Nat }

pub type Cents = Int where it >= 0

// An exact part of an amount, which is `cents` plus `remainder` over the whole that it's a part of.
pub data Part { cents: Cents, remainder: Nat }

pub spec fn Part.rounds_to(self, cents: Int) -> Bool {
  cents == @cents or (cents == @cents + 1 and not @remainder.is_zero())
}

// Whether `cents` is less than one from `exact` over `whole`.
pub spec fn is_within_a_cent(cents: Int, exact: Int, whole: Int) -> Bool {
  -whole < cents * whole - exact < whole
}

// The shares add up to the amount, and each is less than a cent from its exact part.
pub spec fn is_fair_split(amount: Int, weights: [Nat], shares: [Cents]) -> Bool {
  whole = weights.sum(weight => weight.value())
  shares.size == weights.size and shares.sum() == amount and every at in 0..shares.size {
    is_within_a_cent(shares[at], amount * weights[at].value(), whole)
  }
}

// Splits an amount in proportion to the weights, and gives the odd cents to the parts of highest
// rank. The split is fair whatever the ranks are.
pub fn split_by_rank(amount: Cents, weights: [Nat], ranks: [Int]) -> List<Cents> {
  require ranks.size == weights.size

  claim is_fair_split(amount, weights, result)

  round_by_rank(amount, exact_parts(amount, weights), ranks)
}

// Rounds parts whose exact sum is less than a cent from the amount, so that they add up to it. The
// largest remainders get the odd cents, and the earlier part wins a tie.
pub fn round_to(amount: Cents, parts: [Part]) -> List<Cents> {
  claim result.size == parts.size and result.sum() == amount
  claim every at, part in parts { part.rounds_to(result[at]) }

  ranks = parts.map(part => parts.count(other => other.remainder.compare(part.remainder) < 0))
  round_by_rank(amount, parts, ranks)
}

fn round_by_rank(amount: Cents, parts: [Part], ranks: [Int]) -> List<Cents> {
  require 0
    <= amount - parts.sum(part => part.cents)
    <= parts.count(part => not part.remainder.is_zero())

  claim result.size == parts.size and result.sum() == amount
  claim every at, part in parts { part.rounds_to(result[at]) }

  var shares = parts.map(part => part.cents)
  var is_short = parts.map(part => not part.remainder.is_zero())
  var left = amount - shares.sum()
  while left > 0 {
    invariant shares.sum() + left == amount
    invariant every at in 0..parts.size {
      if parts[at].remainder.is_zero() {
        shares[at] == parts[at].cents and not is_short[at]
      } else {
        shares[at] == parts[at].cents + (if is_short[at] { 0 } else { 1 })
      }
    }

    next = first_in_line(is_short, ranks) else panic("there are enough parts for the odd cents")
    shares[next] += 1
    is_short[next] = false
    left -= 1
  }

  shares
}

fn first_in_line(is_short: [Bool], ranks: [Int]) -> Size? {
  claim if result is some(at) {
    at < is_short.size and is_short[at]
  } else {
    not is_short.has(true)
  }

  var first: Size? = none
  for at in 0..is_short.size {
    if is_short[at] and not (first is some(best) and ranks[best] >= ranks[at]) { first = at }
  }

  first
}

// Some weight has to be above zero.
pub fn exact_parts(amount: Cents, weights: [Nat]) -> List<Part> {
  spec exact_whole = weights.sum(weight => weight.value())
  claim result.size == weights.size
  claim every at, part in result {
    part.remainder.value() < exact_whole
      and part.cents * exact_whole + part.remainder.value() == amount * weights[at].value()
  }

  claim 0
    <= amount - result.sum(part => part.cents)
    <= result.count(part => not part.remainder.is_zero())

  whole = total(weights)
  if whole.is_zero() { panic("an amount can't be split among nobody") }

  var parts = List<Part>()
  spec var remainders = 0
  for at, weight in weights {
    invariant parts.sum(part => part.cents) * exact_whole + remainders
      == amount * weights[..at].sum(each => each.value())
    invariant 0 <= remainders <= exact_whole * parts.count(part => not part.remainder.is_zero())

    next = exact_part(amount, weight, whole)
    spec remainders += next.remainder.value()
    parts.push(next)
  }

  parts
}

// Returns `amount` times `weight` over `whole`.
pub fn exact_part(amount: Cents, weight: Nat, whole: Nat) -> Part {
  claim result.cents * whole.value() + result.remainder.value() == amount * weight.value()
  claim result.remainder.value() < whole.value()

  division = weight.mul(Nat.from_u64(u64(amount))).div_rem(whole) else panic("the whole isn't zero")
  cents = division.quotient.to_u64() else panic("a part fits in Cents")
  Part { cents: Int(cents), remainder: division.remainder }
}

pub fn total(numbers: [Nat]) -> Nat {
  claim result.value() == numbers.sum(number => number.value())

  var sum = Nat.zero()
  for number in numbers { sum = sum.add(number) }
  sum
}
