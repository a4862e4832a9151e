fn split_small(amount: Cents, weights: [u64]) -> List<Cents> {
  round_to(amount, exact_parts(amount, weights.map(weight => Nat.from_u64(weight))))
}

test "the largest remainders get the odd cents" {
  expect split_small(100, [1, 2]) == [33, 67]
  expect split_small(10, [4, 2, 1]) == [6, 3, 1]
}

test "the earlier part wins a tie, and a weight of zero gets nothing" {
  expect split_small(2, [0, 5, 5, 5]) == [0, 1, 1, 0]
}

test "zero and the largest amount can both be split" {
  expect split_small(0, [1, 2]) == [0, 0]
  expect split_small(Int.max_value(), [1 << 60, 1 << 60]) == [1 << 62, (1 << 62) - 1]
}

test "any amount can be split" (amount: Cents, weights: List<u64>) {
  expect split_small(amount, weights + [1]).sum() == amount
}
