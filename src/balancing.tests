fn split_small(amounts: [Cents], weights: [List<Int>], whole: u64) -> List<List<Cents>> {
  rows = weights.map(row => row.map(weight => Nat.from_u64(u64(weight))))
  split_all(amounts, rows, Nat.from_u64(whole))
}

test "equal columns take turns with the odd cents" {
  table = split_small(List.filled(10, 101), List.filled(10, [1, 1]), 2)
  expect table.sum(row => row[0]) == 505
}

test "the total with the largest remainder is the one that's rounded up" {
  // The exact totals are 0.6, 0.5 and 0.9, though the last column has neither row's largest cell.
  table = split_small([1, 1], [[55, 0, 45], [5, 50, 45]], 100)
  expect table == [[1, 0, 0], [0, 0, 1]]
}

test "an empty table" { expect split_small([], [], 1).is_empty() }

test "each column's total is less than a cent from exact" (rows: List<(u32, u8, u8, u8)>) {
  amounts: List<Cents> = rows.map(row => Cents(row.0))
  weights = rows.map(((_, a, b, c)) => {
    drawn: List<Int> = [a % 5, b % 5, c % 5]
    drawn + [12 - drawn.sum()]
  })

  table = split_small(amounts, weights, 12)
  for column in 0..4 {
    twelfths = List.filled_by(rows.size, row => amounts[row] * weights[row][column]).sum()
    expect (table.sum(row => row[column]) * 12 - twelfths).abs() < 12
  }
}
