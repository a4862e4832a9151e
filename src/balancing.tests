fn split_small(amounts: [Cents], weights: [List<Int>], whole: u64) -> List<List<Cents>> {
  rows = weights.map(row => row.map(weight => Nat.from_u64(u64(weight))))
  split_all(amounts, rows, Nat.from_u64(whole))
}

test "equal columns take turns with the odd cents" {
  table = split_small(List.filled(10, 101), List.filled(10, [1, 1]), 2)
  expect table.sum(row => row[0]) == 505
}

test "the total with the largest remainder is the one that's rounded up" {
  // The exact totals are 0.6, 0.5 and 0.9, though the last column has neither row's largest cell.
  table = split_small([1, 1], [[55, 0, 45], [5, 50, 45]], 100)
  expect table == [[1, 0, 0], [0, 0, 1]]
}

test "balancing an empty table gives no parts" { expect split_small([], [], 1).is_empty() }

test "each column's total is less than a cent from exact" (rows: List<(u32, u8, u8, u8)>) {
  amounts: List<Cents> = rows.map(row => Cents(row.0))
  weights = rows.map(((_, a, b, c)) => {
    drawn: List<Int> = [a % 5, b % 5, c % 5]
    drawn + [12 - drawn.sum()]
  })

  table = split_small(amounts, weights, 12)
  for column in 0..4 {
    twelfths = List.filled_by(rows.size, row => amounts[row] * weights[row][column]).sum()
    expect (table.sum(row => row[column]) * 12 - twelfths).abs() < 12
  }
}

test "no fair rounding favors larger remainders more" (drawn: [(u8, u8, u8); 3]) {
  weights = drawn.map(((a, b, c)) => {
    row: List<Int> = [a % 3, b % 3, c % 3]
    row + [6 - row.sum()]
  })

  sixths = List.filled_by(4, column => weights.sum(row => row[column]))
  line = [0, 1, 2, 3].sorted_by(column => -(sixths[column] % 6))

  // Each row has one cent, so a rounding is a choice of a column for each row.
  var fair = List<List<Int>>()
  for choice in 0..64 {
    chosen = [choice % 4, choice / 4 % 4, choice / 16]
    totals = List.filled_by(4, column => Int(chosen.count(each => each == column)))
    if [0, 1, 2].all(row => weights[row][chosen[row]] > 0)
        and line.all(column => (totals[column] * 6 - sixths[column]).abs() < 6) {
      fair.push(line.map(column => totals[column]))
    }
  }

  table = split_small([1, 1, 1], weights, 6)
  expect fair.max() == line.map(column => Int(table.sum(row => row[column])))
}
