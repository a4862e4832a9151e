fn matrix(rows: [List<Int>]) -> Matrix { rows.map(row => row.map(cell => Integer.from_int(cell))) }

test "three unknowns are solved for two right sides at once" {
  solution = solve(matrix([[2, -1, 0], [0, 2, -1], [-1, 0, 2]]), matrix([[1, 0], [0, 1], [0, 1]]))
  expect solution.numerators == matrix([[4, 3], [1, 6], [2, 5]])
  expect solution.denominator == Integer.from_int(7)
}

test "equations with no unknowns have an empty answer" {
  expect solve([], []).numerators.is_empty()
}

test "the check refuses a wrong answer, and one that's all zeros" {
  (numerator, denominator) = each((1, 3), (0, 0))
  wrong = Solution { numerators: matrix([[numerator]]), denominator: Integer.from_int(denominator) }
  expect not is_solution(matrix([[2]]), matrix([[1]]), wrong)
}
