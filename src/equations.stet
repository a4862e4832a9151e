// Solves linear equations exactly, by Bareiss's elimination, which needs only whole numbers.
import big { Integer }

pub type Matrix = List<List<Integer>>

// Each unknown is its numerator divided by `denominator`, which is above zero.
pub data Solution { numerators: Matrix, denominator: Integer }

pub spec fn Solution.column(self, column: Int) -> [Int] { column_of(@numerators, column) }

spec fn column_of(matrix: [List<Integer>], column: Int) -> [Int] {
  matrix.map(row => row.get(column)?.value() else 0)
}

pub spec fn product(row: [Integer], values: [Int]) -> Int {
  range_list(0, row.size).sum(at => (row.get(at)?.value() else 0) * (values.get(at) else 0))
}

pub spec fn fits(left: Matrix, right: Matrix, solution: Solution) -> Bool {
  solution.denominator.value() > 0 and left.size == right.size and every at in 0..left.size {
    every column in 0..right[at].size {
      product(left[at], solution.column(column))
        == right[at][column].value() * solution.denominator.value()
    }
  }
}

// Finds X such that `left` times X is `right`. It never swaps rows, so every leading minor of
// `left` has to be above zero. That's so for the equations of a sheet that has no dead end.
pub fn solve(left: Matrix, right: Matrix) -> Solution {
  require left.size == right.size

  claim fits(left, right, result)
  claim result.numerators.size == right.size
  claim every at, row in result.numerators { row.size == right[at].size }

  size = left.size
  var rows = List.filled_by(size, at => left[at] + right[at])
  var denominator = Integer.from_int(1)
  for pivot in 0..size {
    for below in pivot + 1..size { eliminate(edit rows[below], rows[pivot], pivot, denominator) }

    denominator = rows[pivot][pivot]
  }

  var numerators = List.filled(size, List<Integer>())
  for at in reverse 0..size {
    row = rows[at]
    numerators[at] = List.filled_by(right[at].size, column => {
      known = times_column(row[at + 1..size], numerators[at + 1..], column)
      divide(row[size + column].mul(denominator).sub(known), row[at])
    })
  }

  solution = Solution { numerators, denominator }
  if not is_solution(left, right, solution) { panic("the answer doesn't fit the equations") }
  solution
}

// Takes one unknown out of a row. Its cells up to the pivot's are never read again.
fn eliminate(edit row: List<Integer>, pivot_row: [Integer], pivot: Size, last_pivot: Integer) {
  for column in pivot + 1..row.size {
    crossed = row[column].mul(pivot_row[pivot]).sub(row[pivot].mul(pivot_row[column]))
    row[column] = divide(crossed, last_pivot)
  }
}

fn is_solution(left: Matrix, right: Matrix, solution: Solution) -> Bool {
  require left.size == right.size

  claim if result { fits(left, right, solution) }

  for at, row in left {
    for column, expected in right[at] {
      found = times_column(row, solution.numerators, column)
      if found != expected.mul(solution.denominator) { return false }
    }
  }

  solution.denominator.sign() > 0
}

fn times_column(row: [Integer], matrix: [List<Integer>], column: Size) -> Integer {
  claim result.value() == product(row, column_of(matrix, column))

  var total = Integer.from_int(0)
  for at, factor in row {
    if not factor.is_zero() { total = total.add(factor.mul(matrix[at][column])) }
  }

  total
}

// None of Bareiss's divisions leaves a remainder.
fn divide(number: Integer, pivot: Integer) -> Integer {
  number.div_rem_truncated(pivot)?.quotient else panic("no pivot is zero")
}
