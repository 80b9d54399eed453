// Returns the row with this constant, and these factors for the first columns.
fn row_of(constant: Int, factors: [Int]) -> Row {
  Row(Sum { constant, terms: List.filled_by(factors.size, column => (column, factors[column])) })
}

test "a row adds up the terms of each column, and drops those that cancel" {
  expect Row(Sum { terms: [(2, 1), (0, 3), (1, 4), (2, 5), (1, -4)] }) == row_of(0, [3, 0, 6])
}

test "a substitution gives the row in its lowest terms" {
  // If s is 4x - 2y - 6, then 1 + 2x - y + z is 4 + s/2 + z.
  var row = row_of(1, [2, -1, 1])
  expect row.substitute(0, row_of(-6, [4, -2]).solved_for(0))
  expect row == Row { ..row_of(8, [1, 0, 2]), divisor: Whole(2) }
  expect not row.substitute(1, row_of(5, []))
}

test "a limit's rounding says that each kit of two needs one more, if one is in stock" {
  expect Row(Sum { constant: 1, terms: [(0, -2), (1, 1)] }).rounding()
    == Row(Sum { terms: [(0, -1), (1, 1)] })
}

test "a limit on pairs is reduced to a whole number of pairs" {
  expect row_of(53, [-2, -6]).reduced() == row_of(26, [-1, -3])
  expect row_of(-5, [2, -6]).reduced() == row_of(-3, [1, -3])
}
