// Finds whole numbers that satisfy some linear inequalities, without counting through them.
//
// This is Gomory's cutting-plane method. The dual simplex method finds the best answer in
// fractions. While that isn't whole, a cut adds an inequality that it breaks and that every whole
// answer keeps. All the arithmetic is exact.
import ./row { Row }

// A constant, plus a multiple of some of the unknowns. Each term is an unknown and its factor.
pub data Sum { constant: Int = 0, terms: List<(Size, Int)> }

// Returns `count` whole numbers from 0 up that make each of `limits` at least 0, or none if there
// aren't any. The answer has the least value of the first goal, then of the second, and so on, and
// then the least total. An unknown's factor has to be positive in the first goal that has it, and
// the limits have to bound the total.
pub fn least(count: Size, goals: [Sum], limits: [Sum]) -> List<Int>? {
  total = Sum { terms: List.filled_by(count, unknown => (Size(unknown), 1)) }
  unknowns = total.terms.map(term => Sum { terms: [term] })
  var rows = (goals + [total] + unknowns + limits).map(sum => Row(sum))
  first_unknown = goals.size + 1
  first_limit = first_unknown + count

  // Neither of these changes the answer. They only shorten the way to it.
  remove_forced(edit rows, goals.size, first_limit)
  rows += rows[first_limit..].filter_map(row => row.rounding())

  while first_broken(rows, first_unknown) is some(broken) {
    // This raises the broken row to 0, and makes it a column.
    column = try cheapest_column(rows, broken)
    value = broken.solved_for(column)
    for edit row in rows { _ = row.substitute(column, value) }
  }

  rows[first_unknown..first_limit].map(row => {
    row.ceiling().to_int() else panic("the limits keep each unknown within an Int")
  })
}

// Rewrites each unknown that's no use but to make up one limit, as just what that limit lacks.
fn remove_forced(edit rows: [Row], goal_count: Size, first_limit: Size) {
  var uses = Map<Size, Int>()
  for row in rows[..goal_count] {
    for term in row.terms { uses.increment(term.column) }
  }

  for row in rows[first_limit..] {
    for column in row.raisers() { uses.increment(column) }
  }

  for at in first_limit..rows.size {
    [column] = rows[at].raisers() else continue
    is_forced = rows[at].constant.sign() <= 0 and rows[at].factor(column).to_int() == 1
    if not is_forced or uses.get(column) != 1 { continue }

    var lack = rows[at].solved_for(column)
    lack.terms.retain(term => term.column != column)
    for edit row in rows { _ = row.substitute(column, lack) }
  }
}

// Returns a row that has to be at least 0 but isn't, or none if the current answer will do. The
// rows before `first_unknown` may be negative.
fn first_broken(rows: [Row], first_unknown: Size) -> Row? {
  if rows[first_unknown..].first_where(row => row.constant.sign() < 0) is some(row) { return row }

  // This cut rounds the first fraction up. With any other, the search might never end.
  rows.first_where(row => not row.is_whole())?.cut()
}

// Returns the column that raises `broken` at the least cost to the first rows, if any raises it.
fn cheapest_column(rows: [Row], broken: Row) -> Size? {
  var columns = broken.raisers()
  for row in rows {
    if columns.size <= 1 { break }
    if columns.any(column => row.find(column) is not none) {
      columns = cheapest(columns, row, broken)
    }
  }

  columns.first()
}

// Returns those of `columns` that add the least to `row`, for what they add to `broken`.
fn cheapest(columns: [Size], row: Row, broken: Row) -> List<Size> {
  var best = List.filled(1, columns[0])
  for column in columns[1..] {
    order = row.factor(column)
      .mul(broken.factor(best[0]))
      .sub(row.factor(best[0]).mul(broken.factor(column)))
      .sign()
    if order < 0 { best.clear() }
    if order <= 0 { best.push(column) }
  }

  best
}
