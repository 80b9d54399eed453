// Finds whole numbers that satisfy some linear inequalities, without counting through them.
//
// This is Gomory's cutting-plane method. The dual simplex method finds the best answer in
// fractions. While that isn't whole, a cut adds an inequality that it breaks and that every whole
// answer keeps. All the arithmetic is exact.
import ./whole { Whole }

// A constant, plus a multiple of some of the unknowns. Each term is an unknown and its factor.
pub data Sum { constant: Int = 0, terms: List<(Size, Int)> }

// Returns `count` whole numbers from 0 up that make each of `limits` at least 0, or none if there
// aren't any. The answer has the least value of the first goal, then of the second, and so on, and
// then the least total. An unknown's factor has to be positive in the first goal that has it, and
// the limits have to bound the total.
pub fn least(count: Size, goals: [Sum], limits: [Sum]) -> List<Int>? {
  total = Sum { terms: List.filled_by(count, unknown => (Size(unknown), 1)) }
  unknowns = total.terms.map(term => Sum { terms: [term] })
  var rows = (goals + [total] + unknowns + limits).map(sum => Row(sum))
  first_unknown = goals.size + 1
  first_limit = first_unknown + count

  // Neither of these changes the answer. They only shorten the way to it.
  remove_forced(edit rows, goals.size, first_limit)
  rows += rows[first_limit..].filter_map(row => row.rounding())

  while first_broken(rows, first_unknown) is some(broken) {
    // This raises the broken row to 0, and makes it a column.
    column = try cheapest_column(rows, broken)
    for edit row in rows { row.substitute(column, broken) }
  }

  rows[first_unknown..first_limit].map(row => {
    row.constant.floor_div(row.divisor).to_int()
      else panic("the limits keep each unknown within an Int")
  })
}

// A sum in terms of the *columns*, all over a positive divisor. The columns are at first the
// unknowns. Each stands for a whole number that can't be negative, and is 0 in the current answer.
data Row { constant: Whole, terms: Map<Size, Whole>, divisor: Whole }

fn Row.new(sum: Sum) -> Row {
  var row = Row { constant: Whole(sum.constant), terms: Map(), divisor: Whole(1) }

  for (column, factor) in sum.terms { row.add(column, Whole(factor)) }
  row
}

fn Row.factor(self, column: Size) -> Whole { @terms.get(column) else Whole(0) }

fn Row.add(edit self, column: Size, factor: Whole) {
  sum = @factor(column).add(factor)
  if sum.is_zero() { _ = @terms.swap_remove(column) } else { @terms[column] = sum }
}

// Rewrites each unknown that's no use but to make up one limit, as just what that limit lacks.
fn remove_forced(edit rows: [Row], goal_count: Size, first_limit: Size) {
  var uses = Map<Size, Int>()
  for row in rows[..goal_count] {
    for column, _ in row.terms { uses.increment(column) }
  }

  for row in rows[first_limit..] {
    for column in row.raisers() { uses.increment(column) }
  }

  for at in first_limit..rows.size {
    [column] = rows[at].raisers() else continue
    is_forced = rows[at].constant.sign() <= 0 and rows[at].factor(column).to_int() == 1
    if not is_forced or uses.get(column) != 1 { continue }

    limit = copy rows[at]
    for edit row in rows {
      if not row.terms.has(column) { continue }
      row.substitute(column, limit)
      _ = row.terms.swap_remove(column)
    }
  }
}

// Returns the columns whose factors are positive.
fn Row.raisers(self) -> List<Size> {
  @terms.filter_map((column, factor) => if factor.sign() < 0 { none } else { some(column) })
}

// Returns a further limit that whole numbers keep if they keep this one: its mixed-integer
// rounding. If a kit has two hoses and one is in stock, this rules out half a kit that needs no
// more hoses. Cuts alone would go through the combinations of such halves.
fn Row.rounding(self) -> Row? {
  var step = Whole(1)
  for _, factor in @terms {
    if step.is_below(factor.neg()) { step = factor.neg() }
  }

  left = @constant.floor_mod(step)
  if left.is_zero() { return none }

  var row = Row { constant: rounded(@constant, step, left), terms: Map(), divisor: @divisor }
  for column, factor in @terms { row.add(column, rounded(factor.neg(), step, left).neg()) }
  row
}

// Counts up to `number`, skipping the first `left` of every `step`.
fn rounded(number: Whole, step: Whole, left: Whole) -> Whole {
  steps = number.floor_div(step).mul(step.sub(left))
  over = number.floor_mod(step).sub(left)
  if over.sign() > 0 { steps.add(over) } else { steps }
}

// Returns a row that has to be at least 0 but isn't, or none if the current answer will do. The
// rows before `first_unknown` may be negative.
fn first_broken(rows: [Row], first_unknown: Size) -> Row? {
  if rows[first_unknown..].first_where(row => row.constant.sign() < 0) is some(row) { return row }

  // This cut rounds the first fraction up. With any other, the search might never end.
  row = try rows.first_where(row => not row.constant.floor_mod(row.divisor).is_zero())
  var cut = Row {
    constant: row.constant.neg().floor_mod(row.divisor).neg(),
    terms: Map(),
    divisor: row.divisor,
  }

  for column, factor in row.terms { cut.add(column, factor.floor_mod(row.divisor)) }
  cut
}

// Returns the column that raises `broken` at the least cost to the first rows, if any raises it.
fn cheapest_column(rows: [Row], broken: Row) -> Size? {
  var columns = broken.raisers()
  for row in rows {
    if columns.size <= 1 { break }
    if columns.any(column => row.terms.has(column)) { columns = cheapest(columns, row, broken) }
  }

  columns.first()
}

// Returns those of `columns` that add the least to `row`, for what they add to `broken`.
fn cheapest(columns: [Size], row: Row, broken: Row) -> List<Size> {
  var best = List.filled(1, columns[0])
  for column in columns[1..] {
    order = row.factor(column)
      .mul(broken.factor(best[0]))
      .sub(row.factor(best[0]).mul(broken.factor(column)))
      .sign()
    if order < 0 { best.clear() }
    if order <= 0 { best.push(column) }
  }

  best
}

// Rewrites this row so that `column` stands for the value of `other`.
fn Row.substitute(edit self, column: Size, other: Row) {
  own = @terms.swap_remove(column) else return
  scale = other.factor(column)
  if scale.to_int() != 1 { @update(number => number.mul(scale)) }

  @constant = @constant.sub(own.mul(other.constant))
  for each, factor in other.terms {
    @add(each, own.mul(if each == column { other.divisor } else { factor.neg() }))
  }

  if @divisor.to_int() == 1 { return }

  var common = @divisor.gcd(@constant)
  for _, factor in @terms { common = common.gcd(factor) }
  @update(number => number.floor_div(common))
}

fn Row.update(edit self, change: fn(Whole) -> Whole) {
  @constant = change(@constant)
  @divisor = change(@divisor)
  for _, edit factor in @terms { factor = change(factor) }
}
