// The exact arithmetic of the solver's rows.
import ./solver { Sum }
import ./whole { Whole }

// A sum in terms of the *columns*, all over a positive divisor. The columns are at first the
// unknowns. Each stands for a whole number that can't be negative, and is 0 in the current answer.
// The terms are in order of their columns, and none is 0.
pub data Row { constant: Whole, terms: List<Term>, divisor: Whole }
pub data Term { column: Size, factor: Whole }

pub fn Row.new(sum: Sum) -> Row {
  var terms = List<Term>()
  for same in sum.terms.sorted().chunks_by(((column, _)) => column) {
    var factor = Whole(0)
    for (_, each) in same { factor = factor.add(Whole(each)) }
    if not factor.is_zero() { terms.push(Term { column: same[0].0, factor }) }
  }

  Row { constant: Whole(sum.constant), terms, divisor: Whole(1) }
}

pub inline fn Row.find(self, column: Size) -> Size? {
  // In a large problem, nearly every row is ruled out here.
  if @terms.is_empty() or not @terms[0].column <= column <= @terms[@terms.size - 1].column {
    return none
  }

  at = @terms.partition_point(term => term.column < column)
  if @terms[at].column == column { at } else { none }
}

pub fn Row.factor(self, column: Size) -> Whole {
  if @find(column) is some(at) { @terms[at].factor } else { Whole(0) }
}

// Returns the columns whose factors are positive.
pub fn Row.raisers(self) -> List<Size> {
  @terms.filter_map(term => if term.factor.sign() > 0 { some(term.column) } else { none })
}

// These are about the row's value in the current answer.
pub fn Row.is_whole(self) -> Bool { @constant.floor_mod(@divisor).is_zero() }
pub fn Row.ceiling(self) -> Whole { @constant.neg().floor_div(@divisor).neg() }
pub fn Row.value(self) -> F64 { @constant.to_float() / @divisor.to_float() }

pub fn Row.is_nearer_ceiling(self) -> Bool {
  not @constant.floor_mod(@divisor).mul(Whole(2)).is_below(@divisor)
}

// Returns how far the row's value is above `number`, times its divisor.
pub inline fn Row.excess(self, number: Whole) -> Whole { @constant.sub(number.mul(@divisor)) }

pub fn Row.neg(self) -> Row { @mapped(@constant.neg(), factor => factor.neg()) }

fn Row.mapped(self, take constant: Whole, change: fn(Whole) -> Whole) -> Row {
  var terms = @terms.map(term => Term { column: term.column, factor: change(term.factor) })
  terms.retain(term => not term.factor.is_zero())
  Row { constant, terms, divisor: @divisor }
}

// Returns a limit that whole numbers keep just when they keep this one, and that fewer fractions
// do. If screws are only taken in pairs, an odd one is no use.
pub fn Row.reduced(take self) -> Row {
  var common = Whole(0)
  for term in @terms { common = common.gcd(term.factor) }
  if common.is_zero() { return self }

  @mapped(@constant.floor_div(common), factor => factor.floor_div(common))
}

// Returns a further limit that whole numbers keep if they keep this one: its mixed-integer
// rounding. If a kit has two hoses and one is in stock, this rules out half a kit that needs no
// more hoses. Cuts alone would go through the combinations of such halves.
pub fn Row.rounding(self) -> Row? {
  var step = Whole(1)
  for term in @terms {
    if step.is_below(term.factor.neg()) { step = term.factor.neg() }
  }

  left = @constant.floor_mod(step)
  if left.is_zero() { return none }

  @mapped(rounded(@constant, step, left), factor => rounded(factor.neg(), step, left).neg())
}

// Counts up to `number`, skipping the first `left` of every `step`.
fn rounded(number: Whole, step: Whole, left: Whole) -> Whole {
  steps = number.floor_div(step).mul(step.sub(left))
  over = number.floor_mod(step).sub(left)
  if over.sign() > 0 { steps.add(over) } else { steps }
}

// Returns a limit that rounds this row's fraction up, and that every whole answer keeps.
pub fn Row.cut(self) -> Row {
  @mapped(@constant.neg().floor_mod(@divisor).neg(), factor => factor.floor_mod(@divisor))
}

// Returns what `column` is worth, once its place has gone to this row. It has to be a raiser.
pub fn Row.solved_for(self, column: Size) -> Row {
  terms = @terms.map(term => Term {
    column: term.column,
    factor: if term.column == column { @divisor } else { term.factor.neg() },
  })

  Row { constant: @constant.neg(), terms, divisor: @factor(column) }
}

// Rewrites this row with `value` in place of `column`, and returns false if it has no such term.
pub inline fn Row.substitute(edit self, column: Size, value: Row) -> Bool {
  own = @terms.remove(@find(column) else return false).factor
  @constant = @constant.mul(value.divisor).add(value.constant.mul(own))
  @terms = combined(@terms, value.divisor, value.terms, own)
  @divisor = @divisor.mul(value.divisor)
  @cancel()
  true
}

// Returns the sum of a multiple of `one` and a multiple of `other`.
fn combined(one: [Term], one_times: Whole, other: [Term], other_times: Whole) -> List<Term> {
  var terms = List<Term>(), next = 0
  terms.reserve(one.size + other.size)
  for term in other {
    while next < one.size and one[next].column < term.column {
      terms.push(one[next].times(one_times))
      next += 1
    }

    var sum = term.times(other_times)
    if next < one.size and one[next].column == term.column {
      sum.factor = sum.factor.add(one[next].factor.mul(one_times))
      next += 1
    }

    if not sum.factor.is_zero() { terms.push(sum) }
  }

  for term in one[next..] { terms.push(term.times(one_times)) }
  terms
}

fn Term.times(self, number: Whole) -> Term { Term { column: @column, factor: @factor.mul(number) } }

// Puts the row in its lowest terms.
fn Row.cancel(edit self) {
  var common = @divisor.gcd(@constant)
  for term in @terms {
    if common == Whole(1) { return }
    common = common.gcd(term.factor)
  }

  @constant = @constant.floor_div(common)
  @divisor = @divisor.floor_div(common)
  for edit term in @terms { term.factor = term.factor.floor_div(common) }
}
