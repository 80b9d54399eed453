// A problem for the solver, with its best answer so far.
//
// The dual simplex method finds the best answer in fractions. Gomory's cutting-plane method goes on
// from there: while the answer isn't whole, a cut adds an inequality that it breaks and that every
// whole answer keeps. The arithmetic is exact. Floats only choose what to try first.
import ./row { Row }
import ./solver { Sum }
import ./turns
import ./whole { Whole }

// The values that a row may have.
pub data Span { least: Whole? = none, most: Whole? = none }

fn Span.narrow(edit self, other: Span) {
  if other.least is some(new) and not (@least is some(own) and new.is_below(own)) { @least = new }
  if other.most is some(new) and not (@most is some(own) and own.is_below(new)) { @most = new }
}

fn Span.is_empty(self) -> Bool {
  @least is some(low) and @most is some(high) and high.is_below(low)
}

// If `row` is outside the span, returns a row that's below 0, and has to be raised to bring it in.
fn Span.broken_by(self, row: Row) -> Row? {
  if @least is some(end) and row.excess(end).sign() < 0 {
    return Row { ..row, constant: row.excess(end) }
  }

  if @most is some(end) and row.excess(end).sign() > 0 {
    return Row { ..row, constant: row.excess(end) }.neg()
  }

  none
}

fn Span.gap_to(self, row: Row) -> F64 {
  if @broken_by(row) is some(broken) { 1.0 - broken.value() } else { 0.0 }
}

pub type Tableau {
  // The goals, one more that breaks their ties, the unknowns and then the limits.
  pub readonly rows: List<Row>,
  spans: List<Span>,
  // Roughly how far each row is outside its span. It's 0 just for those that are inside.
  gaps: List<F64>,
  pub readonly goal_count: Size,
  first_limit: Size,
  pub readonly work: Int = 0,  // All that its pivots have taken, as `turns` counts it.
}

pub type Progress = solved | impossible | unfinished

pub fn Tableau.new(count: Size, goals: [Sum], limits: [Sum]) -> Tableau {
  unknowns = List.filled_by(count, unknown => Sum { terms: [(unknown, 1)] })
  mixed = limits.filter(limit => limit.terms is not [(_, -1)])
  var rows = (goals + [usage(count, limits)] + unknowns + mixed).map(sum => Row(sum))
  first_unknown = goals.size + 1
  first_limit = first_unknown + count

  // None of these changes the answer. They only shorten the way to it.
  remove_forced(edit rows, goals.size, first_limit)
  for edit row in rows[first_limit..] { row = row.reduced() }
  rows += rows[first_limit..].filter_map(row => row.rounding())

  var spans = List.filled(first_unknown, Span {})
  spans.grow_to(rows.size, Span { least: Whole(0) })

  // A limit on just one unknown needs no row of its own.
  for limit in limits {
    [(unknown, -1)] = limit.terms else continue
    spans[first_unknown + unknown].narrow(Span { most: Whole(limit.constant) })
  }

  gaps = List.filled_by(rows.size, at => spans[at].gap_to(rows[at]))
  Tableau { rows, spans, gaps, goal_count: goals.size, first_limit }
}

// Returns how much the unknowns take from the limits. An answer that takes little leaves the most
// room to round it.
fn usage(count: Size, limits: [Sum]) -> Sum {
  var terms = List.filled_by(count, unknown => (Size(unknown), 1))
  for limit in limits {
    for (unknown, factor) in limit.terms {
      if factor < 0 { terms.push((unknown, -factor)) }
    }
  }

  Sum { terms }
}

// Rewrites each unknown that's no use but to make up one limit, as just what that limit lacks.
fn remove_forced(edit rows: [Row], goal_count: Size, first_limit: Size) {
  var uses = Map<Size, Int>()
  for row in rows[..goal_count] {
    for term in row.terms { uses.increment(term.column) }
  }

  for row in rows[first_limit..] {
    for column in row.raisers() { uses.increment(column) }
  }

  for at in first_limit..rows.size {
    [column] = rows[at].raisers() else continue
    is_forced = rows[at].constant.sign() <= 0 and rows[at].factor(column).to_int() == 1
    if not is_forced or uses.get(column) != 1 { continue }

    var lack = rows[at].solved_for(column)
    lack.terms.retain(term => term.column != column)
    for edit row in rows { _ = row.substitute(column, lack) }
  }
}

pub fn Tableau.row_of(self, unknown: Size) -> Size { @goal_count + 1 + unknown }

// Returns how much each unknown moves the limits. This is only right before anything is solved.
pub fn Tableau.weights(self) -> List<F64> {
  var weights = List.filled(@first_limit - @row_of(0), 0.0)
  for row in @rows[@first_limit..] {
    for term in row.terms { weights[term.column] += term.factor.to_float().abs() }
  }

  weights
}

// Returns the unknowns, which have to be whole by now.
pub fn Tableau.answer(self) -> List<Int> {
  @rows[@row_of(0)..@first_limit].map(row => {
    row.ceiling().to_int() else panic("the limits keep each unknown within an Int")
  })
}

// Keeps a row within `span` too. The answer is out of date until `relax` is called.
pub fn Tableau.narrow(edit self, at: Size, span: Span) {
  @spans[at].narrow(span)
  @gaps[at] = @spans[at].gap_to(@rows[at])
}

// Whether a row may still have any value in `span`.
pub fn Tableau.allows(self, at: Size, take span: Span) -> Bool {
  span.narrow(@spans[at])
  not span.is_empty()
}

// Finds the best answer in fractions, or returns false if there's none.
pub fn Tableau.relax(edit self) -> Bool {
  while @most_broken() is some(broken) {
    if not @pivot(broken) { return false }
  }

  true
}

// Goes on toward the best whole answer, until `work` has been done in all.
pub fn Tableau.cut_until(edit self, work: Int) -> Progress {
  while @work <= work {
    // This cut rounds the first fraction up. With any other, the search might never end.
    broken =
      @most_broken() else @rows.first_where(row => not row.is_whole())?.cut() else return :solved
    if not @pivot(broken) { return :impossible }
  }

  :unfinished
}

// Returns a row that has to be at least 0 but isn't, for the span that's missed by the most.
fn Tableau.most_broken(self) -> Row? {
  at = try @gaps.find_max_by(gap => gap)
  @spans[at].broken_by(@rows[at])
}

// Raises the broken row to 0 and makes it a column, or returns false if nothing raises it.
fn Tableau.pivot(edit self, broken: Row) -> Bool {
  column = cheapest_column(@rows, broken) else return false
  value = broken.solved_for(column)
  @work += @rows.size * turns.work_per_row
  for at, edit row in @rows {
    if not row.substitute(column, value) { continue }
    @gaps[at] = @spans[at].gap_to(row)
    @work += row.terms.size * turns.work_per_term(row.divisor.mul(value.divisor))
  }

  true
}

// Returns the column that raises `broken` at the least cost to the first rows, if any raises it.
fn cheapest_column(rows: [Row], broken: Row) -> Size? {
  var columns = broken.raisers()
  for row in rows {
    if columns.size <= 1 { break }
    if columns.any(column => row.find(column) is not none) {
      columns = cheapest(columns, row, broken)
    }
  }

  columns.first()
}

// Returns those of `columns` that add the least to `row`, for what they add to `broken`.
fn cheapest(columns: [Size], row: Row, broken: Row) -> List<Size> {
  var best = List.filled(1, columns[0])
  for column in columns[1..] {
    order = row.factor(column)
      .mul(broken.factor(best[0]))
      .sub(row.factor(best[0]).mul(broken.factor(column)))
      .sign()
    if order < 0 { best.clear() }
    if order <= 0 { best.push(column) }
  }

  best
}
