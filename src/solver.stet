// Finds whole numbers that satisfy some linear inequalities, without counting through them.
//
// There are two methods, and both are exact. Cuts are quick on most problems, even large ones, but
// can creep for minutes on a small one. Branching is quick on those, and slow on some others. So
// they take turns, with equal work, until one of them has the answer.
import ./branching
import ./tableau { Tableau }
import ./turns { Turn }

// A constant, plus a multiple of some of the unknowns. Each term is an unknown and its factor.
pub data Sum { constant: Int = 0, terms: List<(Size, Int)> }

// Returns `count` whole numbers from 0 up that make each of `limits` at least 0, or none if there
// aren't any. The answer has the least value of the first goal, then of the second, and so on. An
// unknown's factor has to be positive in the first goal that has it, and the limits have to bound
// the total.
pub fn least(count: Size, goals: [Sum], limits: [Sum]) -> List<Int>? {
  least_reporting(count, goals, limits, 0, _ => {})
}

// The same, but `report` is told of the work as it's done, and may fail to stop it. The last few
// unknowns may be `switches`, which turn others on or off, and so are settled first.
pub fn least_reporting<E>(
  count: Size,
  goals: [Sum],
  limits: [Sum],
  switches: Size,
  report: fn(Int) fails E,
) -> List<Int>? {
  var start = Tableau(count, goals, limits)
  order = branching_order(start, switches)
  is_possible = start.relax()
  report(start.work)
  if not is_possible { return none }

  // The cuts go on from a copy, which has `start.work` on its count already. They get as much again
  // as a head start, which the caller isn't told of.
  var cutting = copy start, cut_limit = start.work + start.work
  turns.race(
    on_work => branching.least(start, order, on_work)?.answer(),
    branched => {
      // The cuts get as much work as branching has just done, so the caller is told of both.
      cut_limit += branched
      report(2 * branched)
      cuts_turn(edit cutting, cut_limit)
    },
  )
}

fn cuts_turn(edit cutting: Tableau, limit: Int) -> Turn<List<Int>?> {
  match cutting.cut_until(limit) {
    :solved => :finished(cutting.answer())
    :impossible => :finished(none)
    :unfinished => :unfinished
  }
}

// Returns the unknowns' rows, with those that move the limits most first. Once the kits are whole,
// the screws tend to be whole too, or are easily rounded.
fn branching_order(start: Tableau, switches: Size) -> List<Size> {
  weights = start.weights()
  List
    .filled_by(weights.size, unknown => Size(unknown))
    .sorted_by(unknown => (unknown < weights.size - switches, -weights[unknown]))
    .map(unknown => start.row_of(unknown))
}
