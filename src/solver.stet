// Finds whole numbers that satisfy some linear inequalities, without counting through them.
import ./tableau { Tableau }

// A constant, plus a multiple of some of the unknowns. Each term is an unknown and its factor.
pub data Sum { constant: Int = 0, terms: List<(Size, Int)> }

// Returns `count` whole numbers from 0 up that make each of `limits` at least 0, or none if there
// aren't any. The answer has the least value of the first goal, then of the second, and so on. An
// unknown's factor has to be positive in the first goal that has it, and the limits have to bound
// the total.
pub fn least(count: Size, goals: [Sum], limits: [Sum]) -> List<Int>? {
  var cutting = Tableau(count, goals, limits)
  if cutting.cut_until(Int.max_value()) is :solved { cutting.answer() } else { none }
}
