import random

fn Sum.at(self, values: [Int]) -> Int {
  @constant + @terms.sum(((unknown, factor)) => factor * values[unknown])
}

test "an answer is whole, and the best for each goal in turn" {
  // x + y is at least 7, 2x is at most 9, and 3y is at most 20.
  limits: List<Sum> = [
    Sum { constant: -7, terms: [(0, 1), (1, 1)] },
    Sum { constant: 9, terms: [(0, -2)] },
    Sum { constant: 20, terms: [(1, -3)] },
  ]
  expect least(2, [Sum { terms: [(0, 1)] }], limits) == [1, 6]
  expect least(2, [Sum { terms: [(0, 1), (1, 1)] }, Sum { terms: [(0, -1)] }], limits) == [4, 3]
}

test "an odd number isn't the sum of even ones, however large it is" {
  odd = Int.max_value()
  at_least = Sum { constant: -odd, terms: [(0, 2), (1, 4), (2, 6)] }
  at_most = Sum { constant: odd, terms: [(0, -2), (1, -4), (2, -6)] }
  expect least(3, [], [at_least, at_most]) is none
}

test "neither method counts through a long line of fractions" {
  // x and y are equal, and x + y is 2z + 1. No one limit shows that this can't be.
  limits: List<Sum> = [
    Sum { terms: [(0, 1), (1, -1)] },
    Sum { terms: [(0, -1), (1, 1)] },
    Sum { constant: -1, terms: [(0, 1), (1, 1), (2, -2)] },
    Sum { constant: 1, terms: [(0, -1), (1, -1), (2, 2)] },
    Sum { constant: Int.max_value(), terms: [(0, -1)] },
  ]
  expect each(Method.all).least(3, [], limits) is none
}

// The least total, and then the least of each unknown in turn.
const tie_breaks: List<Sum> = [
  Sum { terms: [(0, 1), (1, 1), (2, 1)] },
  Sum { terms: [(0, 1)] },
  Sum { terms: [(1, 1)] },
  Sum { terms: [(2, 1)] },
]

type Method = both | cuts | branching

// Either method may be the first to finish, so each has to be right alone.
fn Method.least(self, count: Size, goals: [Sum], limits: [Sum]) -> List<Int>? {
  var start = Tableau(count, goals, limits)
  match self {
    :both => least(count, goals, limits)
    :cuts => if start.cut_until(Int.max_value()) is :solved { start.answer() } else { none }
    :branching => branching.least(start, branching_order(start, 0), _ => {})?.answer()
  }
}

// The limits have to keep each of the three unknowns below 8.
fn check_against_every_number(method: Method, goals: [Sum], limits: [Sum]) {
  best = List
    .filled_by(8 * 8 * 8, n => List.filled_by(3, digit => n / 8.pow(digit) % 8))
    .filter(values => limits.all(limit => limit.at(values) >= 0))
    .sorted_by(values => (goals.map(goal => goal.at(values)), values.sum(), values))
    .first()
  expect method.least(3, goals + tie_breaks, limits) == best

  // Without those, any of the answers that tie will do.
  found = method.least(3, goals, limits)
  expect found.map(values => goals.map(goal => goal.at(values)))
    == best.map(values => goals.map(goal => goal.at(values)))
  if found is some(values) {
    expect values.all(value => value >= 0) and limits.all(limit => limit.at(values) >= 0)
  }
}

test "the answer is the one that trying every number finds" (seed: u32) {
  var rng = random.new(seed)
  for _ in 0..10 {
    var limits = List.filled_by(1 + rng.below(4), _ => Sum {
      constant: rng.below(25) - 12,
      terms: List.filled_by(1 + rng.below(4), _ => (Size(rng.below(3)), rng.below(10) - 4)),
    })

    limits.push(Sum { constant: 7, terms: [(0, -1), (1, -1), (2, -1)] })
    goals: List<Sum> = [
      Sum { terms: [(1, 1 + rng.below(3)), (2, 1 + rng.below(3))] },
      Sum { terms: [(1, rng.below(5) - 2)] },
    ]

    for method in Method.all { check_against_every_number(method, goals, limits) }
  }
}

test "a problem that never ends if cuts round down is solved" {
  goals: List<Sum> = [Sum { terms: [(1, 3), (2, 1)] }, Sum { terms: [(1, 1)] }]
  limits: List<Sum> = [
    Sum { constant: -7, terms: [(0, -3), (1, 10), (2, -2)] },
    Sum { constant: -4, terms: [(0, 5)] },
    Sum { constant: -5, terms: [(0, -2), (2, 5)] },
    Sum { constant: 8, terms: [(2, 1)] },
    Sum { constant: 7, terms: [(0, -1), (1, -1), (2, -1)] },
  ]
  check_against_every_number(each(Method.all), goals, limits)
}

test "unknowns that only make up a limit get their least values, even in a loop" {
  // y is at least 3x, z is at least 2y + 1, and x is at least 4.
  chained: List<Sum> = [
    Sum { terms: [(1, 1), (0, -3)] },
    Sum { constant: -1, terms: [(2, 1), (1, -2)] },
  ]
  expect least(3, [], chained + [Sum { constant: -4, terms: [(0, 1)] }]) == [4, 12, 25]
  expect least(3, [], chained + [Sum { terms: [(0, 1), (2, -1)] }]) is none
}

test "a problem always takes the same work, since that decides the turns" {
  limits: List<Sum> = [
    Sum { constant: -1000003, terms: [(0, 101), (1, 173), (2, 59)] },
    Sum { constant: 1000003, terms: [(0, -101), (1, -173), (2, -59)] },
  ]
  var reports = List<Int>()
  expect least_reporting(3, tie_breaks, limits, 0, work => reports.push(work)) is not none
  expect reports == [58, 66, 122, 120, 232, 66, 232]
}
