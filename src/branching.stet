// Finds a tableau's best whole answer by branching. An unknown that's a fraction is held at the
// nearest whole number, and if that leads nowhere, it's kept to one side of that or the other.
import ./row { Row }
import ./tableau { Span, Tableau }
import ./turns
import ./whole { Whole }

// Returns a tableau with a whole answer that's best for each goal in turn, or none if there's none.
// `order` has each unknown's row, in the order to branch on them. `report` is told of all the work
// as it's done, and may fail to stop it.
pub fn least<E>(take tableau: Tableau, order: [Size], report: fn(Int) fails E) -> Tableau? {
  var best = try any_answer(tableau, order, report)
  for goal in 0..tableau.goal_count {
    if not tableau.relax() { panic("the best answer so far keeps the earlier goals") }

    // No answer is below `low`. The best is seldom far above it, so the stride starts short.
    var low = tableau.rows[goal].ceiling(), stride = Whole(0)
    while low.is_below(best.rows[goal].ceiling()) {
      middle = low.add(best.rows[goal].ceiling()).floor_div(Whole(2))
      target = if low.add(stride).is_below(middle) { low.add(stride) } else { middle }
      var trial = copy tableau
      trial.narrow(goal, Span { most: target })
      if any_answer(trial, order, report) is some(better) {
        best = better
      } else {
        (low, stride) = (target.add(Whole(1)), stride.add(stride).add(Whole(1)))
      }
    }

    tableau.narrow(goal, Span { least: low, most: low })
  }

  best
}

// A part of the problem that's still to be searched: `parent`, with one row kept within `span`.
data Branch {
  parent: Frozen<Tableau>,
  row: Size = 0,
  span: Span = Span {},
  misses: Int = 0,  // How many numbers, one after another, have led nowhere on the way here.
  began: Int = 0,   // The work that had been done before the first of those.
}

// A run of misses could count through millions of numbers, where a few cuts rule them all out. So
// cuts get as much work as the run has had, whenever it has doubled in length.
fn is_worth_cutting(misses: Int) -> Bool { misses >= 4 and misses.count_ones() == 1 }

fn any_answer<E>(take tableau: Tableau, order: [Size], report: fn(Int) fails E) -> Tableau? {
  var waiting: List<Branch> = [Branch { parent: Frozen.of(tableau) }], work = 0
  while waiting.pop() is some(Branch { parent, row, span, misses, began }) {
    var own = parent.into_owned()
    before = own.work
    own.narrow(row, span)
    is_possible = own.relax()
    spent = own.work - before + own.rows.size * turns.work_per_copied_row
    work += spent
    report(spent)
    if not is_possible { continue }

    next = order.first_where(each => not own.rows[each].is_whole()) else return own
    if is_worth_cutting(misses) {
      var cut = copy own
      progress = cut.cut_until(own.work + work - began)
      report(cut.work - own.work)
      match progress {
        :solved => return cut
        :impossible => continue
        :unfinished => {}
      }
    }

    (nearest, sides) = ways_to_round(own.rows[next])
    forked = Frozen.of(own)
    for side in reverse sides {
      if not forked.allows(next, side) { continue }
      waiting.push(Branch { parent: forked, row: next, span: side, misses: misses + 1, began })
    }

    waiting.push(Branch { parent: forked, row: next, span: nearest, began: work })
  }

  none
}

// Returns the whole number that's nearest to the row's value, and all those on each side of it. The
// side that's nearer comes first.
fn ways_to_round(row: Row) -> (Span, List<Span>) {
  nearest = if row.is_nearer_ceiling() { row.ceiling() } else { row.ceiling().sub(Whole(1)) }
  (below, above) = (Span { most: nearest.sub(Whole(1)) }, Span { least: nearest.add(Whole(1)) })
  sides: List<Span> = if row.is_nearer_ceiling() { [below, above] } else { [above, below] }
  (Span { least: nearest, most: nearest }, sides)
}
