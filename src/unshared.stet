// Has the solver find a route that shares nothing, for when `search` is slow to find one.
import ./demand { Decision, Demand }
import ./division { Division, Fork }
import ./draft { Draft, Drafter }
import ./network { Exit, GroupId, Network }
import ./solver { Sum }

// Does what `Search.fill` does, but with one exit for each group. `report` is told of the solver's
// work, and may fail to stop it.
pub fn fill<E>(
  network: Network,
  demands: [Demand],
  avoided: Set<GroupId>,
  report: fn(Int) fails E,
) -> List<Decision>? {
  var drafter = Drafter(network, :one_exit)
  drafter.fill(demands, avoided, (draft, rivals) => {
    draft.first_single_exit(rivals, (id, exit) => can_finish(draft, id, exit, report))
  })
}

// Whether the draft can be completed with nothing shared, if a tangled group takes `exit`.
fn can_finish<E>(draft: Draft, id: GroupId, exit: Exit, report: fn(Int) fails E) -> Bool {
  var problem = Division(draft, id, [exit])
  for index in certain_forks(problem, draft) { take_all_or_nothing(edit problem, index) }

  var limits = problem.limits()
  switches = add_switches(edit limits, problem)
  count = problem.unknowns.size + switches
  solver.least_reporting(count, problem.goals(), limits, switches, report) is not none
}

// Returns the indexes of the forks that will be short of just their `most_missing`, since they're
// in no loop, and no choice above them changes what's asked of them.
fn certain_forks(problem: Division, draft: Draft) -> List<Size> {
  var certain = List<Size>(), uncertain = Set<GroupId>()
  for index in problem.forks_from_the_top(draft) {
    fork = problem.forks[index]
    is_certain = not draft.network.is_in_loop(fork.group) and not uncertain.has(fork.group)
    if is_certain { certain.push(index) }
    if is_certain and fork.places.size == 1 { continue }

    for at in fork.places {
      for need in problem.unknowns[at].exit.needs { uncertain.add(need.group) }
    }
  }

  certain
}

// Has each exit of a certain fork cover all that's missing in one step, or rules it out if it
// can't. The solver is far quicker if it's told so.
fn take_all_or_nothing(edit problem: Division, index: Size) {
  fork = problem.forks[index]
  for at in fork.places {
    edit unknown = problem.unknowns[at]
    if unknown.most > 0 and unknown.most == fork.most_missing {
      (unknown.step, unknown.most) = (unknown.most, 1)
    } else {
      unknown.most = 0
    }
  }
}

// Holds each fork to one exit, by giving each exit a switch, which is 1 if it may be taken. Returns
// the number of switches, which come after the unknowns.
fn add_switches(edit limits: List<Sum>, problem: Division) -> Size {
  var switches = 0
  for fork in problem.forks {
    if not could_share(problem, fork) { continue }

    var just_one = Sum { constant: 1, terms: [] }
    for at in fork.places {
      switch = problem.unknowns.size + switches
      limits.push(Sum { terms: [(switch, problem.unknowns[at].most), (at, -1)] })
      just_one.terms.push((switch, -1))
      switches += 1
    }

    limits.push(just_one)
  }

  switches
}

// Whether a step of one exit could leave some pieces for another to cover.
fn could_share(problem: Division, fork: Fork) -> Bool {
  fork.places.size > 1 and fork.places.any(at => {
    unknown = problem.unknowns[at]
    unknown.most > 0 and unknown.step < fork.most_missing
  })
}
