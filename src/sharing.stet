// Finds a way to meet demands in which several of a group's exits may share what it's short of.
//
// It can also be held to one exit for each group, for when `search` is slow to find such a route.
import ./catalog { more_than_any_stock }
import ./ceilings { Cover, most_sets }
import ./demand { Decision, Demand }
import ./draft { Choice, Draft, Drafter }
import ./network { Exit, GroupId, Network }
import ./solver { Sum }

pub type Sharer { drafter: Drafter, allowed: Cover }

// How many more times an exit is taken, for the solver to find. It's counted in steps.
data Unknown {
  owner: GroupId,
  exit: Exit,
  most: Int,
  step: Int = 1,
  could_share: Bool = false,  // Whether a step could leave some pieces for another exit to cover.
}

pub fn Sharer.new(network: Network, allowed: Cover) -> Sharer {
  Sharer { drafter: Drafter(network, allowed), allowed }
}

// Does what `Search.fill` does, but with no preference for routes that share nothing. `report` is
// told of the solver's work, and may fail to stop it.
pub fn Sharer.fill<E>(
  edit self,
  demands: [Demand],
  avoided: Set<GroupId>,
  report: fn(Int) fails E,
) -> List<Decision>? {
  allowed = @allowed
  @drafter.fill(demands, avoided, (draft, rivals) => choose(draft, allowed, rivals, report))
}

// Returns the first exit that can cover one of `rivals` alone, or else the first rival's shares.
fn choose<E>(draft: Draft, allowed: Cover, rivals: [GroupId], report: fn(Int) fails E) -> Choice? {
  shared: Choice? = if allowed is :one_exit {
    none
  } else {
    try divide(draft, allowed, rivals[0], draft.exits_of(rivals[0]), report)
  }

  single = draft.first_single_exit(
    rivals,
    (id, exit) => solve(draft, allowed, id, [exit], report) is not none,
  )
  single else shared
}

// Has each of `exits` in turn cover as many as it can of what the group is short of.
fn divide<E>(
  draft: Draft,
  allowed: Cover,
  id: GroupId,
  exits: [Exit],
  report: fn(Int) fails E,
) -> Choice? {
  if draft.tangled.has(id) { return solve(draft, allowed, id, exits, report) }

  var missing = -draft.spare(id), choice = Choice { group: id, exits: [] }
  for exit in exits {
    times = min(missing, most_sets(exit, draft.room))
    choice.exits.push((exit, times))
    missing -= times
  }

  if missing == 0 { choice } else { none }
}

// Divides a tangled group's shortfall so that all the rest can still be filled. In a loop, the
// shares also cover what other groups will have to ask of it.
fn solve<E>(
  draft: Draft,
  allowed: Cover,
  id: GroupId,
  exits: [Exit],
  report: fn(Int) fails E,
) -> Choice? {
  // This group's unknowns come first.
  var unknowns = exits.map(exit => unknown_for(draft, id, exit))
  ahead = draft.groups_ahead()

  var spares = Map<GroupId, Sum>()
  for each in ahead {
    is_tangled = draft.tangled.has(each)
    spares[each] = Sum {
      constant: if is_tangled { draft.spare(each) } else { draft.room[each] },
      terms: [],
    }

    if is_tangled and each != id {
      unknowns += draft.exits_of(each).map(exit => unknown_for(draft, each, exit))
    }
  }

  forks = List
    .filled_by(unknowns.size, at => Size(at))
    .chunks_by(at => unknowns[at].owner)
    .map(fork => copy fork)
  narrow(draft, allowed, edit unknowns, forks)

  var bounds = List<Sum>()
  for at, unknown in unknowns {
    spares[unknown.owner].terms.push((at, unknown.step))
    for need in unknown.exit.needs {
      spares[need.group].terms.push((at, -need.quantity * unknown.step))
    }

    bounds.push(Sum { constant: unknown.most, terms: [(at, -1)] })
  }

  // The group covers no more than it has to, and then each exit takes as many as it can.
  own = List.filled_by(exits.size, at => (Size(at), 1))
  goals = [Sum { terms: own }] + own.map(((at, _)) => Sum { terms: [(at, -1)] })
  switches = if allowed is :one_exit { add_switches(edit bounds, unknowns, forks) } else { 0 }
  steps = try solver.least_reporting(
    unknowns.size + switches,
    goals,
    spares.values() + bounds,
    switches,
    report,
  )
  Choice {
    group: id,
    exits: List.filled_by(exits.size, at => (exits[at], steps[at] * unknowns[at].step)),
  }
}

fn unknown_for(draft: Draft, owner: GroupId, exit: Exit) -> Unknown {
  Unknown { owner, exit, most: most_sets(exit, draft.room) }
}

// Limits each exit to the most that its group could be short of. Each of `forks` has the places of
// one group's unknowns.
fn narrow(draft: Draft, allowed: Cover, edit unknowns: [Unknown], forks: [List<Size>]) {
  var most_asked = Map<GroupId, i128>(), uncertain = Set<GroupId>()
  for fork in forks.sorted_by(fork => draft.network.rank(unknowns[fork[0]].owner)) {
    id = unknowns[fork[0]].owner
    is_looped = draft.network.is_in_loop(id)
    is_certain = not is_looped and not uncertain.has(id)
    missing = if is_looped {
      more_than_any_stock
    } else {
      (most_asked.get(id) else 0) - draft.spare(id)
    }

    for at in fork {
      edit unknown = unknowns[at]
      unknown.most = Int(missing.clamp(0, unknown.most))
      for need in unknown.exit.needs {
        most_asked.get_or_insert(need.group, 0) += unknown.most * need.quantity
        if fork.size > 1 or not is_certain { uncertain.add(need.group) }
      }

      // It covers all that's missing or nothing, and the solver is far quicker if it's told so.
      if allowed is :one_exit and is_certain and unknown.most > 0 {
        (unknown.step, unknown.most) = if unknown.most == missing {
          (unknown.most, 1)
        } else {
          (1, 0)
        }
      }

      unknown.could_share = unknown.most > 0 and unknown.step < missing
    }
  }
}

// Holds each fork to one exit, by giving each exit a switch, which is 1 if it may be taken. Returns
// the number of switches, which come after the unknowns.
fn add_switches(edit limits: List<Sum>, unknowns: [Unknown], forks: [List<Size>]) -> Size {
  var switches = 0
  for fork in forks {
    if fork.size == 1 or not fork.any(at => unknowns[at].could_share) { continue }

    var just_one = Sum { constant: 1, terms: [] }
    for at in fork {
      switch = unknowns.size + switches
      limits.push(Sum { terms: [(switch, unknowns[at].most), (at, -1)] })
      just_one.terms.push((switch, -1))
      switches += 1
    }

    limits.push(just_one)
  }

  switches
}
