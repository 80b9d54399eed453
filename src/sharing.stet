// Finds a way to meet demands in which several of a group's exits may share what it's short of.
import ./ceilings { most_sets }
import ./demand { Decision, Demand }
import ./division { Division }
import ./draft { Choice, Draft, Drafter }
import ./network { Exit, GroupId, Network }
import ./solver

pub type Sharer { drafter: Drafter }

pub fn Sharer.new(network: Network) -> Sharer { Sharer { drafter: Drafter(network, :all_exits) } }

// Does what `Search.fill` does, but with no preference for routes that share nothing.
pub fn Sharer.fill(edit self, demands: [Demand], avoided: Set<GroupId>) -> List<Decision>? {
  @drafter.fill(demands, avoided, choose)
}

// Returns the first exit that can cover one of `rivals` alone, or else the first rival's shares.
fn choose(draft: Draft, rivals: [GroupId]) -> Choice? {
  shared = try divide(draft, rivals[0])
  draft.first_single_exit(rivals, (id, exit) => divide_by_solver(draft, id, [exit]) is not none)
    else shared
}

// Has each of the group's exits in turn cover as many as it can of what it's short of.
fn divide(draft: Draft, id: GroupId) -> Choice? {
  exits = draft.exits_of(id)
  if draft.tangled.has(id) {
    divide_by_solver(draft, id, exits)
  } else {
    divide_by_ceilings(draft, id, exits)
  }
}

fn divide_by_ceilings(draft: Draft, id: GroupId, exits: [Exit]) -> Choice? {
  var missing = -draft.spare(id), choice = Choice { group: id, exits: [] }
  for exit in exits {
    times = min(missing, most_sets(exit, draft.room))
    choice.exits.push((exit, times))
    missing -= times
  }

  if missing == 0 { choice } else { none }
}

// A tangled group's exits have to leave enough for the rest of the draft.
fn divide_by_solver(draft: Draft, id: GroupId, exits: [Exit]) -> Choice? {
  problem = Division(draft, id, exits)
  times = try solver.least(problem.unknowns.size, problem.goals(), problem.limits())
  Choice { group: id, exits: List.filled_by(exits.size, at => (exits[at], times[at])) }
}
