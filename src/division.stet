// The solver's problem at a tangled group: how to divide its shortfall among some of its exits, so
// that all the rest of a draft can still be filled. In a loop, the shares also cover what other
// groups will have to ask of it.
import ./catalog { more_than_any_stock }
import ./ceilings { most_sets }
import ./draft { Draft }
import ./network { Exit, GroupId }
import ./solver { Sum }

pub data Division {
  // The exits that were asked about come first, and then those of the other tangled groups ahead.
  unknowns: List<Unknown>,
  own_count: Size,  // How many exits were asked about.
  forks: List<Fork>,
  // What each group ahead has to spare, before any of those exits is taken.
  spares: Map<GroupId, Int>,
}

// How many more times an exit is taken, for the solver to find. It's counted in steps.
pub data Unknown { owner: GroupId, exit: Exit, most: Int, step: Int = 1 }

// One group's exits, by their places among the unknowns.
pub data Fork { group: GroupId, places: List<Size>, most_missing: i128 = more_than_any_stock }

pub fn Division.new(draft: Draft, id: GroupId, exits: [Exit]) -> Division {
  var unknowns = unknowns_for(draft, id, exits), spares = Map<GroupId, Int>()
  for each in draft.groups_ahead() {
    is_tangled = draft.tangled.has(each)
    spares[each] = if is_tangled { draft.spare(each) } else { draft.room[each] }
    if is_tangled and each != id { unknowns += unknowns_for(draft, each, draft.exits_of(each)) }
  }

  forks = List
    .filled_by(unknowns.size, at => Size(at))
    .chunks_by(at => unknowns[at].owner)
    .map(places => Fork { group: unknowns[places[0]].owner, places })

  var division = Division { unknowns, own_count: exits.size, forks, spares }
  division.narrow(draft)
  division
}

fn unknowns_for(draft: Draft, owner: GroupId, exits: [Exit]) -> List<Unknown> {
  exits.map(exit => Unknown { owner, exit, most: most_sets(exit, draft.room) })
}

// Works out the most that each fork could be short of, and limits its exits to that.
fn Division.narrow(edit self, draft: Draft) {
  var most_asked = Map<GroupId, i128>()
  for index in @forks_from_the_top(draft) {
    edit fork = @forks[index]
    if not draft.network.is_in_loop(fork.group) {
      fork.most_missing = (most_asked.get(fork.group) else 0) - draft.spare(fork.group)
    }

    for at in fork.places {
      edit unknown = @unknowns[at]
      unknown.most = Int(fork.most_missing.clamp(0, unknown.most))
      for need in unknown.exit.needs {
        most_asked.get_or_insert(need.group, 0) += unknown.most * need.quantity
      }
    }
  }
}

// Returns the forks' indexes. Outside a loop, each comes after all that can ask for its group.
pub fn Division.forks_from_the_top(self, draft: Draft) -> List<Size> {
  List
    .filled_by(@forks.size, index => Size(index))
    .sorted_by(index => draft.network.rank(@forks[index].group))
}

// The group covers no more than it has to, and then each of its exits takes as many as it can.
pub fn Division.goals(self) -> List<Sum> {
  own = List.filled_by(@own_count, at => (Size(at), 1))
  [Sum { terms: own }] + own.map(((at, _)) => Sum { terms: [(at, -1)] })
}

pub fn Division.limits(self) -> List<Sum> { @balances() + @bounds() }

// Returns what each group has to spare, once the exits have been taken.
fn Division.balances(self) -> List<Sum> {
  var balances = Map<GroupId, Sum>()
  for id, spare in @spares { balances[id] = Sum { constant: spare, terms: [] } }

  for at, unknown in @unknowns {
    balances[unknown.owner].terms.push((at, unknown.step))
    for need in unknown.exit.needs {
      balances[need.group].terms.push((at, -need.quantity * unknown.step))
    }
  }

  balances.values()
}

fn Division.bounds(self) -> List<Sum> {
  List.filled_by(@unknowns.size, at => Sum { constant: @unknowns[at].most, terms: [(at, -1)] })
}
