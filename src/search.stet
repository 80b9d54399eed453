// Decides which exit each group takes, so that all that's needed ends in stock.
//
// Branches can't be judged apart, since two of them may want the same few screws. So this is a
// backtracking search. It settles a group only after all that could still ask for more of it, and
// it remembers why each attempt failed, so that it doesn't retry choices that had no part in that.
import sorted { SortedMap }
import ./catalog { more_than_any_stock }
import ./network { Exit, GroupId, Network }

pub data Demand { group: GroupId, count: Int }

// A group gives what it has in stock toward `count`, and `rule` supplies the rest, if there is any.
pub data Decision { group: GroupId, count: Int, rule: Size? }

// Demands that can't all be met without going back to one of the `closed` groups. Larger demands
// can't be met either.
data Shortage { demands: Map<GroupId, Int> = Map(), closed: Set<GroupId> = Set() }

pub type Search {
  network: read Network,
  // The demands that are still to be settled, by level and group.
  pending: SortedMap<(Int, GroupId), Int> = SortedMap.new(),
  // The groups that may not be asked for more.
  closed: Set<GroupId> = Set(),
  decisions: List<Decision> = [],
  // What has been learned in any call, by the group whose turn it was.
  shortages: Map<GroupId, List<Shortage>> = Map(),
}

pub fn Search.new(network: Network) -> Search { Search { network } }

// Returns a way to meet all of `demands` together that keeps out of the `avoided` groups, or none
// if there isn't one. Each decision comes after all those that ask for its group.
pub fn Search.fill(edit self, demands: [Demand], avoided: Set<GroupId>) -> List<Decision>? {
  if demands.any(demand => avoided.has(demand.group)) { return none }

  @pending.clear()
  @closed = avoided
  _ = @add_demands(demands)
  if @settle() is not none { return none }

  replace(edit @decisions, [])
}

// Returns what an exit needs when it's taken `times` times.
pub fn demands_of(exit: Exit, times: Int) -> List<Demand> {
  exit.needs.map(need => Demand {
    group: need.group,
    count: times.checked_mul(need.quantity) else more_than_any_stock,
  })
}

// Settles everything that's pending. If it can't, it changes no decision and returns the reason.
fn Search.settle(edit self) -> Shortage? {
  // Only a loop has several groups on one level, and then any of them may have to go first.
  (level, first) = (try @pending.first()).key
  ready =
    @pending.iter().less_than((level + 1, 0)).map(((_, group), count) => Demand { group, count })

  if @shortages.get(first) is some(known)
      and known.first_where(each => @is_facing(each)) is some(found) {
    return found
  }

  var shortage = Shortage { demands: Map.of(ready, demand => (demand.group, demand.count)) }
  for demand in ready {
    for exit in @choices(demand) {
      cause = try @attempt(demand, exit)

      // This choice had no part in the failure, so the others would fail in the same way.
      if @is_facing(cause) { return cause }
      @absorb(edit shortage, cause)
    }
  }

  @shortages.get_or_insert(first, []).push(shortage)
  shortage
}

// Returns the exits to try, where none means that the group's own stock is enough.
fn Search.choices(self, demand: Demand) -> List<Exit?> {
  group = @network.groups[demand.group]
  if demand.count <= group.stock { [none] } else { group.exits.map(exit => some(exit)) }
}

// Makes one decision and settles the rest, or else undoes it and returns the reason.
fn Search.attempt(edit self, demand: Demand, exit: Exit?) -> Shortage? {
  missing = demand.count - @network.groups[demand.group].stock
  further = if exit is some(taken) { demands_of(taken, missing) } else { [] }
  for each in further {
    if each.group == demand.group or @closed.has(each.group) {
      return Shortage { demands: Map.of_pairs([(each.group, 1)]), closed: Set.of([each.group]) }
    }
  }

  _ = @pending.remove(@key(demand.group))
  @closed.add(demand.group)
  @decisions.push(Decision { group: demand.group, count: demand.count, rule: exit?.rule })
  earlier = @add_demands(further)

  cause = try @settle()

  for each in reverse earlier { @set_pending(each) }
  _ = @decisions.pop()
  @closed.swap_remove(demand.group)
  @set_pending(demand)
  cause
}

// Returns what was pending for each of those groups, so that it can be put back.
fn Search.add_demands(edit self, demands: [Demand]) -> List<Demand> {
  var earlier = List<Demand>()
  for demand in demands {
    count = @pending_for(demand.group)
    earlier.push(Demand { ..demand, count })
    @set_pending(Demand {
      ..demand,
      count: count.checked_add(demand.count) else more_than_any_stock,
    })
  }

  earlier
}

// Whether the shortage applies to what's pending now.
fn Search.is_facing(self, shortage: Shortage) -> Bool {
  shortage.demands.all((group, count) => @pending_for(group) >= count)
    and @closed.has_all(shortage.closed)
}

// Adds the part of `cause` that was already there before the decision that ran into it.
fn Search.absorb(self, edit shortage: Shortage, cause: Shortage) {
  for group, _ in cause.demands {
    count = @pending_for(group)
    if count > 0 { shortage.demands[group] = count }
  }

  for group in cause.closed {
    if @closed.has(group) { shortage.closed.add(group) }
  }
}

fn Search.key(self, group: GroupId) -> (Int, GroupId) { (@network.groups[group].level, group) }

fn Search.pending_for(self, group: GroupId) -> Int { @pending.get(@key(group)) else 0 }

fn Search.set_pending(edit self, demand: Demand) {
  key = @key(demand.group)
  _ = if demand.count == 0 { @pending.remove(key) } else { @pending.put(key, demand.count) }
}
