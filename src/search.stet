// Decides which exits each group takes, so that all that's needed ends in stock. Matching parts are
// better, so this looks for a way with one exit for each group, before it turns to `sharing`.
//
// Branches can't be judged apart, since two of them may want the same few screws. So this is a
// backtracking search. It settles a group only after all that could still ask for more of it, and
// it remembers why each attempt failed, so that it doesn't retry choices that had no part in that.
//
// It can't add up, though. If many branches are a little short of stock between them, it may try
// every combination. So a search that goes on for long takes turns with the solver, which can.
import graph
import sorted { SortedMap }
import ./catalog { more_than_any_stock }
import ./ceilings
import ./demand { Decision, Demand, Share, demands_of }
import ./network { Exit, GroupId, Network, Rank }
import ./sharing { Sharer }
import ./turns { Turn }
import ./unshared

// Demands that can't all be met without going back to one of the `closed` groups. Larger demands
// can't be met either.
data Shortage { demands: Map<GroupId, Int> = Map(), closed: Set<GroupId> = Set() }

// The search's turn is over. It keeps what it has learned.
data OutOfWork {}

pub type Search {
  network: read Network,
  ceilings: List<Int>,
  sharer: Sharer,
  exit_count: Int,
  // The demands that are still to be settled.
  pending: SortedMap<Rank, Int> = SortedMap.new(),
  // The groups that may not be asked for more.
  closed: Set<GroupId> = Set(),
  decisions: List<Decision> = [],
  // What has been learned in any call, by the group whose turn it was.
  shortages: Map<GroupId, List<Shortage>> = Map(),
  work_left: Int = 0,  // Of this turn.
}

pub fn Search.new(network: Network) -> Search {
  Search {
    network,
    ceilings: ceilings.of(network, :one_exit),
    sharer: Sharer(network),
    exit_count: network.groups.sum(group => group.exits.size),
  }
}

// Returns a way to meet all of `demands` together that keeps out of the `avoided` groups, or none
// if there isn't one. Each decision comes after all those that ask for its group.
pub fn Search.fill(edit self, demands: [Demand], avoided: Set<GroupId>) -> List<Decision>? {
  @fill_unshared(demands, avoided) else @sharer.fill(demands, avoided)
}

// The search has the first turn, which is nearly always enough. In a large network, the solver
// takes a long time just to begin, so that turn is longer.
fn Search.first_turn(self) -> Int { 4_000_000 + 4 * @exit_count.pow(2) }

fn Search.fill_unshared(edit self, demands: [Demand], avoided: Set<GroupId>) -> List<Decision>? {
  var searched = @first_turn(), solved = 0
  if @backtrack(demands, avoided, searched) is :finished(decisions) { return decisions }

  // Whenever the solver has done twice as much work as the search, the search catches up.
  parts = @network
  turns.race(
    report => unshared.fill(parts, demands, avoided, report),
    work => {
      solved += work
      if solved < 2 * searched { return :unfinished }

      behind = searched
      searched += behind
      @backtrack(demands, avoided, behind)
    },
  )
}

// Searches from the start, for a turn of at most `work`.
fn Search.backtrack(
  edit self,
  demands: [Demand],
  avoided: Set<GroupId>,
  work: Int,
) -> Turn<List<Decision>?> {
  @work_left = work
  @pending.clear()
  @decisions.clear()
  @closed = avoided
  if @obstacle(demands) is not none { return :finished(none) }

  _ = @add_demands(demands)
  shortage = @settle() catch OutOfWork(_) { return :unfinished }
  if shortage is not none { return :finished(none) }

  :finished(replace(edit @decisions, []))
}

// Settles everything that's pending. If it can't, it changes no decision and returns the reason.
fn Search.settle(edit self) -> Shortage? {
  (level, first) = (try @pending.first()).key
  learned = @shortages.get(first)?.size else 0
  @work_left -= turns.work_per_decision + learned * turns.work_per_shortage
  if @work_left < 0 { fail OutOfWork {} }

  if @shortages.get(first) is some(known)
      and known.first_where(each => @is_facing(each)) is some(found) {
    return found
  }

  var shortage = Shortage {}, tried = Set<GroupId>(), next: GroupId? = first
  var searches = 0
  while next is some(group) {
    count = @pending_for(group)
    shortage.demands[group] = count
    for exit in @choices(group, count) {
      missing = count - @network.groups[group].stock
      further = if exit is some(taken) { demands_of(taken, missing) } else { [] }

      // `cut_off` takes a while, so it waits until a second choice needs a search.
      if @obstacle(further) is none {
        if searches == 1 and @cut_off(level) is some(found) { return @learn(first, found) }
        searches += 1
      }

      shares: List<Share> = if exit is some(taken) {
        [Share { rule: taken.rule, times: missing }]
      } else {
        []
      }

      cause = try @attempt(Decision { group, count, shares }, further)

      // This choice had no part in the failure, so the others would fail in the same way.
      if @is_facing(cause) { return cause }
      @absorb(edit shortage, cause, further)
    }

    // Only a loop has several groups on one level. Any of them that's involved may have to go
    // first.
    tried.add(group)
    next = shortage.demands.keys()
      .first_where(other => @network.groups[other].level == level and not tried.has(other))
  }

  @learn(first, shortage)
}

fn Search.learn(edit self, first: GroupId, take shortage: Shortage) -> Shortage {
  @shortages.get_or_insert(first, []).push(shortage)
  shortage
}

// Returns a demand on this level that the closed groups have cut off from the stock that it needs.
// Without this, the search would only find that out by trying every path through a loop.
fn Search.cut_off(self, level: Int) -> Shortage? {
  for ((its_level, id), count) in @pending.pairs() {
    if its_level != level { break }

    ahead = graph.reachable([id], each => @next_in_loop(each)).keys()
    closed = Set.of(ahead.filter(each => @closed.has(each)))
    var most = copy @ceilings
    for each in closed { most[each] = 0 }
    ceilings.set_level(
      edit most,
      @network,
      ahead.filter(each => not closed.has(each)).reversed(),
      :one_exit,
    )
    if count > most[id] {
      return Shortage { demands: Map.of_pairs([(id, most[id] + 1)]), closed }
    }
  }

  none
}

// Returns the groups on its own level that `id` could still ask for.
fn Search.next_in_loop(self, id: GroupId) -> List<GroupId> {
  var next = List<GroupId>()
  if @closed.has(id) { return next }

  groups = @network.groups
  for exit in groups[id].exits {
    if exit.needs.any(need => need.quantity > @ceilings[need.group]) { continue }
    for need in exit.needs {
      if groups[need.group].level == groups[id].level { next.push(need.group) }
    }
  }

  next
}

// Returns the exits to try, where none means that the group's own stock is enough.
fn Search.choices(self, id: GroupId, count: Int) -> List<Exit?> {
  group = @network.groups[id]
  if count <= group.stock { [none] } else { group.exits.map(exit => some(exit)) }
}

// Makes one decision and settles the rest, or else undoes it and returns the reason.
fn Search.attempt(edit self, decision: Decision, further: [Demand]) -> Shortage? {
  _ = @pending.remove(@network.rank(decision.group))
  @closed.add(decision.group)

  var cause = @obstacle(further)
  if cause is none {
    @decisions.push(decision)
    earlier = @add_demands(further)
    cause = some(try @settle())
    for each in reverse earlier { @set_pending(each) }
    _ = @decisions.pop()
  }

  @closed.swap_remove(decision.group)
  @set_pending(Demand { group: decision.group, count: decision.count })
  cause
}

// Returns a reason that takes no search to see, why `demands` can't be added to what's pending.
fn Search.obstacle(self, demands: [Demand]) -> Shortage? {
  for demand in demands {
    group = demand.group
    if @closed.has(group) {
      return Shortage { demands: Map.of_pairs([(group, 1)]), closed: Set.of([group]) }
    }

    if demand.count > @ceilings[group] - @pending_for(group) {
      return Shortage { demands: Map.of_pairs([(group, @ceilings[group] + 1)]) }
    }
  }

  none
}

// Returns what was pending for each of those groups, so that it can be put back.
fn Search.add_demands(edit self, demands: [Demand]) -> List<Demand> {
  var earlier = List<Demand>()
  for demand in demands {
    count = @pending_for(demand.group)
    earlier.push(Demand { ..demand, count })
    @set_pending(Demand {
      ..demand,
      count: count.checked_add(demand.count) else more_than_any_stock,
    })
  }

  earlier
}

// Whether the shortage applies to what's pending now.
fn Search.is_facing(self, shortage: Shortage) -> Bool {
  shortage.demands.all((group, count) => @pending_for(group) >= count)
    and @closed.has_all(shortage.closed)
}

// Adds the part of `cause` that was already there before a decision asked for `further`.
fn Search.absorb(self, edit shortage: Shortage, cause: Shortage, further: [Demand]) {
  var before = cause.demands
  for demand in further {
    if edit before.get(demand.group) is some(count) and count > 0 { count -= demand.count }
  }

  for group, count in before {
    if count > (shortage.demands.get(group) else 0) { shortage.demands[group] = count }
  }

  for group in cause.closed {
    if @closed.has(group) { shortage.closed.add(group) }
  }
}

fn Search.pending_for(self, group: GroupId) -> Int { @pending.get(@network.rank(group)) else 0 }

fn Search.set_pending(edit self, demand: Demand) {
  rank = @network.rank(demand.group)
  _ = if demand.count == 0 { @pending.remove(rank) } else { @pending.put(rank, demand.count) }
}
