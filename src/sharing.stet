// Finds a way to meet demands in which several of a group's exits may share what it's short of.
//
// The groups are covered from the top down, and no choice is taken back. Ceilings alone say which
// choices can be completed, unless branches compete for stock or loop. There the solver is asked.
//
// It can also be held to one exit for each group, for when `search` is slow to find such a route.
import graph
import sorted { SortedSet }
import ./catalog { more_than_any_stock }
import ./ceilings { Cover, most_sets }
import ./demand { Decision, Demand, Share, demands_of }
import ./network { Exit, GroupId, Network, Rank }
import ./solver { Sum }

pub type Sharer {
  network: read Network,
  allowed: Cover,
  ceilings: List<Int>,
  // The lower ceilings that the last search found. A loop's dead ends often avoid the same groups.
  last_avoided: Set<GroupId>,
  last_ceilings: List<Int>,
}

// A route that's partly decided.
type Draft {
  network: read Network,
  allowed: Cover,
  room: List<Int>,  // The most that each group could still be asked for.
  asked: Map<GroupId, Int> = Map(),
  covered: Map<GroupId, Int> = Map(),
  taken: Map<Size, Int> = Map(),  // By rule.
  // The groups that have been asked for more than they have or cover.
  short: SortedSet<Rank> = SortedSet.new(),
  // The exits that each covered group may still take. Only a loop can ask it for more.
  settled: Map<GroupId, List<Exit>> = Map(),
  // The groups whose choices are left to the solver.
  tangled: Set<GroupId> = Set(),
}

// How many times a group takes each of some of its exits.
data Choice { group: GroupId, exits: List<(Exit, Int)> }

// How many more times an exit is taken, for the solver to find. It's counted in steps.
data Unknown {
  owner: GroupId,
  exit: Exit,
  most: Int,
  step: Int = 1,
  could_share: Bool = false,  // Whether a step could leave some pieces for another exit to cover.
}

pub fn Sharer.new(network: Network, allowed: Cover) -> Sharer {
  most = ceilings.of(network, allowed)
  Sharer { network, allowed, ceilings: most, last_avoided: Set(), last_ceilings: most }
}

// Does what `Search.fill` does, but with no preference for routes that share nothing. `report` is
// told of the solver's work, and may fail to stop it.
pub fn Sharer.fill<E>(
  edit self,
  demands: [Demand],
  avoided: Set<GroupId>,
  report: fn(Int) fails E,
) -> List<Decision>? {
  if demands.any(demand => avoided.has(demand.group)) or exceeds(demands, @ceilings) { return none }
  if exceeds(demands, @last_ceilings) and avoided.has_all(@last_avoided) { return none }

  var draft = Draft { network: @network, allowed: @allowed, room: copy @ceilings }
  for id in avoided { draft.room[id] = 0 }

  starts = demands.map(demand => demand.group)
  levels =
    @network.deepest_first(graph.reachable(starts, id => draft.needs_of(id)).keys().reversed())
  for level in levels {
    ceilings.set_level(edit draft.room, @network, level, @allowed)
  }

  (@last_avoided, @last_ceilings) = (avoided, draft.room)

  // Ceilings never rule out a good choice, so if they lead to a route, the solver would agree.
  var by_ceilings = copy draft
  if by_ceilings.settle(demands, report) { return by_ceilings.decisions() }

  draft.tangled = draft.find_tangled(starts, levels)
  if draft.settle(demands, report) { draft.decisions() } else { none }
}

fn exceeds(demands: [Demand], most: [Int]) -> Bool {
  demands.any(demand => demand.count > most[demand.group])
}

// Returns the groups whose ceilings may be too high, since they're in a loop or lead to a group
// that something else asks for too. Nothing may have been asked yet, since that can hide an exit
// that a ceiling counts on.
fn Draft.find_tangled(self, starts: [GroupId], levels: [List<GroupId>]) -> Set<GroupId> {
  var mentions = Map<GroupId, Int>(), tangled = Set<GroupId>()
  for id in starts + levels.join([]).flat_map(id => @needs_of(id)) { mentions.increment(id) }

  for level in levels {
    for id in level {
      is_tangled = @needs_of(id).any(next => tangled.has(next) or mentions.get(next) != 1)
      if is_tangled or level.size > 1 { tangled.add(id) }
    }
  }

  tangled
}

// Asks for `demands` and covers every group that's left short, or returns false if it can't.
fn Draft.settle<E>(edit self, demands: [Demand], report: fn(Int) fails E) -> Bool {
  if not @ask(demands) { return false }

  while not @short.is_empty() {
    rivals = @next_rivals()

    // If there's just one, whatever asked it for more would be going round in a circle.
    if rivals is [only] { @room[only] = 0 }

    // Ceilings can't tell whether a loop that has come back to a group will ever be left.
    if rivals.any(id => @settled.has(id) and not @tangled.has(id)) { return false }

    choice = @choose(rivals, report) else return false
    if not @cover(choice) { return false }
  }

  true
}

// Returns the short groups on the highest level. Only a loop has more than one.
fn Draft.next_rivals(self) -> List<GroupId> {
  var rivals = List<GroupId>()
  for (level, id) in @short.iter() {
    if rivals is [first, ..] and @network.groups[first].level != level { break }
    rivals.push(id)
  }

  rivals
}

// Returns the first exit that can cover one of `rivals` alone, or else the first rival's shares.
fn Draft.choose<E>(self, rivals: [GroupId], report: fn(Int) fails E) -> Choice? {
  first = rivals[0]
  if not @settled.has(first) and @exits_of(first) is [only] {
    return Choice { group: first, exits: [(only, -@spare(first))] }
  }

  shared: Choice? = if @allowed is :one_exit {
    none
  } else {
    try @divide(first, @exits_of(first), report)
  }

  for id in rivals {
    for exit in @exits_of(id) {
      missing = -@spare(id)
      if most_sets(exit, @room) >= missing and @divide(id, [exit], report) is not none {
        return Choice { group: id, exits: [(exit, missing)] }
      }
    }
  }

  shared
}

// Has each of `exits` in turn cover as many as it can of what the group is short of.
fn Draft.divide<E>(self, id: GroupId, exits: [Exit], report: fn(Int) fails E) -> Choice? {
  if @tangled.has(id) { return @solve(id, exits, report) }

  var missing = -@spare(id), choice = Choice { group: id, exits: [] }
  for exit in exits {
    times = min(missing, most_sets(exit, @room))
    choice.exits.push((exit, times))
    missing -= times
  }

  if missing == 0 { choice } else { none }
}

// Divides a tangled group's shortfall so that all the rest can still be filled. In a loop, the
// shares also cover what other groups will have to ask of it.
fn Draft.solve<E>(self, id: GroupId, exits: [Exit], report: fn(Int) fails E) -> Choice? {
  // This group's unknowns come first.
  var unknowns = exits.map(exit => @unknown(id, exit))
  ahead = graph.reachable(@short.iter().map(((_, each)) => each), each => {
    if @tangled.has(each) { @needs_of(each) } else { [] }
  })

  var spares = Map<GroupId, Sum>()
  for each in ahead {
    is_tangled = @tangled.has(each)
    spares[each] = Sum { constant: if is_tangled { @spare(each) } else { @room[each] }, terms: [] }
    if is_tangled and each != id {
      unknowns += @exits_of(each).map(exit => @unknown(each, exit))
    }
  }

  forks = List
    .filled_by(unknowns.size, at => Size(at))
    .chunks_by(at => unknowns[at].owner)
    .map(fork => copy fork)
  @narrow(edit unknowns, forks)

  var bounds = List<Sum>()
  for at, unknown in unknowns {
    spares[unknown.owner].terms.push((at, unknown.step))
    for need in unknown.exit.needs {
      spares[need.group].terms.push((at, -need.quantity * unknown.step))
    }

    bounds.push(Sum { constant: unknown.most, terms: [(at, -1)] })
  }

  // The group covers no more than it has to, and then each exit takes as many as it can.
  own = List.filled_by(exits.size, at => (Size(at), 1))
  goals = [Sum { terms: own }] + own.map(((at, _)) => Sum { terms: [(at, -1)] })
  switches = if @allowed is :one_exit { add_switches(edit bounds, unknowns, forks) } else { 0 }
  steps = try solver.least_reporting(
    unknowns.size + switches,
    goals,
    spares.values() + bounds,
    switches,
    report,
  )
  Choice {
    group: id,
    exits: List.filled_by(exits.size, at => (exits[at], steps[at] * unknowns[at].step)),
  }
}

fn Draft.unknown(self, owner: GroupId, exit: Exit) -> Unknown {
  Unknown { owner, exit, most: most_sets(exit, @room) }
}

// Limits each exit to the most that its group could be short of. Each of `forks` has the places of
// one group's unknowns.
fn Draft.narrow(self, edit unknowns: [Unknown], forks: [List<Size>]) {
  var most_asked = Map<GroupId, i128>(), uncertain = Set<GroupId>()
  for fork in forks.sorted_by(fork => @network.rank(unknowns[fork[0]].owner)) {
    id = unknowns[fork[0]].owner
    is_looped = @network.is_in_loop(id)
    is_certain = not is_looped and not uncertain.has(id)
    missing = if is_looped { more_than_any_stock } else { (most_asked.get(id) else 0) - @spare(id) }
    for at in fork {
      edit unknown = unknowns[at]
      unknown.most = Int(missing.clamp(0, unknown.most))
      for need in unknown.exit.needs {
        most_asked.get_or_insert(need.group, 0) += unknown.most * need.quantity
        if fork.size > 1 or not is_certain { uncertain.add(need.group) }
      }

      // It covers all that's missing or nothing, and the solver is far quicker if it's told so.
      if @allowed is :one_exit and is_certain and unknown.most > 0 {
        (unknown.step, unknown.most) = if unknown.most == missing {
          (unknown.most, 1)
        } else {
          (1, 0)
        }
      }

      unknown.could_share = unknown.most > 0 and unknown.step < missing
    }
  }
}

// Holds each fork to one exit, by giving each exit a switch, which is 1 if it may be taken. Returns
// the number of switches, which come after the unknowns.
fn add_switches(edit limits: List<Sum>, unknowns: [Unknown], forks: [List<Size>]) -> Size {
  var switches = 0
  for fork in forks {
    if fork.size == 1 or not fork.any(at => unknowns[at].could_share) { continue }

    var just_one = Sum { constant: 1, terms: [] }
    for at in fork {
      switch = unknowns.size + switches
      limits.push(Sum { terms: [(switch, unknowns[at].most), (at, -1)] })
      just_one.terms.push((switch, -1))
      switches += 1
    }

    limits.push(just_one)
  }

  switches
}

// Carries out the choice, or returns false if that asks too much of a group.
fn Draft.cover(edit self, choice: Choice) -> Bool {
  @settled[choice.group] = if choice.exits is [(only, _)] { [only] } else { [] }
  for (exit, times) in choice.exits {
    @taken.get_or_insert(exit.rule, 0) += times
    @covered.get_or_insert(choice.group, 0) += times
  }

  _ = @short.remove(@network.rank(choice.group))
  choice.exits.all(((exit, times)) => times == 0 or @ask(demands_of(exit, times)))
}

fn Draft.ask(edit self, demands: [Demand]) -> Bool {
  for demand in demands {
    id = demand.group
    if demand.count > @room[id] { return false }

    @room[id] -= demand.count
    @asked.get_or_insert(id, 0) += demand.count
    if @spare(id) < 0 { _ = @short.add(@network.rank(id)) }
  }

  true
}

// This is negative if the group is short.
fn Draft.spare(self, id: GroupId) -> Int {
  @network.groups[id].stock - (@asked.get(id) else 0) + (@covered.get(id) else 0)
}

fn Draft.shares_of(self, id: GroupId) -> List<Share> {
  @network.groups[id].exits
    .map(exit => Share { rule: exit.rule, times: @taken.get(exit.rule) else 0 })
    .filter(share => share.times > 0)
}

// Returns the exits that the group could still take.
fn Draft.exits_of(self, id: GroupId) -> List<Exit> {
  @allowed_exits(id).filter(exit => most_sets(exit, @room) > 0)
}

// Returns the groups that those exits need. It's called too often to copy them.
fn Draft.needs_of(self, id: GroupId) -> List<GroupId> {
  var needs = List<GroupId>()
  for exit in @allowed_exits(id) {
    if most_sets(exit, @room) == 0 { continue }
    for need in exit.needs { needs.push(need.group) }
  }

  needs
}

fn Draft.allowed_exits(self, id: GroupId) -> [Exit] {
  if @settled.get(id) is some(left) { left } else { @network.groups[id].exits }
}

fn Draft.decisions(self) -> List<Decision> {
  var askers = List<(GroupId, GroupId)>()
  for id in @settled.keys() {
    for exit in @network.groups[id].exits {
      if (@taken.get(exit.rule) else 0) > 0 { askers += exit.needs.map(need => (need.group, id)) }
    }
  }

  :sorted(order) = graph.dependency_order(@asked.keys(), askers)
    else panic("no route is better for going round a loop")
  order.map(id => Decision { group: id, count: @asked[id], shares: @shares_of(id) })
}
