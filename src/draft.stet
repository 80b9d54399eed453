// Builds a route from the top down, one group at a time, and takes no choice back.
//
// The caller says how to choose at a fork. Ceilings alone say which choices can be completed,
// unless branches compete for stock or loop. Such groups are *tangled*, and it takes the solver to
// tell.
import graph
import sorted { SortedSet }
import ./ceilings { Cover, most_sets }
import ./demand { Decision, Demand, Share, demands_of }
import ./network { Exit, GroupId, Network, Rank }

pub type Drafter {
  network: read Network,
  allowed: Cover,
  ceilings: List<Int>,
  // The lower ceilings that the last search found. A loop's dead ends often avoid the same groups.
  last_avoided: Set<GroupId>,
  last_ceilings: List<Int>,
}

// A route that's partly decided.
pub type Draft {
  pub readonly network: read Network,
  pub readonly room: List<Int>,  // The most that each group could still be asked for.
  asked: Map<GroupId, Int> = Map(),
  covered: Map<GroupId, Int> = Map(),
  taken: Map<Size, Int> = Map(),  // By rule.
  // The groups that have been asked for more than they have or cover.
  short: SortedSet<Rank> = SortedSet.new(),
  // The exits that each covered group may still take. Only a loop can ask it for more.
  settled: Map<GroupId, List<Exit>> = Map(),
  // The groups whose choices are left to the solver.
  pub readonly tangled: Set<GroupId> = Set(),
}

// How many times a group takes each of some of its exits.
pub data Choice { group: GroupId, exits: List<(Exit, Int)> }

pub fn Drafter.new(network: Network, allowed: Cover) -> Drafter {
  most = ceilings.of(network, allowed)
  Drafter { network, allowed, ceilings: most, last_avoided: Set(), last_ceilings: most }
}

// Returns a way to meet all of `demands` together that keeps out of the `avoided` groups, or none
// if there isn't one. `choose` is given the short groups whose turn it is. It returns a choice for
// one of them, or none if the draft can't be completed.
pub fn Drafter.fill<E>(
  edit self,
  demands: [Demand],
  avoided: Set<GroupId>,
  choose: fn(Draft, [GroupId]) -> Choice? fails E,
) -> List<Decision>? {
  if demands.any(demand => avoided.has(demand.group)) or exceeds(demands, @ceilings) { return none }
  if exceeds(demands, @last_ceilings) and avoided.has_all(@last_avoided) { return none }

  var draft = Draft { network: @network, room: copy @ceilings }
  for id in avoided { draft.room[id] = 0 }

  starts = demands.map(demand => demand.group)
  levels =
    @network.deepest_first(graph.reachable(starts, id => draft.needs_of(id)).keys().reversed())
  for level in levels {
    ceilings.set_level(edit draft.room, @network, level, @allowed)
  }

  (@last_avoided, @last_ceilings) = (avoided, draft.room)

  // Ceilings never rule out a good choice, so if they lead to a route, the solver would agree.
  var by_ceilings = copy draft
  if by_ceilings.settle(demands, choose) { return by_ceilings.decisions() }

  draft.tangled = draft.find_tangled(starts, levels)
  if draft.settle(demands, choose) { draft.decisions() } else { none }
}

fn exceeds(demands: [Demand], most: [Int]) -> Bool {
  demands.any(demand => demand.count > most[demand.group])
}

// Returns the groups whose ceilings may be too high, since they're in a loop or lead to a group
// that something else asks for too. Nothing may have been asked yet, since that can hide an exit
// that a ceiling counts on.
fn Draft.find_tangled(self, starts: [GroupId], levels: [List<GroupId>]) -> Set<GroupId> {
  var mentions = Map<GroupId, Int>(), tangled = Set<GroupId>()
  for id in starts + levels.join([]).flat_map(id => @needs_of(id)) { mentions.increment(id) }

  for level in levels {
    for id in level {
      is_tangled = @needs_of(id).any(next => tangled.has(next) or mentions.get(next) != 1)
      if is_tangled or level.size > 1 { tangled.add(id) }
    }
  }

  tangled
}

// Asks for `demands` and covers every group that's left short, or returns false if it can't.
fn Draft.settle<E>(
  edit self,
  demands: [Demand],
  choose: fn(Draft, [GroupId]) -> Choice? fails E,
) -> Bool {
  if not @ask(demands) { return false }

  while not @short.is_empty() {
    rivals = @next_rivals()

    // If there's just one, whatever asked it for more would be going round in a circle.
    if rivals is [only] { @room[only] = 0 }

    // Ceilings can't tell whether a loop that has come back to a group will ever be left.
    if rivals.any(id => @settled.has(id) and not @tangled.has(id)) { return false }

    choice = @forced_choice(rivals[0]) else choose(self, rivals) else return false
    if not @cover(choice) { return false }
  }

  true
}

// Returns the short groups on the highest level. Only a loop has more than one.
fn Draft.next_rivals(self) -> List<GroupId> {
  var rivals = List<GroupId>()
  for (level, id) in @short.iter() {
    if rivals is [first, ..] and @network.groups[first].level != level { break }
    rivals.push(id)
  }

  rivals
}

// Returns the first exit that can cover all that one of `rivals` is short of. If that group is
// tangled, `can_finish` says whether all the rest could still be filled.
pub fn Draft.first_single_exit<E>(
  self,
  rivals: [GroupId],
  can_finish: fn(GroupId, Exit) -> Bool fails E,
) -> Choice? {
  for id in rivals {
    missing = -@spare(id)
    for exit in @exits_of(id) {
      if most_sets(exit, @room) >= missing and (not @tangled.has(id) or can_finish(id, exit)) {
        return Choice { group: id, exits: [(exit, missing)] }
      }
    }
  }

  none
}

// Returns the group's choice if it has just one exit, and hasn't been covered before.
fn Draft.forced_choice(self, id: GroupId) -> Choice? {
  if @settled.has(id) { return none }
  [only] = @exits_of(id) else return none
  Choice { group: id, exits: [(only, -@spare(id))] }
}

// Returns the short groups, and all that they could ask for by way of tangled ones.
pub fn Draft.groups_ahead(self) -> Set<GroupId> {
  graph.reachable(@short.iter().map(((_, id)) => id), id => {
    if @tangled.has(id) { @needs_of(id) } else { [] }
  })
}

// Carries out the choice, or returns false if that asks too much of a group.
fn Draft.cover(edit self, choice: Choice) -> Bool {
  @settled[choice.group] = if choice.exits is [(only, _)] { [only] } else { [] }
  for (exit, times) in choice.exits {
    @taken.get_or_insert(exit.rule, 0) += times
    @covered.get_or_insert(choice.group, 0) += times
  }

  _ = @short.remove(@network.rank(choice.group))
  choice.exits.all(((exit, times)) => times == 0 or @ask(demands_of(exit, times)))
}

fn Draft.ask(edit self, demands: [Demand]) -> Bool {
  for demand in demands {
    id = demand.group
    if demand.count > @room[id] { return false }

    @room[id] -= demand.count
    @asked.get_or_insert(id, 0) += demand.count
    if @spare(id) < 0 { _ = @short.add(@network.rank(id)) }
  }

  true
}

// This is negative if the group is short.
pub fn Draft.spare(self, id: GroupId) -> Int {
  @network.groups[id].stock - (@asked.get(id) else 0) + (@covered.get(id) else 0)
}

fn Draft.shares_of(self, id: GroupId) -> List<Share> {
  @network.groups[id].exits
    .map(exit => Share { rule: exit.rule, times: @taken.get(exit.rule) else 0 })
    .filter(share => share.times > 0)
}

// Returns the exits that the group could still take.
pub fn Draft.exits_of(self, id: GroupId) -> List<Exit> {
  @allowed_exits(id).filter(exit => most_sets(exit, @room) > 0)
}

// Returns the groups that those exits need. It's called too often to copy them.
fn Draft.needs_of(self, id: GroupId) -> List<GroupId> {
  var needs = List<GroupId>()
  for exit in @allowed_exits(id) {
    if most_sets(exit, @room) == 0 { continue }
    for need in exit.needs { needs.push(need.group) }
  }

  needs
}

fn Draft.allowed_exits(self, id: GroupId) -> [Exit] {
  if @settled.get(id) is some(left) { left } else { @network.groups[id].exits }
}

fn Draft.decisions(self) -> List<Decision> {
  var askers = List<(GroupId, GroupId)>()
  for id in @settled.keys() {
    for exit in @network.groups[id].exits {
      if (@taken.get(exit.rule) else 0) > 0 { askers += exit.needs.map(need => (need.group, id)) }
    }
  }

  :sorted(order) = graph.dependency_order(@asked.keys(), askers)
    else panic("no route is better for going round a loop")
  order.map(id => Decision { group: id, count: @asked[id], shares: @shares_of(id) })
}
