// The tree of all that one part leads to at one serial, with each branch judged.
import big { Integer }
import ./catalog { Catalog, Item, Kind, PartNumber, Quantity, more_than_any_stock }
import ./demand { Decision, Demand, demands_of }
import ./network { Group, GroupId, Network }
import ./route { Route }
import ./routing
import ./search { Search }
import ./serials { Serial }
import ./soundness { is_in_step, is_sound, is_traced, shows }

// From best to worst. An open branch could be filled too, if it had the stock to itself.
pub type Standing = chosen | open | dead

// `picks` is in order of part numbers, and is empty if there's no route.
pub data Trail { start: Stop, picks: List<Item> }

// A part, with its true equivalents.
pub data Stop {
  part: PartNumber,
  equivalents: List<PartNumber>,
  quantity: Quantity,  // For each one of the part before it.
  need: Integer,       // On a dead end, this can outgrow an Int.
  route_total: Int?,   // What the route or a `Filling` needs in all, if it comes here repeatedly.
  stock: Int,
  on_order: List<Item>,  // In a job, `stock` includes these.
  standing: Standing,
  is_lacking: Bool,  // Whether `need` can't be met, even with the stock to itself.
  onward: Onward,
}
  where is_covered_exactly(standing, route_total, need, stock, onward),
    "the shares don't add up to what's missing"

// Whether the branches that are used at a stop supply exactly what it's short of.
fn is_covered_exactly(
  standing: Standing,
  total: Int?,
  need: Integer,
  stock: Int,
  onward: Onward,
) -> Bool {
  :branches(all) = onward else return true
  if standing is not :chosen and not all.any(branch => branch.is_share) { return true }

  var covered: i128 = 0
  for branch in all {
    if branch.standing is not :chosen and not branch.is_share { continue }

    first = branch.stops.first() else return false
    covered += as_count(first.need) / first.quantity
  }

  covered == max(i128(total else as_count(need)) - stock, 0)
}

pub type Onward = branches(List<Branch>) | shown_above | loops_back | wrong_serial

// All of `stops` are needed together.
pub data Branch {
  kind: Kind,
  standing: Standing,
  stops: List<Stop>,
  is_share: Bool,      // Whether it's one of several that cover a shortfall between them.
  is_contested: Bool,  // Whether each stop could be filled, but not all of them at once.
}

pub fn Branch.is_kit(self) -> Bool { @kind is :kit_contents or @stops.size > 1 }

pub fn Stop.is_in_stock(self) -> Bool { (@route_total else as_count(@need)) <= @stock }

pub fn Stop.branches(self) -> [Branch] {
  if @onward is :branches(all) { all } else { [] }
}

pub type Extent = every_branch | route_only

pub fn Trail.new(
  catalog: Catalog,
  start: Str,
  serial: Serial,
  extent: Extent = :every_branch,
) -> Trail {
  claim is_sound(catalog, start, serial, result)

  parts = Network(catalog, start, serial)
  var finder = Search(parts), picks = List<Item>(), taken = Map<Size, Int>(), totals = List<Int>()
  found = routing.find_route(parts, edit finder)
  if found is some(checked) {
    picks = checked.picks.map((part, quantity) => Item { part, quantity })
    picks.sort_by(pick => pick.part[..])
    taken = checked.taken
    totals = parts.groups.map(group => total_supplied(checked, group))
  }

  standing: Standing = if found is none { :dead } else { :chosen }
  var tracer = Tracer { network: parts, search: finder, extent, taken, totals }
  Trail {
    start: tracer.stop(Item { part: start }, Integer.from_int(1), standing, Filling {}),
    picks,
  }
}

fn total_supplied(checked: Route, group: Group) -> Int {
  group.members.sum(member => checked.picked(member))
    + group.exits.sum(exit => checked.times_taken(exit.rule))
}

// The highlight comes from the checked route. The search only judges the other branches.
type Tracer {
  network: read Network,
  search: Search,
  extent: Extent,
  taken: Map<Size, Int>,  // How many times the route takes each rule.
  totals: List<Int>,      // What the route needs of each group, if there's a route.
  ancestors: Set<GroupId> = Set(),
  // The best standing at which each group's branches have been traced. Tracing them at every
  // mention could double the tree with each level.
  traced: Map<GroupId, Standing> = Map(),
}

// How a branch off the route would be filled. It's empty unless that takes sharing, since each stop
// can otherwise be judged alone.
data Filling { taken: Map<Size, Int> = Map(), totals: Map<GroupId, Int> = Map() }

fn Filling.new(decisions: [Decision]) -> Filling {
  if decisions.all(decision => decision.shares.size <= 1) { return Filling {} }

  Filling {
    taken: Map.of(
      decisions.flat_map(decision => decision.shares),
      share => (share.rule, share.times),
    ),
    totals: Map.of(decisions, decision => (decision.group, decision.count)),
  }
}

spec fn Tracer.has_route_of(self, before: Tracer) -> Bool {
  identical(@network, before.network) and identical(@taken, before.taken)
}

// What `is_traced` asks of a stop's branches, before there is a stop to hold them.
spec fn Tracer.are_traced(self, branches: [Branch], id: Int, standing: Standing) -> Bool {
  group = @network.groups.get(id) else return false
  every branch in branches {
    (branch.standing is not :chosen or standing is :chosen)
      and (any index, rule in @network.catalog.rules {
        group.members.has(rule.old_part)
          and shows(branch, rule)
          and is_in_step(branch, @taken.get(index) else 0)
      })
      and every next in branch.stops {
        next.standing == branch.standing and is_traced(@network.catalog, @taken, next)
      }
  }
}

fn Tracer.stop(
  edit self,
  item: Item,
  times: Integer,
  standing: Standing,
  filling: Filling,
) -> Stop {
  claim @has_route_of(old self)
  claim result.part == item.part and result.quantity == item.quantity
  claim result.need.value() == times.value() * item.quantity and result.standing == standing
  claim is_traced(@network.catalog, @taken, result)

  id = @network.group_of(item.part)
  group = @network.groups[id]
  need = times.mul_int(item.quantity)
  in_all: Int? = if standing is :chosen { @totals[id] } else { filling.totals.get(id) }
  total = if in_all is some(count) { Integer.from_int(count) } else { need }

  // allow(slow-guard): it's one pass over the branches that were just traced.
  Stop {
    part: item.part,
    equivalents: group.members.filter(member => member != item.part),
    quantity: item.quantity,
    need,
    route_total: if total == need { none } else { total.to_int() },
    stock: group.stock,
    on_order: @network.catalog.order_of(group.members),
    standing,
    is_lacking: standing is :dead and not @can_fill([Demand { group: id, count: as_count(need) }]),
    onward: @onward(item.part, total, standing, filling),
  }
}

fn Tracer.onward(
  edit self,
  part: Str,
  need: Integer,
  standing: Standing,
  filling: Filling,
) -> Onward {
  claim @has_route_of(old self)
  claim if result is :branches(all) { @are_traced(all, @network.group_of(part), standing) }

  id = @network.group_of(part)
  if not @network.catalog.fits(part, @network.serial) { return :wrong_serial }
  if @ancestors.has(id) { return :loops_back }
  if @network.groups[id].exits.is_empty() { return :branches([]) }
  if @traced.get(id) is some(best) and Int(best) <= Int(standing) { return :shown_above }

  @traced[id] = standing
  @ancestors.add(id)
  branches = @branches(id, need, standing, filling)
  @ancestors.swap_remove(id)
  :branches(branches)
}

fn Tracer.branches(
  edit self,
  id: GroupId,
  need: Integer,
  standing: Standing,
  filling: Filling,
) -> List<Branch> {
  claim @has_route_of(old self)
  claim @are_traced(result, id, standing)

  // A branch supplies what's missing. If nothing is, it's judged as a way to supply the lot.
  missing = need.sub_int(@network.groups[id].stock)
  times = if missing.sign() > 0 { missing } else { need }

  is_shared =
    @network.groups[id].exits.count(exit => @times_used(exit.rule, standing, filling) > 0) > 1

  var ways = List<Way>()
  for exit in @network.groups[id].exits {
    invariant every way in ways { @is_way_from(way, id, standing) }

    used = @times_used(exit.rule, standing, filling)
    if used == 0 and @extent is :route_only { continue }

    rule = @network.catalog.rules[exit.rule]
    demands = demands_of(exit, as_count(times))
    filled = if standing is :dead or used > 0 { none } else { @search.fill(demands, @ancestors) }
    judged: Standing = if used > 0 { standing } else if filled is none { :dead } else { :open }
    sets = if used > 0 { Integer.from_int(used) } else { times }
    ways.push(Way {
      rule: exit.rule,
      standing: judged,
      kind: rule.kind,
      items: rule.items,
      times: sets,
      is_share: is_shared and used > 0,
      filling: if used > 0 { none } else { Filling(filled else []) },
      demands,
    })
  }

  var branches = List<Branch>()
  for way in arranged(ways) {
    prove @is_way_from(way, id, standing)
    branches.push(if way.filling is some(own) { @branch(way, own) } else { @branch(way, filling) })
  }

  branches
}

fn Tracer.times_used(self, rule: Size, standing: Standing, filling: Filling) -> Int {
  (if standing is :chosen { @taken.get(rule) } else { filling.taken.get(rule) }) else 0
}

// The order doesn't depend on the catalog's lines, so that serials which behave alike get equal
// trails. Lines that say the same thing are one branch, at the better of their standings.
fn arranged(take ways: List<Way>) -> List<Way> {
  claim every way in result { (old ways).has(way) }

  ways.sort_by(way => Int(way.standing))
  var seen = Set<(Kind, List<Item>)>()
  ways.retain(way => seen.add((way.kind, way.items)))
  ways.sort_by(
    way => (
      Int(way.standing),
      not way.is_share,
      Int(way.kind),
      way.items.map(item => (item.part, item.quantity)),
    )
  )

  ways
}

// A branch that hasn't been traced yet.
data Way {
  rule: Size,  // The index of the line that it shows.
  standing: Standing,
  kind: Kind,
  items: List<Item>,
  times: Integer,
  is_share: Bool,
  filling: Filling?,  // This is none if it's used by the route or the filling that leads to it.
  demands: List<Demand>,
}

spec fn Tracer.is_way_from(self, way: Way, id: Int, standing: Standing) -> Bool {
  group = @network.groups.get(id) else return false
  rule = @network.catalog.rules.get(way.rule) else return false
  taken = @taken.get(way.rule) else 0
  group.members.has(rule.old_part)
    and way.kind == rule.kind
    and way.items == rule.items
    and (way.standing is not :chosen
      or (standing is :chosen and 0 < taken and taken == way.times.value()))
}

fn Tracer.branch(edit self, way: Way, filling: Filling) -> Branch {
  claim @has_route_of(old self)
  claim result.kind == way.kind and result.standing == way.standing
  claim result.stops.size == way.items.size
  claim every at, next in result.stops {
    next.part == way.items[at].part
      and next.quantity == way.items[at].quantity
      and next.need.value() == way.times.value() * next.quantity
      and next.standing == way.standing
      and is_traced(@network.catalog, @taken, next)
  }

  stops = way.items.map(item => @stop(item, way.times, way.standing, filling))
  is_contested = way.standing is :dead
    and stops.size > 1
    and not stops.any(stop => stop.is_lacking)
    and not @can_fill(way.demands)
  Branch { kind: way.kind, standing: way.standing, stops, is_share: way.is_share, is_contested }
}

fn Tracer.can_fill(edit self, demands: [Demand]) -> Bool {
  @search.fill(demands, @ancestors) is not none
}

fn as_count(need: Integer) -> Int { need.to_int() else more_than_any_stock }
