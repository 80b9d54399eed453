// All that one part leads to at one serial, with true equivalents gathered into groups.
import graph
import ./catalog { Catalog, PartNumber, Quantity }
import ./serials { Serial }

pub type GroupId = Size

// Parts that can each stand in for all the others, one for one. Most groups have a single member.
pub data Group {
  members: List<PartNumber>,  // In order of their numbers.
  stock: Int,                 // Of all the members that fit this serial.
  exits: List<Exit>,          // In the catalog's order.
  // An exit never leads to a lower level, and only stays on its own if it's part of a loop.
  level: Int = 0,
}

// A rule that supplies one of a group's members in some way other than by an equivalent.
pub data Exit { rule: Size, needs: List<Need> }
pub data Need { group: GroupId, quantity: Quantity }

pub type Network {
  pub readonly catalog: read Catalog,
  pub readonly start: PartNumber,
  pub readonly serial: Serial,
  pub readonly groups: List<Group>,
  group_ids: Map<PartNumber, GroupId>,
}
  claim every group in @groups { has_own_exits(@catalog, group) }

// Whether each of the group's exits is a rule for one of its members.
pub spec fn has_own_exits(catalog: Catalog, group: Group) -> Bool {
  every exit in group.exits {
    exit.rule < catalog.rules.size and group.members.has(catalog.rules[exit.rule].old_part)
  }
}

pub fn Network.new(catalog: Catalog, start: Str, serial: Serial) -> Network {
  claim identical(result.catalog, catalog) and result.start == start and result.serial == serial

  classes = equivalents(catalog, start, serial)
  var group_ids = Map<PartNumber, GroupId>()
  for id, members in classes {
    for member in members { group_ids[member] = id }
  }

  var groups = classes.map(members => new_group(catalog, serial, members, group_ids))
  assign_levels(edit groups)
  Network { catalog, start, serial, groups, group_ids }
}

pub fn Network.group_of(self, part: Str) -> GroupId { id_in(@group_ids, part) }

// A group's level and its id. Outside a loop, a group ranks after all that can ask for it.
pub type Rank = (Int, GroupId)

pub fn Network.rank(self, id: GroupId) -> Rank { (@groups[id].level, id) }

pub fn Network.is_in_loop(self, id: GroupId) -> Bool {
  group = @groups[id]
  group.exits.any(exit => exit.needs.any(need => @groups[need.group].level == group.level))
}

// Returns `ids` by level, so that the groups that an exit leads to come no later than its own.
pub fn Network.deepest_first(self, ids: [GroupId]) -> List<List<GroupId>> {
  sorted = ids.sorted_by(id => -@groups[id].level)
  sorted.chunks_by(id => @groups[id].level).map(level => copy level)
}

// Returns the fewest rules that lead from `part` to an equivalent that passes `is_goal`.
pub fn Network.path_in_group(self, part: Str, is_goal: fn(Str) -> Bool) -> List<Size>? {
  var queue: List<PartNumber> = [part], reached_by = Map<PartNumber, Size>(), next = 0
  while next < queue.size and not is_goal(queue[next]) {
    for index in rules_at(@catalog, queue[next], @serial) {
      rule = @catalog.rules[index]
      other = rule.items[0].part
      is_swap = rule.is_one_for_one() and @group_of(other) == @group_of(part)
      if is_swap and other != part and not reached_by.has(other) {
        reached_by[other] = index
        queue.push(other)
      }
    }

    next += 1
  }

  var at: Str = try queue.get(next), path = List<Size>()
  while reached_by.get(at) is some(index) {
    path.push(index)
    at = @catalog.rules[index].old_part
  }

  path.reversed()
}

// Returns the rules that can be followed from `part`. A part that doesn't fit has none, since what
// replaces it isn't known to fit either.
fn rules_at(catalog: Catalog, part: Str, serial: Serial) -> List<Size> {
  if not catalog.fits(part, serial) { return [] }
  catalog.rules_of(part).filter(index => catalog.rules[index].serials.allows(serial))
}

// Two parts are true equivalents if one-for-one rules lead from each to the other.
fn equivalents(catalog: Catalog, start: PartNumber, serial: Serial) -> List<List<PartNumber>> {
  parts = graph
    .reachable([start], part => {
      rules_at(catalog, part, serial).flat_map(index => catalog.rules[index].parts())
    })
    .keys()

  var swaps = List<(PartNumber, PartNumber)>()
  for part in parts {
    for index in rules_at(catalog, part, serial) {
      rule = catalog.rules[index]
      if rule.is_one_for_one() { swaps.push((part, rule.items[0].part)) }
    }
  }

  graph.strongly_connected_components(parts, swaps).map(members => members.sorted())
}

fn new_group(
  catalog: Catalog,
  serial: Serial,
  members: [PartNumber],
  group_ids: Map<PartNumber, GroupId>,
) -> Group {
  claim has_own_exits(catalog, result)

  var exits = List<Exit>()
  for index in members.flat_map(member => rules_at(catalog, member, serial)).sorted() {
    rule = catalog.rules[index]
    needs =
      rule.items.map(item => Need { group: id_in(group_ids, item.part), quantity: item.quantity })
    is_swap = rule.is_one_for_one() and needs[0].group == id_in(group_ids, rule.old_part)
    if not is_swap { exits.push(Exit { rule: index, needs }) }
  }

  stock =
    members.sum(member => if catalog.fits(member, serial) { catalog.stock_of(member) } else { 0 })
  Group { members, stock, exits }
}

fn assign_levels(edit groups: [Group]) {
  claim every id, group in groups { group == Group { ..(old groups)[id], level: group.level } }

  components = graph.Graph
    .of(groups, (edges, group) => {
      for exit in group.exits {
        for need in exit.needs { edges.add(need.group) }
      }
    })
    .strongly_connected_components()

  // A component's number is above those of all that it leads to, and a level is the reverse.
  for id in 0..groups.size { groups[id].level = components.count - components.labels[id] }
}

fn id_in(group_ids: Map<PartNumber, GroupId>, part: Str) -> GroupId {
  group_ids.get(part) else panic("every part that the start leads to is in a group")
}
