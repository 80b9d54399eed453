// Works out what can be supplied if parts may be ordered, and the smallest order that does it.
//
// Neither depends on which route is taken, so both are put to the solver as a balance for each
// group: its stock, its order and its exits have to cover all that's asked of it.
import graph
import ./catalog { Catalog, Item, PartNumber, more_than_any_stock }
import ./network { GroupId, Network }
import ./route { suits }
import ./solver { Sum }

// Whether the part fits, and no line for any serial replaces it or lists it as a kit.
pub spec fn is_current(catalog: Catalog, part: Str, serial: Int) -> Bool {
  suits(catalog, part, serial) and every rule in catalog.rules {
    if rule.old_part == part { rule.kind is :interchange }
  }
}

// Returns each of `wanted` that can be supplied whole, together with those returned before it.
pub fn suppliable(network: Network, wanted: [Item]) -> List<Item> {
  claim every item in result { wanted.has(item) }

  unlimited = unlimited_groups(network)
  var kept = List<Item>()
  for item in wanted {
    kept.push(item)
    if unlimited.has(network.group_of(item.part)) { continue }
    if Problem(network, kept, [], unlimited).solve([]) is none { _ = kept.pop() }
  }

  kept
}

// Returns the order with the fewest pieces that would fill `wanted`, in order of part numbers. It's
// none if there's no such order that the catalog could count as stock.
pub fn smallest(network: Network, wanted: [Item]) -> List<Item>? {
  claim if result is some(order) {
    every item in order { is_current(network.catalog, item.part, network.serial) }
  }

  parts = candidates(network)
  var problem = Problem(network, wanted, parts, Set())

  // The fewest in all, and then the most of each part in turn.
  unknowns = List.filled_by(parts.size, at => Size(at))
  goals =
    [Sum { terms: unknowns.map(at => (at, 1)) }] + unknowns.map(at => Sum { terms: [(at, -1)] })
  room = more_than_any_stock - 1 - network.catalog.total_stock
  problem.limits.push(Sum { constant: room, terms: unknowns.map(at => (at, -1)) })

  counts = try problem.solve(goals)
  unknowns
    .filter(at => counts[at] > 0)
    .map(at => Item { part: parts[at], quantity: counts[at] })
    .sorted_by(item => item.part[..])
}

// Returns the parts that are worth ordering, in the order that wins a tie. Equivalents pool their
// stock, so each group has at most one.
fn candidates(network: Network) -> List<PartNumber> {
  claim every part in result { is_current(network.catalog, part, network.serial) }

  reached = Set.of(network.groups.flat_map(group => group.members))
  var groups = Set<GroupId>(), parts = List<PartNumber>()
  for rule in network.catalog.rules {
    for part in [rule.old_part] + rule.parts() {
      is_useful = reached.has(part) and network.catalog.can_order(part, network.serial)
      if is_useful and groups.add(network.group_of(part)) { parts.push(part) }
    }
  }

  parts
}

// Returns the groups that ordering can supply in any quantity.
fn unlimited_groups(network: Network) -> Set<GroupId> {
  var unlimited = Set.of(candidates(network).map(part => network.group_of(part)))
  for level in network.deepest_first(List.filled_by(network.groups.size, id => GroupId(id))) {
    // Only a loop can gain anything from a second round.
    loop {
      before = unlimited.size
      for id in level {
        exits = network.groups[id].exits
        if exits.any(exit => exit.needs.all(need => unlimited.has(need.group))) {
          unlimited.add(id)
        }
      }

      if unlimited.size == before { break }
    }
  }

  unlimited
}

// The first unknowns are how many to order of each part, and the rest are how often exits are
// taken.
type Problem { unknowns: Size, limits: List<Sum> = [] }

// The `unlimited` groups are left out, as if they had stock without end.
fn Problem.new(
  network: Network,
  wanted: [Item],
  orderable: [PartNumber],
  unlimited: Set<GroupId>,
) -> Problem {
  ahead = graph.reachable(wanted.map(item => network.group_of(item.part)), id => {
    if unlimited.has(id) { return [] }
    network.groups[id].exits.flat_map(exit => exit.needs.map(need => need.group))
  })

  var spares = network.groups.map(group => Sum { constant: group.stock, terms: [] })
  for item in wanted {
    edit spare = spares[network.group_of(item.part)].constant
    spare = spare.checked_sub(item.quantity) else -more_than_any_stock
  }

  for at, part in orderable { spares[network.group_of(part)].terms.push((at, 1)) }

  var problem = Problem { unknowns: orderable.size }
  limited = ahead.difference(unlimited)
  for id in limited {
    for exit in network.groups[id].exits {
      spares[id].terms.push((problem.unknowns, 1))
      for need in exit.needs {
        spares[need.group].terms.push((problem.unknowns, -need.quantity))
      }

      // The solver needs a bound, and stock doesn't limit how often every loop is gone round.
      if exit.needs.any(need => network.groups[need.group].level == network.groups[id].level) {
        problem.limits.push(Sum { constant: more_than_any_stock, terms: [(problem.unknowns, -1)] })
      }

      problem.unknowns += 1
    }
  }

  for id in limited { problem.limits.push(spares[id]) }
  problem
}

fn Problem.solve(self, goals: [Sum]) -> List<Int>? { solver.least(@unknowns, goals, @limits) }
