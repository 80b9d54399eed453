// A group's ceiling is a number that its supply can't exceed: what it would be if no branches
// competed for stock.
import ./catalog { more_than_any_stock }
import ./network { Exit, GroupId, Network }

// What may cover the pieces that a group is short of.
pub type Cover = one_exit | all_exits

pub fn of(network: Network, cover: Cover) -> List<Int> {
  var most = List.filled(network.groups.size, 0)
  for level in network.deepest_first(List.filled_by(most.size, id => GroupId(id))) {
    set_level(edit most, network, level, cover)
  }

  most
}

// Works out the ceilings of `ids`, which are on one level, from those of the other groups.
pub fn set_level(edit most: [Int], network: Network, ids: [GroupId], cover: Cover) {
  groups = network.groups
  for id in ids { most[id] = 0 }

  // However often a loop is gone round, it has only its own stock and its ways out.
  stock = ids.sum(id => groups[id].stock)
  var ways_out = 0
  for id in ids {
    ways_out = cover.join(ways_out, cover.supply(groups[id].exits, most))
  }

  limit = stock + min(ways_out, network.catalog.total_stock - stock)

  // A route through a loop visits each of its groups at most once, so this many rounds will do.
  for _ in 0..ids.size {
    var has_risen = false
    for id in ids {
      group = groups[id]
      supply = group.stock + min(cover.supply(group.exits, most), limit - group.stock)
      if supply > most[id] { (most[id], has_risen) = (supply, true) }
    }

    if not has_risen { break }
  }
}

// Returns how many times `exit` could be taken, given the most that each group can supply.
pub fn most_sets(exit: Exit, most: [Int]) -> Int {
  var sets = more_than_any_stock
  for need in exit.needs { sets = min(sets, most[need.group] / need.quantity) }
  sets
}

fn Cover.supply(self, exits: [Exit], most: [Int]) -> Int {
  var supply = 0
  for exit in exits { supply = @join(supply, most_sets(exit, most)) }
  supply
}

fn Cover.join(self, one: Int, other: Int) -> Int {
  match self {
    :one_exit => max(one, other)
    :all_exits => one.checked_add(other) else more_than_any_stock
  }
}
