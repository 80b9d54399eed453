// What a search for a route is asked, and what it answers.
import ./catalog { more_than_any_stock }
import ./network { Exit, GroupId }

pub data Demand { group: GroupId, count: Int }

// A group gives what it has in stock toward `count`, and `shares` cover the rest, if there is any.
pub data Decision { group: GroupId, count: Int, shares: List<Share> }

// How many of a group's missing pieces one of its exits covers.
pub data Share { rule: Size, times: Int }

// Returns what an exit needs when it's taken `times` times.
pub fn demands_of(exit: Exit, times: Int) -> List<Demand> {
  exit.needs.map(need => Demand {
    group: need.group,
    count: times.checked_mul(need.quantity) else more_than_any_stock,
  })
}
