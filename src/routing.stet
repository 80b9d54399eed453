// Turns the search's decisions, which are about groups, into a route between part numbers.
import ./catalog { PartNumber }
import ./demand { Decision, Demand }
import ./network { Network }
import ./route { Route, Step }
import ./search { Search }

// Returns the way to supply one of the network's start, or none if there's no route to stock.
pub fn find_route(network: Network, edit search: Search) -> Route? {
  claim if result is some(checked) {
    route.is_valid(network.catalog, network.start, network.serial, checked)
  }

  decisions = try search.fill([Demand { group: network.group_of(network.start), count: 1 }], Set())

  var walk = Walk { network, needs: Map.of_pairs([(network.start, 1)]) }
  for decision in decisions { walk.carry_out(decision) }

  route.follow(network.catalog, network.start, network.serial, walk.steps)
    else panic("the search chose a route that the catalog doesn't allow")
}

type Walk { network: read Network, needs: Map<PartNumber, Int>, steps: List<Step> = [] }

// Each member uses its own stock, then that of its nearest equivalents, and then the group's exits.
fn Walk.carry_out(edit self, decision: Decision) {
  var shares = copy decision.shares
  for member in @network.groups[decision.group].members {
    while @spare(member) < 0
        and @network.path_in_group(member, other => @spare(other) > 0) is some(path) {
      donor = @network.catalog.rules[path[path.size - 1]].items[0].part
      @take_steps(path, min(-@spare(member), @spare(donor)))
    }

    while @spare(member) < 0 {
      edit share = shares.first_where(each => each.times > 0)
        else panic("the shares cover all that a group is short of")
      old_part = @network.catalog.rules[share.rule].old_part
      path = @network.path_in_group(member, other => other == old_part)
        else panic("each member of a group leads to all the others")
      times = min(share.times, -@spare(member))
      @take_steps(path + [share.rule], times)
      share.times -= times
    }
  }
}

// This is negative if more are needed than are in stock.
fn Walk.spare(self, part: Str) -> Int {
  @network.catalog.stock_of(part) - (@needs.get(part) else 0)
}

fn Walk.take_steps(edit self, rules: [Size], times: Int) {
  for rule in rules {
    route.exchange(edit @needs, @network.catalog.rules[rule], times)
    @steps.push(Step { rule, times })
  }
}
