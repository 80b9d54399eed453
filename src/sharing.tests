import random
import ./demand { demands_of }
import ./model { View, World, number_of }
import ./search { Search, exits_for_a, with_search }
import ./unshared

// Returns the shares that supply one A, each as its number of times and its line.
fn shares_for_a(text: Str) -> Text? {
  (try exits_for_a(text)).map(((line, times)) => "{times}:{line}").join(" ")
}

const rollers = "replace R -> R1\nreplace R -> R2\nstock R1 3\nstock R2 2\n"

test "a route that shares nothing comes before an earlier line that would" {
  expect shares_for_a(rollers + "replace A -> 4 x R") == "3:1 1:2 1:5"
  expect shares_for_a(rollers + "replace A -> 4 x R\nreplace A -> R2") == "1:6"
}

test "a fork isn't shared just because another one has to be" {
  seals = "kit A = 4 x R + 2 x S\nreplace S -> S1\nreplace S -> S2\nstock S1 1\nstock S2 2"
  expect shares_for_a(rollers + seals) == "3:1 1:2 1:5 2:7"
}

test "a line covers as many as it can, even if that shares a fork below it" {
  expect shares_for_a(rollers + "kit A = 7 x Q\nreplace Q -> R\nreplace Q -> S\nstock S 6")
    == "3:1 2:2 1:5 5:6 2:7"
}

test "a missing piece isn't made up from the leftovers of two lines" {
  halves = "kit A = 3 x R\nreplace R -> 2 x S\nreplace R -> 2 x T\nstock S 3\n"
  expect shares_for_a(halves + "stock T 3") is none
  expect shares_for_a(halves + "stock T 4") == "1:1 1:2 2:3"
}

test "a line gives up its share if that's what lets the others cover the rest" {
  lines = "kit A = 2 x R\nreplace R -> S + T\nreplace R -> S\nreplace R -> T\nstock S 1\nstock T 1"
  expect shares_for_a(lines) == "1:1 1:3 1:4"
}

test "a line isn't counted on once the rest of the kit has used up what it needs" {
  text = """
    kit A = 5 x R + S + 2 x CLIP
    replace R -> Q + 2 x T
    replace R -> T
    replace R -> S
    replace Q -> S
    replace S -> CLIP + NUT
    stock S 3
    stock T 3
    stock CLIP 2
    stock NUT 2
    """
  with_search(text, "A", 0, (parts, edit finder) => {
    contents = demands_of(parts.groups[parts.group_of("A")].exits[0], 1)
    expect finder.fill(contents, Set()) is not none
  })

  expect shares_for_a(text) == "1:1 3:3 2:4"
}

test "a fork in a loop isn't shared if one line round the loop will do" {
  looped = rollers + """
    replace R -> G + X
    replace G -> G1
    replace G -> R + X
    replace Q -> Q1
    replace Q -> Q2
    stock Q1 1
    stock Q2 1
    stock X 9

    """
  kit = "kit A = {each("G + 4 x R", "4 x R + G")} + 2 x Q\n"
  expect shares_for_a(looped + kit + "stock G 5") == "4:5 1:8 1:9 1:13"
  expect shares_for_a(looped + kit + "stock G1 5") == "4:5 5:6 1:8 1:9 1:13"
}

test "a shared fork in a loop also covers what the loop asks of it" {
  looped =
    rollers + "replace R -> G + X\nreplace G -> R + X\nreplace G -> G1\nstock G1 1\nstock X 9\n"
  kit = "kit A = {each("2 x G + 4 x R", "4 x R + 2 x G")}"
  expect shares_for_a(looped + kit) == "3:1 2:2 1:6 1:7 1:10"
}

test "huge shortfalls are shared exactly, even where lines compete" {
  clips = """
    kit A = 3000000000000 x R
    replace R -> S + 2 x CLIP
    replace R -> T + CLIP
    stock S 2000000000000
    stock T 2000000000000

    """
  expect shares_for_a(clips + "stock CLIP 4500000000001") == "1:1 1500000000001:2 1499999999999:3"
  expect shares_for_a(clips + "stock CLIP 3999999999999") is none
}

test "a loop isn't gone round once for each piece" {
  looped = """
    kit A = 1000000000 x B + C
    replace B -> C + X
    replace C -> B + X
    replace C -> D + X
    replace B -> E
    stock D 600000000
    stock E 600000000
    stock X 1000000000000
    """
  expect shares_for_a(looped) == "1:1 599999999:2 600000000:4 400000001:5"
}

// Calls `act` on 20 random catalogs, each at one serial, with the model's view and a new search.
fn for_random_worlds(seed: u32, act: fn(View, Network, edit Search, edit random.Rng)) {
  var rng = random.new(seed)
  for _ in 0..20 {
    world = World.random(edit rng)
    serial = rng.below(model.serial_count)
    with_search(world.written(), "P0", serial, (parts, edit finder) => {
      act(world.at(serial), parts, edit finder, edit rng)
    })
  }
}

// The decisions of one search, in the model's terms.
type Outcome { network: read Network, view: View, start: Demand, decisions: List<Decision> }

fn Outcome.part(self, id: GroupId) -> Int { number_of(@network.groups[id].members[0]) }

// Returns the parts that `times` of a rule call for.
fn Outcome.items(self, rule: Size, times: Int) -> List<(Int, Int)> {
  @network.catalog.rules[rule].items.map(item => (number_of(item.part), item.quantity * times))
}

// Returns what's needed once the start has been asked for, and `decisions` have been carried out.
fn Outcome.needs_after(self, decisions: [Decision]) -> List<(Int, Int)> {
  var needs: List<(Int, Int)> = [(@part(@start.group), @start.count)]
  for decision in decisions {
    for share in decision.shares {
      needs += @items(share.rule, share.times) + [(@part(decision.group), -share.times)]
    }
  }

  needs
}

fn Outcome.total(self, needs: [(Int, Int)], id: GroupId) -> Int {
  needs.sum(((part, count)) => if @view.group(@part(id)).has(part) { count } else { 0 })
}

// Checks that the model can't cover a shared fork in a better way, by changing only what's below
// it.
fn Outcome.check_fork(self, fork: Decision) {
  var below = Set.of([fork.group])
  for decision in @decisions {
    if not below.has(decision.group) { continue }
    for share in decision.shares {
      below.extend(@network.catalog.rules[share.rule].parts().map(part => @network.group_of(part)))
    }
  }

  var needs = @needs_after(@decisions.filter(decision => not below.has(decision.group)))

  // Another fork of the same loop may have had the first choice.
  group = @network.groups[fork.group]
  looped = @decisions
    .filter(each => each.shares.size > 0 and @network.groups[each.group].level == group.level)
    .map(each => each.group)
  if looped.any(id => id != fork.group and below.has(id) and @total(needs, id) > 0) { return }

  avoided = looped.map(id => @part(id))
  part = @part(fork.group)
  missing = fork.count - group.stock
  exits = group.exits.filter(exit => not exit.needs.any(need => looped.has(need.group)))
  for exit in exits {
    expect not @view.can_exchange(needs + @items(exit.rule, missing) + [(part, -missing)], avoided)
  }

  var left = missing
  for exit in group.exits {
    times = fork.shares.first_where(share => share.rule == exit.rule)?.times else 0
    needs += @items(exit.rule, times) + [(part, -times)]
    left -= times
    if left > 0 and exits.has(exit) {
      expect not @view.can_exchange(needs + @items(exit.rule, 1) + [(part, -1)], avoided)
    }
  }
}

test "shares add up, are only used if they must be, and are as large as they can be" (seed: u32) {
  for_random_worlds(seed, (view, parts, edit finder, edit _rng) => {
    for count in 1..8 {
      start = Demand { group: parts.group_of("P0"), count }
      decisions = finder.fill([start], Set()) else {
        expect not view.can_supply([(0, count)], [])
        break
      }

      outcome = Outcome { network: parts, view, start, decisions }
      for at, decision in decisions {
        stock = view.pooled(outcome.part(decision.group))
        expect decision.count == outcome.total(outcome.needs_after(decisions[..at]), decision.group)
        expect outcome.total(outcome.needs_after(decisions), decision.group)
          == min(decision.count, stock)
        if decision.shares.size > 1 { outcome.check_fork(decision) }
      }

      expect decisions.all(decision => decision.shares.size <= 1)
        == view.can_supply_unshared([(0, count)], [])
    }
  })
}

test "with one exit for each group, the solver finds a route just when the model has one" (
  seed: u32,
) {
  for_random_worlds(seed, (view, parts, edit _finder, edit rng) => {
    avoided = List.filled_by(rng.below(2), _ => GroupId(rng.below(parts.groups.size)))
    for count in 1..8 {
      start = Demand { group: parts.group_of("P0"), count }
      found = unshared.fill(parts, [start], Set.of(avoided), _ => {})
      outcome = Outcome { network: parts, view, start, decisions: found else [] }
      expect (found is not none)
        == view.can_supply_unshared([(0, count)], avoided.map(id => outcome.part(id)))
      for decision in outcome.decisions {
        expect decision.shares.size <= 1
        expect outcome.total(outcome.needs_after(outcome.decisions), decision.group)
          == min(decision.count, view.pooled(outcome.part(decision.group)))
      }
    }
  })
}

test "what a sharer remembers of one search doesn't change its answer to the next" (seed: u32) {
  for_random_worlds(seed, (view, parts, edit _finder, edit rng) => {
    var sharer = Sharer(parts)
    for _ in 0..8 {
      avoided = List.filled_by(rng.below(2), _ => GroupId(rng.below(parts.groups.size)))
      start = Demand { group: parts.group_of("P0"), count: 1 + rng.below(4) }
      expect (sharer.fill([start], Set.of(avoided)) is not none) == view.can_supply(
        [(0, start.count)],
        avoided.map(id => number_of(parts.groups[id].members[0])),
      )
    }
  })
}
