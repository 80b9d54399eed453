import random
import ./parser

// Calls `act` with all that `start` leads to in a catalog, and a new search of that.
pub fn with_search<T: Owned>(
  text: Str,
  start: Str,
  serial: Int,
  act: fn(Network, edit Search) -> T,
) -> T {
  parsed = parser.parse(text)
  parts = Network(parsed, start, serial)
  var search = Search(parts)
  act(parts, edit search)
}

// Returns the line of each exit that supplies one A and how often it's taken, in the lines' order.
pub fn exits_for_a(text: Str) -> List<(Int, Int)>? {
  with_search(text, "A", 0, (parts, edit search) => {
    demand = Demand { group: parts.group_of("A"), count: 1 }
    decisions = search.fill([demand], Set()) else return none
    decisions
      .flat_map(decision => decision.shares)
      .map(share => (parts.catalog.rules[share.rule].line, share.times))
      .sorted()
  })
}

fn lines_taken(text: Str) -> List<Int>? { (try exits_for_a(text)).map(((line, _)) => line) }

test "a part's own stock comes first, and then the first line that can be filled" {
  forks = "replace A -> B\nreplace A -> C\nreplace A -> D\nstock C 1\nstock D 1"
  expect lines_taken(forks) == [2]
  expect lines_taken(forks + "\nstock A 1") == []
}

test "a kit needs enough of every part" {
  expect lines_taken("kit A = 2 x B + C\nstock B 2\nstock C 1") == [1]
  expect lines_taken("kit A = 2 x B + C\nstock B 1\nstock C 1") is none
  expect lines_taken("kit A = 2 x B + C\nstock B 2") is none
}

test "two branches can't both have the last one in stock" {
  contested = "kit A = B + C\nreplace B -> S\nreplace C -> S\nstock S 1\nstock T 1"
  expect lines_taken(contested) is none
  expect lines_taken(contested + "\nreplace B -> T") == [1, 3, 6]
  expect lines_taken(contested + "\nreplace C -> T") == [1, 2, 6]
}

test "a replacement only covers what's missing" {
  expect lines_taken("kit A = 4 x B\nreplace B -> C\nstock B 1\nstock C 3") == [1, 2]
  expect lines_taken("kit A = 4 x B\nreplace B -> C\nreplace B -> D\nstock C 2\nstock D 2")
    == [1, 2, 3]
  expect lines_taken("kit A = 4 x B\nreplace B -> C\nreplace B -> D\nstock C 2\nstock D 1") is none
}

test "a loop supplies nothing, but can be left at any point" {
  expect lines_taken("replace A -> A + B\nstock B 9") is none

  adapters = "kit A = B + C\nreplace B -> C + X\nreplace C -> B + X\nstock X 1"
  expect lines_taken(adapters) is none
  expect lines_taken(adapters + "\nstock B 2") == [1, 3]
  expect lines_taken(adapters + "\nstock C 2") == [1, 2]
}

test "a need that's too large for an Int isn't met" {
  huge = "kit A = 4294967296 x B\nkit B = 4294967296 x C\nstock C 9223372036854775806"
  expect lines_taken(huge) is none
  expect lines_taken("kit A = 9223372036854775806 x C + 2 x C\nstock C 9223372036854775806") is none
}

test "forks that have no part in a shortage aren't retried" {
  var text = "kit A = Y + " + List.filled_by(60, n => "P{n}").join(" + ") + " + Z\n"
  for n in 0..60 {
    text.add("replace P{n} -> Q{n}\nreplace P{n} -> R{n}\nstock Q{n} 1\nstock R{n} 1\n")
  }

  expect lines_taken(text + "replace Z -> Y\nstock Y 1") is none
}

test "branches that meet again are only searched once from there" {
  var text = "kit A = P0 + P60\nstock P60 1\n"
  for n in 0..60 {
    text.add("replace P{n} -> Q{n}\nreplace P{n} -> R{n}\n")
    text.add("replace Q{n} -> P{n + 1}\nreplace R{n} -> P{n + 1}\n")
  }

  expect lines_taken(text) is none
}

test "a tangle of loops with no stock in it isn't explored" {
  var text = "replace A -> P0\nstock X 1000\n"
  for a in 0..25 {
    for b in 0..25 { text.add("replace P{a} -> P{b} + X\n") }
  }

  expect lines_taken(text) is none
}

// Whether one search can meet `count` of `part`, without using the `avoided` parts.
fn can_fill(text: Str, part: Int, count: Int, avoided: [Int]) -> Bool {
  with_search(text, "P0", 0, (parts, edit search) => {
    demand = Demand { group: parts.group_of("P{part}"), count }
    search.fill([demand], Set.of(avoided.map(each => parts.group_of("P{each}")))) is not none
  })
}

// These tangles have far too many paths to try them all within a test's limit.
const tangle_size = 24

// Returns a part's replacements, which lead to each other part, and some to two parts together.
fn random_exits(edit rng: random.Rng, part: Int, one_in: Int) -> List<List<Int>> {
  var exits = List<List<Int>>()
  for other in 0..tangle_size {
    if other == part { continue }
    exits.push(if rng.below(one_in) == 0 { [other, rng.below(tangle_size)] } else { [other] })
  }

  rng.shuffle(edit exits)
  exits
}

fn tangle(exits: [List<List<Int>>], stock: [Int]) -> Text {
  var text = "stock ADAPTER {ample}\n"
  for part, count in stock {
    text.add("stock P{part} {count}\n")
    for exit in exits[part] {
      text.add("replace P{part} -> ADAPTER{exit.map(each => " + P{each}").join("")}\n")
    }
  }

  text
}

// More than any route through a tangle can use.
const ample = 1_000_000_000

test "where no stock is scarce, a tangle supplies just the parts that lead to stock" (seed: u32) {
  var rng = random.new(seed)
  exits = List.filled_by(tangle_size, part => random_exits(edit rng, part, 1 + rng.below(3)))
  stocked = List.filled_by(1 + rng.below(3), _ => rng.below(tangle_size))
  avoided = stocked.filter(_ => rng.below(3) > 0) + [rng.below(tangle_size)]

  var supplied = Set.of(stocked.filter(part => not avoided.has(part)))
  for _ in 0..tangle_size {
    for part, own in exits {
      is_replaced = own.any(exit => exit.all(each => supplied.has(each)))
      if is_replaced and not avoided.has(part) { supplied.add(part) }
    }
  }

  stock = List.filled_by(tangle_size, part => if stocked.has(part) { ample } else { 0 })
  wanted = rng.below(tangle_size)
  expect can_fill(tangle(exits, stock), wanted, 1 + rng.below(4), avoided) == supplied.has(wanted)
}

test "models that each replace all the others supply as many as they have between them" (
  seed: u32,
) {
  var rng = random.new(seed)
  parts = List.filled_by(tangle_size, part => part)
  exits =
    parts.map(part => parts.filter(other => other != part).map(other => List.filled(1, other)))
  stock = parts.map(_ => max(rng.below(12) - 8, 0))
  avoided = List.filled_by(rng.below(3), _ => 1 + rng.below(tangle_size - 1))

  total = parts.sum(part => if avoided.has(part) { 0 } else { stock[part] })
  expect total == 0 or can_fill(tangle(exits, stock), 0, total, avoided)
  expect not can_fill(tangle(exits, stock), 0, total + 1, avoided)
}

// Returns a kit A whose parts compete for three kinds of hardware, some by way of each other.
fn competing_kit(edit rng: random.Rng) -> Text {
  var text = "kit A = {List.filled_by(6, part => "{1 + rng.below(3)} x P{part}").join(" + ")}\n"
  for part in 0..9 {
    text.add("stock P{part} {if part < 6 { rng.below(4) / 3 } else { 5 + rng.below(25) }}\n")
    if part >= 6 { continue }
    for _ in 0..2 + rng.below(2) {
      (other, hardware) = (part + 1 + rng.below(8 - part), 6 + rng.below(3))
      text.add("replace P{part} -> P{other} + {1 + rng.below(5)} x P{hardware}\n")
    }
  }

  text
}

test "without loops, the search and the solver choose the same line at every fork" (seed: u32) {
  var rng = random.new(seed)
  for _ in 0..5 {
    with_search(competing_kit(edit rng), "A", 0, (parts, edit search) => {
      demands = [Demand { group: parts.group_of("A"), count: 1 }]
      :finished(searched) =
        search.backtrack(demands, Set(), Int.max_value()) else panic("a turn that long never ends")
      expect unshared.fill(parts, demands, Set(), _ => {})?.sorted_by(decision => decision.group)
        == searched?.sorted_by(decision => decision.group)
    })
  }
}

const hardware_lines: [u8] = embed "../test/catalogs/hardware.txt"

fn hardware_kit(stock: Int) -> Text {
  hardware_lines.utf8_lossy() + List.filled_by(6, kind => "stock H{kind} {stock}\n").join("")
}

test "hardware that's a little short is added up, and not tried in every combination" {
  set_time_limit(120s)
  expect lines_taken(hardware_kit(each(48, 53))) is none
}

test "with just enough hardware, each fork takes one line" {
  set_time_limit(120s)
  lines = lines_taken(hardware_kit(54)) else []

  // A is on line 3, and each of its parts has the next three lines in turn.
  expect lines.map(line => (line - 1) / 3) == List.filled_by(37, fork => fork)
}

const solver_ends_first: [u8] = embed "../test/catalogs/solver_ends_first.txt"
const search_ends_first: [u8] = embed "../test/catalogs/search_ends_first.txt"

// Either route would do, but a change to the turns would change the cards that users have.
test "where forks loop, the turns decide the route, and always fall the same way" {
  set_time_limit(120s)
  expect lines_taken(solver_ends_first.utf8_lossy()) == [3, 9, 10, 15, 19, 21, 24, 28, 32, 35, 40]
  expect lines_taken(search_ends_first.utf8_lossy())
    == [3, 5, 6, 9, 15, 20, 30, 34, 36, 39, 43, 45, 47]
}
