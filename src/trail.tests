import random
import ./model { LineKind, View, World, number_of }
import ./parser

// Writes a stop as its standing, need and part, with each of its branches in parentheses.
fn sketch(stop: Stop) -> Text {
  mark = match stop.standing {
    :chosen => "*"
    :open => ""
    :dead => "~"
  }

  total = if stop.route_total is some(count) { "/{count}" } else { "" }
  onward = match stop.onward {
    :branches(all) => all
      .map(
        branch => "{if branch.is_share { "+" } else { "" }}({branch.stops.map(sketch).join(" ")})"
      )
      .join("")
    :shown_above => "^"
    :loops_back => "@"
    :wrong_serial => "#"
  }

  "{mark}{stop.need}{total}{stop.part}{if stop.is_lacking { "!" } else { "" }}{onward}"
}

fn trail_of(text: Str) -> Text { sketch(Trail(parser.parse(text), "A", 0).start) }

test "the chosen branch comes first, then the open ones, and then the dead ends" {
  expect trail_of("replace A -> B\nreplace A -> D\nreplace A -> C\nstock C 1\nstock D 1")
    == "*1A(*1D)(1C)(~1B!)"
}

test "all of a kit is dead if one part is lacking, or two want the same stock" {
  expect trail_of("kit A = 2 x B + C\nstock B 1\nstock C 1") == "~1A!(~2B! ~1C)"
  expect trail_of("kit A = B + C\nreplace B -> C\nstock C 1") == "~1A!(~1B(~1C) ~1C)"
}

test "a part that the route reaches twice is traced once, for its total" {
  expect trail_of("kit A = 2 x K + 3 x K\nkit K = 2 x B\nstock B 10") == "*1A(*2/5K(*10B) *3/5K^)"
}

test "a branch supplies what stock leaves missing" {
  expect trail_of("kit A = 4 x B\nreplace B -> C\nstock B 1\nstock C 3") == "*1A(*4B(*3C))"
  expect trail_of("kit A = 4 x B\nreplace B -> C\nstock B 4\nstock C 3") == "*1A(*4B(~4C!))"
}

const rollers = "replace R -> R1\nreplace R -> R2\nstock R1 3\nstock R2 2\nstock NEW 1\n"

test "shares are listed first, and a line that isn't used is judged on the whole shortfall" {
  expect trail_of("replace R -> R2\nreplace R -> Q\n" + rollers + "kit A = 4 x R")
    == "*1A(*4R+(*2R1)+(*2R2)(~4Q!))"
  expect trail_of(rollers + "replace R -> Q\nstock Q 4\nkit A = 4 x R + 4 x Q")
    == "*1A(*4R+(*3R1)+(*1R2)(4Q) *4Q)"
}

test "a branch off the route shows the shares that would fill all of it" {
  expect trail_of(rollers + "replace A -> NEW\nreplace A -> 3 x R + R1")
    == "*1A(*1NEW)(3R+(2/3R1)+(1R2) 1/3R1)"
  expect trail_of(rollers + "replace A -> NEW\nreplace A -> 2 x R + 2 x K\nkit K = R")
    == "*1A(*1NEW)(2/4R+(3R1)+(1R2) 2K(2/4R^))"
}

test "a branch off the route that needs no sharing has each stop judged alone" {
  expect trail_of(rollers + "replace A -> NEW\nreplace A -> 2 x R + 2 x R1")
    == "*1A(*1NEW)(2R(2R1)(2R2) 2R1)"
}

test "a part that sharing can supply isn't lacking, even in a dead end" {
  expect trail_of(rollers + "kit A = 4 x R + Z") == "~1A!(~4R(~4R1!)(~4R2!) ~1Z!)"
}

test "a loop and a part that doesn't fit are dead ends" {
  expect trail_of(
    "replace A -> A + B\nreplace A -> C\nonly C for 1\nstock A 5\nstock B 5\nstock C 5"
  ) == "*1A(~1A!@ ~1B)(~1C!#)"
}

test "a line that's repeated is one branch" {
  expect trail_of("replace A -> B\nreplace A -> B\nstock B 1") == "*1A(*1B)"
}

test "a need is exact even if it's too large for an Int" {
  expect trail_of("kit A = 4294967296 x B\nkit B = 4294967296 x C")
    == "~1A!(~4294967296B!(~18446744073709551616C!))"
}

table line_kind(kind: Kind) -> LineKind {
  :replacement  => :replace
  :interchange  => :pair
  :kit_contents => :kit
}

fn Branch.as_written(self) -> (LineKind, List<(Int, Int)>) {
  (line_kind(@kind), @stops.map(stop => (number_of(stop.part), Int(stop.quantity))))
}

// Returns how many times the branch is taken, going by what its first part needs.
fn Branch.sets(self) -> Int { as_count(@stops[0].need) / @stops[0].quantity }

// Compares a trail with the model, stop by stop, in the order that it's read.
type Judge {
  view: View,
  above: List<Int> = [],              // The parts that lead to the stop that's being judged.
  drawn: List<(Int, Standing)> = [],  // The parts whose branches have come up so far.
  // Whether this is off the route, and can't be filled unshared.
  is_in_shared_branch: Bool = false,
}

fn Judge.stop(edit self, stop: Stop, need: Int) {
  part = number_of(stop.part)
  group = @view.group(part)
  expect stop.equivalents.map(each => number_of(each)) == group.filter(each => each != part)
  expect stop.need.to_int() == need and stop.stock == @view.pooled(part)
  expect stop.is_lacking == not @view.can_supply([(part, need)], @above)
  expect stop.route_total is none
    or stop.standing is :chosen
    or (stop.standing is :open and @is_in_shared_branch)

  // Whatever isn't faded can be supplied in full, and its first branch carries on toward stock.
  if stop.standing is not :dead {
    total = stop.route_total else need
    expect @view.can_supply([(part, total)], [])
    expect total <= stop.stock
      or stop.onward is :shown_above
      or stop.branches()[0].standing == stop.standing
  }

  exits = @view.exits(part)
  is_drawn =
    @drawn.any(((each, standing)) => group.has(each) and Int(standing) <= Int(stop.standing))
  if not @view.fits[part] {
    expect stop.onward is :wrong_serial
  } else if @above.any(each => group.has(each)) {
    expect stop.onward is :loops_back
  } else if is_drawn and not exits.is_empty() {
    expect stop.onward is :shown_above
  } else {
    // Each line that leads on from here is one branch, and nothing else is.
    written = stop.branches().map(branch => branch.as_written())
    expect stop.onward is :branches(_) and Set.of(written).size == written.size
    expect Set.of(written) == Set.of(exits.map(link => (link.kind, link.right)))

    // Any shares come first, and add up to what's missing.
    shares = stop.branches()[..stop.branches().count(branch => branch.is_share)]
    expect shares.all(branch => branch.is_share and branch.standing == stop.standing)
    if not shares.is_empty() {
      expect shares.size > 1 and stop.standing is not :dead
      expect stop.standing is :chosen or @is_in_shared_branch
      expect shares.sum(branch => branch.sets()) == (stop.route_total else need) - stop.stock
    }

    @drawn.push((part, stop.standing))
    @above.push(part)
    for branch in stop.branches() { @branch(branch, stop) }
    _ = @above.pop()
  }
}

fn Judge.branch(edit self, branch: Branch, source: Stop) {
  total = source.route_total else as_count(source.need)
  whole = if total > source.stock { total - source.stock } else { total }
  times = if branch.is_share { branch.sets() } else { whole }
  items = branch.stops.map(stop => (number_of(stop.part), times * stop.quantity))
  can_fill = @view.can_supply(items, @above)

  expect (branch.standing is :dead) == (source.standing is :dead or not can_fill)
  expect Int(branch.standing) >= Int(source.standing)
  expect branch.is_contested
    == (not can_fill and items.all(item => @view.can_supply([item], @above)))

  was_shared = @is_in_shared_branch
  if branch.standing is :open and not @view.can_supply_unshared(items, @above) {
    @is_in_shared_branch = true
  }

  for at, stop in branch.stops {
    expect stop.standing == branch.standing
    @stop(stop, items[at].1)
  }

  @is_in_shared_branch = was_shared
}

test "a branch is faded, and a part marked as lacking, exactly when the model can't supply it" (
  seed: u32,
) {
  var rng = random.new(seed)
  for _ in 0..40 {
    world = World.random(edit rng)
    (start, serial) = (rng.below(2) * rng.below(model.part_count), rng.below(model.serial_count))
    trail = Trail(parser.parse(world.written()), "P{start}", serial)
    expect trail.start.part == "P{start}" and trail.start.quantity == 1
    expect trail.start.standing == if world.can_supply(start, 1, serial) { :chosen } else { :dead }

    var judge = Judge { view: world.at(serial) }
    judge.stop(trail.start, 1)
  }
}

fn highlighted(stop: Stop) -> List<Stop> {
  if stop.standing is not :chosen { return [] }
  [stop] + stop.branches().flat_map(branch => branch.stops.flat_map(next => highlighted(next)))
}

// Checks one highlighted stop, given how many of each part the highlight asks for and are picked.
fn check_supply(stop: Stop, view: View, asked: [Int], picked: [Int]) {
  group = view.group(number_of(stop.part))
  total = group.sum(part => asked[part])
  expect stop.route_total == if stop.need.to_int() == total { none } else { some(total) }

  // Stock on hand comes first, and the highlighted branches cover the rest between them.
  expect group.sum(part => picked[part]) == min(total, stop.stock)
  if stop.onward is not :shown_above {
    used = stop.branches().filter(branch => branch.standing is :chosen)
    expect used.sum(branch => branch.sets()) == max(total - stop.stock, 0)
    expect used.all(branch => branch.sets() > 0 and branch.is_share == (used.size > 1))
  }

  // A part is only picked in place of one that has run out, and that has no nearer one to use.
  for part in group {
    expect min(asked[part], view.stock[part]) <= picked[part] <= view.stock[part]
    expect picked[part] <= asked[part] or group.any(short => {
      nearer = group.filter(other => view.distance(short, other) < view.distance(short, part))
      asked[short] > view.stock[short] and nearer.all(other => picked[other] == view.stock[other])
    })
  }
}

test "each part is picked in the quantity that the highlight asks for" (seed: u32) {
  var rng = random.new(seed)
  for _ in 0..40 {
    world = World.random(edit rng)
    serial = rng.below(model.serial_count)
    (trail, view) = (Trail(parser.parse(world.written()), "P0", serial), world.at(serial))
    stops = highlighted(trail.start)

    var asked = List.filled(model.part_count, 0), picked = List.filled(model.part_count, 0)
    for stop in stops { asked[number_of(stop.part)] += as_count(stop.need) }
    for pick in trail.picks { picked[number_of(pick.part)] = pick.quantity }
    for stop in stops { check_supply(stop, view, asked, picked) }

    // Nothing else is picked, and each part is listed once, in order.
    on_route = stops.flat_map(stop => [stop.part] + stop.equivalents)
    expect trail.picks.map(pick => pick.part)
      == Set.of(on_route).keys().filter(part => picked[number_of(part)] > 0).sorted()
  }
}

test "the nearest equivalent is picked first" {
  chain = "kit A = 3 x D\npair D <-> C\npair C <-> B\nstock B 5\nstock C 1\nstock D 1"
  expect Trail(parser.parse(chain + "\npair D <-> E\nstock E 5"), "A", 0).picks
    == [Item { part: "C" }, Item { part: "D" }, Item { part: "E" }]
}

test "the route leaves its start by the first line that can be filled, unshared if it can" (
  seed: u32,
) {
  var rng = random.new(seed)
  for _ in 0..20 {
    world = World.random(edit rng)
    serial = rng.below(model.serial_count)
    view = world.at(serial)
    if view.pooled(0) > 0 { continue }

    start = Trail(parser.parse(world.written()), "P0", serial).start
    chosen = start.branches().first_where(branch => branch.standing is :chosen)
    unshared = view.exits(0).filter(link => view.can_supply_unshared(link.right, [0]))
    first = (unshared + view.exits(0).filter(link => view.can_supply(link.right, [0]))).first()
    expect chosen.map(branch => branch.as_written()) == first.map(link => (link.kind, link.right))
  }
}

test "picks stay exact when the stock is close to the largest Int" (seed: u32) {
  // A world has at most 30 in stock, and many of its needs overflow at this scale.
  scale = (more_than_any_stock - 1) / 30
  var rng = random.new(seed)
  for _ in 0..20 {
    world = World.random(edit rng)
    serial = rng.below(model.serial_count)
    small = Trail(parser.parse(world.written()), "P0", serial)
    large = Trail(parser.parse("kit ALL = {scale} x P0\n{world.written(scale)}"), "ALL", serial)
    scaled = small.picks.map(pick => Item { ..pick, quantity: pick.quantity * scale })
    if world.at(serial).can_supply_unshared([(0, 1)], []) {
      expect large.picks == scaled
    } else {
      // Many pieces can be shared in ways that one can't.
      expect scaled.is_empty() or not large.picks.is_empty()
    }
  }
}

test "a card is drawn for a family of models that each replace all the others, with an adapter" {
  var text = "stock ADAPTER 500\nstock P0 3\n"
  for a in 0..20 {
    for b in 0..20 {
      if a != b { text.add("replace P{a} -> P{b} + ADAPTER\n") }
    }
  }

  // Every branch from P0 is a dead end, since the only stock that it leads to is P0's own.
  trail = Trail(parser.parse(text), "P0", 0)
  expect trail.picks == [Item { part: "P0" }]
  expect trail.start.branches().map(branch => branch.standing) == List.filled(19, Standing.dead)
}
