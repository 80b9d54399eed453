import random
import ./model { World }
import ./parser

// Writes a stop as its standing, need and part, with each of its branches in parentheses.
fn sketch(stop: Stop) -> Text {
  mark = match stop.standing {
    :chosen => "*"
    :open => ""
    :dead => "~"
  }

  total = if stop.route_total is some(count) { "/{count}" } else { "" }
  onward = match stop.onward {
    :branches(all) => all.map(branch => "({branch.stops.map(sketch).join(" ")})").join("")
    :shown_above => "^"
    :loops_back => "@"
    :wrong_serial => "#"
  }

  "{mark}{stop.need}{total}{stop.part}{if stop.is_lacking { "!" } else { "" }}{onward}"
}

fn trail_of(text: Str) -> Text { sketch(Trail(parser.parse(text), "A", 0).start) }

test "the chosen branch comes first, then the open ones, and then the dead ends" {
  expect trail_of("replace A -> B\nreplace A -> D\nreplace A -> C\nstock C 1\nstock D 1")
    == "*1A(*1D)(1C)(~1B!)"
}

test "all of a kit is dead if one part is lacking, or two want the same stock" {
  expect trail_of("kit A = 2 x B + C\nstock B 1\nstock C 1") == "~1A!(~2B! ~1C)"
  expect trail_of("kit A = B + C\nreplace B -> C\nstock C 1") == "~1A!(~1B(~1C) ~1C)"
}

test "a part that the route reaches twice is traced once, for its total" {
  expect trail_of("kit A = 2 x K + 3 x K\nkit K = 2 x B\nstock B 10") == "*1A(*2/5K(*10B) *3/5K^)"
}

test "a branch supplies what stock leaves missing" {
  expect trail_of("kit A = 4 x B\nreplace B -> C\nstock B 1\nstock C 3") == "*1A(*4B(*3C))"
  expect trail_of("kit A = 4 x B\nreplace B -> C\nstock B 4\nstock C 3") == "*1A(*4B(~4C!))"
}

test "a loop and a part that doesn't fit are dead ends" {
  expect trail_of(
    "replace A -> A + B\nreplace A -> C\nonly C for 1\nstock A 5\nstock B 5\nstock C 5"
  ) == "*1A(~1A!@ ~1B)(~1C!#)"
}

test "a line that's repeated is one branch" {
  expect trail_of("replace A -> B\nreplace A -> B\nstock B 1") == "*1A(*1B)"
}

test "a need is exact even if it's too large for an Int" {
  expect trail_of("kit A = 4294967296 x B\nkit B = 4294967296 x C")
    == "~1A!(~4294967296B!(~18446744073709551616C!))"
}

// Checks that whatever isn't faded ends in stock, and adds up the stock that the highlight ends in.
fn check_stop(stop: Stop, world: World, serial: Int, edit picked: Map<PartNumber, Int>) {
  part = stop.part[1..].to_int() else panic("parts are P0, P1 and so on")
  need = stop.route_total else as_count(stop.need)
  if stop.standing is not :dead {
    expect world.can_supply(part, need, serial)
    expect need <= stop.stock
      or stop.onward is :shown_above
      or stop.branches()[0].standing == stop.standing
  }

  if stop.standing is :chosen {
    for member in stop.equivalents + [stop.part] { _ = picked.get_or_insert(member, 0) }
    picked[min_member(stop)] = min(need, stop.stock)
  }

  for branch in stop.branches() {
    for next in branch.stops { check_stop(next, world, serial, edit picked) }
  }
}

fn min_member(stop: Stop) -> PartNumber { (stop.equivalents + [stop.part]).sorted()[0] }

test "the highlight agrees with the picks, and the model can supply all that isn't faded" (
  seed: u32,
) {
  var rng = random.new(seed)
  for _ in 0..20 {
    world = World.random(edit rng)
    serial = rng.below(model.serial_count)
    trail = Trail(parser.parse(world.written()), "P0", serial)
    expect (trail.start.standing is :chosen) == world.can_supply(0, 1, serial)

    var picked = Map<PartNumber, Int>()
    check_stop(trail.start, world, serial, edit picked)
    expect trail.picks.all(pick => picked.has(pick.part))
    expect trail.picks.sum(pick => pick.quantity) == picked.values().sum()
  }
}
