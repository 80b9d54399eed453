// Small random catalogs, and a slow way to tell what they can supply. It shares no code with the
// program.
import random

pub const part_count = 7

// The restrictions are all within these, and the last one behaves like every higher serial.
pub const serial_count = 5

data Span { first: Int, last: Int }
pub type LineKind = replace | pair | kit
data Line { kind: LineKind, left: Int, right: List<(Int, Int)>, span: Span }

// One direction of a line. Each item is a part and its quantity.
pub data Link { kind: LineKind, left: Int, right: List<(Int, Int)> }

fn Link.is_swap(self) -> Bool { @kind is not :kit and @right is [(_, 1)] }

pub type World { lines: List<Line>, stock: List<Int>, fits: List<Span> }

fn random_span(edit rng: random.Rng, one_in: Int) -> Span {
  if rng.below(one_in) > 0 { return Span { first: 0, last: serial_count - 1 } }
  (a, b) = (rng.below(serial_count), rng.below(serial_count))
  Span { first: min(a, b), last: max(a, b) }
}

pub fn World.random(edit rng: random.Rng) -> World {
  var stock =
    List.filled_by(part_count, part => if part == 0 { 0 } else { max(rng.below(9) - 3, 0) })
  var lines = List<Line>()
  for _ in 0..3 + rng.below(10) {
    left = min(rng.below(part_count), rng.below(part_count))
    var kind = [LineKind.replace, :replace, :replace, :replace, :pair, :kit][rng.below(6)]
    if kind is :kit and lines.any(line => line.kind is :kit and line.left == left) {
      kind = :replace
    }

    if kind is :kit { stock[left] = 0 }

    right: List<(Int, Int)> = if kind is :pair or rng.below(3) == 0 {
      [((left + 1 + rng.below(part_count - 1)) % part_count, 1)]
    } else {
      List.filled_by(
        2 + rng.below(2),
        _ => (rng.below(part_count), 1 + rng.below(4) / 2 * rng.below(3)),
      )
    }

    lines.push(Line { kind, left, right, span: random_span(edit rng, 4) })
  }

  World { lines, stock, fits: List.filled_by(part_count, _ => random_span(edit rng, 10)) }
}

fn Span.has(self, serial: Int) -> Bool { @first <= serial <= @last }

fn Span.written(self) -> Text {
  if @last == serial_count - 1 { "{@first}.." } else { "{@first}..{@last}" }
}

// Returns the catalog file, whose parts are P0, P1 and so on.
pub fn World.written(self) -> Text {
  var text = ""
  for line in @lines {
    symbol = match line.kind {
      :replace => "->"
      :pair => "<->"
      :kit => "="
    }

    right = line.right.map(((part, quantity)) => "{quantity} x P{part}").join(" + ")
    text.add("{line.kind.name} P{line.left} {symbol} {right} for {line.span.written()}\n")
  }

  for part, count in @stock {
    if count > 0 { text.add("stock P{part} {count}\n") }
    text.add("only P{part} for {@fits[part].written()}\n")
  }

  text
}

pub fn number_of(part: Str) -> Int { part[1..].to_int() else panic("parts are P0, P1 and so on") }

// A world at one serial. Each list but `links` has an entry for each part.
pub data View {
  links: List<Link>,
  fits: List<Bool>,
  stock: List<Int>,    // This is 0 for a part that doesn't fit.
  leaders: List<Int>,  // The lowest of the part's equivalents.
}

pub fn World.at(self, serial: Int) -> View {
  var links = List<Link>()
  for line in @lines.filter(line => line.span.has(serial)) {
    links.push(Link { kind: line.kind, left: line.left, right: line.right })
    if line.kind is :pair {
      links.push(Link { kind: :pair, left: line.right[0].0, right: [(line.left, 1)] })
    }
  }

  fits = @fits.map(span => span.has(serial))
  links.retain(link => fits[link.left])
  stock = List.filled_by(part_count, part => if fits[part] { @stock[part] } else { 0 })
  View { links, fits, stock, leaders: lowest_equivalents(links) }
}

pub fn World.can_supply(self, part: Int, count: Int, serial: Int) -> Bool {
  @at(serial).can_supply([(part, count)], [])
}

// Returns `part` and its equivalents, in rising order.
pub fn View.group(self, part: Int) -> List<Int> {
  List.filled_by(part_count, each => each).filter(each => @leaders[each] == @leaders[part])
}

pub fn View.pooled(self, part: Int) -> Int { @group(part).sum(each => @stock[each]) }

// Returns the fewest swaps that lead from `part` to `other`, which is one of its equivalents.
pub fn View.distance(self, part: Int, other: Int) -> Int {
  var reached: List<Int> = [part], swaps = 0
  while not reached.has(other) {
    onward = @links.filter(link => link.is_swap() and reached.has(link.left))
    reached += onward.map(link => link.right[0].0)
    swaps += 1
  }

  swaps
}

// Returns the links from `part` or an equivalent, but for those that only swap it for another.
pub fn View.exits(self, part: Int) -> List<Link> {
  group = @group(part)
  @links.filter(
    link => group.has(link.left) and not (link.is_swap() and group.has(link.right[0].0))
  )
}

// Whether some way of giving one link to each set of equivalents supplies all of `items` together,
// without asking for an `avoided` part or one of its equivalents.
pub fn View.can_supply(self, items: [(Int, Int)], avoided: [Int]) -> Bool {
  var pooled = List.filled(part_count, 0), choices = List.filled(part_count, List<Link>())
  is_allowed = @leaders.map(leader => not avoided.any(part => @leaders[part] == leader))
  for each in 0..part_count {
    if is_allowed[each] { pooled[@leaders[each]] += @stock[each] }
  }

  for link in @links {
    if is_allowed[link.left] { choices[@leaders[link.left]].push(link) }
  }

  var combinations = 1
  for each in choices { combinations *= max(each.size, 1) }
  for combination in 0..combinations {
    var chosen = List<Link?>(), rest = combination, left = copy pooled
    for each in choices {
      chosen.push(each.get(rest % max(each.size, 1)))
      rest /= max(each.size, 1)
    }

    if items.all(((part, count)) => supply(part, count, 0, @leaders, chosen, edit left)) {
      return true
    }
  }

  false
}

fn lowest_equivalents(links: [Link]) -> List<Int> {
  var leads = List.filled_by(part_count, a => List.filled_by(part_count, b => a == b))
  for _ in 0..part_count {
    for link in links.filter(link => link.is_swap()) {
      for a in 0..part_count {
        if leads[a][link.left] { leads[a][link.right[0].0] = true }
      }
    }
  }

  List.filled_by(part_count, a => {
    var lowest = 0
    while not (leads[a][lowest] and leads[lowest][a]) { lowest += 1 }
    lowest
  })
}

fn supply(
  part: Int,
  count: Int,
  depth: Int,
  leaders: [Int],
  chosen: [Link?],
  edit left: [Int],
) -> Bool {
  leader = leaders[part]
  taken = min(count, left[leader])
  left[leader] -= taken
  if taken == count { return true }

  link = chosen[leader] else return false
  depth < part_count and link.right.all(((next, quantity)) => {
    supply(next, (count - taken) * quantity, depth + 1, leaders, chosen, edit left)
  })
}
