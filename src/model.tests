// Small random catalogs, and a slow way to tell what they can supply. It shares no code with the
// program.
import random

pub const part_count = 7

// The restrictions are all within these, and the last one behaves like every higher serial.
pub const serial_count = 5

data Span { first: Int, last: Int }
type LineKind = replace | pair | kit
data Line { kind: LineKind, left: Int, right: List<(Int, Int)>, span: Span }

// One direction of a line. Each item is a part and its quantity.
data Link { left: Int, right: List<(Int, Int)>, is_swap: Bool }

pub type World { lines: List<Line>, stock: List<Int>, fits: List<Span> }

fn random_span(edit rng: random.Rng, one_in: Int) -> Span {
  if rng.below(one_in) > 0 { return Span { first: 0, last: serial_count - 1 } }
  (a, b) = (rng.below(serial_count), rng.below(serial_count))
  Span { first: min(a, b), last: max(a, b) }
}

pub fn World.random(edit rng: random.Rng) -> World {
  var stock =
    List.filled_by(part_count, part => if part == 0 { 0 } else { max(rng.below(9) - 3, 0) })
  var lines = List<Line>()
  for _ in 0..3 + rng.below(10) {
    left = min(rng.below(part_count), rng.below(part_count))
    var kind = [LineKind.replace, :replace, :replace, :replace, :pair, :kit][rng.below(6)]
    if kind is :kit and lines.any(line => line.kind is :kit and line.left == left) {
      kind = :replace
    }

    if kind is :kit { stock[left] = 0 }

    right: List<(Int, Int)> = if kind is :pair or rng.below(3) == 0 {
      [((left + 1 + rng.below(part_count - 1)) % part_count, 1)]
    } else {
      List.filled_by(
        2 + rng.below(2),
        _ => (rng.below(part_count), 1 + rng.below(4) / 2 * rng.below(3)),
      )
    }

    lines.push(Line { kind, left, right, span: random_span(edit rng, 4) })
  }

  World { lines, stock, fits: List.filled_by(part_count, _ => random_span(edit rng, 10)) }
}

fn Span.has(self, serial: Int) -> Bool { @first <= serial <= @last }

fn Span.written(self) -> Text {
  if @last == serial_count - 1 { "{@first}.." } else { "{@first}..{@last}" }
}

// Returns the catalog file, whose parts are P0, P1 and so on.
pub fn World.written(self) -> Text {
  var text = ""
  for line in @lines {
    symbol = match line.kind {
      :replace => "->"
      :pair => "<->"
      :kit => "="
    }

    right = line.right.map(((part, quantity)) => "{quantity} x P{part}").join(" + ")
    text.add("{line.kind.name} P{line.left} {symbol} {right} for {line.span.written()}\n")
  }

  for part, count in @stock {
    if count > 0 { text.add("stock P{part} {count}\n") }
    text.add("only P{part} for {@fits[part].written()}\n")
  }

  text
}

// Whether some way of giving one link to each set of equivalents supplies `count` of `part`.
pub fn World.can_supply(self, part: Int, count: Int, serial: Int) -> Bool {
  var links = List<Link>()
  for line in @lines.filter(line => line.span.has(serial)) {
    is_swap = line.kind is not :kit and line.right is [(_, 1)]
    links.push(Link { left: line.left, right: line.right, is_swap })
    if line.kind is :pair {
      links.push(Link { left: line.right[0].0, right: [(line.left, 1)], is_swap })
    }
  }

  links.retain(link => @fits[link.left].has(serial))
  leaders = lowest_equivalents(links)

  var pooled = List.filled(part_count, 0), choices = List.filled(part_count, List<Link>())
  for each in 0..part_count {
    if @fits[each].has(serial) { pooled[leaders[each]] += @stock[each] }
  }

  for link in links { choices[leaders[link.left]].push(link) }

  var combinations = 1
  for each in choices { combinations *= max(each.size, 1) }
  for combination in 0..combinations {
    var chosen = List<Link?>(), rest = combination, left = copy pooled
    for each in choices {
      chosen.push(each.get(rest % max(each.size, 1)))
      rest /= max(each.size, 1)
    }

    if supply(part, count, 0, leaders, chosen, edit left) { return true }
  }

  false
}

fn lowest_equivalents(links: [Link]) -> List<Int> {
  var leads = List.filled_by(part_count, a => List.filled_by(part_count, b => a == b))
  for _ in 0..part_count {
    for link in links.filter(link => link.is_swap) {
      for a in 0..part_count {
        if leads[a][link.left] { leads[a][link.right[0].0] = true }
      }
    }
  }

  List.filled_by(part_count, a => {
    var lowest = 0
    while not (leads[a][lowest] and leads[lowest][a]) { lowest += 1 }
    lowest
  })
}

fn supply(
  part: Int,
  count: Int,
  depth: Int,
  leaders: [Int],
  chosen: [Link?],
  edit left: [Int],
) -> Bool {
  leader = leaders[part]
  taken = min(count, left[leader])
  left[leader] -= taken
  if taken == count { return true }

  link = chosen[leader] else return false
  depth < part_count and link.right.all(((next, quantity)) => {
    supply(next, (count - taken) * quantity, depth + 1, leaders, chosen, edit left)
  })
}
