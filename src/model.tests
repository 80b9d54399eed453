// Small random catalogs, and a slow way to tell what they can supply. It shares no code with the
// program.
import random

pub const part_count = 7

// The restrictions are all within these, and the last one behaves like every higher serial.
pub const serial_count = 5

data Span { first: Int, last: Int }
data Spans { any_of: List<Span> }  // With none, there's no restriction.
pub type LineKind = replace | pair | kit
data Line { kind: LineKind, left: Int, right: List<(Int, Int)>, spans: Spans }

// One direction of a line. Each item is a part and its quantity.
pub data Link { kind: LineKind, left: Int, right: List<(Int, Int)> }

fn Link.is_swap(self) -> Bool { @kind is not :kit and @right is [(_, 1)] }

pub type World { lines: List<Line>, stock: List<Int>, fits: List<Spans>, is_stock_first: Bool }

fn random_spans(edit rng: random.Rng, one_in: Int) -> Spans {
  count = if rng.below(one_in) > 0 { 0 } else { 1 + rng.below(3) / 2 }
  Spans {
    any_of: List.filled_by(count, _ => {
      (a, b) = (rng.below(serial_count), rng.below(serial_count))
      Span { first: min(a, b), last: max(a, b) }
    }),
  }
}

pub fn World.random(edit rng: random.Rng) -> World {
  var stock =
    List.filled_by(part_count, part => if part == 0 { 0 } else { max(rng.below(9) - 3, 0) })
  var lines = List<Line>()
  for _ in 0..3 + rng.below(10) {
    left = min(rng.below(part_count), rng.below(part_count))
    var kind = [LineKind.replace, :replace, :replace, :replace, :pair, :kit][rng.below(6)]
    spans = random_spans(edit rng, if kind is :kit { 2 } else { 4 })
    is_listed =
      lines.any(line => line.kind is :kit and line.left == left and line.spans.meets(spans))
    if kind is :kit and is_listed { kind = :replace }

    if kind is :kit { stock[left] = 0 }

    right: List<(Int, Int)> = if kind is :pair or rng.below(3) == 0 {
      quantity = if kind is not :pair and rng.below(5) == 0 { 2 } else { 1 }
      [((left + 1 + rng.below(part_count - 1)) % part_count, quantity)]
    } else {
      List.filled_by(
        2 + rng.below(2),
        _ => (rng.below(part_count), 1 + rng.below(4) / 2 * rng.below(3)),
      )
    }

    lines.push(Line { kind, left, right, spans })
  }

  if rng.below(2) == 0 { add_forks(edit rng, edit lines, edit stock) }

  fits = List.filled_by(part_count, _ => random_spans(edit rng, 10))
  World { lines, stock, fits, is_stock_first: rng.below(2) == 0 }
}

// Makes it likely that several of a part are missing, and that no one line can supply them all.
fn add_forks(edit rng: random.Rng, edit lines: List<Line>, edit stock: [Int]) {
  for part in 1..3 {
    stock[part] /= 4
    for _ in 0..2 {
      right: List<(Int, Int)> = [(part + 1 + rng.below(part_count - part - 1), 1)]
      lines.insert(rng.below(lines.size), Line {
        kind: :replace,
        left: part,
        right,
        spans: Spans { any_of: [] },
      })
    }
  }

  for edit line in lines {
    if line.left == 0 and line.kind is not :pair {
      line.right[0] = (1 + rng.below(2), 2 + rng.below(5))
    }
  }
}

fn Spans.has(self, serial: Int) -> Bool {
  @any_of.is_empty() or @any_of.any(span => span.first <= serial <= span.last)
}

fn Spans.meets(self, other: Spans) -> Bool {
  any serial in 0..serial_count { @has(serial) and other.has(serial) }
}

fn Span.written(self) -> Text {
  if @last == serial_count - 1 { return "{@first}.." }
  if @first == @last { return "{@first}" }
  if @first == 0 { "..{@last}" } else { "{@first}..{@last}" }
}

fn Spans.written(self) -> Text {
  if @any_of.is_empty() { "" } else { " for {@any_of.map(span => span.written()).join(" or ")}" }
}

// Returns the catalog file, whose parts are P0, P1 and so on. Its stock is multiplied by `scale`.
pub fn World.written(self, scale: Int = 1) -> Text {
  var rules = "", counts = ""
  for line in @lines {
    symbol = match line.kind {
      :replace => "->"
      :pair => "<->"
      :kit => "="
    }

    right = line.right.map(((part, quantity)) => "{quantity} x P{part}").join(" + ")
    rules.add("{line.kind.name} p{line.left} {symbol} {right}{line.spans.written()}\n")
  }

  for part, count in @stock {
    is_restricted = not @fits[part].any_of.is_empty()

    // An `only` line needs another line to name its part.
    if count > 0 or (is_restricted and not @lines.any(line => line.left == part)) {
      counts.add("stock P{part} {count * scale}\n")
    }

    if is_restricted { counts.add("only P{part}{@fits[part].written()}\n") }
  }

  if @is_stock_first { counts + rules } else { rules + counts }
}

// Returns a world that means the same. Each line with no restriction becomes two, for low and high
// serials, and the second lists its parts in another way.
pub fn World.restated(self, edit rng: random.Rng) -> World {
  var lines = List<Line>()
  for line in @lines {
    if not line.spans.any_of.is_empty() {
      lines.push(line)
      continue
    }

    var right = line.right.flat_map(((part, quantity)) => {
      if rng.below(2) == 0 { List.filled(quantity, (part, 1)) } else { [(part, quantity)] }
    })

    rng.shuffle(edit right)

    cut = 1 + rng.below(serial_count - 1)
    (low, high) = (Span { first: 0, last: cut - 1 }, Span { first: cut, last: serial_count - 1 })
    lines.push(Line { ..line, spans: Spans { any_of: [low] } })
    lines.push(Line { ..line, right, spans: Spans { any_of: [high] } })
  }

  World { ..self, lines }
}

// Whether `part` gets a card.
pub fn World.is_old(self, part: Int) -> Bool {
  @lines.any(line => match line.kind {
    :replace => line.left == part
    :pair => @stock[part] == 0 and (line.left == part or line.right[0].0 == part)
    :kit => false
  })
}

pub fn number_of(part: Str) -> Int { part[1..].to_int() else panic("parts are P0, P1 and so on") }

// A world at one serial. Each list but `links` has an entry for each part.
pub data View {
  links: List<Link>,
  fits: List<Bool>,
  stock: List<Int>,    // This is 0 for a part that doesn't fit.
  leaders: List<Int>,  // The lowest of the part's equivalents.
}

fn count_in(items: [(Int, Int)], part: Int) -> Int {
  items.sum(((each, quantity)) => if each == part { quantity } else { 0 })
}

// Returns `items` as they're written by the first line that has just as many of each part.
fn World.as_first_listed(self, items: [(Int, Int)]) -> List<(Int, Int)> {
  first = @lines.first_where(line => {
    every part in 0..part_count { count_in(line.right, part) == count_in(items, part) }
  }) else panic("the items are from a line")

  first.right
}

pub fn World.at(self, serial: Int) -> View {
  var links = List<Link>()
  for line in @lines.filter(line => line.spans.has(serial)) {
    links.push(Link { kind: line.kind, left: line.left, right: @as_first_listed(line.right) })
    if line.kind is :pair {
      links.push(Link { kind: :pair, left: line.right[0].0, right: [(line.left, 1)] })
    }
  }

  fits = @fits.map(spans => spans.has(serial))
  links.retain(link => fits[link.left])
  stock = List.filled_by(part_count, part => if fits[part] { @stock[part] } else { 0 })
  View { links, fits, stock, leaders: lowest_equivalents(links) }
}

pub fn World.can_supply(self, part: Int, count: Int, serial: Int) -> Bool {
  @at(serial).can_supply([(part, count)], [])
}

// Returns `part` and its equivalents, in rising order.
pub fn View.group(self, part: Int) -> List<Int> {
  List.filled_by(part_count, each => each).filter(each => @leaders[each] == @leaders[part])
}

pub fn View.pooled(self, part: Int) -> Int { @group(part).sum(each => @stock[each]) }

// Returns the fewest swaps that lead from `part` to `other`, which is one of its equivalents.
pub fn View.distance(self, part: Int, other: Int) -> Int {
  var reached: List<Int> = [part], swaps = 0
  while not reached.has(other) {
    onward = @links.filter(link => link.is_swap() and reached.has(link.left))
    reached += onward.map(link => link.right[0].0)
    swaps += 1
  }

  swaps
}

// Returns the links from `part` or an equivalent, in the catalog's order, but for those that only
// swap it for another.
pub fn View.exits(self, part: Int) -> List<Link> {
  group = @group(part)
  @links.filter(
    link => group.has(link.left) and not (link.is_swap() and group.has(link.right[0].0))
  )
}

// Whether all of `items` can be supplied together, without asking for an `avoided` part or one of
// its equivalents.
pub fn View.can_supply(self, items: [(Int, Int)], avoided: [Int]) -> Bool {
  not @asks_for(items, avoided) and @can_exchange(items, avoided)
}

fn View.asks_for(self, items: [(Int, Int)], parts: [Int]) -> Bool {
  items.any(((each, _)) => parts.any(part => @leaders[part] == @leaders[each]))
}

// The same, but `items` may have avoided parts. It tries every link for each missing piece in turn.
pub fn View.can_exchange(self, items: [(Int, Int)], avoided: [Int]) -> Bool {
  links = @links.filter(link => not @asks_for(link.right, avoided))
  var pooled = [0; part_count], start = [0; part_count]
  for part, count in @stock { pooled[@leaders[part]] += count }
  for (part, count) in items { start[@leaders[part]] += count }

  var seen = Set.of([start]), waiting = List.filled(1, start)
  while waiting.pop() is some(needs) {
    // An exchange never leaves fewer pieces to find.
    if needs.sum() > pooled.sum() { continue }

    short = @leaders.first_where(leader => needs[leader] > pooled[leader]) else return true
    for link in links {
      if @leaders[link.left] != short { continue }

      var next = needs
      next[short] -= 1
      for (part, quantity) in link.right { next[@leaders[part]] += quantity }
      if seen.add(next) { waiting.push(next) }
    }
  }

  false
}

// Whether `items` can be supplied with one link for each set of equivalents.
pub fn View.can_supply_unshared(self, items: [(Int, Int)], avoided: [Int]) -> Bool {
  var pooled = List.filled(part_count, 0), choices = List.filled(part_count, List<Link>())
  is_allowed = @leaders.map(leader => not avoided.any(part => @leaders[part] == leader))
  for each in 0..part_count {
    if is_allowed[each] { pooled[@leaders[each]] += @stock[each] }
  }

  for link in @links {
    if is_allowed[link.left] { choices[@leaders[link.left]].push(link) }
  }

  var combinations = 1
  for each in choices { combinations *= max(each.size, 1) }
  for combination in 0..combinations {
    var chosen = List<Link?>(), rest = combination, left = copy pooled
    for each in choices {
      chosen.push(each.get(rest % max(each.size, 1)))
      rest /= max(each.size, 1)
    }

    if items.all(((part, count)) => supply(part, count, 0, @leaders, chosen, edit left)) {
      return true
    }
  }

  false
}

fn lowest_equivalents(links: [Link]) -> List<Int> {
  var leads = List.filled_by(part_count, a => List.filled_by(part_count, b => a == b))
  for _ in 0..part_count {
    for link in links.filter(link => link.is_swap()) {
      for a in 0..part_count {
        if leads[a][link.left] { leads[a][link.right[0].0] = true }
      }
    }
  }

  List.filled_by(part_count, a => {
    var lowest = 0
    while not (leads[a][lowest] and leads[lowest][a]) { lowest += 1 }
    lowest
  })
}

fn supply(
  part: Int,
  count: Int,
  depth: Int,
  leaders: [Int],
  chosen: [Link?],
  edit left: [Int],
) -> Bool {
  leader = leaders[part]
  taken = min(count, left[leader])
  left[leader] -= taken
  if taken == count { return true }

  link = chosen[leader] else return false
  depth < part_count and link.right.all(((next, quantity)) => {
    supply(next, (count - taken) * quantity, depth + 1, leaders, chosen, edit left)
  })
}

// Returns a few different parts, each with its count.
pub fn random_job(edit rng: random.Rng) -> List<(Int, Int)> {
  parts = List.filled_by(1 + rng.below(4), _ => min(rng.below(part_count), rng.below(part_count)))
  Set.of(parts).keys().map(part => (part, 1 + rng.below(4)))
}

pub fn World.can_order(self, part: Int, serial: Int) -> Bool {
  @fits[part].has(serial) and not @lines.any(line => line.left == part and line.kind is not :pair)
}

pub fn World.restocked(self, order: [(Int, Int)]) -> World {
  var stock = @stock
  for (part, count) in order { stock[part] += count }
  World { ..self, stock }
}

// Returns the parts of a job that aren't left out.
pub fn World.kept_of(self, wanted: [(Int, Int)], serial: Int) -> List<(Int, Int)> {
  var kept = List<(Int, Int)>()
  for item in wanted {
    if @smallest_order(kept + [item], serial) is not none { kept.push(item) }
  }

  kept
}

// Returns the best of the orders that would fill `items`, by listing all that they could end in.
pub fn World.smallest_order(self, items: [(Int, Int)], serial: Int) -> List<(Int, Int)>? {
  view = @at(serial)
  parts = List.filled_by(part_count, part => part)
  named = @lines.flat_map(line => [line.left] + line.right.map(((part, _)) => part))
  ranked = Set.of(named + parts).keys().filter(part => @can_order(part, serial))
  buyers = parts.map(part => ranked.first_where(each => view.group(part).has(each)))
  most = parts.map(part => if buyers[part] is none { view.pooled(part) } else { Int.max_value() })

  orders = view.endings(items, [], most).map(pieces => {
    var order = [0; part_count]
    for part, count in pieces {
      if buyers[part] is some(buyer) { order[buyer] += max(count - view.pooled(part), 0) }
    }

    order
  })

  best = try orders.min_by(order => (order.sum(), ranked.map(part => -order[part])))
  parts.filter(part => best[part] > 0).map(part => (part, best[part]))
}

// How many are needed of each set of equivalents, under its lowest part.
type Pieces = [Int; part_count]

// Returns what `items` can end in, with at most `most` of each part, if each piece is either kept
// or exchanged, but never for a part that's `above` it.
fn View.endings(self, items: [(Int, Int)], above: [Int], most: [Int]) -> List<Pieces> {
  if @asks_for(items, above) { return [] }

  var totals: List<Pieces> = [[0; part_count]]
  for (part, count) in items {
    var itself = [0; part_count]
    itself[@leaders[part]] = 1
    ways = [itself] + @exits(part).flat_map(link => @endings(link.right, above + [part], most))
    for _ in 0..count { totals = with_one_of(totals, ways, most) }
  }

  totals
}

// Adds each of `ways` to each of `totals`, and drops a sum that needs all that another does.
fn with_one_of(totals: [Pieces], ways: [Pieces], most: [Int]) -> List<Pieces> {
  var sums = Set<Pieces>(), least = List<Pieces>()
  for total in totals {
    for way in ways {
      var sum = total
      for part, count in way { sum[part] += count }
      if is_within(sum, most) { sums.add(sum) }
    }
  }

  for sum in sums.keys().sorted_by(sum => sum.sum()) {
    if not least.any(other => is_within(other, sum)) { least.push(sum) }
  }

  least
}

fn is_within(pieces: [Int], most: [Int]) -> Bool {
  every part, count in pieces { count <= most[part] }
}
