import random
import ./model { World }
import ./parser
import ./samples { named, numbered }

// Returns the order for `count` of A.
fn order_for_a(text: Str, count: Int = 1) -> Text? {
  parsed = parser.parse(text)
  order = try smallest(Network(parsed, "A", 0), [Item { part: "A", quantity: count }])
  order.map(item => "{item.quantity} {item.part}").join(", ")
}

test "the order has the fewest pieces, even if that takes a later line or sharing" {
  forks = "replace A -> 2 x B\nreplace A -> C\n"
  expect order_for_a(forks, 3) == "3 C"
  expect order_for_a(forks + "stock B 4", 3) == "1 C"
  expect order_for_a(forks + "stock B 4\nstock C 1", 3) == ""
}

test "a tie goes to the part that's named first, on a rule's line for any serial" {
  forks = "stock B 0\npart B Belt\nreplace A -> C\nreplace A -> B\n"
  expect order_for_a(forks, 2) == "2 C"
  expect order_for_a("kit OTHER = B + C for 9\n" + forks, 2) == "2 B"
  expect order_for_a("pair Z <-> C\n" + forks, 2) == "2 Z"
}

test "a part that's replaced, is a kit or doesn't fit is never ordered" {
  bar = each("replace B -> Z for 9", "kit B = Z for 9", "only B for 9")
  expect order_for_a("replace A -> B\n{bar}") is none
  expect order_for_a("replace A -> B\nreplace A -> 5 x C\n{bar}") == "5 C"
}

test "a loop is left by ordering, and isn't gone round" {
  looped = "replace A -> B + X\nreplace B -> A + X\n"
  expect order_for_a(looped, 1_000_000) is none
  expect order_for_a(looped + "replace B -> C", 1_000_000) == "1000000 C, 1000000 X"
}

test "counts that are too large for an Int together are more than any stock" {
  most = more_than_any_stock - 1
  parsed = parser.parse("replace A -> B\nreplace B -> C\nreplace C -> A\nreplace C -> D")
  wanted = ["A", "B", "C"].map(part => Item { part, quantity: most })
  expect smallest(Network(parsed, "A", 0), wanted[..1]) == [Item { part: "D", quantity: most }]
  expect smallest(Network(parsed, "A", 0), wanted) is none
}

test "the parts that are kept, and their order, are the model's" (seed: u32) {
  var rng = random.new(seed)
  for _ in 0..20 {
    world = World.random(edit rng)
    (serial, wanted) = (rng.below(model.serial_count), model.random_job(edit rng))
    items = named(wanted)
    parsed = parser.parse("{world.written()}kit ALL = {items.map(item => item.part).join(" + ")}")
    parts = Network(parsed, "ALL", serial)

    kept = suppliable(parts, items)
    expect numbered(kept) == world.kept_of(wanted, serial)
    expect smallest(parts, kept).map(order => numbered(order))
      == world.smallest_order(numbered(kept), serial)
  }
}

// Each part's lines, which only lead to later parts. An item is a part and its quantity.
type Lines = List<List<List<(Int, Int)>>>

// Returns the fewest pieces to order for the parts from `part` on, by trying every way to give each
// missing piece to a line. Those before `first_line` have had their share.
fn fewest_pieces(lines: Lines, edit missing: [Int], part: Int, first_line: Int) -> Int {
  own = lines.get(part) else return 0
  if own.is_empty() or missing[part] <= 0 {
    return max(missing[part], 0) + fewest_pieces(lines, edit missing, part + 1, 0)
  }

  var fewest = Int.max_value()
  for at in first_line..own.size {
    times = if at == own.size - 1 { missing[part] } else { 1 }
    change = own[at] + [(part, -1)]
    for (each, quantity) in change { missing[each] += times * quantity }
    fewest = min(fewest, fewest_pieces(lines, edit missing, part, at))
    for (each, quantity) in change { missing[each] -= times * quantity }
  }

  fewest
}

test "the order is the smallest when lines take many pieces of scarce hardware" (seed: u32) {
  var rng = random.new(seed), lines: Lines = List.filled(12, [])
  var text = "kit ALL = P0 + P1 + P2 + P3 + P4 + P5\n", missing = List.filled(12, 0)
  for part in 0..7 {
    for _ in 0..if part == 6 { 1 } else { 2 + rng.below(2) } {
      first = max(part + 1, 6)
      items = List.filled_by(2, _ => (first + rng.below(12 - first), 1 + rng.below(24)))
      lines[part].push(items)
      text.add("replace P{part} -> {items.map(((each, count)) => "{count} x P{each}").join("+")}\n")
    }
  }

  for part in 0..12 {
    missing[part] = if part < 6 { 1 + rng.below(2) } else { -rng.below(50) }
    if part >= 6 { text.add("stock P{part} {-missing[part]}\n") }
  }

  parsed = parser.parse(text)
  wanted = List.filled_by(6, part => Item { part: "P{part}", quantity: missing[part] })
  expect smallest(Network(parsed, "ALL", 0), wanted)?.sum(item => item.quantity)
    == fewest_pieces(lines, edit missing, 0, 0)
}
