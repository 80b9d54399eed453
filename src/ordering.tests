import random
import ./model { World, number_of }
import ./parser

// Returns the order for `count` of A.
fn order_for_a(text: Str, count: Int = 1) -> Text? {
  parsed = parser.parse(text)
  order = try smallest(Network(parsed, "A", 0), [Item { part: "A", quantity: count }])
  order.map(item => "{item.quantity} {item.part}").join(", ")
}

test "the order has the fewest pieces, even if that takes a later line or sharing" {
  forks = "replace A -> 2 x B\nreplace A -> C\n"
  expect order_for_a(forks, 3) == "3 C"
  expect order_for_a(forks + "stock B 4", 3) == "1 C"
  expect order_for_a(forks + "stock B 4\nstock C 1", 3) == ""
}

test "a tie goes to the part that's named first, on a rule's line for any serial" {
  forks = "stock B 0\npart B Belt\nreplace A -> C\nreplace A -> B\n"
  expect order_for_a(forks, 2) == "2 C"
  expect order_for_a("kit OTHER = B + C for 9\n" + forks, 2) == "2 B"
  expect order_for_a("pair Z <-> C\n" + forks, 2) == "2 Z"
}

test "a part that's replaced, is a kit or doesn't fit is never ordered" {
  bar = each("replace B -> Z for 9", "kit B = Z for 9", "only B for 9")
  expect order_for_a("replace A -> B\n{bar}") is none
  expect order_for_a("replace A -> B\nreplace A -> 5 x C\n{bar}") == "5 C"
}

test "a loop is left by ordering, and isn't gone round" {
  looped = "replace A -> B + X\nreplace B -> A + X\n"
  expect order_for_a(looped, 1_000_000) is none
  expect order_for_a(looped + "replace B -> C", 1_000_000) == "1000000 C, 1000000 X"
}

test "counts that are too large for an Int together are more than any stock" {
  most = more_than_any_stock - 1
  parsed = parser.parse("replace A -> B\nreplace B -> C\nreplace C -> A\nreplace C -> D")
  wanted = ["A", "B", "C"].map(part => Item { part, quantity: most })
  expect smallest(Network(parsed, "A", 0), wanted[..1]) == [Item { part: "D", quantity: most }]
  expect smallest(Network(parsed, "A", 0), wanted) is none
}

test "the parts that are kept, and their order, are the model's" (seed: u32) {
  var rng = random.new(seed)
  for _ in 0..20 {
    world = World.random(edit rng)
    (serial, wanted) = (rng.below(model.serial_count), model.random_job(edit rng))
    items = wanted.map(((part, count)) => Item { part: "P{part}", quantity: count })
    parsed = parser.parse("{world.written()}kit ALL = {items.map(item => item.part).join(" + ")}")
    parts = Network(parsed, "ALL", serial)

    kept = suppliable(parts, items)
    expect numbered(kept) == world.kept_of(wanted, serial)
    expect smallest(parts, kept).map(order => numbered(order))
      == world.smallest_order(numbered(kept), serial)
  }
}

fn numbered(items: [Item]) -> List<(Int, Int)> {
  items.map(item => (number_of(item.part), Int(item.quantity)))
}
