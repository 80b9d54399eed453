import random
import ./model { World }
import ./parser
import ./samples { named, numbered }
import ./trail { Branch }

// Returns a card's stop as a plan with this order should have it.
fn Stop.in_plan(self, order: [Item]) -> Stop {
  on_order = order.filter(item => item.part == @part or @equivalents.has(item.part))
  :branches(all) = @onward else return Stop { ..self, on_order }
  chosen = all
    .filter(branch => branch.standing is :chosen)
    .map(branch => Branch { ..branch, stops: branch.stops.map(next => next.in_plan(order)) })
  Stop { ..self, on_order, onward: :branches(chosen) }
}

fn count_of(items: [Item], part: Str) -> Int {
  items.sum(item => if item.part == part { item.quantity } else { 0 })
}

test "a plan has the model's order, and the route of a kit that has that order in stock" (
  seed: u32,
) {
  var rng = random.new(seed)
  for _ in 0..20 {
    world = World.random(edit rng)
    (serial, wanted) = (rng.below(model.serial_count), model.random_job(edit rng))
    parsed = parser.parse(world.written())
    plan = Plan(parsed, named(wanted), serial)

    kept = world.kept_of(wanted, serial)
    expect numbered(plan.left_out) == wanted.filter(item => not kept.has(item))
    expect world.smallest_order(kept, serial) == numbered(plan.order)
    if kept.is_empty() {
      expect plan.picks.is_empty() and plan.trails.is_empty()
      continue
    }

    // The kit's line has a part of its own, so that it isn't listed as an earlier line is.
    contents = kept.map(((part, count)) => "{count} x P{part} + ").join("")
    text = "{world.restocked(numbered(plan.order)).written()}kit ALL = {contents}Z\nstock Z 1"
    kit = Trail(parser.parse(text), "ALL", serial)
    expect plan.trails == kit.start.in_plan(plan.order).branches()[0].stops[..kept.size]

    for number in 0..model.part_count {
      part = "P{number}"
      (picked, ordered) = (count_of(plan.picks, part), count_of(plan.order, part))
      expect picked + ordered == count_of(kit.picks, part) and picked <= parsed.stock_of(part)
    }

    expect plan.picks.map(pick => pick.part).is_sorted()
  }
}

test "an order is exact up to the largest stock, and is refused beyond it" {
  parsed = parser.parse("kit A = 2 x B\nstock B 6")
  most = Int.max_value() / 2
  expect Plan(parsed, [Item { part: "A", quantity: most }], 0).order
    == [Item { part: "B", quantity: 2 * most - 6 }]
  expect Plan(parsed, [Item { part: "A", quantity: most + 1 }], 0) fails TooLarge {}
}
