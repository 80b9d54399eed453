// What to pick and order for a job at one serial, with all of its parts sharing one stock.
import ./catalog { Catalog, Item, Items, PartNumber, Rule }
import ./network { Network }
import ./ordering { is_current }
import ./route
import ./serials { Restriction, Serial }
import ./soundness { is_sound }
import ./trail { Stop, Trail }

// A job is filled as a kit with this number, which no catalog file can spell.
pub const kit_number = "(job)"

// `picks` and `order` are in order of part numbers. The other lists are as the parts were named.
pub data Plan {
  picks: List<Item> = [],  // What's on the shelf now.
  order: List<Item> = [],
  left_out: List<Item>,
  trails: List<Stop> = [],  // These have no branch that's off the route.
}

// With its order on the shelf, the total stock would be too large to count.
pub data TooLarge {}

// No part may be `wanted` twice.
pub fn Plan.new(catalog: Catalog, wanted: Items, serial: Serial) -> Plan {
  claim if succeeds { is_right(catalog, wanted, serial, result) }

  whole = with_kit(catalog, wanted, [])
  parts = Network(whole, kit_number, serial)
  kept = Items.of(ordering.suppliable(parts, wanted)) else return Plan { left_out: wanted }
  smallest = ordering.smallest(parts, kept) else fail TooLarge {}

  delivered = with_kit(catalog, kept, smallest)
  kit = Trail(delivered, kit_number, serial, :route_only)
  [contents] = kit.start.branches() else panic("a job has a route once its order is in")
  if contents.standing is not :chosen { panic("a job's trail has only its route") }

  (picks, order) = split(catalog, kit.picks)
  if order != smallest { panic("any route needs all of the smallest order") }

  is_kept = Set.of(kept)
  left_out = wanted.filter(item => not is_kept.has(item))
  Plan { picks, order, left_out, trails: contents.stops }
}

// Whether the plan is exact at this serial, picks no more than is in stock, and orders only what's
// current there. Nothing may be ordered while some of it is left on the shelf.
pub spec fn is_right(catalog: Catalog, wanted: [Item], serial: Int, plan: Plan) -> Bool {
  is_exact(catalog, wanted, serial, plan)
    and (every pick in plan.picks { pick.quantity <= (catalog.stock.get(pick.part) else 0) })
    and every item in plan.order {
      is_current(catalog, item.part, serial)
        and total(plan.picks, item.part) >= (catalog.stock.get(item.part) else 0)
    }
}

// A plan that's right at one serial is right at any other that's alike for all the parts ahead.
pub proof fn stays_right(
  catalog: Catalog,
  wanted: [Item],
  ahead: Set<PartNumber>,
  a: Serial,
  b: Serial,
  plan: Plan,
) {
  require ahead.has(kit_number), every item in wanted { ahead.has(item.part) }
  require route.is_closed(catalog, ahead), route.are_alike(catalog, ahead, a, b)
  require is_right(catalog, wanted, a, plan)
  claim is_right(catalog, wanted, b, plan)

  prove every delivered: Catalog {
    every kit: Trail {
      if adds_kit(catalog, delivered)
          and (every item in delivered.rules[catalog.rules.size].items { wanted.has(item) })
          and is_sound(delivered, kit_number, a, kit) {
        is_sound(delivered, kit_number, b, kit) and every pick in kit.picks { ahead.has(pick.part) }
      }
    }
  } by {
    soundness.stays_sound(delivered, kit_number, ahead, a, b, kit)
    soundness.picks_are_ahead(delivered, kit_number, ahead, a, kit)
  }

  prove every item in plan.order { ahead.has(item.part) }
}

// Whether the plan has the trails of a valid route for all that isn't left out, and its picks and
// its order add up to just what that route needs.
spec fn is_exact(catalog: Catalog, wanted: [Item], serial: Int, plan: Plan) -> Bool {
  if plan.trails.size == 0 {
    return plan.picks.size == 0 and plan.order.size == 0 and plan.left_out == wanted
  }

  any delivered: Catalog {
    adds_kit(catalog, delivered)
      and (every item: Item {
        delivered.rules[catalog.rules.size].items.has(item)
          == (wanted.has(item) and not plan.left_out.has(item))
      })
      and any kit: Trail {
        is_sound(delivered, kit_number, serial, kit) and fills(plan, kit)
      }
  }
}

spec fn fills(plan: Plan, kit: Trail) -> Bool {
  kit.start.standing is :chosen
    and kit.start.onward is :branches([contents])
    and identical(contents.stops, plan.trails)
    and every part: Text {
      total(plan.picks, part) + total(plan.order, part) == total(kit.picks, part)
    }
}

// Whether `after` has the rules and restrictions of `before`, and then a rule for the job's kit.
spec fn adds_kit(before: Catalog, after: Catalog) -> Bool {
  after.rules.size == before.rules.size + 1
    and after.rules[..before.rules.size] == before.rules
    and after.rules[before.rules.size].old_part == kit_number
    and after.rules[before.rules.size].serials.ranges == [serials.every_serial]
    and after.restrictions == before.restrictions
}

spec fn total(items: [Item], part: Str) -> Int {
  items.sum(item => if item.part == part { item.quantity } else { 0 })
}

// Returns the catalog with `items` as the job's kit, and `order` in stock.
fn with_kit(take catalog: Catalog, items: Items, order: [Item]) -> Catalog {
  claim adds_kit(old catalog, result) and result.rules[result.rules.size - 1].items == items

  unlimited = Restriction.unlimited()
  kit = Rule { kind: :kit_contents, old_part: kit_number, items, serials: unlimited, line: 0 }
  catalog.add_rule(kit) catch _ { panic("no catalog has the job's own number") }
  for item in order {
    catalog.add_order(item) catch _ { panic("an order can be put in stock") }
  }

  catalog
}

// Returns as much of `needs` as is in stock, and the rest.
fn split(catalog: Catalog, needs: [Item]) -> (List<Item>, List<Item>) {
  claim is_split(catalog, needs, result.0, result.1)

  var picks = List<Item>(), order = List<Item>()
  for at, need in needs {
    invariant is_split(catalog, needs[..at], picks, order)

    stock = catalog.stock_of(need.part)
    if stock > 0 {
      picks.push(Item { ..need, quantity: min(need.quantity, stock) })
    }

    if need.quantity > stock { order.push(Item { ..need, quantity: need.quantity - stock }) }
  }

  (picks, order)
}

spec fn is_split(catalog: Catalog, needs: [Item], picks: [Item], order: [Item]) -> Bool {
  (every part: Text {
    total(picks, part) + total(order, part) == total(needs, part)
  })
    and (every pick in picks { pick.quantity <= (catalog.stock.get(pick.part) else 0) })
    and every item in order {
      total(picks, item.part) >= (catalog.stock.get(item.part) else 0)
    }
}
