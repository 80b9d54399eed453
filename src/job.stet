// A whole repair: several parts for one serial, which share one stock.
import ./catalog { Catalog, Item, Items, Rule }
import ./network { Network }
import ./ordering
import ./serials { Restriction, Serial }
import ./trail { Stop, Trail }

// A job is filled as a kit with this number, which no catalog file can spell.
const kit_number = "(job)"

// `picks` and `order` are in order of part numbers. The other lists are as the parts were named.
pub data Job {
  serial: Serial,
  picks: List<Item> = [],  // What's on the shelf now.
  order: List<Item> = [],
  left_out: List<Item>,
  trails: List<Stop> = [],  // These have no branch that's off the route.
}

// With its order on the shelf, the total stock would be too large to count.
pub data TooLarge {}

// No part may be `wanted` twice.
pub fn Job.new(catalog: Catalog, wanted: Items, serial: Serial) -> Job {
  whole = with_kit(catalog, wanted)
  parts = Network(whole, kit_number, serial)
  kept = Items.of(ordering.suppliable(parts, wanted)) else return Job { serial, left_out: wanted }
  order = ordering.smallest(parts, kept) else fail TooLarge {}

  var delivered = with_kit(catalog, kept)
  for item in order {
    delivered.add_order(item) catch _ { panic("an order can be put in stock") }
  }

  route = Trail(delivered, kit_number, serial, :route_only)
  [contents] = route.start.branches() else panic("a job has a route once its order is in")

  is_kept = Set.of(kept)
  Job {
    serial,
    picks: on_shelf(catalog, route.picks),
    order,
    left_out: wanted.filter(item => not is_kept.has(item)),
    trails: contents.stops,
  }
}

fn with_kit(take catalog: Catalog, items: Items) -> Catalog {
  serials = Restriction.unlimited()
  kit = Rule { kind: :kit_contents, old_part: kit_number, items, serials, line: 0 }
  catalog.add_rule(kit) catch _ { panic("no catalog has the job's own number") }
  catalog
}

// Returns as much of `needs` as is in stock.
fn on_shelf(catalog: Catalog, needs: [Item]) -> List<Item> {
  needs
    .filter(need => catalog.stock_of(need.part) > 0)
    .map(need => Item { ..need, quantity: min(need.quantity, catalog.stock_of(need.part)) })
}
