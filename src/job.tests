import random
import ./model { World, number_of }
import ./parser
import ./reader
import ./trail { Branch }

// Returns a card's stop as a job with this order should have it.
fn Stop.in_job(self, order: [Item]) -> Stop {
  on_order = order.filter(item => item.part == @part or @equivalents.has(item.part))
  :branches(all) = @onward else return Stop { ..self, on_order }
  chosen = all
    .filter(branch => branch.standing is :chosen)
    .map(branch => Branch { ..branch, stops: branch.stops.map(next => next.in_job(order)) })
  Stop { ..self, on_order, onward: :branches(chosen) }
}

fn numbered(items: [Item]) -> List<(Int, Int)> {
  items.map(item => (number_of(item.part), Int(item.quantity)))
}

fn count_of(items: [Item], part: Str) -> Int {
  items.sum(item => if item.part == part { item.quantity } else { 0 })
}

test "a job has the model's order, and the route of a kit that has that order in stock" (
  seed: u32,
) {
  var rng = random.new(seed)
  for _ in 0..20 {
    world = World.random(edit rng)
    (serial, wanted) = (rng.below(model.serial_count), model.random_job(edit rng))
    parsed = parser.parse(world.written())
    job = Job(parsed, wanted.map(((part, quantity)) => Item { part: "P{part}", quantity }), serial)

    kept = world.kept_of(wanted, serial)
    expect numbered(job.left_out) == wanted.filter(item => not kept.has(item))
    expect world.smallest_order(kept, serial) == numbered(job.order)
    if kept.is_empty() {
      expect job.picks.is_empty() and job.trails.is_empty()
      continue
    }

    // The kit's line has a part of its own, so that it isn't listed as an earlier line is.
    contents = kept.map(((part, count)) => "{count} x P{part} + ").join("")
    text = "{world.restocked(numbered(job.order)).written()}kit ALL = {contents}Z\nstock Z 1"
    kit = Trail(parser.parse(text), "ALL", serial)
    expect job.trails == kit.start.in_job(job.order).branches()[0].stops[..kept.size]

    for number in 0..model.part_count {
      part = "P{number}"
      (picked, ordered) = (count_of(job.picks, part), count_of(job.order, part))
      expect picked + ordered == count_of(kit.picks, part) and picked <= parsed.stock_of(part)
    }

    expect job.picks.map(pick => pick.part).is_sorted()
  }
}

test "an order is exact up to the largest stock, and is refused beyond it" {
  parsed = parser.parse("kit A = 2 x B\nstock B 6")
  most = Int.max_value() / 2
  expect Job(parsed, [Item { part: "A", quantity: most }], 0).order
    == [Item { part: "B", quantity: 2 * most - 6 }]
  expect Job(parsed, [Item { part: "A", quantity: most + 1 }], 0) fails TooLarge {}
}

test "each serial of a range is in one band, which has the model's order and that serial's job" (
  seed: u32,
) {
  var rng = random.new(seed)
  for _ in 0..5 {
    world = World.random(edit rng)
    (possible, wanted) = (reader.random_serials(edit rng), model.random_job(edit rng))
    parsed = parser.parse(world.written())
    items = wanted.map(((part, quantity)) => Item { part: "P{part}", quantity })
    planned = plans(parsed, items, possible)
    for serial in [0, 1, 2, 3, 4, 5, serials.last_serial] {
      holding = planned.filter(band => band.ranges.any(range => range.has(serial)))
      if not possible.has(serial) {
        expect holding.is_empty()
        continue
      }

      expect holding.map(band => band.content) == [Job(parsed, items, serial)]
      alike = min(serial, model.serial_count - 1)
      expect world.smallest_order(world.kept_of(wanted, alike), alike)
        == numbered(holding[0].content.order)
    }

    // The bands are in order, and are merged as far as they can be.
    expect Set.of(planned.map(band => band.content)).size == planned.size
    expect planned.map(band => band.ranges[0].first).is_sorted()
    for band in planned {
      for at in 1..band.ranges.size { expect band.ranges[at - 1].last + 1 < band.ranges[at].first }
    }
  }
}

// Returns the serials of each band of a job for one A and one B.
fn bands_of(text: Str) -> Text {
  plans(parser.parse(text), [Item { part: "A" }, Item { part: "B" }], serials.every_serial)
    .map(band => band.ranges.map(range => range.in_words()).join(", "))
    .join(" | ")
}

test "a job is split by a restriction on any of its parts, or on its route" {
  expect bands_of("stock A 1\nstock B 1\nonly B for 5..9") == "up to 4, from 10 | 5 to 9"
  expect bands_of("replace A -> C for 3..\nreplace B -> D\nonly D for ..7")
    == "up to 2 | 3 to 7 | from 8"
}

test "a job isn't split by a restriction that's off its route" {
  expect bands_of("replace A -> C\nreplace A -> D for 5..\nstock B 1\nstock C 1") == "any"
  expect bands_of("replace A -> C for ..4\nreplace A -> C for 5..\nstock B 1") == "any"
}

test "a range is refused if the order is too large at any of its serials" {
  parsed = parser.parse("replace A -> B for ..8\nreplace A -> 2 x B for 9..")
  wanted: Items = [Item { part: "A", quantity: Int.max_value() - 1 }]
  expect plans(parsed, wanted, Range { first: 0, last: 8 }).size == 1
  expect plans(parsed, wanted, Range { first: 0, last: 9 }) fails TooLarge {}
}
