import random
import ./catalog { Item }
import ./model { World }
import ./parser
import ./plan { TooLarge, numbered }
import ./reader

test "each serial of a range is in one band, which has the model's order and that serial's plan" (
  seed: u32,
) {
  var rng = random.new(seed)
  for _ in 0..5 {
    world = World.random(edit rng)
    (possible, wanted) = (reader.random_serials(edit rng), model.random_job(edit rng))
    parsed = parser.parse(world.written())
    items = wanted.map(((part, quantity)) => Item { part: "P{part}", quantity })
    planned = Job(parsed, items, possible).plans
    for serial in [0, 1, 2, 3, 4, 5, serials.last_serial] {
      holding = planned.filter(band => band.ranges.any(range => range.has(serial)))
      if not possible.has(serial) {
        expect holding.is_empty()
        continue
      }

      expect holding.map(band => band.content) == [Plan(parsed, items, serial)]
      alike = min(serial, model.serial_count - 1)
      expect world.smallest_order(world.kept_of(wanted, alike), alike)
        == numbered(holding[0].content.order)
    }

    // The bands are in order, and are merged as far as they can be.
    expect Set.of(planned.map(band => band.content)).size == planned.size
    expect planned.map(band => band.ranges[0].first).is_sorted()
    for band in planned {
      for at in 1..band.ranges.size { expect band.ranges[at - 1].last + 1 < band.ranges[at].first }
    }
  }
}

// Returns the serials of each band of a job for one A and one B.
fn bands_of(text: Str) -> Text {
  Job(parser.parse(text), [Item { part: "A" }, Item { part: "B" }], serials.every_serial).plans
    .map(band => band.ranges.map(range => range.in_words()).join(", "))
    .join(" | ")
}

test "a job is split by a restriction on any of its parts, or on its route" {
  expect bands_of("stock A 1\nstock B 1\nonly B for 5..9") == "up to 4, from 10 | 5 to 9"
  expect bands_of("replace A -> C for 3..\nreplace B -> D\nonly D for ..7")
    == "up to 2 | 3 to 7 | from 8"
}

test "a job isn't split by a restriction that's off its route" {
  expect bands_of("replace A -> C\nreplace A -> D for 5..\nstock B 1\nstock C 1") == "any"
  expect bands_of("replace A -> C for ..4\nreplace A -> C for 5..\nstock B 1") == "any"
}

test "a range is refused if the order is too large at any of its serials" {
  parsed = parser.parse("replace A -> B for ..8\nreplace A -> 2 x B for 9..")
  wanted: Items = [Item { part: "A", quantity: Int.max_value() - 1 }]
  expect Job(parsed, wanted, Range { first: 0, last: 8 }).plans.size == 1
  expect Job(parsed, wanted, Range { first: 0, last: 9 }) fails TooLarge {}
}
