import random
import ./bands { check_merged, contents_at, headings }
import ./model { World }
import ./parser
import ./samples

fn split_for_a(text: Str) -> Text {
  headings(Card(parser.parse(text), "A", serials.every_serial).bands)
}

test "serials are split by restrictions anywhere along the trail" {
  expect split_for_a("replace A -> B") == "All serials"
  expect split_for_a("replace A -> B for ..9\nreplace B -> C for 5..")
    == "Serials up to 4 | Serials 5 to 9 | Serials from 10"
}

test "ranges that behave alike are one band, even if they're apart" {
  expect split_for_a("replace A -> B\nonly B for 5..9")
    == "Serials up to 4 and from 10 | Serials 5 to 9"
  expect split_for_a("replace A -> B for ..4\nreplace A -> C\nreplace A -> B for 5..")
    == "All serials"
}

test "a restriction that the trail doesn't meet splits nothing" {
  expect split_for_a("replace A -> B\nreplace Z -> A for 7") == "All serials"
  expect split_for_a("replace A -> B for ..9\nreplace B -> C for 20..29")
    == "Serials up to 9 | Serials from 10"
}

test "each serial is in one band, which shows that serial's own trail" (seed: u32) {
  var rng = random.new(seed)
  for _ in 0..5 {
    world = World.random(edit rng)
    parsed = parser.parse(world.written())
    bands = Card(parsed, "P0", serials.every_serial).bands
    for serial in [0, 1, 2, 3, 4, 5, serials.last_serial] {
      trails = contents_at(bands, serial)
      expect trails == [Trail(parsed, "P0", serial)]
      expect trails[0].picks.is_empty()
        != world.can_supply(0, 1, min(serial, model.serial_count - 1))
    }
  }
}

test "bands and their ranges are in order, and are merged as far as they can be" (seed: u32) {
  var rng = random.new(seed)
  for _ in 0..5 {
    parsed = parser.parse(World.random(edit rng).written())
    bands = Card(parsed, "P0", serials.every_serial).bands
    check_merged(bands)

    // Asking for one serial gives the trail that the whole card has for it.
    serial = rng.below(model.serial_count)
    only = Range { first: serial, last: serial }
    expect Card(parsed, "P0", only).bands
      == contents_at(bands, serial).map(content => Band { ranges: [only], content })
  }
}

test "a card for a range is the whole card, cut down to it" (seed: u32) {
  var rng = random.new(seed)
  for _ in 0..5 {
    parsed = parser.parse(World.random(edit rng).written())
    wanted = samples.random_serials(edit rng)
    cut = Card(parsed, "P0", serials.every_serial).bands.map(band => {
      inside = band.ranges
        .filter(range => range.first <= wanted.last and wanted.first <= range.last)
        .map(range => Range {
          first: max(range.first, wanted.first),
          last: min(range.last, wanted.last),
        })

      Band { ..band, ranges: inside }
    })

    expect Card(parsed, "P0", wanted).bands
      == cut.filter(band => not band.ranges.is_empty()).sorted_by(band => band.ranges[0].first)
  }
}

test "lines that list the same parts in another order don't split the serials" {
  expect split_for_a("replace A -> B + C for ..4\nreplace A -> C + B for 5..") == "All serials"
  expect split_for_a("kit A = 2 x B + C for ..4\nkit A = B + C + B for 5..") == "All serials"
}

test "lines that list the same parts in another order aren't a choice" {
  parsed = parser.parse("pair A <-> B\nreplace A -> C + D\nreplace B -> D + C")
  expect Trail(parsed, "A", 0).start.branches().size == 1
}

test "a card doesn't change when the catalog says the same in other words" (seed: u32) {
  var rng = random.new(seed)
  for _ in 0..5 {
    world = World.random(edit rng)
    restated = world.restated(edit rng)
    expect Card(parser.parse(restated.written()), "P0", serials.every_serial)
      == Card(parser.parse(world.written()), "P0", serials.every_serial)
  }
}
