import random
import ./bands { check_merged, contents_at, headings }
import ./catalog { Item }
import ./model { World }
import ./parser
import ./plan { TooLarge }
import ./samples { named, numbered }

test "each serial of a range is in one band, which has the model's order and that serial's plan" (
  seed: u32,
) {
  var rng = random.new(seed)
  for _ in 0..5 {
    world = World.random(edit rng)
    (possible, wanted) = (samples.random_serials(edit rng), model.random_job(edit rng))
    parsed = parser.parse(world.written())
    items = named(wanted)
    planned = Job(parsed, items, possible).plans
    for serial in [0, 1, 2, 3, 4, 5, serials.last_serial] {
      holding = contents_at(planned, serial)
      if not possible.has(serial) {
        expect holding.is_empty()
        continue
      }

      expect holding == [Plan(parsed, items, serial)]
      alike = min(serial, model.serial_count - 1)
      expect world.smallest_order(world.kept_of(wanted, alike), alike) == numbered(holding[0].order)
    }

    check_merged(planned)
  }
}

fn split_for_a_and_b(text: Str) -> Text {
  wanted: Items = [Item { part: "A" }, Item { part: "B" }]
  headings(Job(parser.parse(text), wanted, serials.every_serial).plans)
}

test "a job is split by a restriction on any of its parts, or on its route" {
  expect split_for_a_and_b("stock A 1\nstock B 1\nonly B for 5..9")
    == "Serials up to 4 and from 10 | Serials 5 to 9"
  expect split_for_a_and_b("replace A -> C for 3..\nreplace B -> D\nonly D for ..7")
    == "Serials up to 2 | Serials 3 to 7 | Serials from 8"
}

test "a job isn't split by a restriction that's off its route" {
  expect split_for_a_and_b("replace A -> C\nreplace A -> D for 5..\nstock B 1\nstock C 1")
    == "All serials"
  expect split_for_a_and_b("replace A -> C for ..4\nreplace A -> C for 5..\nstock B 1")
    == "All serials"
}

test "a range is refused if the order is too large at any of its serials" {
  parsed = parser.parse("replace A -> B for ..8\nreplace A -> 2 x B for 9..")
  wanted: Items = [Item { part: "A", quantity: Int.max_value() - 1 }]
  expect Job(parsed, wanted, Range { first: 0, last: 8 }).plans.size == 1
  expect Job(parsed, wanted, Range { first: 0, last: 9 }) fails TooLarge {}
}
