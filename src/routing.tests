import random
import ./model { World }
import ./search { with_search }

fn picks_for_a(text: Str) -> List<Text>? {
  found = try with_search(text, "A", 0, (parts, edit finder) => find_route(parts, edit finder))
  found.picks.map((part, count) => "{count} {part}").sorted()
}

test "quantities multiply through nested kits" {
  nested = "replace A -> 2 x K\nkit K = 3 x L + S\nkit L = 5 x S + T\nstock T 6"
  expect picks_for_a(nested + "\nstock S 32") == ["32 S", "6 T"]
  expect picks_for_a(nested + "\nstock S 31") is none
}

test "the part that's named is used up before its equivalents" {
  pooled = "kit A = 5 x C + B\npair B <-> C\npair B <-> D\nstock B 2\nstock C 3\nstock D 9"
  expect picks_for_a(pooled) == ["1 D", "2 B", "3 C"]
}

test "an equivalent's replacement will do" {
  expect picks_for_a("pair A <-> B\nreplace B -> C\nstock C 1") == ["1 C"]
}

test "stock of an older part is no use" {
  expect picks_for_a(
    "replace OLDER -> A\nreplace A -> B\nreplace OTHER -> B\nstock OLDER 9\nstock OTHER 9"
  ) is none
}

test "an exit that loops back doesn't hide the one after it" {
  expect picks_for_a("replace A -> 2 x B\nreplace B -> A + C\nreplace B -> C\nstock C 2") == ["2 C"]
}

test "a route is found exactly when the model has one" (seed: u32) {
  var rng = random.new(seed)
  for _ in 0..20 {
    world = World.random(edit rng)
    for serial in 0..model.serial_count {
      with_search(world.written(), "P0", serial, (parts, edit finder) => {
        expect (find_route(parts, edit finder) is not none) == world.can_supply(0, 1, serial)

        // What the search has learned must stay true for other questions.
        for _ in 0..4 {
          group = rng.below(parts.groups.size)
          part = model.number_of(parts.groups[group].members[0])
          count = 1 + rng.below(6)
          expect (finder.fill([Demand { group, count }], Set()) is not none)
            == world.can_supply(part, count, serial)
        }
      })
    }
  }
}

test "two replacements can cover a shortfall between them" {
  expect picks_for_a("replace A -> 4 x R\nreplace R -> R1\nreplace R -> R2\nstock R1 2\nstock R2 2")
    == ["2 R1", "2 R2"]
}
