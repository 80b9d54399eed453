// Random inputs in the program's own types, and the way between those and the model's numbers.
import random
import ./catalog { Catalog, Item }
import ./model { World, number_of }
import ./parser
import ./serials { Range }

pub const descriptions =
  "part P0 Pump\npart P2 Hose <19 mm> & its clip, for the cold side\npart P5 #8\n"

// Returns a catalog and the part to make a card for. Some descriptions look like markup, and half
// of the catalogs have large quantities, up to ones that are too large for an Int.
pub fn random_catalog(edit rng: random.Rng) -> (Catalog, Text) {
  scale = [1, 1, 1_003, Int.max_value() / 31][rng.below(4)]
  text = "{descriptions}replace ALL -> {scale} x P0\n{World.random(edit rng).written(scale)}"
  (parser.parse(text), if scale == 1 { "P0" } else { "ALL" })
}

// Returns a range among the serials that a random catalog tells apart. It may have no upper end.
pub fn random_serials(edit rng: random.Rng) -> Range {
  (a, b) = (rng.below(model.serial_count + 1), rng.below(model.serial_count + 1))
  last = if max(a, b) == model.serial_count { Int.max_value() } else { max(a, b) }
  Range { first: min(a, b), last }
}

// Returns the items for the model's parts, which are each a number and a count.
pub fn named(parts: [(Int, Int)]) -> List<Item> {
  parts.map(((part, quantity)) => Item { part: "P{part}", quantity })
}

pub fn numbered(items: [Item]) -> List<(Int, Int)> {
  items.map(item => (number_of(item.part), Int(item.quantity)))
}
