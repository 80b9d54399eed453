import ./serials { Range }

fn rule(kind: Kind, old_part: Str, part: Str, range: Range = serials.every_serial) -> Rule {
  Rule { kind, old_part, items: [Item { part }], serials: Restriction { ranges: [range] }, line: 1 }
}

test "a replacement leads away from the old part alone" {
  var catalog = Catalog.new()
  catalog.add_rule(rule(:replacement, "A", "B"))
  expect catalog.rules_of("A") == [0] and catalog.rules_of("B").is_empty()
}

test "a part is old if it's replaced, or is paired and out of stock" {
  var catalog = Catalog.new()
  catalog.add_rule(rule(:replacement, "Z", "K"))
  catalog.add_rule(rule(:kit_contents, "K", "B"))
  catalog.add_rule(rule(:interchange, "B", "C"))
  catalog.add_rule(rule(:interchange, "C", "B"))
  catalog.add_stock("Z", 1)
  catalog.add_stock("C", 1)
  expect catalog.old_parts() == ["B", "Z"]
}

test "a kit has one list of contents for each serial, and no stock of its own" {
  var catalog = Catalog.new()
  catalog.add_rule(rule(:kit_contents, "K", "A", Range { first: 0, last: 9 }))
  catalog.add_rule(rule(:kit_contents, "K", "B", Range { first: 10, last: 19 }))
  expect catalog.add_rule(rule(:kit_contents, "K", "C", Range {
    first: 19,
    last: 29,
  })) fails :listed_twice

  expect catalog.add_stock("K", 1) fails :stocked_kit

  catalog.add_stock("A", 1)
  expect catalog.add_rule(rule(:kit_contents, "A", "B")) fails :stocked_kit
}

test "the total stock stays below the number that stands for too many" {
  var catalog = Catalog.new()
  catalog.add_stock("A", more_than_any_stock - 1)
  catalog.add_stock("B", 0)
  expect catalog.add_stock("C", 1) fails :too_much_stock
}

test "a part fits every serial unless it's restricted" {
  var catalog = Catalog.new()
  catalog.restrict("A", Restriction { ranges: [Range { first: 5, last: 9 }] })
  expect catalog.fits("A", 5) and not catalog.fits("A", 4) and catalog.fits("B", 4)
}
