// Finds the serials that nothing along some trails can tell apart.
import ./catalog { Catalog, PartNumber }
import ./route
import ./serials { Range, is_uncut }

// Returns every part that a trail from one of `starts` could meet, at any serial.
pub fn parts_ahead(catalog: Catalog, starts: [PartNumber]) -> Set<PartNumber> {
  claim every start in starts { result.has(start) }
  claim route.is_closed(catalog, result)

  // A proof can't tell that the calls in graph.reachable returned, so this has its own loop.
  var parts = Set.of(starts), waiting = copy starts
  while waiting.pop() is some(part) {
    invariant every start in starts { parts.has(start) }
    invariant every each in parts { waiting.has(each) or has_parts_after(parts, catalog, each) }

    spec parts_before = parts
    spec waiting_before = waiting
    after = parts_after(catalog, part)
    for at, next in after {
      invariant every each in parts_before { parts.has(each) }
      invariant every each in waiting_before { waiting.has(each) }
      invariant every each in after[..at] { parts.has(each) }
      invariant every each in parts { parts_before.has(each) or waiting.has(each) }

      if parts.add(next) { waiting.push(next) }
    }
  }

  parts
}

spec fn has_parts_after(parts: Set<PartNumber>, catalog: Catalog, part: Str) -> Bool {
  every rule in catalog.rules {
    if rule.old_part == part {
      every item in rule.items { parts.has(item.part) }
    }
  }
}

fn parts_after(catalog: Catalog, part: Str) -> List<PartNumber> {
  claim every rule in catalog.rules {
    if rule.old_part == part {
      every item in rule.items { result.has(item.part) }
    }
  }

  catalog.rules_of(part).flat_map(index => catalog.rules[index].parts())
}

// Returns the ranges in every restriction on `parts` and on their rules.
pub fn ranges_of(catalog: Catalog, parts: Set<PartNumber>) -> List<Range> {
  claim every part in parts { has_ranges_of(result, catalog, part) }

  var ranges = Set<Range>()
  for part in parts {
    invariant every done in parts {
      _rest.has(done) or has_ranges_of(ranges.keys(), catalog, done)
    }

    add_ranges_of(edit ranges, catalog, part)
  }

  ranges.keys()
}

fn add_ranges_of(edit ranges: Set<Range>, catalog: Catalog, part: Str) {
  claim has_ranges_of(ranges.keys(), catalog, part)
  claim every range in old ranges { ranges.has(range) }

  if catalog.restrictions.get(part) is some(own) { ranges.extend(own.ranges) }
  for index in catalog.rules_of(part) { ranges.extend(catalog.rules[index].serials.ranges) }
}

spec fn has_ranges_of(ranges: [Range], catalog: Catalog, part: Str) -> Bool {
  (if catalog.restrictions.get(part) is some(own) {
    every range in own.ranges { ranges.has(range) }
  } else {
    true
  })
    and every rule in catalog.rules {
      if rule.old_part == part {
        every range in rule.serials.ranges { ranges.has(range) }
      }
    }
}

pub proof fn piece_is_alike(
  catalog: Catalog,
  parts: Set<PartNumber>,
  cuts: [Range],
  piece: Range,
  serial: Int,
) {
  require every part in parts { has_ranges_of(cuts, catalog, part) }
  require every range in cuts { is_uncut(piece, range) }
  require piece.first <= serial <= piece.last
  claim route.are_alike(catalog, parts, piece.first, serial)
}
