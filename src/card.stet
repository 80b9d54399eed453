// What a card says: a part's trails, with the serials that each one holds for.
import ./catalog { Catalog, PartNumber }
import ./route
import ./serials { Range, covers, is_uncut }
import ./soundness { highlight_suits, is_sound }
import ./trail { Trail }

// Serials that behave alike. The ranges are in rising order, and no two of them touch.
pub data Band { ranges: List<Range>, trail: Trail }

// The bands are in order of their first serials.
pub data Card { part: PartNumber, bands: List<Band> }

pub fn Card.new(catalog: Catalog, part: Str, wanted: Range) -> Card {
  claim result.part == part

  // Each serial that's wanted is in exactly one band, and no other serial is in any.
  claim every serial: Int {
    (any band in result.bands { covers(band.ranges, serial) })
      == (wanted.first <= serial <= wanted.last)
  }

  claim every serial: Int {
    every a, one in result.bands {
      every b, other in result.bands {
        if covers(one.ranges, serial) and covers(other.ranges, serial) { a == b }
      }
    }
  }

  // A band's trail is right for all of its serials, and not only the one that it was traced for.
  claim every band in result.bands {
    every serial: Int {
      if covers(band.ranges, serial) { is_sound(catalog, part, serial, band.trail) }
    }
  }

  claim every band in result.bands {
    every serial: Int {
      if covers(band.ranges, serial) { highlight_suits(catalog, serial, band.trail.start) }
    }
  } by {
    soundness.sound_trail_suits(catalog, part, serial, band.trail)
  }

  ahead = parts_ahead(catalog, part)
  cuts = ranges_of(catalog, ahead)
  pieces = serials.split(wanted, cuts)

  var ranges_by_trail = Map<Trail, List<Range>>()
  for at, piece in pieces {
    invariant every serial: Int {
      (any _, ranges in ranges_by_trail { covers(ranges, serial) })
        == (at > 0 and wanted.first <= serial <= pieces[at - 1].last)
    }

    invariant every serial: Int {
      every a, one in ranges_by_trail {
        every b, other in ranges_by_trail {
          if covers(one, serial) and covers(other, serial) { a == b }
        }
      }
    }

    invariant every each, ranges in ranges_by_trail {
      every serial: Int {
        if covers(ranges, serial) { is_sound(catalog, part, serial, each) }
      }
    }

    traced = Trail(catalog, part, piece.first)
    prove every serial: Int {
      if piece.first <= serial <= piece.last { is_sound(catalog, part, serial, traced) }
    } by {
      piece_is_alike(catalog, ahead, cuts, piece, serial)
      soundness.stays_sound(catalog, part, ahead, piece.first, serial, traced)
    }

    add_piece(edit ranges_by_trail.get_or_insert(traced, []), piece)
  }

  Card { part, bands: ranges_by_trail.map((trail, ranges) => Band { ranges, trail }) }
}

// Joins `piece` to the last of `ranges` if they touch.
fn add_piece(edit ranges: List<Range>, piece: Range) {
  claim every serial: Int {
    covers(ranges, serial) == (covers(old ranges, serial) or piece.first <= serial <= piece.last)
  }

  if ranges.last() is some(previous) and previous.last == piece.first - 1 {
    ranges[ranges.size - 1] = Range { first: previous.first, last: piece.last }
  } else {
    ranges.push(piece)
  }
}

// Returns every part that a trail from `start` could meet, at any serial.
fn parts_ahead(catalog: Catalog, start: PartNumber) -> Set<PartNumber> {
  claim result.has(start) and route.is_closed(catalog, result)

  // A proof can't tell that the calls in graph.reachable returned, so this has its own loop.
  var parts = Set.of([start]), waiting: List<PartNumber> = [start]
  while waiting.pop() is some(part) {
    invariant parts.has(start)
    invariant every each in parts { waiting.has(each) or has_parts_after(parts, catalog, each) }

    spec parts_before = parts
    spec waiting_before = waiting
    after = parts_after(catalog, part)
    for at, next in after {
      invariant every each in parts_before { parts.has(each) }
      invariant every each in waiting_before { waiting.has(each) }
      invariant every each in after[..at] { parts.has(each) }
      invariant every each in parts { parts_before.has(each) or waiting.has(each) }

      if parts.add(next) { waiting.push(next) }
    }
  }

  parts
}

spec fn has_parts_after(parts: Set<PartNumber>, catalog: Catalog, part: Str) -> Bool {
  every rule in catalog.rules {
    if rule.old_part == part {
      every item in rule.items { parts.has(item.part) }
    }
  }
}

fn parts_after(catalog: Catalog, part: Str) -> List<PartNumber> {
  claim every rule in catalog.rules {
    if rule.old_part == part {
      every item in rule.items { result.has(item.part) }
    }
  }

  catalog.rules_of(part).flat_map(index => catalog.rules[index].parts())
}

// Returns the ranges in every restriction on `parts` and on their rules.
fn ranges_of(catalog: Catalog, parts: Set<PartNumber>) -> List<Range> {
  claim every part in parts { has_ranges_of(result, catalog, part) }

  var ranges = Set<Range>()
  for part in parts {
    invariant every done in parts {
      _rest.has(done) or has_ranges_of(ranges.keys(), catalog, done)
    }

    add_ranges_of(edit ranges, catalog, part)
  }

  ranges.keys()
}

fn add_ranges_of(edit ranges: Set<Range>, catalog: Catalog, part: Str) {
  claim has_ranges_of(ranges.keys(), catalog, part)
  claim every range in old ranges { ranges.has(range) }

  if catalog.restrictions.get(part) is some(own) { ranges.extend(own.ranges) }
  for index in catalog.rules_of(part) { ranges.extend(catalog.rules[index].serials.ranges) }
}

spec fn has_ranges_of(ranges: [Range], catalog: Catalog, part: Str) -> Bool {
  (if catalog.restrictions.get(part) is some(own) {
    every range in own.ranges { ranges.has(range) }
  } else {
    true
  })
    and every rule in catalog.rules {
      if rule.old_part == part {
        every range in rule.serials.ranges { ranges.has(range) }
      }
    }
}

proof fn piece_is_alike(
  catalog: Catalog,
  parts: Set<PartNumber>,
  cuts: [Range],
  piece: Range,
  serial: Int,
) {
  require every part in parts { has_ranges_of(cuts, catalog, part) }
  require every range in cuts { is_uncut(piece, range) }
  require piece.first <= serial <= piece.last
  claim route.are_alike(catalog, parts, piece.first, serial)
}
