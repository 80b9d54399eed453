// What a card says: a part's trails, with the serials that each one holds for.
import ./catalog { Catalog, PartNumber }
import ./likeness
import ./serials { Range, covers }
import ./soundness { highlight_suits, is_sound }
import ./trail { Trail }

// Serials that behave alike. The ranges are in rising order, and no two of them touch.
pub data Band { ranges: List<Range>, trail: Trail }

// The bands are in order of their first serials.
pub data Card { part: PartNumber, bands: List<Band> }

pub fn Card.new(catalog: Catalog, part: Str, wanted: Range) -> Card {
  claim result.part == part

  // Each serial that's wanted is in exactly one band, and no other serial is in any.
  claim every serial: Int {
    (any band in result.bands { covers(band.ranges, serial) })
      == (wanted.first <= serial <= wanted.last)
  }

  claim every serial: Int {
    every a, one in result.bands {
      every b, other in result.bands {
        if covers(one.ranges, serial) and covers(other.ranges, serial) { a == b }
      }
    }
  }

  // A band's trail is right for all of its serials, and not only the one that it was traced for.
  claim every band in result.bands {
    every serial: Int {
      if covers(band.ranges, serial) { is_sound(catalog, part, serial, band.trail) }
    }
  }

  claim every band in result.bands {
    every serial: Int {
      if covers(band.ranges, serial) { highlight_suits(catalog, serial, band.trail.start) }
    }
  } by {
    soundness.sound_trail_suits(catalog, part, serial, band.trail)
  }

  ahead = likeness.parts_ahead(catalog, [part])
  cuts = likeness.ranges_of(catalog, ahead)
  pieces = serials.split(wanted, cuts)

  var ranges_by_trail = Map<Trail, List<Range>>()
  for at, piece in pieces {
    invariant every serial: Int {
      (any _, ranges in ranges_by_trail { covers(ranges, serial) })
        == (at > 0 and wanted.first <= serial <= pieces[at - 1].last)
    }

    invariant every serial: Int {
      every a, one in ranges_by_trail {
        every b, other in ranges_by_trail {
          if covers(one, serial) and covers(other, serial) { a == b }
        }
      }
    }

    invariant every each, ranges in ranges_by_trail {
      every serial: Int {
        if covers(ranges, serial) { is_sound(catalog, part, serial, each) }
      }
    }

    traced = Trail(catalog, part, piece.first)
    prove every serial: Int {
      if piece.first <= serial <= piece.last { is_sound(catalog, part, serial, traced) }
    } by {
      likeness.piece_is_alike(catalog, ahead, cuts, piece, serial)
      soundness.stays_sound(catalog, part, ahead, piece.first, serial, traced)
    }

    serials.add_piece(edit ranges_by_trail.get_or_insert(traced, []), piece)
  }

  Card { part, bands: ranges_by_trail.map((trail, ranges) => Band { ranges, trail }) }
}
