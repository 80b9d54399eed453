// Splits some serials into bands that behave alike, for a card or for a job.
import ./catalog { Catalog, PartNumber }
import ./likeness
import ./route
import ./serials { Range, Serial, covers }

// Serials that have the same content. The ranges are in rising order, and no two of them touch.
pub data Band<T> { ranges: List<Range>, content: T }

// Works out the content for each piece of `wanted` in which no restriction on the parts `ahead`
// begins or ends, and merges the pieces whose contents are equal. The bands are in order of their
// first serials.
pub fn of<T: Key + Copy, E>(
  catalog: Catalog,
  ahead: Set<PartNumber>,
  wanted: Range,
  content_at: fn(Serial) -> T fails E,
) -> List<Band<T>> {
  claim if succeeds { cover_once(result, wanted) }

  // Each serial has the content of one that nothing ahead tells it apart from.
  claim if succeeds {
    every band in result {
      every serial: Int {
        if covers(band.ranges, serial) {
          any alike: Serial {
            route.are_alike(catalog, ahead, alike, serial)
              and content_at(alike) returns own
              and own == band.content
          }
        }
      }
    }
  }

  cuts = likeness.ranges_of(catalog, ahead)
  pieces = serials.split(wanted, cuts)

  var ranges_by_content = Map<T, List<Range>>()
  for at, piece in pieces {
    invariant every serial: Int {
      (any _, ranges in ranges_by_content { covers(ranges, serial) })
        == (at > 0 and wanted.first <= serial <= pieces[at - 1].last)
    }

    invariant every serial: Int {
      every a, one in ranges_by_content {
        every b, other in ranges_by_content {
          if covers(one, serial) and covers(other, serial) { a == b }
        }
      }
    }

    invariant every each, ranges in ranges_by_content {
      every serial: Int {
        if covers(ranges, serial) {
          any alike: Serial {
            route.are_alike(catalog, ahead, alike, serial)
              and content_at(alike) returns own
              and own == each
          }
        }
      }
    }

    content = content_at(piece.first)
    prove every serial: Int {
      if piece.first <= serial <= piece.last {
        route.are_alike(catalog, ahead, piece.first, serial)
      }
    } by {
      likeness.piece_is_alike(catalog, ahead, cuts, piece, serial)
    }

    serials.add_piece(edit ranges_by_content.get_or_insert(content, []), piece)
  }

  ranges_by_content.map((content, ranges) => Band { ranges, content })
}

// Whether each serial that's wanted is in exactly one band, and no other serial is in any.
pub spec fn cover_once<T>(bands: [Band<T>], wanted: Range) -> Bool {
  every serial: Int {
    (any band in bands { covers(band.ranges, serial) }) == (wanted.first <= serial <= wanted.last)
      and every a, one in bands {
        every b, other in bands {
          if covers(one.ranges, serial) and covers(other.ranges, serial) { a == b }
        }
      }
  }
}
