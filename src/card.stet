// What a card says: a part's trails, with the serials that each one holds for.
import graph
import ./catalog { Catalog, PartNumber }
import ./serials { Range }
import ./trail { Trail }

// Serials that behave alike. The ranges are in rising order, and no two of them touch.
pub data Band { ranges: List<Range>, trail: Trail }

// The bands are in order of their first serials.
pub data Card { part: PartNumber, bands: List<Band> }

pub fn Card.new(catalog: Catalog, part: Str, wanted: Range) -> Card {
  var ranges_by_trail = Map<Trail, List<Range>>()
  for piece in serials.split(wanted, ranges_ahead(catalog, part)) {
    edit ranges = ranges_by_trail.get_or_insert(Trail(catalog, part, piece.first), [])
    if ranges.last() is some(previous) and previous.last == piece.first - 1 {
      ranges[ranges.size - 1] = Range { first: previous.first, last: piece.last }
    } else {
      ranges.push(piece)
    }
  }

  Card { part, bands: ranges_by_trail.map((trail, ranges) => Band { ranges, trail }) }
}

// Returns the ranges in every restriction that a trail from `start` could meet.
fn ranges_ahead(catalog: Catalog, start: PartNumber) -> List<Range> {
  parts = graph.reachable(
    [start],
    part => catalog.rules_of(part).flat_map(index => catalog.rules[index].parts()),
  )

  var ranges = Set<Range>()
  for part in parts {
    if catalog.restrictions.get(part) is some(own) { ranges.extend(own.ranges) }
    for index in catalog.rules_of(part) { ranges.extend(catalog.rules[index].serials.ranges) }
  }

  ranges.keys()
}
