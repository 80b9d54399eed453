// Serial numbers, the restrictions that name ranges of them, and splitting them where a restriction
// begins or ends.

pub type Serial = Int where it >= 0

pub const last_serial: Serial = Int.max_value()

// Both ends are included.
pub data Range { first: Serial, last: Serial } where first <= last

pub const every_serial = Range { first: 0, last: last_serial }

// The serials that something is limited to. The ranges can overlap, and be in any order.
pub data Restriction { ranges: List<Range> }

pub fn Restriction.unlimited() -> Restriction { Restriction { ranges: [every_serial] } }

pub spec fn covers(ranges: [Range], serial: Int) -> Bool {
  any range in ranges { range.first <= serial and serial <= range.last }
}

pub fn Restriction.allows(self, serial: Int) -> Bool {
  claim result == covers(@ranges, serial)

  @ranges.any(range => range.has(serial))
}

pub fn Restriction.overlaps(self, other: Restriction) -> Bool {
  claim every serial: Int {
    if covers(@ranges, serial) and covers(other.ranges, serial) { result }
  }

  @ranges.any(mine => other.ranges.any(its => mine.first <= its.last and its.first <= mine.last))
}

pub fn Range.has(self, serial: Int) -> Bool { @first <= serial <= @last }

// Whether `range` holds either all of `piece` or none of it.
pub spec fn is_uncut(piece: Range, range: Range) -> Bool {
  range.last < piece.first
    or piece.last < range.first
    or (range.first <= piece.first and piece.last <= range.last)
}

// Returns the longest piece of `whole`, from its start, in which none of `ranges` begins or ends.
fn first_piece(whole: Range, ranges: [Range]) -> Range {
  claim result.first == whole.first and result.last <= whole.last
  claim every range in ranges { is_uncut(result, range) }

  var last = whole.last
  for range in ranges {
    if whole.first < range.first {
      last = min(last, range.first - 1)
    } else if whole.first <= range.last {
      last = min(last, range.last)
    }
  }

  Range { first: whole.first, last }
}

// Cuts `whole` wherever one of `ranges` begins or ends.
pub fn split(whole: Range, ranges: [Range]) -> List<Range> {
  // The pieces run from one end of `whole` to the other, with no gap and no overlap.
  claim result.size > 0
  claim result[0].first == whole.first and result[result.size - 1].last == whole.last
  claim every at in 1..result.size { result[at].first == result[at - 1].last + 1 }

  // No range tells two serials of the same piece apart.
  claim every piece in result {
    every range in ranges { is_uncut(piece, range) }
  }

  claim terminates

  var piece = first_piece(whole, ranges)
  var pieces: List<Range> = [piece]
  while piece.last < whole.last {
    invariant pieces.size > 0 and pieces[pieces.size - 1] == piece and piece.last <= whole.last
    decreases whole.last - piece.last

    piece = first_piece(Range { first: piece.last + 1, last: whole.last }, ranges)
    pieces.push(piece)
  }

  pieces
}

// Joins `piece` to the last of `ranges` if they touch.
pub fn add_piece(edit ranges: List<Range>, piece: Range) {
  claim every serial: Int {
    covers(ranges, serial) == (covers(old ranges, serial) or piece.first <= serial <= piece.last)
  }

  if ranges.last() is some(previous) and previous.last == piece.first - 1 {
    ranges[ranges.size - 1] = Range { first: previous.first, last: piece.last }
  } else {
    ranges.push(piece)
  }
}
