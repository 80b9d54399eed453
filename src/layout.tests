import random
import ./model { World }
import ./parser
import ./trail { Trail }

fn Rect.touches(self, other: Rect) -> Bool {
  @left <= other.right()
    and other.left <= @right()
    and @top <= other.bottom()
    and other.top <= @bottom()
}

fn count_stops(stop: Stop) -> Int {
  1 + stop.branches().sum(branch => branch.stops.sum(next => count_stops(next)))
}

test "every stop has a box that holds its text, and touches no other" (seed: u32) {
  var rng = random.new(seed)
  descriptions = "part P1 {"long words ".repeat(20)}\npart P2 {"W".repeat(50)}\n"
  for _ in 0..10 {
    parsed = parser.parse(descriptions + World.random(edit rng).written())
    start = Trail(parsed, "P0", rng.below(model.serial_count)).start
    var widths = List<Int>()
    widen_columns(edit widths, parsed, start)
    layout = Layout(parsed, start, widths, 0, 0)
    right = widths.sum() + column_gap * (widths.size - 1)

    expect layout.stops.size == count_stops(start)
    for index, placed in layout.stops {
      expect lettering.width_of(placed.lines) < placed.area.width
      expect placed.area.right() <= right and placed.area.bottom() <= layout.bottom
      expect not layout.stops[..index].any(earlier => earlier.area.touches(placed.area))
    }
  }
}
