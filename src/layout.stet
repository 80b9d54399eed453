// Places a trail's boxes, and the links between them. A trail runs from left to right, with a
// column for each level. The first branch of a fork runs straight on, and the others go below it.
import ./catalog { Catalog }
import ./lettering { Line }
import ./trail { Branch, Stop }
import ./wording

pub const padding = 10
pub const column_gap = 120

// How far below the top of a box its links meet it.
pub const link_drop = 19

const row_gap = 10
const branch_gap = 22
pub const description_width = 170

pub data Rect { left: Int, top: Int, width: Int, height: Int }

pub fn Rect.right(self) -> Int { @left + @width }
pub fn Rect.bottom(self) -> Int { @top + @height }

pub data PlacedStop { stop: read Stop, area: Rect, lines: List<Line> }

// A branch, from the box that it leaves to the boxes of its stops.
pub data PlacedBranch {
  branch: read Branch,
  index: Int,
  is_in_fork: Bool,
  shares: Int,  // How many of the fork's branches are shares. They come first.
  source: Rect,
  targets: List<Rect>,
}

pub type Layout {
  pub readonly stops: List<PlacedStop> = [],
  pub readonly branches: List<PlacedBranch> = [],
  pub readonly bottom: Int = 0,
}

// Widens the columns, from `depth` on, until they hold the boxes of `stop` and all that follows it.
pub fn widen_columns(edit widths: List<Int>, catalog: Catalog, stop: Stop, depth: Int = 0) {
  if widths.size == depth { widths.push(0) }
  widths[depth] = max(widths[depth], lettering.width_of(lines_of(catalog, stop)) + 2 * padding)
  for branch in stop.branches() {
    for next in branch.stops { widen_columns(edit widths, catalog, next, depth + 1) }
  }
}

pub fn Layout.new(catalog: Catalog, start: Stop, widths: [Int], left: Int, top: Int) -> Layout {
  var layout = Layout {}
  _ = layout.place(catalog, start, widths, left, top)
  layout
}

// Places `stop` and all that follows it, which must come below everything that's been placed in
// their columns. Returns the stop's own box.
fn Layout.place(
  edit self,
  catalog: Catalog,
  stop: Stop,
  widths: [Int],
  left: Int,
  top: Int,
) -> Rect {
  from stop

  lines = lines_of(catalog, stop)
  area = Rect { left, top, width: widths[0], height: lettering.height_of(lines) + 2 * padding - 4 }
  @stops.push(PlacedStop { stop, area, lines })

  is_in_fork = stop.branches().size > 1
  shares = stop.branches().count(branch => branch.is_share)
  var next_top = top
  for index, branch in stop.branches() {
    var targets = List<Rect>()
    for next in branch.stops {
      targets.push(@place(catalog, next, widths[1..], area.right() + column_gap, next_top))
      next_top = @bottom + row_gap
    }

    @branches.push(PlacedBranch { branch, index, is_in_fork, shares, source: area, targets })
    next_top = @bottom + branch_gap
  }

  @bottom = max(@bottom, area.bottom())
  area
}

fn lines_of(catalog: Catalog, stop: Stop) -> List<Line> {
  var lines = List<Line>()
  for index, part in [stop.part] + stop.equivalents {
    lead = if index > 0 { "= " } else if stop.quantity > 1 { "{stop.quantity} × " } else { "" }
    lines.push(Line { font: :number, text: "{lead}{part}" })
    if catalog.descriptions.get(part) is some(description) {
      lines.append(lettering.wrap(:detail, description, description_width))
    }

    // The status only gives the group's total.
    if not stop.equivalents.is_empty() and stop.stock > 0 {
      ordered = stop.on_order.first_where(item => item.part == part)
      more = if ordered is some(item) { " + {item.quantity} to order" } else { "" }
      lines.push(Line { font: :detail, text: "stock: {catalog.stock_of(part)}{more}" })
    }
  }

  lines + [Line { font: :status, text: wording.status(stop) }]
}
