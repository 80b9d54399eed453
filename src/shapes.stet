// The SVG for a trail's boxes and links. Their colors are in style.html.
import markup
import ./layout { Layout, PlacedBranch, PlacedStop, Rect, link_drop, padding }
import ./lettering { Line }
import ./trail { Stop }
import ./wording

// How far a fork is to the right of its box, and a bracket to the left of its boxes.
const fork_inset = 14
const bracket_inset = 22

pub fn trail(layout: Layout) -> Html {
  // Branches of a fork share their upright, so the better ones are drawn over the worse.
  links = layout.branches.sorted_by(placed => -Int(placed.branch.standing)).map(branch)
  "{links}{layout.stops.map(stop)}"
}

pub fn rectangle(class: Str, area: Rect, radius: Int) -> Html {
  """
    <rect class="{class}" x="{area.left}" y="{area.top}" width="{area.width}" height="{area.height}" rx="{radius}"/>
    """
}

pub fn text(lines: [Line], left: Int, top: Int) -> Html {
  var svg: Html = "", line_top = top
  for line in lines {
    svg.add(
      "<text class='{line.font.name}' x='{left}' y='{line_top + line.font.size}'>{line.text}</text>"
    )
    line_top += line.font.line_height
  }

  svg
}

pub fn arrow(left: Int, right: Int, y: Int) -> Html {
  "<path class='link' d='M{left} {y}H{right - 8}'/><path class='tip' d='M{right} {y}l-10 -5v10z'/>"
}

pub fn bracket(x: Int, top: Int, bottom: Int) -> Html {
  "<path class='link' d='M{x + 12} {top}H{x}V{bottom}h12'/>"
}

pub fn end_bar(x: Int, y: Int) -> Html { "<path class='end' d='M{x} {y - 7}v14'/>" }

fn stop(placed: PlacedStop) -> Html {
  PlacedStop { stop: shown, area, lines } = placed
  var svg = rectangle("box", area, 6)
  svg.add(text(lines, area.left + padding, area.top + padding - 1))
  if is_blocked(shown) { svg.add(end_bar(area.right() + 7, area.top + link_drop)) }
  "<g class='{shown.standing.name}{state(shown)}'>{svg}</g>\n"
}

fn is_blocked(shown: Stop) -> Bool { shown.is_lacking and shown.branches().is_empty() }

// Returns the class that a box has besides its standing, if any, after a space.
fn state(shown: Stop) -> Str {
  if is_blocked(shown) { return " lacking" }
  if not shown.on_order.is_empty() { return " ordered" }
  if shown.is_in_stock() { return " stocked" }
  if shown.standing is :chosen and shown.stock > 0 { " partial" } else { "" }
}

fn branch(placed: PlacedBranch) -> Html {
  (first, last) = (placed.targets[0], placed.targets[placed.targets.size - 1])
  (start_x, start_y) = (placed.source.right(), placed.source.top + link_drop)
  (fork_x, y) = (start_x + fork_inset, first.top + link_drop)

  var svg: Html = if placed.index > 0 {
    "<path class='link' d='M{fork_x} {start_y}V{y - 10}q0 10 10 10'/>"
  } else {
    "<path class='link' d='M{start_x} {y}H{fork_x + 10}'/>"
  }

  if placed.is_in_fork and placed.index == 0 {
    svg.add("<circle class='tip' cx='{fork_x}' cy='{y}' r='5'/>")
  }

  svg.add(label("label", wording.link(placed.branch, placed.index), fork_x, y - 7))
  svg.add(arrow(fork_x + 10, first.left, y))

  if placed.branch.is_kit() {
    bracket_x = first.left - bracket_inset
    svg.add(bracket(bracket_x, first.top, last.bottom()))
    for target in placed.targets[1..] {
      svg.add(arrow(bracket_x, target.left, target.top + link_drop))
    }

    if placed.targets.size > 1 { svg.add(label("label", "all of these", fork_x, y + 15)) }
  }

  if placed.branch.is_share {
    top = if placed.targets.size > 1 { y + 30 } else { y + 15 }
    svg.add(label("label share", "share {placed.index + 1} of {placed.shares}", fork_x, top))
    svg.add(label("label share", "all are needed", fork_x, top + 12))
  }

  if placed.branch.is_contested {
    svg.add(label("label warning", "not enough", fork_x, y + 30))
    svg.add(label("label warning", "stock for all", fork_x, y + 42))
  }

  "<g class='{placed.branch.standing.name}'>{svg}</g>\n"
}

fn label(class: Str, words: Str, fork_x: Int, baseline: Int) -> Html {
  "<text class='{class}' x='{fork_x + 8}' y='{baseline}'>{words}</text>"
}
