// A card as an SVG file. A trunk runs down from the heading, with a branch for each band of
// serials.
import markup
import ./card { Band, Card }
import ./catalog { Catalog }
import ./layout { Layout, Rect }
import ./lettering { Line }
import ./shapes
import ./wording

const style: Html = embed "style.html"

const margin = 28
const trunk_x = margin + 6
const band_left = margin + 36
const band_gap = 20
const min_width = 720
const chip_height = 26
const chip_padding = 10
const chip_gap = 6
const legend_padding = 10
const legend_row_height = 24

// The parts of the card so far, which end at `bottom`.
type Sheet { svg: Html = "", width: Int, bottom: Int = 0 }

pub fn picture(catalog: Catalog, card: Card) -> Text {
  var columns = List<Int>()
  for band in card.bands {
    layout.widen_columns(edit columns, catalog, band.trail.start)
  }

  trails_width = columns.sum() + layout.column_gap * (columns.size - 1)
  picks_width = card.bands.flat_map(band => pick_lines(band).map(chip_width)).max() else 0

  var sheet = Sheet { width: max(min_width, band_left + max(trails_width, picks_width) + margin) }
  sheet.add_heading(catalog, card.part)

  var trunk_top = sheet.bottom
  for band in card.bands {
    trunk_top = sheet.add_serials(band, trunk_top)
    sheet.add_picks(band)

    placed = Layout(catalog, band.trail.start, columns, band_left, sheet.bottom + 14)
    sheet.svg.add(shapes.trail(placed))
    sheet.bottom = placed.bottom + band_gap
    sheet.svg.add(
      "<path class='divider' d='M{band_left} {sheet.bottom}H{sheet.width - margin}'/>\n"
    )
  }

  sheet.add_legend()

  (width, height) = (sheet.width, sheet.bottom)
  paper = shapes.rectangle("paper", Rect { left: 0, top: 0, width, height }, 0)
  document: Html = """
    <svg xmlns="http://www.w3.org/2000/svg" width="{width}" height="{height}" viewBox="0 0 {width} {height}">
    <title>Replacement trail of {card.part}</title>
    {style}{paper}
    {sheet.svg}</svg>

    """
  document.xml()
}

// This widens the sheet if a word wouldn't fit.
fn Sheet.add_heading(edit self, catalog: Catalog, part: Str) {
  var lines: List<Line> = [Line { font: :heading, text: part }]
  if catalog.descriptions.get(part) is some(description) {
    lines.append(lettering.wrap(:subheading, description, @width - 2 * margin))
  }

  @width = max(@width, lettering.width_of(lines) + 2 * margin)
  @bottom = lettering.height_of(lines) + 32
  @svg.add(shapes.rectangle("banner", Rect { left: 0, top: 0, width: @width, height: @bottom }, 0))
  @svg.add(shapes.text(lines, margin, 16))
}

// Extends the trunk from `trunk_top` to a tag that names the band. Returns where the trunk now
// ends.
fn Sheet.add_serials(edit self, band: Band, trunk_top: Int) -> Int {
  lines = lettering.wrap(
    :serials,
    wording.serials_of(band),
    @width - band_left - margin - 2 * chip_padding,
  )
  tag = Rect {
    left: band_left,
    top: @bottom + band_gap,
    width: lettering.width_of(lines) + 2 * chip_padding,
    height: lettering.height_of(lines) + 8,
  }

  bend = tag.top + chip_height / 2 - 14
  @svg.add("<path class='trunk' d='M{trunk_x} {trunk_top}V{bend}q0 14 14 14H{tag.left}'/>")
  @svg.add(shapes.rectangle("tag", tag, chip_height / 2))
  @svg.add(shapes.text(lines, tag.left + chip_padding, tag.top + 4))
  @bottom = tag.bottom()
  bend
}

fn pick_lines(band: Band) -> List<Line> {
  band.trail.picks.map(pick => Line { font: :number, text: "Pick {pick.quantity} × {pick.part}" })
}

fn chip_width(line: Line) -> Int { line.width() + 2 * chip_padding }

fn Sheet.add_picks(edit self, band: Band) {
  if band.trail.picks.is_empty() {
    @add_chips("no-route", [Line { font: :number, text: wording.no_route }])
  } else {
    @add_chips("pick", pick_lines(band))
  }
}

// Fills as many rows as the chips need.
fn Sheet.add_chips(edit self, class: Str, lines: [Line]) {
  var left = band_left, top = @bottom + 8
  for line in lines {
    width = chip_width(line)
    if left > band_left and left + width > @width - margin {
      (left, top) = (band_left, top + chip_height + chip_gap)
    }

    @svg.add(shapes.rectangle(class, Rect { left, top, width, height: chip_height }, 4))
    @svg.add(shapes.text([line], left + chip_padding, top + 4))
    left += width + chip_gap
  }

  @bottom = top + chip_height
}

fn Sheet.add_legend(edit self) {
  arrow = shapes.arrow(0, 30, 0)
  @bottom += legend_padding
  @add_keys([
    ("<g class='chosen'>{arrow}</g>", "route to stock"),
    ("<g class='open'>{arrow}</g>", "also possible"),
    ("<g class='dead'>{arrow}</g>", "dead end"),
    (
      "<g class='dead'>{shapes.end_bar(26, 0)}</g>",
      "stops here: too few, doesn't fit or loops back",
    ),
  ])

  @add_keys([
    (sample_box("chosen stocked"), "picked from the shelf"),
    (sample_box("chosen partial"), "partly picked"),
    (sample_box("chosen"), "passed through"),
  ])

  @add_keys([
    ("<g class='open'>{shapes.bracket(16, -8, 8)}</g>", "needed together"),
    ("<text class='number' x='20' y='4'>=</text>", "equivalent"),
  ])

  @bottom += legend_padding
}

fn sample_box(class: Str) -> Html {
  box = shapes.rectangle("box", Rect { left: 2, top: -7, width: 27, height: 14 }, 4)
  "<g class='{class}'>{box}</g>"
}

// Adds a row of the legend. Each key is a sample of something that's drawn, and what it means.
fn Sheet.add_keys(edit self, keys: [(Html, Str)]) {
  y = @bottom + legend_row_height / 2
  var left = band_left
  for (sample, meaning) in keys {
    line = Line { font: :detail, text: meaning }
    @svg.add("<g transform='translate({left} {y})'>{sample}{shapes.text([line], 36, -7)}</g>\n")
    left += line.width() + 52
  }

  @bottom += legend_row_height
}
