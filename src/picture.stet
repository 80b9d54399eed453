// A card or a job as an SVG file. A trunk runs down from a heading, with a branch for each band
// of a card, or for each of a plan's lists and its route.
import markup
import ./card { Card }
import ./catalog { Catalog, Item }
import ./job { Job }
import ./layout { Layout, Rect }
import ./lettering { Line }
import ./plan { Plan }
import ./shapes
import ./trail { Stop }
import ./wording

const style: Html = embed "style.html"

const margin = 28
const trunk_x = margin + 6
const band_left = margin + 36
const band_gap = 20
const min_width = 720
const chip_height = 26
const chip_padding = 10
const chip_gap = 6
const legend_padding = 10
const legend_row_height = 24

// The parts of the picture so far, which end at `bottom`.
type Sheet { svg: Html = "", columns: List<Int>, width: Int, bottom: Int = 0, trunk_end: Int = 0 }

// One entry of a list, such as a pick.
type Chip = List<Line>

pub fn of_card(catalog: Catalog, card: Card) -> Text {
  var columns = List<Int>()
  for band in card.bands {
    layout.widen_columns(edit columns, catalog, band.content.start)
  }

  var sheet = Sheet(columns, card.bands.flat_map(band => pick_chips(band.content.picks)))
  sheet.add_heading(card.part, catalog.descriptions.get(card.part))
  for band in card.bands {
    sheet.add_tag(wording.serials_of(band.ranges))
    sheet.add_picks(band.content.picks)
    sheet.add_trail(catalog, band.content.start)
    sheet.add_divider()
  }

  sheet.add_legend([])
  sheet.document("Replacement trail of {card.part}")
}

data PlanList { tag: Text, class: Text, chips: List<Chip> }

// Each plan has a heading of its own, so that none is under serials that it doesn't suit.
pub fn of_job(catalog: Catalog, job: Job) -> Text {
  var columns = List<Int>()
  for band in job.plans {
    for start in band.content.trails { layout.widen_columns(edit columns, catalog, start) }
  }

  lists = job.plans.map(band => plan_lists(catalog, band.content))
  var sheet = Sheet(columns, lists.flat_map(own => own.flat_map(list => list.chips)))
  if wording.job_notice(job.plans.size) is some(notice) { sheet.add_warning(notice) }
  for at, band in job.plans {
    sheet.add_heading(wording.job_title(band.ranges), none)
    sheet.add_plan(catalog, lists[at], band.content.trails)
  }

  sheet.add_legend([(sample_box("chosen ordered"), "some or all on order")])
  sheet.document(wording.job_title([job.possible]))
}

fn plan_lists(catalog: Catalog, plan: Plan) -> List<PlanList> {
  [
    PlanList {
      tag: "On the shelf",
      class: "pick",
      chips: plan_chips(catalog, wording.pick, plan.picks),
    },
    PlanList {
      tag: "To order",
      class: "order",
      chips: plan_chips(catalog, wording.order, plan.order),
    },
    PlanList {
      tag: "Left out",
      class: "no-route",
      chips: plan_chips(catalog, wording.left_out, plan.left_out),
    },
  ]
}

fn Sheet.add_plan(edit self, catalog: Catalog, lists: [PlanList], trails: [Stop]) {
  for list in lists {
    if list.chips.is_empty() { continue }
    @add_tag(list.tag)
    @add_chips(list.class, list.chips)
    @add_divider()
  }

  if not trails.is_empty() {
    @add_tag("Route")
    for start in trails { @add_trail(catalog, start) }
    @add_divider()
  }
}

// Returns a sheet that's wide enough for trails with these columns, and for any one of `chips`.
fn Sheet.new(take columns: List<Int>, chips: [Chip]) -> Sheet {
  trails_width = columns.sum() + layout.column_gap * (columns.size - 1)
  chips_width = chips.map(chip => chip_width(chip)).max() else 0
  Sheet { columns, width: max(min_width, band_left + max(trails_width, chips_width) + margin) }
}

fn Sheet.document(self, title: Str) -> Text {
  (width, height) = (@width, @bottom)
  paper = shapes.rectangle("paper", Rect { left: 0, top: 0, width, height }, 0)
  document: Html = """
    <svg xmlns="http://www.w3.org/2000/svg" width="{width}" height="{height}" viewBox="0 0 {width} {height}">
    <title>{title}</title>
    {style}{paper}
    {@svg}</svg>

    """
  document.xml()
}

// Adds a strip across the sheet, in the red of a part that can't be had.
fn Sheet.add_warning(edit self, words: Str) {
  lines = lettering.wrap(:subheading, words, @width - 2 * margin)
  strip = Rect { left: 0, top: @bottom, width: @width, height: lettering.height_of(lines) + 24 }
  @svg.add(shapes.rectangle("no-route", strip, 0))
  @svg.add(shapes.text(lines, margin, strip.top + 12))
  @bottom = strip.bottom() + chip_gap
}

// This widens the sheet if a word wouldn't fit.
fn Sheet.add_heading(edit self, title: Str, subtitle: Str?) {
  var lines = lettering.wrap(:heading, title, @width - 2 * margin)
  if subtitle is some(description) {
    lines.append(lettering.wrap(:subheading, description, @width - 2 * margin))
  }

  @width = max(@width, lettering.width_of(lines) + 2 * margin)
  banner = Rect { left: 0, top: @bottom, width: @width, height: lettering.height_of(lines) + 32 }
  @svg.add(shapes.rectangle("banner", banner, 0))
  @svg.add(shapes.text(lines, margin, banner.top + 16))
  @bottom = banner.bottom()
  @trunk_end = @bottom
}

// Extends the trunk to a tag that names what comes next.
fn Sheet.add_tag(edit self, name: Str) {
  lines = lettering.wrap(:serials, name, @width - band_left - margin - 2 * chip_padding)
  tag = Rect {
    left: band_left,
    top: @bottom + band_gap,
    width: lettering.width_of(lines) + 2 * chip_padding,
    height: lettering.height_of(lines) + 8,
  }

  bend = tag.top + chip_height / 2 - 14
  @svg.add("<path class='trunk' d='M{trunk_x} {@trunk_end}V{bend}q0 14 14 14H{tag.left}'/>")
  @svg.add(shapes.rectangle("tag", tag, chip_height / 2))
  @svg.add(shapes.text(lines, tag.left + chip_padding, tag.top + 4))
  @bottom = tag.bottom()
  @trunk_end = bend
}

fn pick_chips(picks: [Item]) -> List<Chip> { picks.map(pick => [item_line(wording.pick, pick)]) }

// These have descriptions, since a part that's left out has no box to give its own.
fn plan_chips(catalog: Catalog, verb: Str, items: [Item]) -> List<Chip> {
  items.map(item => {
    description = catalog.descriptions.get(item.part) else return [item_line(verb, item)]
    [item_line(verb, item)] + lettering.wrap(:detail, description, layout.description_width)
  })
}

fn item_line(verb: Str, item: Item) -> Line {
  Line { font: :number, text: "{verb} {item.quantity} × {item.part}" }
}

fn chip_width(chip: Chip) -> Int { lettering.width_of(chip) + 2 * chip_padding }

fn Sheet.add_picks(edit self, picks: [Item]) {
  if picks.is_empty() {
    @add_chips("no-route", [[Line { font: :number, text: wording.no_route }]])
  } else {
    @add_chips("pick", pick_chips(picks))
  }
}

// Fills as many rows as the chips need.
fn Sheet.add_chips(edit self, class: Str, chips: [Chip]) {
  var left = band_left, top = @bottom + 8
  for chip in chips {
    (width, height) = (chip_width(chip), lettering.height_of(chip) + 8)
    if left > band_left and left + width > @width - margin {
      (left, top) = (band_left, @bottom + chip_gap)
    }

    @svg.add(shapes.rectangle(class, Rect { left, top, width, height }, 4))
    @svg.add(shapes.text(chip, left + chip_padding, top + 4))
    @bottom = max(@bottom, top + height)
    left += width + chip_gap
  }
}

fn Sheet.add_trail(edit self, catalog: Catalog, start: Stop) {
  placed = Layout(catalog, start, @columns, band_left, @bottom + 14)
  @svg.add(shapes.trail(placed))
  @bottom = placed.bottom
}

fn Sheet.add_divider(edit self) {
  @bottom += band_gap
  @svg.add("<path class='divider' d='M{band_left} {@bottom}H{@width - margin}'/>\n")
}

fn Sheet.add_legend(edit self, more_boxes: [(Html, Str)]) {
  arrow = shapes.arrow(0, 30, 0)
  @bottom += legend_padding
  @add_keys([
    ("<g class='chosen'>{arrow}</g>", "route to stock"),
    ("<g class='open'>{arrow}</g>", "also possible"),
    ("<g class='dead'>{arrow}</g>", "dead end"),
    (
      "<g class='dead'>{shapes.end_bar(26, 0)}</g>",
      "stops here: too few, doesn't fit or loops back",
    ),
  ])

  @add_keys(
    [
      (sample_box("chosen stocked"), "picked from the shelf"),
      (sample_box("chosen partial"), "partly picked"),
      (sample_box("chosen"), "passed through"),
    ] + more_boxes
  )

  @add_keys([
    ("<g class='open'>{shapes.bracket(16, -8, 8)}</g>", "needed together"),
    ("<text class='number' x='20' y='4'>=</text>", "equivalent"),
  ])

  @bottom += legend_padding
}

fn sample_box(class: Str) -> Html {
  box = shapes.rectangle("box", Rect { left: 2, top: -7, width: 27, height: 14 }, 4)
  "<g class='{class}'>{box}</g>"
}

// Adds a row of the legend. Each key is a sample of something that's drawn, and what it means.
fn Sheet.add_keys(edit self, keys: [(Html, Str)]) {
  y = @bottom + legend_row_height / 2
  var left = band_left
  for (sample, meaning) in keys {
    line = Line { font: :detail, text: meaning }
    @svg.add("<g transform='translate({left} {y})'>{sample}{shapes.text([line], 36, -7)}</g>\n")
    left += line.width() + 52
  }

  @bottom += legend_row_height
}
