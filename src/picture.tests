import random
import ./bands { Band }
import ./catalog { Items }
import ./drawing { Group, Point, Shape }
import ./model { World }
import ./parser
import ./reader
import ./samples { named }
import ./serials { Range }
import ./trail { Branch, Stop, Trail }

fn picture_of(text: Str) -> Text {
  parsed = parser.parse(text)
  of_card(parsed, Card(parsed, "A", serials.every_serial))
}

// Returns the class of each box that's headed by `title`.
fn boxes(svg: Str, title: Str) -> List<Text> {
  svg.lines()
    .filter(line => line.contains(`class="box"`) and line.contains(">{title}<"))
    .map(line => Text((line.cut_text("<g class='").1 else "").cut('\'').0))
}

test "the route is highlighted, and dead ends are faded" {
  svg = picture_of("""
    replace A -> 2 x B + C
    replace A -> D
    replace A -> E
    stock B 2
    stock D 1
    stock E 1
    """)
  expect boxes(svg, "A") == ["chosen"] and boxes(svg, "D") == ["chosen stocked"]
  expect boxes(svg, "E") == ["open stocked"]
  expect boxes(svg, "2 × B") == ["dead stocked"] and boxes(svg, "C") == ["dead lacking"]
  expect svg.count("<circle") == 1 and svg.count(">all of these<") == 1
}

test "nothing is highlighted where there's no route" {
  svg = picture_of("kit A = B + B\nstock B 1")
  expect boxes(svg, "A") == ["dead"] and boxes(svg, "B") == ["dead stocked", "dead stocked"]
  expect svg.contains(">No route to stock<") and svg.contains(">not enough<")
}

test "the shares of a fork are highlighted, and say that all are needed" {
  svg = picture_of("""
    replace A -> 4 x R
    replace R -> B
    replace R -> C
    replace R -> D
    stock B 2
    stock C 2
    """)
  expect boxes(svg, "B") == ["chosen stocked"] and boxes(svg, "C") == ["chosen stocked"]
  expect svg.count(">and replaced by<") == 1 and svg.count(">or replaced by<") == 1
  expect svg.contains(">share 1 of 2<") and svg.contains(">share 2 of 2<")
  expect svg.count(">all are needed<") == 2
}

test "a box that's partly picked from isn't drawn as one that's passed through" {
  svg = picture_of("replace A -> 2 x B\nreplace B -> C\nstock B 1\nstock C 1")
  expect boxes(svg, "A") == ["chosen"] and boxes(svg, "passed through") == ["chosen"]
  expect boxes(svg, "2 × B") == ["chosen partial"]
  expect boxes(svg, "partly picked") == ["chosen partial"]
  expect boxes(svg, "C") == ["chosen stocked"]
  expect boxes(svg, "picked from the shelf") == ["chosen stocked"]
}

test "the legend explains the red bar" {
  svg = picture_of("stock A 1")
  bars = svg.lines().filter(line => line.contains("<g class='dead'><path class='end'"))
  expect bars.size == 1 and bars[0].contains(">stops here: ")
}

test "a description can't add markup" {
  svg = picture_of("part A <script>\u{1}&\nreplace A -> B")
  expect svg.contains("&lt;script&gt;\u{fffd}&amp;") and not svg.contains("<script")
}

// The boxes and links of one band that haven't been reached yet.
type Unread { catalog: read Catalog, boxes: List<Group>, links: List<Group> }

fn Unread.check_stop(edit self, stop: Stop, index: Int) {
  drawn = @boxes.remove(index)
  frame = drawn.all("box")[0]
  check_box(drawn, @catalog, stop)

  // The first link leaves the box's right side, and the others leave a dot on that link.
  var fork: Point? = none, branches = List<Group>()
  if @links.find_where(link => frame.has(link.shapes[0].start())) is some(at) {
    branches.push(@links.remove(at))
    if branches[0].shapes.first_where(shape => shape.tag == "circle") is some(dot) {
      expect branches[0].shapes[0].holds(dot)
      fork = dot.start()
    }
  }

  branches += @links.filter(link => fork == link.shapes[0].start())
  @links.retain(link => fork != link.shapes[0].start())
  expect branches.size == stop.branches().size and (fork is not none) == (branches.size > 1)

  branches.sort_by(link => link.shapes[0].end().y)
  for at, branch in stop.branches() {
    shares = stop.branches().count(each => each.is_share)
    expect branches[at].texts("label share").join(", ")
      == if branch.is_share { "share {at + 1} of {shares}, all are needed" } else { "" }
    @check_branch(branch, at, branches[at])
  }
}

fn check_box(drawn: Group, catalog: Catalog, stop: Stop) {
  is_blocked = stop.is_lacking and stop.branches().is_empty()
  expect drawn.classes[0] == stop.standing.name
  expect drawn.classes.has("lacking") == is_blocked and drawn.all("end").is_empty() != is_blocked

  is_ordered = not stop.on_order.is_empty()
  expect drawn.classes.has("ordered") == is_ordered
  expect drawn.classes.has("stocked")
    == (reader.has_enough(stop) and not is_blocked and not is_ordered)
  expect drawn.classes.has("partial")
    == (stop.standing is :chosen
      and stop.stock > 0
      and not reader.has_enough(stop)
      and not is_ordered)

  var words = List<Text>()
  for at, part in [stop.part] + stop.equivalents {
    if at > 0 { words.push("=") } else if stop.quantity > 1 { words.push("{stop.quantity} ×") }
    words.push(part)
    if catalog.descriptions.get(part) is some(description) { words.push(description) }
    if stop.stock > 0 and stop.equivalents.size > 0 {
      words.push("stock: {catalog.stock.get(part) else 0}")
      for item in stop.on_order {
        if item.part == part { words.push("+ {item.quantity} to order") }
      }
    }
  }

  texts = drawn.shapes.filter(shape => shape.tag == "text")
  expect texts.all(text => drawn.all("box")[0].holds(text))
  expect texts[..texts.size - 1].map(shape => shape.text).join(" ") == words.join(" ")
  reader.check_status(texts[texts.size - 1].text, stop)
}

fn Unread.check_branch(edit self, branch: Branch, index: Int, link: Group) {
  expect link.classes == [branch.standing.name]
  expect link.texts("label").join(", ")
    == reader.link_words(branch, index) + if branch.stops.size > 1 { ", all of these" } else { "" }
  expect link.texts("label warning").join(" ")
    == if branch.is_contested { "not enough stock for all" } else { "" }

  // After the line from the fork come the arrows' shafts, which are straight, and any bracket.
  lines = link.all("link")
  (shafts, brackets) = (
    lines[1..].filter(line => line.points.size == 2),
    lines[1..].filter(line => line.points.size > 2),
  )
  tips = link.all("tip").filter(shape => shape.tag == "path")
  expect shafts.size == branch.stops.size and tips.size == shafts.size
  expect brackets.size == if branch.kind is :kit_contents or shafts.size > 1 { 1 } else { 0 }
  expect shafts[0].start() == lines[0].end()

  var frames = List<Shape>()
  for at, stop in branch.stops {
    tip = tips[at]
    expect shafts[at].end().y == tip.start().y and tip.points[1].x <= shafts[at].end().x
    target = @boxes.find_where(drawn => drawn.all("box")[0].has(tip.start()))
      else panic("an arrow points at no box")
    frames.push(@boxes[target].all("box")[0])
    @check_stop(stop, target)
  }

  // A bracket spans its own boxes, and joins their arrows.
  for bracket in brackets {
    upright = Shape { ..bracket, points: copy bracket.points[1..3] }
    expect upright.start().y == frames[0].start().y
    expect upright.end().y == frames[frames.size - 1].end().y
    expect shafts[0].has(Point { ..shafts[0].start(), x: upright.start().x })
    expect shafts[1..].all(shaft => upright.has(shaft.start()))
  }
}

fn check_band(groups: [Group], catalog: Catalog, band: Band<Trail>) {
  loose = loose_shapes(groups)
  expect reader.ranges_named(loose.texts("serials").join(" ")) == band.ranges

  picks = band.content.picks.map(pick => "Pick {pick.quantity} × {pick.part}")
  expect loose.texts("number") == if picks.is_empty() { ["No route to stock"] } else { picks }
  chips = loose.all(if picks.is_empty() { "no-route" } else { "pick" })
  for at, text in loose.all("number") {
    expect chips.filter(chip => chip.holds(text)) == [chips[at]]
  }

  var unread = Unread(catalog, groups)

  // The links of a fork overlap, so a faded one mustn't be painted over the highlight.
  expect unread.links
    .map(link => ["dead", "open", "chosen"].find(link.classes[0]) else 0)
    .is_sorted()

  leftmost = unread.boxes.find_min_by(group => group.all("box")[0].start().x) else panic("no boxes")
  expect chips.all(chip => chip.end().y < unread.boxes[leftmost].all("box")[0].start().y)
  unread.check_stop(band.content.start, leftmost)
  expect unread.boxes.is_empty() and unread.links.is_empty()
}

fn check_picture(catalog: Catalog, part: Str) {
  drawn = Card(catalog, part, serials.every_serial)
  groups = drawing.groups_in(of_card(catalog, drawn))
  paper = groups[0].all("paper")[0]
  for group in groups {
    expect group.shapes.filter(shape => not paper.holds(shape)) == []
  }

  expect groups.flat_map(group => group.texts("heading")) == [part]

  // Each band lies between two dividers, so nothing is read as belonging to other serials.
  dividers = groups.flat_map(group => group.all("divider")).map(line => line.start().y)
  sections = groups.split_where(group => not group.all("divider").is_empty())
  expect dividers.size == drawn.bands.size and sections[dividers.size].is_empty()
  for at, band in drawn.bands {
    for shape in sections[at].flat_map(group => group.shapes) {
      expect ["paper", "trunk"].has(shape.class)
        or shape.points.all(point => (dividers.get(at - 1) else 0) <= point.y < dividers[at])
    }

    check_band(sections[at], catalog, band)
  }
}

test "a picture's lines, boxes and words read back as the card" (seed: u32) {
  var rng = random.new(seed)
  for _ in 0..6 {
    (parsed, part) = samples.random_catalog(edit rng)
    check_picture(parsed, part)
  }
}

fn loose_shapes(groups: [Group]) -> Group {
  loose = groups.filter(group => group.classes.is_empty())
  Group { classes: [], shapes: loose.flat_map(group => group.shapes) }
}

fn Unread.new(catalog: Catalog, groups: [Group]) -> Unread {
  drawn = groups.filter(group => not group.classes.is_empty())
  Unread {
    catalog,
    boxes: drawn.filter(group => not group.all("box").is_empty()),
    links: drawn.filter(group => group.all("box").is_empty()),
  }
}

// Checks the words inside each chip of one class.
fn check_list(loose: Group, class: Str, catalog: Catalog, verb: Str, items: [Item]) {
  chips = loose.all(class).map(chip => {
    texts = loose.shapes.filter(shape => shape.tag == "text" and chip.holds(shape))
    texts.map(shape => shape.text).join(" ")
  })

  expect chips == items.map(item => {
    Text(
      "{verb} {item.quantity} × {item.part} {catalog.descriptions.get(item.part) else ""}".trim()
    )
  })
}

fn are_apart(one: Shape, other: Shape) -> Bool {
  max(one.start().x, other.start().x) > min(one.end().x, other.end().x)
    or max(one.start().y, other.start().y) > min(one.end().y, other.end().y)
}

fn check_job(catalog: Catalog, wanted: Items, possible: Range) {
  job = Job(catalog, wanted, possible)
  groups = drawing.groups_in(of_job(catalog, job))
  all = groups.flat_map(group => group.shapes)
  expect all.all(shape => all[0].holds(shape)) and all[0].class == "paper"

  frames = all[1..].filter(shape => shape.tag == "rect")
  for at, frame in frames { expect frames[..at].all(other => are_apart(frame, other)) }

  // A plan has all that's drawn from its banner down to the next.
  tops = all.filter(shape => shape.class == "banner").map(banner => banner.start().y)
  expect tops.size == job.plans.size

  // Only a notice is above the first, and its words are inside its frame.
  above = all[1..].filter(shape => shape.start().y < tops[0])
  words = above.filter(shape => shape.tag == "text")
  expect words.map(shape => shape.text) == reader.notices_for(job.plans.size)
  expect words.all(shape => above[0].holds(shape)) and frames[0].start().y == 0

  for at, band in job.plans {
    end = tops.get(at + 1) else Int.max_value()
    own = groups.filter(group => group.shapes.any(shape => tops[at] <= shape.start().y < end))
    check_plan(catalog, own, band)
  }
}

fn check_plan(catalog: Catalog, groups: [Group], band: Band<Plan>) {
  Band { ranges, content: plan } = band
  loose = loose_shapes(groups)
  expect reader.job_ranges(loose.texts("heading").join(" ")) == ranges
  expect loose.all("heading").all(line => loose.all("banner")[0].holds(line))
  check_list(loose, "pick", catalog, "Pick", plan.picks)
  check_list(loose, "order", catalog, "Order", plan.order)
  check_list(loose, "no-route", catalog, "Can't supply", plan.left_out)

  var unread = Unread(catalog, groups)
  for start in plan.trails {
    corners = unread.boxes.map(group => group.all("box")[0].start())
    first = corners.find_min_by(corner => (corner.x, corner.y)) else panic("a trail is missing")
    unread.check_stop(start, first)
  }

  expect unread.boxes.is_empty() and unread.links.is_empty()
}

test "a job's picture reads back as its lists and its route" (seed: u32) {
  var rng = random.new(seed)
  for _ in 0..6 {
    parsed = parser.parse(samples.descriptions + World.random(edit rng).written())
    wanted = named(model.random_job(edit rng))
    serial = rng.below(model.serial_count)
    check_job(parsed, wanted, Range { first: serial, last: serial })
    check_job(parsed, wanted, samples.random_serials(edit rng))
  }
}

test "a job's heading takes several rows if its serials need them" {
  ranges = List.filled_by(20, n => "{n}10000..{n}19999").join(" or ")
  parsed = parser.parse("stock A 1\nonly A for {ranges}")
  check_job(parsed, [Item { part: "A" }], serials.every_serial)

  svg = of_job(parsed, Job(parsed, [Item { part: "A" }], serials.every_serial))
  expect svg.contains("viewBox=\"0 0 {min_width} ")
}

test "a job's legend shows how a box on order looks, and a card's doesn't" {
  parsed = parser.parse("kit A = B + C\nstock B 1")
  svg = of_job(parsed, Job(parsed, [Item { part: "A" }], serials.every_serial))
  expect boxes(svg, "B") == ["chosen stocked"] and boxes(svg, "C") == ["chosen ordered"]
  expect boxes(svg, "some or all on order") == ["chosen ordered"]
  expect not picture_of("kit A = B").contains("on order")
}

test "picks and serials that need several rows are all on the card" {
  parts = List.filled_by(20, n => "LONG-PART-{n}")
  ranges = List.filled_by(20, n => "{n}10000..{n}19999").join(" or ")
  stock = parts.map(part => "stock {part} 9\n").join("")
  check_picture(parser.parse("{stock}kit A = {parts.join(" + 3 x ")} for {ranges}"), "A")
}

test "a pick that's wider than the trail is on the card" {
  long = "B".repeat(100)
  check_picture(parser.parse("pair A <-> {long}\nstock {long} 1"), "A")
}

// Returns a value from the style's rule for `selector`.
fn style_word(selector: Str, property: Str) -> Text {
  rule = style.xml()
    .lines()
    .filter_map(line => line.strip_prefix("{selector} \{").map(rest => Text(rest)))[0]
  (rule.cut_text("{property}: ").1 else "").words().get(0)?.trim_chars(";")
    else panic("{selector} has no {property}")
}

fn style_value(selector: Str, property: Str) -> F64 {
  style_word(selector, property).to_float() else panic("{property} isn't a number")
}

test "the style draws the route heavier, and fades the dead ends" {
  expect style_value(".chosen .link", "stroke-width") > style_value(".link", "stroke-width")
  expect style_value(".chosen .box", "stroke-width") > style_value(".box", "stroke-width")
  expect 0.0 < style_value(".dead", "opacity") < 1.0
}

test "each kind of box on the route has its own color" {
  kinds: [Str] = ["", ".partial", ".stocked", ".ordered"]
  expect Set.of(kinds.map(kind => style_word(".chosen{kind} .box", "fill"))).size == kinds.size
}
