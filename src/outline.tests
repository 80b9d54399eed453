import random
import ./parser
import ./reader
import ./samples
import ./serials { Range }
import ./trail { Trail }

// The lines of a band that haven't been read yet, last first.
type Page { lines: List<Text> }

fn Page.next(edit self) -> Text { @lines.pop() else panic("the text ends too soon") }

// Checks the next line's depth and mark, and returns its words.
fn Page.marked(edit self, depth: Int, standing: Standing) -> Text {
  line = @next()
  lead = "{"  ".repeat(depth)}{["*", "o", "-"][Int(standing)]} "
  expect line.first_bytes(lead.size) == lead
  line[lead.size..]
}

fn Page.check_stop(edit self, stop: Stop, link: Str, depth: Int) {
  line = @marked(depth, stop.standing)
  expect line.starts_with(link)

  (title, status) = line[link.size..].cut_text(": ")
  (before, after) = title.cut_text(" x ")
  expect stop.quantity == if after is none { 1 } else { reader.number(before) }
  expect (after else before).split_text(" = ").map(part => Text(part))
    == [stop.part] + stop.equivalents
  reader.check_status(status else "", stop)

  for index, branch in stop.branches() {
    words = reader.link_words(branch, index)
    if branch.stops.size == 1 {
      @check_stop(branch.stops[0], "{words} ", depth + 1)
      continue
    }

    heading = @marked(depth + 1, branch.standing)
    expect heading.strip_prefix("{words} all of")
      == if branch.is_contested { " (not enough stock for all of these together)" } else { "" }
    for next in branch.stops { @check_stop(next, "", depth + 2) }
  }
}

fn check_name(text: Str, catalog: Catalog, part: Str) {
  (number, description) = text.cut_text("  ")
  expect number == part and (description else "") == (catalog.descriptions.get(part) else "")
}

fn check_band(text: Str, catalog: Catalog, band: Band<Trail>) {
  var page = Page { lines: text.lines().map(line => Text(line)).reversed() }
  expect reader.ranges_named(page.next()) == band.ranges
  if band.content.picks.is_empty() { expect page.next() == "  No route to stock" }
  for pick in band.content.picks {
    line = page.next()
    (count, name) = line.cut_text(" x ")
    expect count == "  Pick {pick.quantity}"
    check_name(name else "", catalog, pick.part)
  }

  page.check_stop(band.content.start, "", 1)
  expect page.lines.is_empty()
}

test "the text reads back as the card's serials, picks and trails" (seed: u32) {
  set_time_limit(120s)
  var rng = random.new(seed)
  for _ in 0..10 {
    (parsed, part) = samples.random_catalog(edit rng)
    drawn = Card(parsed, part, serials.every_serial)
    text = of_card(parsed, drawn)
    paragraphs = text.split_text("\n\n")
    expect paragraphs.size == 1 + drawn.bands.size
    check_name(paragraphs[0], parsed, part)
    for index, band in drawn.bands { check_band(paragraphs[index + 1], parsed, band) }
  }
}

test "a part that's lacking is marked, even if its branches above could be filled" {
  parsed =
    parser.parse("replace A -> B\nreplace A -> 5 x B + Z\nreplace B -> C\nstock C 2\nstock Z 1")
  expect of_card(parsed, Card(parsed, "A", serials.every_serial)) == """
    A

    All serials
      Pick 1 x C
      * A: need 1
        * replaced by B: need 1
          * replaced by C: need 1, 2 in stock
        - or replaced by all of
          - 5 x B: need 5, can't be supplied, see above
          - Z: need 1, 1 in stock

    """
}

fn indent_of(line: Str) -> Int { line.size - line.trim_start().size }

// Whether the first of `lines`, or one that's under it, tells a reader why it can't be filled.
fn gives_reason(lines: [Str]) -> Bool {
  end = lines[1..].find_where(line => indent_of(line) <= indent_of(lines[0])) else lines.size - 1
  for at, line in lines[..end + 1] {
    is_last = at == end or indent_of(lines[at + 1]) <= indent_of(line)
    is_short = is_last and line.contains(", only ") and line.ends_with(" in stock")
    reasons: [Str] = ["none in stock", "doesn't fit", "loops back", "not enough", "can't be"]
    if is_short or reasons.any(reason => line.contains(reason)) { return true }
  }

  false
}

test "wherever the text begins to fade, it shows a reason" (seed: u32) {
  set_time_limit(120s)
  var rng = random.new(seed)
  for _ in 0..10 {
    (parsed, part) = samples.random_catalog(edit rng)
    text = of_card(parsed, Card(parsed, part, serials.every_serial))
    lines = text.lines()
    for at, line in lines {
      if not line.trim_start().starts_with("- ") { continue }

      source = lines[..at].last_where(above => indent_of(above) < indent_of(line))
        else panic("every trail is under its serials")
      expect source.trim_start().starts_with("- ") or gives_reason(lines[at..])
    }
  }
}
