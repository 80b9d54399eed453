import ./parser
import ./serials

fn picture_of(text: Str) -> Text {
  parsed = parser.parse(text)
  picture(parsed, Card(parsed, "A", serials.every_serial))
}

// Returns the class of each box that's headed by `title`.
fn boxes(svg: Str, title: Str) -> List<Text> {
  svg.lines()
    .filter(line => line.contains(`class="box"`) and line.contains(">{title}<"))
    .map(line => Text((line.cut_text("<g class='").1 else "").cut('\'').0))
}

test "the route is highlighted, and dead ends are faded" {
  svg = picture_of("""
    replace A -> 2 x B + C
    replace A -> D
    replace A -> E
    stock B 2
    stock D 1
    stock E 1
    """)
  expect boxes(svg, "A") == ["chosen"] and boxes(svg, "D") == ["chosen stocked"]
  expect boxes(svg, "E") == ["open stocked"]
  expect boxes(svg, "2 × B") == ["dead stocked"] and boxes(svg, "C") == ["dead lacking"]
  expect svg.count("<circle") == 1 and svg.count(">all of these<") == 1
}

test "nothing is highlighted where there's no route" {
  svg = picture_of("kit A = B + B\nstock B 1")
  expect boxes(svg, "A") == ["dead"] and boxes(svg, "B") == ["dead stocked", "dead stocked"]
  expect svg.contains(">No route to stock<") and svg.contains(">not enough<")
}

test "a description can't add markup" {
  svg = picture_of("part A <script>\u{1}&\nreplace A -> B")
  expect svg.contains("&lt;script&gt;\u{fffd}&amp;") and not svg.contains("<script")
}
