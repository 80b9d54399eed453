// Reads an SVG card as shapes at positions, so that a test can follow its lines as a reader would.
import html
import scan
import ./reader

pub data Point { x: Int, y: Int }

// The points are a path's corners, a rectangle's top left and bottom right, a circle's center, or
// the start of a text's baseline.
pub data Shape { tag: Text, class: Text, points: List<Point>, text: Text = "" }

pub fn Shape.start(self) -> Point { @points[0] }
pub fn Shape.end(self) -> Point { @points[@points.size - 1] }

// These take the shape as the rectangle between its start and its end.
pub fn Shape.has(self, point: Point) -> Bool {
  @start().x <= point.x <= @end().x and @start().y <= point.y <= @end().y
}

pub fn Shape.holds(self, other: Shape) -> Bool { other.points.all(point => @has(point)) }

// A shape that's in no group gets one of its own, which has no classes.
pub data Group { classes: List<Text>, shapes: List<Shape> }

pub fn Group.all(self, class: Str) -> List<Shape> { @shapes.filter(shape => shape.class == class) }
pub fn Group.texts(self, class: Str) -> List<Text> { @all(class).map(shape => shape.text) }

// Returns the groups in the order that they're painted, up to the legend.
pub fn groups_in(svg: Str) -> List<Group> {
  var groups = List<Group>(), open = List<Text>()
  for token in html.tokens(svg) {
    match token {
      :start(tag) => {
        if tag.get("transform") is not none { break }
        if tag.name == "g" {
          classes = (tag.get("class") else "").words().map(word => Text(word))
          groups.push(Group { classes, shapes: [] })
        } else if shape_of(tag) is some(shape) {
          if not open.has("g") { groups.push(Group { classes: [], shapes: [] }) }
          groups[groups.size - 1].shapes.push(shape)
        }

        if not tag.is_self_closing { open.push(tag.name) }
      }
      :end(name) => expect open.pop() == name
      :text(text) => if open.last() == "text" {
        edit shapes = groups[groups.size - 1].shapes
        shapes[shapes.size - 1].text.add(text)
      }
      :comment(_) => {}
    }
  }

  groups
}

fn shape_of(tag: html.Tag) -> Shape? {
  points: List<Point> = match tag.name {
    "path" => corners(tag.get("d") else "")
    "circle" => [point_at(tag, "cx", "cy")]
    "text" => [point_at(tag, "x", "y")]
    "rect" => {
      (corner, size) = (point_at(tag, "x", "y"), point_at(tag, "width", "height"))
      [corner, Point { x: corner.x + size.x, y: corner.y + size.y }]
    }
    else => return none
  }

  Shape { tag: tag.name, class: tag.get("class") else "", points }
}

fn point_at(tag: html.Tag, x: Str, y: Str) -> Point {
  Point { x: reader.number(tag.get(x) else ""), y: reader.number(tag.get(y) else "") }
}

const number_chars = ascii_set("-0123456789 ")

fn corners(path: Str) -> List<Point> {
  var points = List<Point>(), at = Point { x: 0, y: 0 }, commands = scan.new(path)
  while commands.next() is some(command) {
    numbers = commands.eat_while(number_chars).words().map(word => reader.number(word))
    at = match (command, numbers) {
      ('M', [x, y]) => Point { x, y }
      ('H', [x]) => Point { ..at, x }
      ('V', [y]) => Point { ..at, y }
      ('h', [dx]) => Point { ..at, x: at.x + dx }
      ('v', [dy]) => Point { ..at, y: at.y + dy }
      ('l', [dx, dy]) | ('q', [_, _, dx, dy]) => Point { x: at.x + dx, y: at.y + dy }
      ('z', []) => points[0]
      else => panic("can't follow the path {path}")
    }

    points.push(at)
  }

  points
}
