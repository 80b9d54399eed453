// Text for a picture. The viewer chooses the fonts, so widths are estimates, on the generous side.
import printf
import unicode
import unicode/wrapping

// style.html has a class for each of these, with the same size. All lengths are in pixels.
pub table Font | size: Int | line_height: Int | is_monospace: Bool {
  heading      | 26        | 34               | true
  subheading   | 15        | 21               | false
  serials      | 13        | 18               | false
  number       | 13        | 18               | true
  detail       | 11        | 15               | false
  status       | 11        | 16               | false
}

pub data Line { font: Font, text: Text }

pub fn Line.width(self) -> Int {
  var hundredths = 0
  for char in @text.chars {
    hundredths += if @font.is_monospace and Int(char) < 256 { 61 } else { advance(char) }
  }

  (hundredths * @font.size).ceil_div(100)
}

// Returns a character's width in bold Helvetica, in hundredths of the font's size.
fn advance(char: Char) -> Int {
  match char {
    ' ' | ',' | '.' | '-' | '(' | ')' | 'f' | 'i' | 'j' | 'l' | 't' | 'I' => 33
    'm' | 'w' | 'M' | 'W' | '%' | '@' => 98
    'A'..='Z' | '&' => 76
    '!'..='~' => 59
    else => 80 * unicode.display_width("{char}")
  }
}

// Breaks `text` at its spaces. A word that's wider than `max_width` gets a line to itself.
pub fn wrap(font: Font, text: Str, max_width: Int) -> List<Line> {
  printable = printf.replace_control_chars(text)
  wrapping
    .at_spaces(printable, F64(max_width), word => F64(Line { font, text: word }.width()))
    .map(row => Line { font, text: row })
}

pub fn width_of(lines: [Line]) -> Int { lines.map(line => line.width()).max() else 0 }

pub fn height_of(lines: [Line]) -> Int { lines.sum(line => line.font.line_height) }

test "text is wrapped to a width, and loses no word" {
  lines = wrap(:detail, "Drain pump with a sealed motor", 100)
  expect lines.map(line => line.text) == ["Drain pump with", "a sealed motor"]
  expect width_of(lines) <= 100 and height_of(lines) == 30
}
