// Takes one line of a catalog apart, without looking at any other. README.md describes the format.
import ./catalog { Item, Items, Kind, PartNumber, Quantity, Rule }
import ./serials { Range, Restriction }

pub data BadSyntax { message: Text }

// `words` leaves out any comment.
pub data Line { number: Int, words: List<Str>, statement: Statement }

pub type Statement =
  | blank
  | description(PartNumber, Text)
  | stock(PartNumber, Int)
  | only(PartNumber, Restriction)
  | rule(Rule, listed: List<Text>)  // `listed` has its items' numbers, as they're written.
  | mistake(Text)

pub fn Line.new(text: Str, number: Int) -> Line {
  var words = text.words().list()
  words.truncate(comment_start(words))
  statement = statement_of(words, number) catch e { :mistake(e.message) }
  Line { number, words, statement }
}

// Returns the part that this is the `part` or `stock` line of, even if it has a mistake.
pub fn Line.declared_part(self) -> PartNumber? {
  ["part" | "stock", number, ..] = @words else return none
  number.upper_ascii()
}

// Returns what may be part numbers on a line that has a mistake.
pub fn Line.possible_parts(self) -> List<PartNumber> {
  var text = if @words is ["part", number, ..] { Text(number) } else { @words.join(" ") }
  for symbol in symbols { text = text.replace(symbol, " ") }
  text.words().map(word => word.upper_ascii())
}

// A comment starts at a # that begins the line or stands alone. A `part` line has none, so that its
// description can mention a #8 screw.
fn comment_start(words: [Str]) -> Size {
  match words {
    ["part", ..] => words.size
    [first, ..] if first.starts_with("#") => 0
    else => words.find("#") else words.size
  }
}

fn statement_of(words: [Str], line_number: Int) -> Statement {
  if words is ["part", number, _, ..] {
    return :description(part_number(number), words[2..].join(" "))
  }

  if words.first_where(word => word.starts_with("#") and word != "#") is some(word) {
    fail BadSyntax {
      message: "'{word}' isn't a part number or a comment (a comment has a space after its #)",
    }
  }

  match words {
    [] => :blank
    ["part", ..] => fail expected("part NUMBER DESCRIPTION")
    ["stock", number, count] => :stock(part_number(number), whole_number(count))
    ["stock", ..] => fail expected("stock NUMBER COUNT")
    ["only", number, "for", ..] => :only(part_number(number), restriction(words[3..]))
    ["only", ..] => fail expected("only NUMBER for SERIALS")
    ["replace", ..] => rule(:replacement, words[1..], line_number)
    ["kit", ..] => rule(:kit_contents, words[1..], line_number)
    ["pair", ..] => rule(:interchange, words[1..], line_number)
    [word, ..] => fail BadSyntax {
      message: "a line begins with replace, pair, kit, only, stock or part, and not '{word}'",
    }
  }
}

data Syntax { symbol: Str, form: Str }

table syntax_of(kind: Kind) -> Syntax {
  :replacement  => Syntax { symbol: "->", form: "replace OLD -> NEW" }
  :interchange  => Syntax { symbol: "<->", form: "pair NUMBER <-> NUMBER" }
  :kit_contents => Syntax { symbol: "=", form: "kit NUMBER = PART + 2 x PART" }
}

const item_separator = "+"

// All that can stand between two part numbers. The longest come first, since -> is a part of <->.
const symbols: List<Text> = (
  Kind.all.map(kind => Text(syntax_of(kind).symbol)) + [item_separator]
).sorted_by(each => -each.size)

// Reads the words that follow a rule's keyword, such as `A -> 2 x B + C for 100..199`.
fn rule(kind: Kind, words: [Str], line: Int) -> Statement {
  end = words.find("for") else words.size
  serials = if end < words.size { restriction(words[end + 1..]) } else { Restriction.unlimited() }

  syntax = syntax_of(kind)
  body = words[..end].join(" ")
  (left, some(right)) = body.cut_text(syntax.symbol) else fail expected(syntax.form)
  if left.is_blank() or left.ends_with("<") { fail expected(syntax.form) }

  old_part = part_number(left.trim())
  var items = List<Item>(), listed = List<Text>()
  for text in right.split_text(item_separator) {
    (number, count) = cut_item(text)
    items.push(Item { part: part_number(number), quantity: quantity(count) })
    listed.push(number)
  }

  parsed = Rule { kind, old_part, items, serials, line }
  if kind is :interchange and not parsed.is_one_for_one() { fail expected(syntax.form) }
  :rule(parsed, listed)
}

// Returns an item's part number and its count, as they're written.
fn cut_item(text: Str) -> (Str, Str) {
  match text.words().list() {
    [number] => (number, "1")
    [count, "x" | "X" | "×", number] => (number, count)
    else => fail BadSyntax { message: "expected PART or COUNT x PART, but found '{text.trim()}'" }
  }
}

// Ranges are joined by a word, since with commas, 1,000..2,000 would read as three of them.
fn restriction(words: [Str]) -> Restriction {
  ranges = words.split_where(word => word == "or").map(between => {
    [text] = between else fail expected("for 100..199 or 500..")
    range(text)
  })

  Restriction { ranges }
}

// Reads one serial, or a range such as `100..199`, either of whose ends may be left off.
pub fn range(text: Str) -> Range {
  if text.is_empty() { fail expected("100..199") }

  (low, high) = text.cut_text("..")
  high_text = high else low
  first = if low.is_empty() { 0 } else { whole_number(low) }
  last = if high_text.is_empty() { serials.last_serial } else { whole_number(high_text) }
  if first > last {
    fail BadSyntax { message: "the range {text} ends before it begins" }
  }

  Range { first, last }
}

const part_number_chars = ascii_set_where(c => c.is_letter() or c.is_digit() or "-._/".has(c))

fn part_number(text: Str) -> PartNumber {
  is_valid = text.bytes.first() is some(first)
    and (first.is_letter() or first.is_digit())
    and text.bytes.all(byte => part_number_chars.has(byte))
  if not is_valid { fail BadSyntax { message: "'{text}' isn't a part number" } }

  text.upper_ascii()
}

fn quantity(text: Str) -> Quantity {
  Quantity.of(whole_number(text)) else fail BadSyntax { message: "a quantity is at least 1" }
}

fn whole_number(text: Str) -> Int {
  claim if succeeds { result >= 0 }

  text.parse_digits(10)
    else fail BadSyntax { message: "'{text}' isn't a whole number from 0 to {Int.max_value()}" }
}

fn expected(form: Str) -> BadSyntax { BadSyntax { message: "expected the form '{form}'" } }
