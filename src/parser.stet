// Reads a catalog file, which has one statement on each line. README.md describes the format.
import ./catalog { Catalog, Conflict, Item, Items, Kind, PartNumber, Quantity, Rule }
import ./serials { Range, Restriction }

pub data Mistake { line: Int, message: Text }

// Every mistake in a file, so that they can all be mended at once.
pub data BadCatalog { mistakes: List<Mistake> }

pub data BadSyntax { message: Text }

// The first way that each list of parts was written, by how many it has of each part.
type Spellings { first: Map<List<(PartNumber, i128)>, Items> = Map() }

// Lines that call for the same parts get equal items, so that a card can tell that they're alike.
fn Spellings.unify(edit self, take rule: Rule) -> Rule {
  var counts = Map<PartNumber, i128>()
  for item in rule.items { counts.get_or_insert(item.part, 0) += item.quantity }

  contents = counts.map((part, count) => (part, count)).sorted()
  Rule { ..rule, items: @first.get_or_insert(contents, rule.items) }
}

pub fn parse(text: Str) -> Catalog {
  var parsed = Catalog.new(), spellings = Spellings {}, mistakes = List<Mistake>()
  var only_lines = Map<PartNumber, Int>(), on_bad_lines = Set<PartNumber>()
  plain = with_line_feeds(text)
  statements = plain.trim_prefix("\u{feff}").lines()
  for index, statement in statements {
    line = index + 1
    add_statement(edit parsed, edit spellings, edit only_lines, statement, line) catch e {
      message: Text = match e {
        BadSyntax(syntax) => syntax.message
        Conflict(conflict) => conflict.message
      }

      mistakes.push(Mistake { line, message })
      on_bad_lines.extend(possible_parts(statement))
    }
  }

  for part, line in only_lines {
    if not parsed.parts.has(part) and not on_bad_lines.has(part) {
      mistakes.push(Mistake { line, message: "no other line names the part {part}" })
    }
  }

  mistakes += run_in_counts(parsed, statements)
  if not mistakes.is_empty() {
    fail BadCatalog { mistakes: mistakes.sorted_by(each => each.line) }
  }

  parsed
}

// `lines` doesn't take a carriage return by itself for the end of a line.
fn with_line_feeds(text: Str) -> Text { text.replace("\r\n", "\n").replace("\r", "\n") }

// Finds the words such as 4xSCREW in the lists of parts, which would be taken for new parts.
fn run_in_counts(parsed: Catalog, statements: [Str]) -> List<Mistake> {
  // A line with a mistake counts here, so that it isn't blamed on a good list too.
  real = Set.of(statements.filter_map(statement => {
    ["part" | "stock", number, ..] = statement.words().list() else return none
    number.upper_ascii()
  }))

  var mistakes = List<Mistake>()
  for rule in parsed.rules {
    if rule.kind is :interchange { continue }
    for word in listed_words(rule.kind, statements[rule.line - 1]) {
      (count, part) = cut_count(word) else continue
      if parsed.parts.has(part.upper_ascii()) and not real.has(word.upper_ascii()) {
        advice = "write COUNT x PART, as in '{count} x {part}'"
        message = "'{word}' runs a count into its part ({advice})"
        mistakes.push(Mistake { line: rule.line, message })
      }
    }
  }

  mistakes
}

// Returns the words after a rule's symbol, as they're written.
fn listed_words(kind: Kind, statement: Str) -> List<Text> {
  text = before_comment(statement.words().list()).join(" ")
  list = text.cut_text(syntax_of(kind).symbol).1 else panic("a rule's line has its symbol")
  list.replace("+", " ").words().map(word => Text(word))
}

const digits = ascii_set("0123456789")

// Returns the digits that `word` begins with and the rest of it, if there's an x between them.
fn cut_count(word: Str) -> (Str, Str)? {
  end = word.bytes.skip(0, digits)
  if end == 0 or word.bytes.get(end) is not some('x' | 'X') { return none }
  (word[..end], word[end + 1..])
}

// Returns what may be part numbers on a line that can't be read, so that its mistake isn't blamed
// on a good `only` line too.
fn possible_parts(statement: Str) -> List<PartNumber> {
  words = statement.words().list()
  var text = if words is ["part", number, ..] {
    Text(number)
  } else {
    before_comment(words).join(" ")
  }

  for symbol in ["<->", "->", "=", "+"] { text = text.replace(symbol, " ") }
  text.words().map(word => word.upper_ascii())
}

fn add_statement(
  edit parsed: Catalog,
  edit spellings: Spellings,
  edit only_lines: Map<PartNumber, Int>,
  statement: Str,
  line: Int,
) {
  all_words = statement.words().list()

  // A description runs to the end of its line, so that it can mention a #8 screw.
  if all_words is ["part", number, _, ..] {
    return parsed.describe(part_number(number), all_words[2..].join(" "))
  }

  words = before_comment(all_words)
  if words.first_where(word => word.starts_with("#")) is some(word) {
    fail BadSyntax {
      message: "'{word}' isn't a part number or a comment (a comment has a space after its #)",
    }
  }

  match words {
    [] => {}
    ["part", ..] => fail expected("part NUMBER DESCRIPTION")
    ["stock", number, count] => parsed.add_stock(part_number(number), whole_number(count))
    ["stock", ..] => fail expected("stock NUMBER COUNT")
    ["only", number, "for", ..] => {
      part = part_number(number)
      parsed.restrict(part, restriction(words[3..]))
      only_lines[part] = line
    }
    ["only", ..] => fail expected("only NUMBER for SERIALS")
    ["replace", ..] => parsed.add_rule(spellings.unify(rule(:replacement, words[1..], line)))
    ["kit", ..] => parsed.add_rule(spellings.unify(rule(:kit_contents, words[1..], line)))
    ["pair", ..] => add_pair(edit parsed, rule(:interchange, words[1..], line))
    [word, ..] => fail BadSyntax {
      message: "a line begins with replace, pair, kit, only, stock or part, and not '{word}'",
    }
  }
}

// A comment starts at a # that begins the line or stands alone.
fn before_comment(words: [Str]) -> [Str] {
  if words is [first, ..] and first.starts_with("#") { return words[..0] }
  words[..words.find("#") else words.size]
}

fn add_pair(edit parsed: Catalog, forward: Rule) {
  if not forward.is_one_for_one() { fail expected(syntax_of(:interchange).form) }
  parsed.add_rule(forward)
  parsed.add_rule(Rule {
    ..forward,
    old_part: forward.items[0].part,
    items: [Item { part: forward.old_part }],
  })
}

data Syntax { symbol: Str, form: Str }

table syntax_of(kind: Kind) -> Syntax {
  :replacement  => Syntax { symbol: "->", form: "replace OLD -> NEW" }
  :interchange  => Syntax { symbol: "<->", form: "pair NUMBER <-> NUMBER" }
  :kit_contents => Syntax { symbol: "=", form: "kit NUMBER = PART + 2 x PART" }
}

// Reads the words that follow a rule's keyword, such as `A -> 2 x B + C for 100..199`.
fn rule(kind: Kind, words: [Str], line: Int) -> Rule {
  end = words.find("for") else words.size
  serials = if end < words.size { restriction(words[end + 1..]) } else { Restriction.unlimited() }

  syntax = syntax_of(kind)
  body = words[..end].join(" ")
  (left, some(right)) = body.cut_text(syntax.symbol) else fail expected(syntax.form)
  if left.is_blank() or left.ends_with("<") { fail expected(syntax.form) }

  old_part = part_number(left.trim())
  items = Items.of(right.split('+').map(item)) else panic("a split has at least one part")
  Rule { kind, old_part, items, serials, line }
}

fn item(text: Str) -> Item {
  match text.words().list() {
    [number] => Item { part: part_number(number) }
    [count, "x" | "X" | "×", number] => Item {
      part: part_number(number),
      quantity: quantity(count),
    }
    else => fail BadSyntax { message: "expected PART or COUNT x PART, but found '{text.trim()}'" }
  }
}

// Ranges are joined by a word, since with commas, 1,000..2,000 would read as three of them.
fn restriction(words: [Str]) -> Restriction {
  ranges = words.split_where(word => word == "or").map(between => {
    [text] = between else fail expected("for 100..199 or 500..")
    range(text)
  })

  Restriction { ranges }
}

// Reads one serial, or a range such as `100..199`, either of whose ends may be left off.
pub fn range(text: Str) -> Range {
  if text.is_empty() { fail expected("100..199") }

  (low, high) = text.cut_text("..")
  high_text = high else low
  first = if low.is_empty() { 0 } else { whole_number(low) }
  last = if high_text.is_empty() { serials.last_serial } else { whole_number(high_text) }
  if first > last {
    fail BadSyntax { message: "the range {text} ends before it begins" }
  }

  Range { first, last }
}

const part_number_chars = ascii_set_where(c => c.is_letter() or c.is_digit() or "-._/".has(c))

fn part_number(text: Str) -> PartNumber {
  is_valid = text.bytes.first() is some(first)
    and (first.is_letter() or first.is_digit())
    and text.bytes.all(byte => part_number_chars.has(byte))
  if not is_valid { fail BadSyntax { message: "'{text}' isn't a part number" } }

  text.upper_ascii()
}

fn quantity(text: Str) -> Quantity {
  Quantity.of(whole_number(text)) else fail BadSyntax { message: "a quantity is at least 1" }
}

fn whole_number(text: Str) -> Int {
  claim if succeeds { result >= 0 }

  text.parse_digits(10)
    else fail BadSyntax { message: "'{text}' isn't a whole number from 0 to {Int.max_value()}" }
}

fn expected(form: Str) -> BadSyntax { BadSyntax { message: "expected the form '{form}'" } }
