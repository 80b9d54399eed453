// Reads a catalog file, and finds the mistakes that take more than one line to see.
import ./catalog { Catalog, Item, Items, PartNumber, Rule }
import ./syntax { Line, Statement }

pub data Mistake { line: Int, message: Text }

// Every mistake in a file, so that they can all be mended at once.
pub data BadCatalog { mistakes: List<Mistake> }

pub fn parse(text: Str) -> Catalog {
  plain = with_line_feeds(text)
  var parsed = Catalog.new(), spellings = Spellings {}, checker = Checker {}
  for index, written in plain.trim_prefix("\u{feff}").lines() {
    var line = Line(written, index + 1)
    add_statement(edit parsed, edit spellings, line.statement) catch conflict {
      line.statement = :mistake(conflict.message)
    }

    checker.note(line)
  }

  mistakes = checker.mistakes(parsed)
  if not mistakes.is_empty() { fail BadCatalog { mistakes } }

  parsed
}

// `lines` doesn't take a carriage return by itself for the end of a line.
fn with_line_feeds(text: Str) -> Text { text.replace("\r\n", "\n").replace("\r", "\n") }

fn add_statement(edit parsed: Catalog, edit spellings: Spellings, statement: Statement) {
  match statement {
    :blank | :mistake(_) => {}
    :description(part, words) => parsed.describe(part, words)
    :stock(part, count) => parsed.add_stock(part, count)
    :only(part, serials) => parsed.restrict(part, serials)
    :rule(rule, _) if rule.kind is :interchange => add_pair(edit parsed, rule)
    :rule(rule, _) => parsed.add_rule(spellings.unify(rule))
  }
}

fn add_pair(edit parsed: Catalog, forward: Rule) {
  parsed.add_rule(forward)
  parsed.add_rule(Rule {
    ..forward,
    old_part: forward.items[0].part,
    items: [Item { part: forward.old_part }],
  })
}

// The first way that each list of parts was written, by how many it has of each part.
type Spellings { first: Map<List<(PartNumber, i128)>, Items> = Map() }

// Lines that call for the same parts get equal items, so that a card can tell that they're alike.
fn Spellings.unify(edit self, take rule: Rule) -> Rule {
  var counts = Map<PartNumber, i128>()
  for item in rule.items { counts.get_or_insert(item.part, 0) += item.quantity }

  contents = counts.map((part, count) => (part, count)).sorted()
  Rule { ..rule, items: @first.get_or_insert(contents, rule.items) }
}

// Keeps what it takes to find a file's mistakes, some of which only show once it has all been read.
type Checker {
  doubts: List<(Int, Doubt)> = [],  // Each has its line's number.
  // A bad line counts in both of these, so that its mistake isn't blamed on a good line too.
  on_bad_lines: Set<PartNumber> = Set(),
  declared: Set<PartNumber> = Set(),  // By a `part` or `stock` line.
}

type Doubt =
  | mistake(Text)
  | restricted(PartNumber)  // Some other line has to name this part.
  | run_in(RunIn)

fn Checker.note(edit self, line: Line) {
  if line.declared_part() is some(part) { @declared.add(part) }

  match line.statement {
    :mistake(message) => {
      @doubts.push((line.number, :mistake(message)))
      @on_bad_lines.extend(line.possible_parts())
    }
    :only(part, _) => @doubts.push((line.number, :restricted(part)))
    :rule(rule, listed) if rule.kind is not :interchange => {
      for run_in in listed.filter_map(as_run_in) { @doubts.push((line.number, :run_in(run_in))) }
    }
    :blank | :description(_, _) | :stock(_, _) | :rule(_, _) => {}
  }
}

// Returns the mistakes in order of their lines.
fn Checker.mistakes(self, parsed: Catalog) -> List<Mistake> {
  @doubts.filter_map(((line, doubt)) => Mistake { line, message: try @judge(doubt, parsed) })
}

// Returns the message for a doubt that turns out to be a mistake.
fn Checker.judge(self, doubt: Doubt, parsed: Catalog) -> Text? {
  match doubt {
    :mistake(message) => message
    :restricted(part) => {
      if parsed.parts.has(part) or @on_bad_lines.has(part) { return none }
      "no other line names the part {part}"
    }
    :run_in(RunIn { word, count, part }) => {
      if not parsed.parts.has(part.upper_ascii()) or @declared.has(word.upper_ascii()) {
        return none
      }

      "'{word}' runs a count into its part (write COUNT x PART, as in '{count} x {part}')"
    }
  }
}

// A word such as 4xSCREW in a list of parts, which would be taken for a new part.
data RunIn { word: Text, count: Text, part: Text }

const digits = ascii_set("0123456789")

fn as_run_in(word: Str) -> RunIn? {
  end = word.bytes.skip(0, digits)
  if end == 0 or word.bytes.get(end) is not some('x' | 'X') { return none }
  RunIn { word, count: word[..end], part: word[end + 1..] }
}
