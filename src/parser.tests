import random
import ./model { World }
import ./serials { Range, Restriction }

fn mistakes_in(text: Str) -> List<Text> {
  _ = parse(text) catch e { return e.mistakes.map(each => "{each.line}: {each.message}") }
  []
}

test "each kind of statement is read" {
  parsed = parse("""
    \u{feff}# Drain pumps
    part s-8   Screw,  #8
    replace old->2 x new+S-8 for ..99 or 150 or 200..  # from the bulletin

    kit K/1 = 4 × S-8\r
    only NEW for 0010..20
    stock s-8 12
    """)

  ranges: List<Range> = [
    Range { first: 0, last: 99 },
    Range { first: 150, last: 150 },
    Range { first: 200, last: serials.last_serial },
  ]
  expect parsed.rules == [
    Rule {
      kind: :replacement,
      old_part: "OLD",
      items: [Item { part: "NEW", quantity: 2 }, Item { part: "S-8" }],
      serials: Restriction { ranges },
      line: 3,
    },
    Rule {
      kind: :kit_contents,
      old_part: "K/1",
      items: [Item { part: "S-8", quantity: 4 }],
      serials: Restriction.unlimited(),
      line: 5,
    },
  ]
  expect parsed.descriptions.get("S-8") == "Screw, #8" and parsed.stock_of("S-8") == 12
  expect parsed.restrictions.get("NEW") == Restriction { ranges: [Range { first: 10, last: 20 }] }
}

test "a pair is a rule in each direction, for the same serials" {
  rules = parse("pair A <-> B for 5..9").rules
  expect rules.map(each => "{each.old_part}{each.items[0].part}") == ["AB", "BA"]
  expect rules.all(each => each.serials.ranges == [Range { first: 5, last: 9 }])
}

test "every mistake is reported, with its line" {
  expect mistakes_in("stock A 1\nstock a 2\n\nswap A B") == [
    "2: this part already has a stock count",
    "4: a line begins with replace, pair, kit, only, stock or part, and not 'swap'",
  ]
}

fn mistake_in(statement: Str) -> Text { mistakes_in(statement).join("\n").trim_prefix("1: ") }

test mistake_in {
  "replace A B"             => "expected the form 'replace OLD -> NEW'"
  "replace A <-> B"         => "expected the form 'replace OLD -> NEW'"
  "replace -> B"            => "expected the form 'replace OLD -> NEW'"
  "replace A -> B -> C"     => "expected PART or COUNT x PART, but found 'B -> C'"
  "replace A -> B +"        => "expected PART or COUNT x PART, but found ''"
  "replace A -> 0 x B"      => "a quantity is at least 1"
  "replace A -> a"          => "a part can't replace itself"
  "replace ../A -> B"       => "'../A' isn't a part number"
  "replace A -> B#8"        => "'B#8' isn't a part number"
  "replace A -> B for"      => "expected the form 'for 100..199 or 500..'"
  "replace A -> B for 1 2"  => "expected the form 'for 100..199 or 500..'"
  "replace A -> B for 9..5" => "the range 9..5 ends before it begins"
  "only A for 1,000..2,000" => "'1,000' isn't a whole number from 0 to 9223372036854775807"
  "only A 5"                => "expected the form 'only NUMBER for SERIALS'"
  "pair A -> B"             => "expected the form 'pair NUMBER <-> NUMBER'"
  "pair A <-> 2 x B"        => "expected the form 'pair NUMBER <-> NUMBER'"
  "kit K A"                 => "expected the form 'kit NUMBER = PART + 2 x PART'"
  "stock A"                 => "expected the form 'stock NUMBER COUNT'"
  "stock A -1"              => "'-1' isn't a whole number from 0 to 9223372036854775807"
  "part A"                  => "expected the form 'part NUMBER DESCRIPTION'"
  "part #"                  => "expected the form 'part NUMBER DESCRIPTION'"
  "part # Pump"             => "'#' isn't a part number"
}

test "a part is described and restricted only once" {
  expect mistakes_in("part A Pump\npart A Motor\nonly A for 1\nonly A for 2") == [
    "2: this part already has a description",
    "4: this part already has an 'only' line (join its ranges with 'or')",
  ]
}

test "a size such as #8 doesn't hide the rest of a kit" {
  expect mistakes_in("replace A -> K\nkit K = SCREW #8 + NUT\nstock SCREW 1")
    == ["2: '#8' isn't a part number or a comment (a comment has a space after its #)"]
}

// Returns the catalog that `text` gives, if any, and its mistakes.
fn reading_of(text: Str) -> (Catalog?, List<Text>) {
  parsed = parse(text) catch _ { return (none, mistakes_in(text)) }
  (parsed, [])
}

test "no word of a line is passed over, unless it's in a comment" (seed: u32) {
  var rng = random.new(seed)
  lines = World.random(edit rng).written().lines().map(line => Text(line))
  at = rng.below(lines.size)
  words = lines[at].words().map(word => Text(word))
  others = (lines[..at] + lines[at + 1..]).join("\n")
  for cut in 0..=words.size {
    for mark in ["#", "#8", "##", "#note"] {
      (before, after) = (words[..cut].join(" "), words[cut..].join(" "))
      blank = [" ", "\t", "  "][rng.below(3)]
      marked = "{before}{blank}{mark}{blank}{after}\n{others}"
      if cut == 0 or mark == "#" {
        expect reading_of(marked) == reading_of("{before}\n{others}")
      } else {
        expect mistakes_in(marked)
          .any(each => each.starts_with("1: ") and each.contains("'{mark}'"))
      }
    }
  }
}

test "a mistyped part on an 'only' line is reported in line order" {
  expect mistakes_in("stock A\nreplace A -> PUMP2\nonly PUPM2 for 5000..\nstock PUMP2 1\nkit K")
    == [
      "1: expected the form 'stock NUMBER COUNT'",
      "3: no other line names the part PUPM2",
      "5: expected the form 'kit NUMBER = PART + 2 x PART'",
    ]
}

// Lines that each name one part, which is written as ?, with whether the line is a mistake.
const namings: List<(Text, Bool)> = [
  ("replace ?->NEW", false),
  ("replace OLD->NEW+2 x ? for 5..", false),
  ("pair ? <-> OTHER", false),
  ("kit ?=NEW", false),
  ("stock ? 0", false),
  ("part ? Pump", false),
  ("replace ?->NEW +", true),
  ("pair ?<->2 x OTHER", true),
  ("kit K=SCREW #8+?", true),
  ("stock ? many", true),
  ("part ?", true),
  ("only ? for 9..5", true),
]

const mentions: List<(Text, Bool)> = [
  ("#stock ? 1", false),
  ("replace OLD -> NEW # or ?", false),
  ("replace OLD -> ?0", false),
  ("replace OLD -> # ?", true),
  ("part ?0 Fits ?", false),
  ("part ?! Fits ?", true),
]

test "an 'only' line is a mistake exactly when no other line names its part" (seed: u32) {
  var rng = random.new(seed), lines = List<(Text, Bool)>()
  for number in 0..6 {
    is_named = rng.below(2) == 0
    (form, is_mistake) =
      rng.choice(if is_named { namings } else { mentions }) else panic("there are several")
    lines.push((form.replace("?", "p-{number}"), is_mistake))
    lines.push(("only P-{number} for 5..", not is_named))
  }

  rng.shuffle(edit lines)

  var expected = List<Int>()
  for index, (_, is_mistake) in lines {
    if is_mistake { expected.push(index + 1) }
  }

  mistakes = mistakes_in(lines.map(((line, _)) => line).join("\n"))
  expect mistakes.map(each => each.cut(':').0.to_int() else 0) == expected
}

test "a catalog has the same meaning and mistakes, whichever line ends it has" (seed: u32) {
  var rng = random.new(seed)
  var lines = World.random(edit rng).written().lines().map(line => Text(line))
  others: List<Text> = ["", "", " ", "# note", "part Q Hose, #8", "stock R 1 # low", "stock S"]
  for other in others {
    if rng.below(2) == 0 { lines.insert(rng.below(lines.size + 1), other) }
  }

  var text = ""
  for line in lines {
    // A line feed here would join the carriage return before it, as one line end.
    can_feed = not (line.is_empty() and text.ends_with("\r"))
    text.add(line + ["\r", "\r\n", "\n"][rng.below(if can_feed { 3 } else { 2 })])
  }

  expect reading_of(text) == reading_of(lines.join("\n"))
}

// Lines that each have one word, which is written as ?, with whether it's in a list of parts.
const places: List<(Text, Bool)> = [
  ("replace OLD -> ?", true),
  ("replace OLD->NEW+?+NUT for 5..", true),
  ("replace OLD -> 2 x ? # two", true),
  ("kit K-?=NEW + ?", true),
  ("replace ? -> NEW", false),
  ("pair OTHER <-> ?", false),
  ("replace OLD -> NEW # or ?", false),
]

test "a listed word is a mistake exactly when it's a count and a part, with no line of its own" (
  seed: u32,
) {
  counts: List<Text> = ["4x", "12X", "007x", "0x", "99999999999999999999X"]
  others: List<Text> = ["x", "4", "4xx", "A4x", "4.5x", "4-x"]
  own_lines: List<Text> = ["part ? Screw", "stock ? 0", "stock ? many"]

  // Each line has the word that it should be blamed for, if any.
  var rng = random.new(seed), lines = List<(Text, Text?)>()
  for number in 10..30 {  // With two digits each, no mention of one part spells another.
    (is_count, is_named, is_real) = (rng.below(3) > 0, rng.below(3) > 0, rng.below(3) == 0)
    part = ["p-{number}", "{number}", "8x{number}B"][rng.below(3)]
    word = one_of(edit rng, if is_count { counts } else { others }) + part
    (place, is_listed) = one_of(edit rng, places)
    is_mistake = is_listed and is_count and is_named and not is_real
    lines.push((place.replace("?", word), if is_mistake { some(word) } else { none }))

    forms = (if is_named { namings } else { mentions }).filter(((_, is_bad)) => not is_bad)
    lines.push((one_of(edit rng, forms).0.replace("?", part.upper_ascii()), none))
    if is_real {
      lines.push((one_of(edit rng, own_lines).replace("?", word.lower_ascii()), none))
    }
  }

  rng.shuffle(edit lines)

  var expected = List<Text>()
  for index, (line, blamed) in lines {
    if line.ends_with(" many") { expected.push("{index + 1}: 'many'") }
    if blamed is some(word) { expected.push("{index + 1}: '{word}'") }
  }

  mistakes = mistakes_in(lines.map(((line, _)) => line).join("\n"))
  expect mistakes.map(each => each.words().list()[..2].join(" ")) == expected
}

fn one_of<T: Copy>(edit rng: random.Rng, choices: [T]) -> T { choices[rng.below(choices.size)] }
