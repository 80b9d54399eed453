import ./parser

// Returns A's ceiling with one exit for each group, and then with all of them.
fn ceilings_of_a(text: Str) -> List<Int> {
  parsed = parser.parse(text)
  parts = Network(parsed, "A", 0)
  Cover.all.map(cover => of(parts, cover)[parts.group_of("A")])
}

test "a ceiling has a group's stock, and the whole sets that its exits can supply" {
  forks = "replace A -> 2 x B\nreplace A -> C + D\nstock A 1\nstock B 7\nstock C 2\nstock D 9"
  expect ceilings_of_a(forks) == [4, 6]
}

test "going round a loop adds nothing" {
  looped = "replace A -> B + X\nreplace B -> A + X\nstock A 1\nstock B 2\nstock X 99"
  expect ceilings_of_a(looped) == [3, 3]
  expect ceilings_of_a(looped + "\nreplace A -> C\nreplace B -> D\nstock C 4\nstock D 5") == [8, 12]
}
