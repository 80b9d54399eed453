import ./parser

// Returns the groups that A leads to, as in "A=B C".
fn groups_at(text: Str, serial: Serial) -> Text {
  parsed = parser.parse(text)
  Network(parsed, "A", serial).groups.map(group => group.members.join("=")).sorted().join(" ")
}

test groups_at {
  "pair A <-> B\npair C <-> B\nreplace C -> D", 0     => "A=B=C D"
  "replace A -> B\nreplace B -> C\nreplace C -> A", 0 => "A=B=C"
  "replace A -> C\nreplace B -> C", 0                 => "A C"
  "replace A -> 2 x B\nreplace B -> A", 0             => "A B"
  "replace A -> K\nkit K = A", 0                      => "A K"
  "pair A <-> B for ..5\npair B <-> C for 5..", 4     => "A=B"
  "pair A <-> B for ..5\npair B <-> C for 5..", 5     => "A=B=C"
  "pair A <-> B for ..5\npair B <-> C for 5..", 6     => "A"
  "pair A <-> B\npair B <-> C\nonly B for 5..", 4     => "A B"
}

test "a group pools its members' stock and exits" {
  parsed = parser.parse("replace B -> C\npair A <-> B\nreplace A -> D\nstock A 1\nstock B 2")
  network = Network(parsed, "A", 0)
  group = network.groups[network.group_of("A")]
  expect group.stock == 3 and group.exits.map(exit => exit.rule) == [0, 3]
}

test "stock that doesn't fit the serial isn't counted" {
  parsed = parser.parse("only A for 5..\nstock A 7")
  expect Network(parsed, "A", 4).groups[0].stock == 0
    and Network(parsed, "A", 5).groups[0].stock == 7
}

test "levels rise along the exits, except in a loop" {
  parsed = parser.parse("replace A -> B\nreplace B -> C + D\nreplace C -> 2 x B")
  network = Network(parsed, "A", 0)
  [a, b, c, d] = ["A", "B", "C", "D"].map(part => network.groups[network.group_of(part)].level)
    else panic("there are four")
  expect a < b and b == c and c < d
}

test "a path between equivalents only runs forward, and stays in the group" {
  parsed = parser.parse("replace A -> B\nreplace B -> C\nreplace C -> A\nreplace A -> D")
  network = Network(parsed, "A", 0)
  expect network.path_in_group("A", part => part == "C") == [0, 1]
  expect network.path_in_group("A", part => part == "A") == []
  expect network.path_in_group("A", part => part == "D") is none
}
