import ./parser

const sample = """
  replace A -> 2 x K for ..99
  kit K = 3 x B + C
  replace C -> B
  replace A -> D
  only D for 50..
  replace D -> B
  stock A 0
  stock B 8
  stock C 1
  stock D 1
  """

// Returns the picks that these steps lead to, where each is a rule's index and a number of times.
fn picks(start: Str, serial: Int, steps: [(Size, Quantity)]) -> List<Text>? {
  as_steps = steps.map(((rule, times)) => Step { rule, times })
  route = try follow(parser.parse(sample), start, serial, as_steps)
  route.picks.map((part, count) => "{count} {part}")
}

test "quantities multiply along the steps, and add up where branches meet" {
  expect picks("A", 99, [(0, 1), (1, 2), (2, 1)]) == ["7 B", "1 C"]
  expect picks("A", 99, [(0, 1), (1, 2), (2, 2)]) == ["8 B"]
}

test "a part that's in stock needs no steps" {
  expect picks("B", 0, []) == ["1 B"]
  expect picks("A", 0, []) is none
}

test "a kit that's short of one part is refused" { expect picks("A", 0, [(0, 1), (1, 2)]) is none }

test "a step is refused unless its old part is needed" {
  expect picks("B", 0, [(2, 1)]) is none
  expect picks("C", 0, [(2, 2)]) is none
  expect picks("C", 0, [(99, 1)]) is none
}

test "a rule, a pick and a part on the way all have to suit the serial" {
  expect picks("A", 100, [(0, 1), (1, 2), (2, 2)]) is none
  expect picks("A", 50, [(3, 1)]) == ["1 D"] and picks("A", 49, [(3, 1)]) is none
  expect picks("A", 50, [(3, 1), (4, 1)]) == ["1 B"] and picks("A", 49, [(3, 1), (4, 1)]) is none
}
