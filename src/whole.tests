// Returns numbers on both sides of each end of an Int.
fn edges() -> List<Integer> {
  ends = [0, 6, Int.max_value(), Int.min_value()].map(end => Integer.from_int(end))
  ends.flat_map(end => [end.sub_int(1), end, end.add_int(1), end.mul(end)])
}

fn check_arithmetic(a: Integer, b: Integer) {
  (x, y) = (narrowed(a), narrowed(b))
  expect x.to_int() == a.to_int() and x.sign() == a.sign() and x.is_zero() == a.is_zero()
  expect x.is_below(y) == (a.compare(b) < 0) and x.neg() == narrowed(a.neg())
  expect x.add(y) == narrowed(a.add(b)) and x.sub(y) == narrowed(a.sub(b))
  expect x.mul(y) == narrowed(a.mul(b))
  expect x.gcd(y) == narrowed(a.magnitude.gcd(b.magnitude).to_integer())
  if a.div_rem_floor(b) is some(division) {
    expect x.floor_div(y) == narrowed(division.quotient)
    expect x.floor_mod(y) == narrowed(division.remainder)
  }
}

test "arithmetic is exact where a number outgrows an Int, or comes back into one" {
  for a in edges() {
    for b in edges() { check_arithmetic(a, b) }
  }
}

test "arithmetic on any two Ints is exact" (a: Int, b: Int) {
  check_arithmetic(Integer.from_int(a), Integer.from_int(b))
}
