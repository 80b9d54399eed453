// Whole numbers of any size. The solver's nearly always fit in an Int, and a `big.Integer` would
// allocate memory for each of them.
import big { Integer }

// A number is only large if it can't be small, so `==` compares values.
pub type Whole = small(Int) | large(Integer)

pub fn Whole.new(number: Int) -> Whole { :small(number) }

fn narrowed(take number: Integer) -> Whole {
  if number.to_int() is some(small) { :small(small) } else { :large(number) }
}

fn Whole.widened(self) -> Integer {
  match self {
    :small(number) => Integer.from_int(number)
    :large(number) => number
  }
}

pub fn Whole.to_int(self) -> Int? {
  if self is :small(number) { number } else { none }
}

pub fn Whole.sign(self) -> Int {
  match self {
    :small(number) => number.sign()
    :large(number) => number.sign()
  }
}

pub fn Whole.is_zero(self) -> Bool { self is :small(0) }

pub fn Whole.is_below(self, other: Whole) -> Bool { @sub(other).sign() < 0 }

pub fn Whole.neg(self) -> Whole { Whole(0).sub(self) }

pub inline fn Whole.add(self, other: Whole) -> Whole {
  if self is :small(a) and other is :small(b) and a.checked_add(b) is some(sum) {
    return :small(sum)
  }

  narrowed(@widened().add(other.widened()))
}

pub inline fn Whole.sub(self, other: Whole) -> Whole {
  if self is :small(a) and other is :small(b) and a.checked_sub(b) is some(rest) {
    return :small(rest)
  }

  narrowed(@widened().sub(other.widened()))
}

pub inline fn Whole.mul(self, other: Whole) -> Whole {
  if self is :small(a) and other is :small(b) and a.checked_mul(b) is some(product) {
    return :small(product)
  }

  narrowed(@widened().mul(other.widened()))
}

pub fn Whole.floor_div(self, divisor: Whole) -> Whole {
  if self is :small(a) and divisor is :small(b) and b > 0 { return :small(a.floor_div(b)) }
  narrowed(@long_division(divisor).quotient)
}

pub fn Whole.floor_mod(self, divisor: Whole) -> Whole {
  if self is :small(a) and divisor is :small(b) and b > 0 { return :small(a.floor_mod(b)) }
  narrowed(@long_division(divisor).remainder)
}

fn Whole.long_division(self, divisor: Whole) -> big.Division {
  @widened().div_rem_floor(divisor.widened()) else panic("a divisor isn't 0")
}

pub fn Whole.gcd(self, other: Whole) -> Whole {
  if self is :small(a) and other is :small(b) and a > 0 {
    rest = b.floor_mod(a)
    return :small(if rest == 0 { a } else { a.gcd(rest) })
  }

  narrowed(@widened().magnitude.gcd(other.widened().magnitude).to_integer())
}

// This is only approximate, and stops at the largest float.
pub fn Whole.to_float(self) -> F64 {
  match self {
    :small(number) => F64(number)
    :large(number) => number.to_float() else F64(number.sign()) * F64.max_value()
  }
}
