// Whole numbers of any size. Nearly all coefficients and exponents fit in an Int, and those need no
// allocation here, as they would in a big.Integer.
import big

// A number has only one form, so `==` compares values and a Whole can be a key.
pub type Whole = small(Int) | large(Frozen<Large>)

type Large = big.Integer where it.to_int() is none

pub const zero: Whole = :small(0)
pub const one: Whole = :small(1)

Whole is Shown {
  fn text(self) -> Text { @to_big().decimal() }
}

pub spec fn Whole.value(self) -> Int {
  match self {
    :small(n) => n
    :large(n) => n.value.value()
  }
}

pub proof fn Whole.equals_by_value(self, other: Whole) {
  claim (self == other) == (@value() == other.value())

  if self is :large(a) and other is :large(b) { a.value.equals_by_value(b.value) }
}

pub fn Whole.from_big(take n: big.Integer) -> Whole {
  claim result.value() == (old n).value()

  if n.to_int() is some(small) { :small(small) } else { :large(Frozen.of(Large(n))) }
}

pub fn Whole.to_big(self) -> big.Integer {
  claim result.value() == @value()

  match self {
    :small(n) => big.Integer.from_int(n)
    :large(n) => n.value
  }
}

pub fn Whole.is_zero(self) -> Bool {
  claim result == (@value() == 0)

  self is :small(0)
}

pub fn Whole.is_less_than(self, other: Whole) -> Bool {
  claim result == (@value() < other.value())

  if self is :small(a) and other is :small(b) { return a < b }
  @to_big().compare(other.to_big()) < 0
}

pub fn Whole.add(self, other: Whole) -> Whole {
  claim result.value() == @value() + other.value()

  if self is :small(a) and other is :small(b) and a.checked_add(b) is some(n) { return :small(n) }
  Whole.from_big(@to_big().add(other.to_big()))
}

pub fn Whole.sub(self, other: Whole) -> Whole {
  claim result.value() == @value() - other.value()

  if self is :small(a) and other is :small(b) and a.checked_sub(b) is some(n) { return :small(n) }
  Whole.from_big(@to_big().sub(other.to_big()))
}

pub fn Whole.neg(self) -> Whole {
  claim result.value() == -@value()

  zero.sub(self)
}

pub fn Whole.mul(self, other: Whole) -> Whole {
  claim result.value() == @value() * other.value()

  if self is :small(a) and other is :small(b) and a.checked_mul(b) is some(n) { return :small(n) }
  Whole.from_big(@to_big().mul(other.to_big()))
}

// The divisor must be positive.
pub fn Whole.floor_div(self, divisor: Whole) -> Whole {
  claim 0 <= @value() - result.value() * divisor.value() < divisor.value()

  if self is :small(a) and divisor is :small(b) and b > 0 { return :small(a.floor_div(b)) }
  Whole.from_big(@long_division(divisor).quotient)
}

// The divisor must be positive.
pub fn Whole.floor_mod(self, divisor: Whole) -> Whole {
  claim divisor.value() > 0 and result.value() == @value().floor_mod(divisor.value())

  if self is :small(a) and divisor is :small(b) and b > 0 { return :small(a.floor_mod(b)) }
  Whole.from_big(@long_division(divisor).remainder)
}

fn Whole.long_division(self, divisor: Whole) -> big.Division {
  require zero.is_less_than(divisor)

  @to_big().div_rem_floor(divisor.to_big()) else never
}

// Returns the greatest common divisor, which is never negative.
pub fn Whole.gcd(self, other: Whole) -> Whole {
  if self is :small(a) and other is :small(b) and min(a, b) > Int.min_value() {
    return :small(a.gcd(b))
  }

  Whole.from_big(@to_big().magnitude.gcd(other.to_big().magnitude).to_integer())
}

// Returns the least common multiple of two positive numbers.
pub fn Whole.lcm(self, other: Whole) -> Whole { @floor_div(@gcd(other)).mul(other) }

// Returns the number below a positive modulus whose product with this one leaves a remainder of 1.
// The two must share no factor.
pub fn Whole.inverse_mod(self, modulus: Whole) -> Whole {
  // In Euclid's algorithm, each remainder is this number times a factor, modulo the modulus.
  var remainder = modulus, factor = zero, next = @floor_mod(modulus), next_factor = one
  while not next.is_zero() {
    decreases next.value()

    times = remainder.floor_div(next)
    (remainder, next) = (next, remainder.floor_mod(next))
    (factor, next_factor) = (next_factor, factor.sub(times.mul(next_factor)))
  }

  factor.floor_mod(modulus)
}
