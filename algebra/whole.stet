// Whole numbers of any size. Nearly all coefficients and exponents fit in an Int, and those need no
// allocation here, as they would in a big.Integer.
import big
import ../theory/divisibility { divides, gcd, lcm, over, remainder }

// A number has only one form, so `==` compares values and a Whole can be a key. A large one isn't
// shared by a Frozen, since a caller's constant couldn't hold that.
pub type Whole = small(Int) | large(Box<Large>)

type Large = big.Integer where it.to_int() is none

pub const zero: Whole = :small(0)
pub const one: Whole = :small(1)

Whole is Shown {
  fn text(self) -> Text { @to_big().decimal() }
}

pub spec fn Whole.value(self) -> Int {
  match self {
    :small(n) => n
    :large(n) => n.value.value()
  }
}

pub proof fn Whole.equals_by_value(self, other: Whole) {
  claim (self == other) == (@value() == other.value())

  if self is :large(a) and other is :large(b) { a.value.equals_by_value(b.value) }
}

pub fn Whole.from_big(take n: big.Integer) -> Whole {
  claim result.value() == (old n).value()

  if n.to_int() is some(small) { :small(small) } else { :large(Box.of(Large(n))) }
}

pub fn Whole.to_big(self) -> big.Integer {
  claim result.value() == @value()

  match self {
    :small(n) => big.Integer.from_int(n)
    :large(n) => n.value
  }
}

pub fn Whole.is_zero(self) -> Bool {
  claim result == (@value() == 0)

  self is :small(0)
}

pub fn Whole.is_positive(self) -> Bool {
  claim result == (@value() > 0)

  match self {
    :small(n) => n > 0
    :large(n) => not n.value.negative
  }
}

pub fn Whole.is_less_than(self, other: Whole) -> Bool {
  claim result == (@value() < other.value())

  // A sort's proof needs its comparison to return.
  claim never panics
  claim terminates

  if self is :small(a) and other is :small(b) { return a < b }
  if self is :large(a) and other is :large(b) { return a.value.compare(b.value) < 0 }
  @to_big().compare(other.to_big()) < 0
}

pub fn Whole.add(self, other: Whole) -> Whole {
  claim result.value() == @value() + other.value()

  if self is :small(a) and other is :small(b) and a.checked_add(b) is some(n) { return :small(n) }
  Whole.from_big(@to_big().add(other.to_big()))
}

pub fn Whole.sub(self, other: Whole) -> Whole {
  claim result.value() == @value() - other.value()

  if self is :small(a) and other is :small(b) and a.checked_sub(b) is some(n) { return :small(n) }
  Whole.from_big(@to_big().sub(other.to_big()))
}

pub fn Whole.neg(self) -> Whole {
  claim result.value() == -@value()

  zero.sub(self)
}

pub fn Whole.mul(self, other: Whole) -> Whole {
  claim result.value() == @value() * other.value()

  if self is :small(a) and other is :small(b) and a.checked_mul(b) is some(n) { return :small(n) }
  Whole.from_big(@to_big().mul(other.to_big()))
}

// The divisor must be positive.
pub inline fn Whole.floor_div(self, divisor: Whole) -> Whole {
  claim 0 <= @value() - result.value() * divisor.value() < divisor.value()
  claim result.value() == over(@value(), divisor.value())

  if self is :small(a) and divisor is :small(b) and b > 0 { return :small(a.floor_div(b)) }
  Whole.from_big(@long_division(divisor).quotient)
}

// The divisor must be positive.
pub inline fn Whole.floor_mod(self, divisor: Whole) -> Whole {
  claim divisor.value() > 0 and result.value() == @value().floor_mod(divisor.value())
  claim result.value() == remainder(@value(), divisor.value())

  if self is :small(a) and divisor is :small(b) and b > 0 { return :small(a.floor_mod(b)) }
  Whole.from_big(@long_division(divisor).remainder)
}

fn Whole.long_division(self, divisor: Whole) -> big.Division {
  require zero.is_less_than(divisor)

  if self is :large(n) { return n.value.div_rem_floor(divisor.to_big()) else never }
  @to_big().div_rem_floor(divisor.to_big()) else never
}

// Returns the greatest common divisor, which is never negative.
pub fn Whole.gcd(self, other: Whole) -> Whole {
  claim result.value() == gcd(@value(), other.value())

  // A running gcd usually reaches 1 after a few terms.
  if self is :small(1) { return one }

  if self is :small(a) and other is :small(b) and short_gcd(a, b) is some(n) { return :small(n) }
  Whole.from_big(long_gcd(@to_big(), other.to_big()))
}

fn short_gcd(a: Int, b: Int) -> Int? {
  claim if result is some(n) { n == gcd(a, b) }

  if min(a, b) == Int.min_value() { return none }
  proof int_gcd_is_right(a, b)
  a.gcd(b)
}

// This is Lehmer's form of Euclid's algorithm. It's here because big's own gcd isn't proved.
fn long_gcd(take a: big.Integer, take b: big.Integer) -> big.Integer {
  claim result.value() == gcd((old a).value(), (old b).value())

  while not b.is_zero() {
    invariant gcd(a.value(), b.value()) == gcd((old a).value(), (old b).value())
    decreases b.value().abs()

    if a.to_int() is some(x) and b.to_int() is some(y) and short_gcd(x, y) is some(n) {
      return big.Integer.from_int(n)
    }

    if skip_ahead(a, b) is some((c, d)) and d.magnitude.compare(b.magnitude) < 0 {
      (a, b) = (c, d)
    } else {
      divisor = b.abs()
      division = a.div_rem_floor(divisor) else never
      proof divisibility.division_is(
        a.value(),
        divisor.value(),
        division.quotient.value(),
        division.remainder.value(),
      )
      (a, b) = (divisor, division.remainder)
    }
  }

  a.abs()
}

// Takes many of Euclid's steps at once, by working them out from the leading bits. Returns none if
// those are too few to go by.
fn skip_ahead(a: big.Integer, b: big.Integer) -> (big.Integer, big.Integer)? {
  claim if result is some((c, d)) { gcd(c.value(), d.value()) == gcd(a.value(), b.value()) }

  shift = try Size.of(max(a.magnitude.bit_length(), b.magnitude.bit_length()) - 62)
  var x = try a.shr(shift).to_int(), y = try b.shr(shift).to_int()
  if y.abs() < 1 << 31 { return none }

  // Each of x and y is a combination of the two that they started as.
  var in_x = (1, 0), in_y = (0, 1)
  while y.abs() >= 1 << 31 {
    decreases y.abs()

    times = x / y
    proof divisibility.euclid_step(
      in_x.0 * a.value() + in_x.1 * b.value(),
      in_y.0 * a.value() + in_y.1 * b.value(),
      times,
    )
    (x, y) = (y, x % y)
    (in_x, in_y) = (in_y, (in_x.0 - times * in_y.0, in_x.1 - times * in_y.1))
  }

  (a.mul_int(in_x.0).add(b.mul_int(in_x.1)), a.mul_int(in_y.0).add(b.mul_int(in_y.1)))
}

proof fn int_gcd_is_right(a: Int, b: Int) {
  require Int.min_value() < a <= Int.max_value(), Int.min_value() < b <= Int.max_value()
  claim a.gcd(b) == gcd(a, b)

  if a == 0 and b == 0 { return }
  divisibility.gcd_divides(a, b)
  divisibility.gcd_is(a, b, a.gcd(b))
}

// Returns the least common multiple of two positive numbers.
pub fn Whole.lcm(self, other: Whole) -> Whole {
  claim if @value() > 0 and other.value() > 0 { result.value() == lcm(@value(), other.value()) }

  @floor_div(@gcd(other)).mul(other)
}

// Returns the number below a positive modulus whose product with this one leaves a remainder of 1.
// The two must share no factor.
pub fn Whole.inverse_mod(self, modulus: Whole) -> Whole {
  claim 0 <= result.value() < modulus.value()
  claim divides(modulus.value(), result.value() * @value() - gcd(@value(), modulus.value()))

  // In Euclid's algorithm, each remainder is this number times a factor, modulo the modulus.
  var last = modulus, factor = zero, next = @floor_mod(modulus), next_factor = one
  spec var turns = (-1, over(@value(), modulus.value()))
  while not next.is_zero() {
    invariant last.value() > 0 and next.value() >= 0
    invariant gcd(last.value(), next.value()) == gcd(@value(), modulus.value())
    invariant factor.value() * @value() - last.value() == turns.0 * modulus.value()
    invariant next_factor.value() * @value() - next.value() == turns.1 * modulus.value()
    decreases next.value()

    times = last.floor_div(next)
    (last, next) = (next, last.floor_mod(next))
    (factor, next_factor) = (next_factor, factor.sub(times.mul(next_factor)))
    spec turns = (turns.1, turns.0 - times.value() * turns.1)
  }

  proof divisibility.is_multiple(
    remainder(factor.value(), modulus.value()) * @value() - last.value(),
    modulus.value(),
    turns.0 - over(factor.value(), modulus.value()) * @value(),
  )
  factor.floor_mod(modulus)
}
