// Cyclotomic numbers: exact fractional combinations of equally spaced points on the unit circle.

pub module

part division, measuring, terms

import big
import fnv
import ./algebra/bounds
import ./algebra/reduction { reduced }
import ./algebra/sums { Sum }
import ./algebra/whole { Whole }

// A complex number that's exact. Equal numbers have identical fields, so `==` compares values, and
// a number can be a key in a Map or a Set.
pub type Cyclotomic {
  // This is always reduced.
  numerator: Sum,
  // This is positive, and no factor above 1 divides both it and every coefficient.
  denominator: Whole,
}

Cyclotomic is Equal

// What a whole or a turn is divided by. Use `Denominator.of(n)` for a number from outside.
pub type Denominator = Int where it >= 1

pub const zero: Cyclotomic = integer(0)
pub const one: Cyclotomic = integer(1)
pub const i: Cyclotomic = root(1, 4)

pub fn integer(n: Int) -> Cyclotomic { fraction(n, 1) }

pub fn fraction(numerator: Int, denominator: Denominator) -> Cyclotomic {
  rational(:small(numerator), :small(denominator))
}

// Returns the point that's `steps / divisions` of a turn around the unit circle, counterclockwise
// from 1. Any number of steps will do, even a negative one.
pub fn root(steps: Int, divisions: Denominator) -> Cyclotomic {
  term = sums.Term { exponent: :small(steps), coefficient: whole.one }
  quotient(Sum { order: :small(divisions), terms: [term] }, whole.one)
}

// Returns the cosine of `steps / divisions` of a turn, so `cos(72, 360)` is that of 72 degrees.
pub fn cos(steps: Int, divisions: Denominator) -> Cyclotomic { root(steps, divisions).real_part() }

// Returns the sine of `steps / divisions` of a turn.
pub fn sin(steps: Int, divisions: Denominator) -> Cyclotomic {
  root(steps, divisions).imaginary_part()
}

// Returns the least number of equally spaced points on the circle that can express this number.
// That's 1 for a rational number, and never twice an odd number, since -1 needs no division.
pub fn Cyclotomic.order(self) -> big.Integer { @numerator.order.to_big() }

pub fn Cyclotomic.is_zero(self) -> Bool { @numerator.terms.is_empty() }

pub fn Cyclotomic.is_real(self) -> Bool { @conjugate() == self }

pub fn Cyclotomic.is_rational(self) -> Bool { @numerator.order == whole.one }

pub fn Cyclotomic.add(self, other: Cyclotomic) -> Cyclotomic {
  denominator = @denominator.lcm(other.denominator)
  quotient(
    Sum.total([@numerator_over(denominator), other.numerator_over(denominator)]),
    denominator,
  )
}

// Adds many numbers at once, which is faster than adding them one by one if they have many roots.
pub fn sum(numbers: [Cyclotomic]) -> Cyclotomic {
  var denominator = whole.one
  for number in numbers { denominator = denominator.lcm(number.denominator) }
  quotient(Sum.total(numbers.map(number => number.numerator_over(denominator))), denominator)
}

pub fn Cyclotomic.sub(self, other: Cyclotomic) -> Cyclotomic { @add(other.neg()) }

pub fn Cyclotomic.neg(self) -> Cyclotomic {
  // A multiple of a reduced sum is still reduced.
  Cyclotomic { numerator: @numerator.scaled(:small(-1)), denominator: @denominator }
}

pub fn Cyclotomic.mul(self, other: Cyclotomic) -> Cyclotomic {
  quotient(@numerator.mul(other.numerator), @denominator.mul(other.denominator))
}

// Turns this point counterclockwise around zero, by `steps / divisions` of a turn.
pub fn Cyclotomic.rotate(self, steps: Int, divisions: Denominator) -> Cyclotomic {
  @mul(root(steps, divisions))
}

// Reflects this point in the real axis.
pub fn Cyclotomic.conjugate(self) -> Cyclotomic { @with_roots_raised(:small(-1)) }

pub fn Cyclotomic.real_part(self) -> Cyclotomic { @add(@conjugate()).mul(fraction(1, 2)) }

// Returns the real number y for which this is x + iy.
pub fn Cyclotomic.imaginary_part(self) -> Cyclotomic { @rotate(-1, 4).real_part() }

// Returns the square of this point's distance from zero. The distance itself may not be cyclotomic.
pub fn Cyclotomic.abs_squared(self) -> Cyclotomic { @mul(@conjugate()) }

fn Cyclotomic.with_roots_raised(self, power: Whole) -> Cyclotomic {
  quotient(@numerator.with_roots_raised(power), @denominator)
}

// Returns what the numerator would be with this denominator, which must be a multiple of its own.
fn Cyclotomic.numerator_over(self, denominator: Whole) -> Sum {
  @numerator.scaled(denominator.floor_div(@denominator))
}

// The denominator must be positive.
fn rational(numerator: Whole, denominator: Whole) -> Cyclotomic {
  term = sums.Term { exponent: whole.zero, coefficient: numerator }
  quotient(Sum { order: whole.one, terms: [term] }, denominator)
}

// Returns the stored form of any sum over any positive denominator.
fn quotient(sum: Sum, denominator: Whole) -> Cyclotomic {
  var numerator = reduced(sum), factor = denominator
  for term in numerator.terms { factor = factor.gcd(term.coefficient) }
  for edit term in numerator.terms { term.coefficient = term.coefficient.floor_div(factor) }
  Cyclotomic { numerator, denominator: denominator.floor_div(factor) }
}
