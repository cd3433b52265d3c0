// Cyclotomic numbers: exact fractional combinations of equally spaced points on the unit circle.

pub module

part bearings, division, laws, measuring, terms, value_proofs
part geometry/drawings, geometry/lines, geometry/long_points, geometry/pens, geometry/points
part geometry/polygons, geometry/ranks, geometry/segments
part geometry/line_proofs, geometry/sign_proofs

import big
import fnv
import ./algebra/bounds
import ./algebra/forms { Form }
import ./algebra/sums { Sum, Tally }
import ./algebra/whole { Whole }
import ./theory/canonical
import ./theory/circle { Circle }
import ./theory/divisibility { divides, gcd, lcm }
import ./theory/exact { Division, Exact }
import ./theory/plane { Course }
import ./theory/series

// A complex number that's exact. Equal numbers have identical fields, so `==` compares values, and
// a number can be a key in a Map or a Set.
pub type Cyclotomic { form: Form }

Cyclotomic is Equal

// The complex number that this stands for, as claims see it.
spec fn Cyclotomic.value(self) -> Exact { @form.value() }

spec fn Cyclotomic.equals(self, number: Exact) -> Bool { @value().equals(number) }

// Whether the numerator is reduced, and the fraction is in lowest terms. That's so of every Form,
// but a proof only knows it from the claims of the call that made the number.
spec fn Cyclotomic.is_canonical(self) -> Bool { canonical.is_canonical(@value()) }

spec fn Cyclotomic.is_form_of(self, number: Exact) -> Bool { @is_canonical() and @equals(number) }

spec fn Cyclotomic.fits(self, division: Division) -> Bool {
  divides(@value().order, division.order)
}

// What a whole or a turn is divided by. Use `Denominator.of(n)` for a number from outside.
pub type Denominator = Int where it >= 1

pub const zero: Cyclotomic = integer(0)
pub const one: Cyclotomic = integer(1)
pub const i: Cyclotomic = root(1, 4)

pub fn integer(n: Int) -> Cyclotomic {
  claim result.is_form_of(Exact.fraction(n, 1))

  fraction(n, 1)
}

pub fn fraction(numerator: Int, denominator: Denominator) -> Cyclotomic {
  claim result.is_form_of(Exact.fraction(numerator, denominator))

  rational(:small(numerator), :small(denominator))
}

// Returns the point that's `steps / divisions` of a turn around the unit circle, counterclockwise
// from 1. Any number of steps will do, even a negative one.
pub fn root(steps: Int, divisions: Denominator) -> Cyclotomic {
  claim result.is_form_of(Exact.root(steps, divisions))

  term = sums.SumTerm { exponent: :small(steps), coefficient: whole.one }
  quotient(Sum { order: :small(divisions), terms: [term] }, whole.one)
}

// Returns the cosine of `steps / divisions` of a turn, so `cos(72, 360)` is that of 72 degrees.
pub fn cos(steps: Int, divisions: Denominator) -> Cyclotomic {
  claim result.is_form_of(Exact.root(steps, divisions).real_part())

  point = root(steps, divisions)
  proof exact.real_part_respects(point.value(), Exact.root(steps, divisions))
  point.real_part()
}

// Returns the sine of `steps / divisions` of a turn.
pub fn sin(steps: Int, divisions: Denominator) -> Cyclotomic {
  claim result.is_form_of(Exact.root(steps, divisions).imaginary_part())

  point = root(steps, divisions)
  proof exact.imaginary_part_respects(point.value(), Exact.root(steps, divisions))
  point.imaginary_part()
}

// Returns the least number of equally spaced points on the circle that can express this number.
// That's 1 for a rational number, and never twice an odd number, since -1 needs no division.
pub fn Cyclotomic.order(self) -> big.Integer {
  claim result.value() == @value().order

  @form.numerator.order.to_big()
}

pub fn Cyclotomic.is_zero(self) -> Bool {
  claim if @is_canonical() { result == @equals(Exact.fraction(0, 1)) }

  proof if @is_canonical() { canonical.zero_has_no_roots(@value()) }
  @form.numerator.terms.is_empty()
}

pub fn Cyclotomic.is_real(self) -> Bool {
  claim if @is_canonical() { result == @equals(@value().mirrored()) }

  mirror = @conjugate()
  proof if @is_canonical() { is_the_one_form(self, mirror, @value().mirrored()) }
  mirror == self
}

pub fn Cyclotomic.is_rational(self) -> Bool {
  claim if @is_canonical() { result == @value().is_rational() }
  claim result == (@value().order == 1)

  proof if @is_canonical() { canonical.rational_has_order_one(@value()) }
  @form.numerator.order == whole.one
}

pub fn Cyclotomic.add(self, other: Cyclotomic) -> Cyclotomic {
  claim result.is_form_of(@value().plus(other.value()))

  // This joins the two lists of terms, and leaves like terms for the reduction to merge. For just
  // two numbers, that's quicker than the tally that `sum` needs.
  denominator = @form.denominator.lcm(other.form.denominator)
  (first, second) = (@numerator_over(denominator), other.numerator_over(denominator))
  spec numerators = [first, second]
  total = first.add(second)
  proof numerators_add([self, other], numerators, total, denominator)
  proof exact.sum_of_two(@value(), other.value())
  quotient(total, denominator)
}

// Adds many numbers at once, which is faster than adding them one by one if they have many roots.
pub fn sum(numbers: [Cyclotomic]) -> Cyclotomic {
  claim result.is_form_of(Exact.sum(numbers.map(number => number.value())))
  claim every division: Division {
    if every number in numbers { number.fits(division) } { result.fits(division) }
  }

  // Like terms are gathered as they come, since a short term can be very long once it's written in
  // the common order and over the common denominator.
  Common { denominator, order } = Common.of(numbers)
  spec circle = order.value()
  var tally = Tally { order }
  spec var numerators: [Sum] = []
  for at, number in numbers {
    invariant are_numerators_of(numerators, denominator, numbers[..at], circle)
    invariant every heights: Circle {
      if divides(circle, heights.order()) {
        tally.height(heights) == numerators.sum(sum => sum.height(heights))
      }
    }

    numerator = number.numerator_over(denominator)
    spec numerators = numerators + [numerator]
    tally.add(numerator)
  }

  total = tally.to_sum()
  proof numerators_add(numbers, numerators, total, denominator)
  quotient(total, denominator)
}

// The least denominator and order that some numbers can all be written with.
type Common { denominator: Whole, order: Whole }

fn Common.of(numbers: [Cyclotomic]) -> Common {
  claim result.denominator.value() > 0 and result.order.value() > 0
  claim every number in numbers {
    number.goes_into(result.denominator.value(), result.order.value())
  }

  claim every division: Division {
    if every number in numbers { number.fits(division) } {
      divides(result.order.value(), division.order)
    }
  }

  var denominator = whole.one, order = whole.one
  for at, number in numbers {
    invariant denominator.value() > 0 and order.value() > 0
    invariant every earlier in numbers[..at] {
      earlier.goes_into(denominator.value(), order.value())
    }

    spec (last_denominator, last_order) = (denominator.value(), order.value())
    denominator = denominator.lcm(number.form.denominator)
    order = order.lcm(number.form.numerator.order)
    prove every earlier in numbers[..at] {
      earlier.goes_into(denominator.value(), order.value())
    } by {
      // Each new multiple is a multiple of the last.
      divisibility.divides_in_turn(
        earlier.value().denominator,
        last_denominator,
        denominator.value(),
      )
      divisibility.divides_in_turn(earlier.value().order, last_order, order.value())
    }
  }

  Common { denominator, order }
}

spec fn Cyclotomic.goes_into(self, denominator: Int, order: Int) -> Bool {
  divides(@value().denominator, denominator) and divides(@value().order, order)
}

pub fn Cyclotomic.sub(self, other: Cyclotomic) -> Cyclotomic {
  claim result.is_form_of(@value().plus(other.value().negated()))

  negated = other.neg()
  proof exact.plus_respects(@value(), @value(), negated.value(), other.value().negated())
  @add(negated)
}

pub fn Cyclotomic.neg(self) -> Cyclotomic {
  claim result.equals(@value().negated())
  claim if @is_canonical() { result.is_canonical() }

  Cyclotomic { form: @form.neg() }
}

pub fn Cyclotomic.mul(self, other: Cyclotomic) -> Cyclotomic {
  claim result.is_form_of(@value().times(other.value()))

  product = @form.numerator.mul(other.form.numerator)
  proof numerators_multiply(self, other, product)
  quotient(product, @form.denominator.mul(other.form.denominator))
}

// Turns this point counterclockwise around zero, by `steps / divisions` of a turn.
pub fn Cyclotomic.rotate(self, steps: Int, divisions: Denominator) -> Cyclotomic {
  claim result.is_form_of(@value().times(Exact.root(steps, divisions)))

  turn = root(steps, divisions)
  proof exact.times_respects(@value(), @value(), turn.value(), Exact.root(steps, divisions))
  @mul(turn)
}

// Reflects this point in the real axis.
pub fn Cyclotomic.conjugate(self) -> Cyclotomic {
  claim result.is_form_of(@value().mirrored())

  @with_roots_raised(:small(-1))
}

pub fn Cyclotomic.real_part(self) -> Cyclotomic {
  claim result.is_form_of(@value().real_part())

  mirror = @conjugate()
  (twice, half) = (@add(mirror), fraction(1, 2))
  proof exact.plus_respects(@value(), @value(), mirror.value(), @value().mirrored())
  proof exact.times_respects(
    twice.value(),
    @value().plus(@value().mirrored()),
    half.value(),
    Exact.fraction(1, 2),
  )
  twice.mul(half)
}

// Returns the real number y for which this is x + iy.
pub fn Cyclotomic.imaginary_part(self) -> Cyclotomic {
  claim result.is_form_of(@value().imaginary_part())

  turned = @rotate(-1, 4)
  proof exact.real_part_respects(turned.value(), @value().times(Exact.root(-1, 4)))
  turned.real_part()
}

// Returns the square of this point's distance from zero. The distance itself may not be cyclotomic.
pub fn Cyclotomic.abs_squared(self) -> Cyclotomic {
  claim result.is_form_of(@value().times(@value().mirrored()))

  mirror = @conjugate()
  proof exact.times_respects(@value(), @value(), mirror.value(), @value().mirrored())
  @mul(mirror)
}

fn Cyclotomic.with_roots_raised(self, power: Whole) -> Cyclotomic {
  claim result.is_canonical()
  claim if power.value() == -1 { result.equals(@value().mirrored()) }

  raised = @form.numerator.with_roots_raised(power)
  proof if power.value() == -1 { numerator_mirrors(self, raised) }
  quotient(raised, @form.denominator)
}

// Returns what the numerator would be with this denominator, which must be a multiple of its own.
fn Cyclotomic.numerator_over(self, denominator: Whole) -> Sum {
  claim if divides(@form.denominator.value(), denominator.value()) {
    is_numerator_of(result, denominator, self)
  }

  @form.numerator.scaled(denominator.floor_div(@form.denominator))
}

fn rational(numerator: Whole, denominator: Whole) -> Cyclotomic {
  require denominator.is_positive()
  claim result.is_form_of(Exact.fraction(numerator.value(), denominator.value()))

  term = sums.SumTerm { exponent: whole.zero, coefficient: numerator }
  quotient(Sum { order: whole.one, terms: [term] }, denominator)
}

// Returns the stored form of any sum over any positive denominator.
fn quotient(sum: Sum, denominator: Whole) -> Cyclotomic {
  proved require denominator.value() > 0
  claim result.is_form_of(sum.over(denominator.value()))
  claim every division: Division {
    if divides(sum.order.value(), division.order) { result.fits(division) }
  }

  Cyclotomic { form: Form.of(sum, denominator) }
}
