// Floats, signs and comparisons.
import cyclotomic {
  Cyclotomic, NotReal, Point, TooLargeForFloat, cos, fraction, i, integer, one, root, sin, zero,
}
import math { tau }
import ./numbers { number_of, random_models }
import ./places { golden }

// The expected floats here and in the next test were rounded from 3,000 digits in mpmath.
test "a root converts to the nearest floats" {
  expect root(1, 5).to_point() == Point { x: 0.30901699437494745, y: 0.9510565162951535 }
  expect root(1, 7).to_point() == Point { x: 0.6234898018587335, y: 0.7818314824680298 }
  expect root(1, 8).to_point() == Point { x: 0.7071067811865476, y: 0.7071067811865476 }
  expect root(100, 360).to_point() == Point { x: -0.17364817766693036, y: 0.984807753012208 }
  expect root(123456, 1000003).to_point() == Point { x: 0.7139348402268504, y: 0.7002121420757152 }
  expect root(1, Int.max_value()).to_point() == Point { x: 1.0, y: 6.812243160173109e-19 }
  expect root(-1, 4).to_point() == Point { x: 0.0, y: -1.0 }
}

test "a float is right when terms cancel, and at the ends of its range" {
  expect golden.pow(-1000).to_float() == 1.0288682133997336e-209
  expect one.sub(cos(1, Int.max_value())).to_float() == 2.3203328436662653e-37
  expect golden.pow(-1540).to_float() == 1.43e-322
  expect golden.pow(-2000).to_float().bits() == 0
  expect golden.pow(1474).to_float() == 1.1163020658834682e308
  expect golden.pow(1475).to_float() fails TooLargeForFloat {}
  expect golden.pow(1475).mul(i).to_point() fails TooLargeForFloat {}
  expect integer(-2).pow(1025).to_point() fails TooLargeForFloat {}
}

test "a number next to halfway between two floats rounds to its own side" {
  halfway = one.add(fraction(1, 1 << 53))
  speck = golden.pow(-500)
  expect halfway.to_float() == 1.0
  expect halfway.sub(speck).to_float() == 1.0
  expect halfway.add(speck).to_float() == 1.0 + F64.epsilon()
}

// Returns the exact value of the float that has these bits, which mustn't be negative.
fn value_of_bits(bits: u64) -> Cyclotomic {
  (exponent, digits) = (Int(bits >> 52), Int(bits & ((1 << 52) - 1)))
  significand = if exponent == 0 { digits } else { digits + (1 << 52) }
  integer(significand).mul(power_of_two(max(exponent, 1) - 1075))
}

fn power_of_two(exponent: Int) -> Cyclotomic {
  integer(2).pow(exponent) catch _ { never }
}

// Returns the point that's halfway from the float with these bits to the next.
fn halfway_above(bits: u64) -> Cyclotomic {
  value_of_bits(bits).add(value_of_bits(bits + 1)).mul(fraction(1, 2))
}

// These bits are those of a finite float that has a finite one above it.
type FloatBits = u64 where it < 0x7fef_ffff_ffff_ffff

// The last step of a conversion is big's, which isn't proved.
test "rounding changes just at the halfway points, and a tie goes to the even float" (
  bits: FloatBits,
) {
  halfway = halfway_above(bits)
  gap = value_of_bits(bits + 1).sub(value_of_bits(bits))
  even = bits + bits % 2
  expect halfway.to_float().bits() == even and halfway.neg().to_float().bits() == even | 1 << 63

  for speck in [gap.mul(fraction(1, 1 << 62)), gap.mul(sin(1, Int.max_value()))] {
    expect halfway.sub(speck).to_float().bits() == bits
    expect halfway.add(speck).to_float().bits() == bits + 1
    expect speck.sub(halfway).to_float().bits() == bits | 1 << 63
  }
}

test "a number that's too small for a float keeps its sign" {
  for speck in [golden.pow(-2000), power_of_two(-2000)] {
    expect speck.to_float().bits() == 0 and speck.neg().to_float().bits() == 1 << 63
  }

  expect zero.neg().to_float().bits() == 0
}

test "a number is too large for a float just when it would round to infinity" {
  edge = halfway_above(F64.max_value().bits())
  expect edge.to_float() fails TooLargeForFloat {}
  expect edge.add(cos(1, 7)).neg().to_float() fails TooLargeForFloat {}
  expect edge.sub(one).to_float() == F64.max_value()
  expect edge.sub(cos(1, 7)).neg().to_float() == -F64.max_value()
}

test "points and signs agree with a sum of floats" (seed: u64) {
  [model] = random_models(seed, 1) else never
  var x = 0.0, y = 0.0
  for k, c in model.coefficients {
    angle = tau * F64(k) / F64(model.order())
    x += F64(c) * angle.cos() / F64(model.denominator)
    y += F64(c) * angle.sin() / F64(model.denominator)
  }

  number = number_of(model)
  point = number.to_point()
  expect (point.x - x).abs() < 1e-13 and (point.y - y).abs() < 1e-13
  expect number.real_part().to_float() == point.x and number.imaginary_part().to_float() == point.y
  expect number.real_part().sign() == Int(point.x > 0.0) - Int(point.x < 0.0)
}

test "numbers are compared exactly, even when their floats are the same" {
  speck = golden.pow(-2000)
  expect cos(1, 7).add(speck).compare(cos(1, 7)) == 1
  expect cos(1, 7).compare(cos(1, 7).add(speck)) == -1
  expect cos(1, 7).compare(sin(3, 28)) == 0 and cos(1, 7).compare(sin(4, 28)) == -1
}

test "a number that isn't real has no sign, rank or single float" {
  expect i.sign() fails NotReal {}
  expect i.to_float() fails NotReal {}
  expect i.compare(one) fails NotReal {}
  expect one.compare(i) fails NotReal {}
  expect i.add(one).compare(i) fails NotReal {}
}

test "each failure to measure says what went wrong" {
  expect "{NotReal {}}" == "the number isn't real"
  expect "{TooLargeForFloat {}}" == "the number is too large for a float"
}
