import math { tau }
import /tests/model { Model }
import /tests/numbers {
  constants, long_number, number_of, numbers_of_every_size, random_models, random_numbers,
}
import /tests/places { golden }
import /tests/to_model { model_of }

// Expects the right value, in the coarsest division and in lowest terms.
fn expect_value(number: Cyclotomic, expected: Model) {
  model = model_of(number.form.numerator, number.form.denominator)
  expect model.equals(expected)
  expect model.has_least_order()
  var factor = model.denominator
  for c in model.coefficients { factor = factor.gcd(c) }
  expect model.denominator > 0 and factor == 1
}

test "five turns of 72 degrees end where they started" {
  var position = zero, heading = one
  for side in 1..=5 {
    position = position.add(heading)
    heading = heading.rotate(72, 360)
    expect (position == zero) == (side == 5)
  }

  expect heading == one
}

test "a number is reduced to the coarsest division" {
  expect root(72, 360) == root(1, 5) and root(-4, 5) == root(1, 5)
  expect root(72, 360).order().to_int() == 5
  expect root(1, 3).mul(i).order().to_int() == 12
  expect root(1, 3).add(root(1, 7)).sub(root(1, 3)).order().to_int() == 7
  expect root(1, 6).order().to_int() == 3
  expect root(1, 2) == integer(-1) and root(1, 2).order().to_int() == 1
  expect fraction(2, 6).add(fraction(1, 6)) == fraction(1, 2)
  expect fraction(0, 9) == zero and zero.order().to_int() == 1
}

test "arithmetic agrees with the model" (seed: u64) {
  [a, b] = random_models(seed, 2) else never
  (x, y) = (number_of(a), number_of(b))
  expect_value(x, a)
  expect_value(x.neg(), a.neg())
  expect_value(x.add(y), a.add(b))
  expect_value(x.sub(y), a.add(b.neg()))
  expect_value(x.mul(y), a.mul(b))
  expect (x == y) == a.equals(b)
  expect x.is_zero() == a.is_zero()
}

test "every route to a value gives the same stored form" (seed: u64, steps: Int, n: Denominator) {
  [x, y, small] = random_numbers(seed, 3) else never

  // This takes both the order and the coefficients beyond an Int.
  z = small.mul(fraction(steps, n)).rotate(steps, n)
  expect x.add(z).sub(z) == x
  expect x.add(y).add(z) == z.add(y).add(x)
  expect x.mul(y).mul(z) == z.mul(y).mul(x)
  expect x.add(y).mul(z) == x.mul(z).add(y.mul(z))
  expect x.neg() == zero.sub(x) and x.neg() == x.rotate(1, 2)
}

test "the ends of an Int's range are ordinary arguments" {
  (least, most) = (Int.min_value(), Int.max_value())
  expect root(least, most) == root(-1, most)
  expect root(most, most) == one
  expect integer(least).neg() == integer(most).add(one)
  expect fraction(least, most).add(one) == fraction(-1, most)
}

test "turns can add up to a division that's too fine for an Int" {
  var heading = one
  for n in 3..=50 { heading = heading.rotate(1, n) }
  expect heading.order().to_int() is none
  for n in 3..=50 { heading = heading.rotate(-1, n) }
  expect heading == one
}

test "a number of any size can be a constant, and is the same key as one made later" {
  keys = Set.of(numbers_of_every_size())
  expect constants == numbers_of_every_size()
  expect constants.all(number => keys.has(number))
}

test "sine squared plus cosine squared is one, for each angle of the small divisions" {
  n = each(1..=48)
  for k in 0..n {
    expect sin(k, n).mul(sin(k, n)).add(cos(k, n).mul(cos(k, n))) == one
  }
}

test "the laws of sines and cosines hold for any angles" (
  j: Int,
  m: Denominator,
  k: Int,
  n: Denominator,
) {
  expect sin(k, n).mul(sin(k, n)).add(cos(k, n).mul(cos(k, n))) == one
  expect cos(k, n).add(i.mul(sin(k, n))) == root(k, n)
  expect sin(k, n).is_real() and cos(k, n).is_real()

  both = root(j, m).rotate(k, n)
  expect both.real_part() == cos(j, m).mul(cos(k, n)).sub(sin(j, m).mul(sin(k, n)))
  expect both.imaginary_part() == sin(j, m).mul(cos(k, n)).add(cos(j, m).mul(sin(k, n)))
}

test "sines and cosines have their textbook values" {
  expect sin(30, 360) == fraction(1, 2) and cos(60, 360) == fraction(1, 2)
  expect sin(90, 360) == one and cos(90, 360) == zero and sin(-90, 360) == integer(-1)
  expect cos(45, 360).mul(cos(45, 360)) == fraction(1, 2)
  expect cos(36, 360).sub(cos(72, 360)) == fraction(1, 2)
  expect cos(20, 360).mul(cos(40, 360)).mul(cos(80, 360)) == fraction(1, 8)
}

test "only the angles of Niven's theorem have a rational cosine" {
  n = each(1..=120)
  expect cos(1, n).is_rational() == [1, 2, 3, 4, 6].has(n)
}

test "conjugates, and what's real or rational, agree with the model" (seed: u64) {
  [a] = random_models(seed, 1) else never
  mirror = a.with_roots_raised(-1)
  expect_value(number_of(a).conjugate(), mirror)

  // The last two are real, and often rational.
  for model in [a, a.add(mirror), a.mul(mirror)] {
    x = number_of(model)
    expect x.is_real() == model.equals(model.with_roots_raised(-1))
    expect x.is_rational() == model.fits_order(1)
    expect (x.to_fraction() is not none) == model.fits_order(1)
  }

  expect_value(number_of(a).abs_squared(), a.mul(mirror))
}

test "a number that's nearly real or nearly rational is neither" {
  speck = fraction(1, Int.max_value()).mul(fraction(1, Int.max_value()))
  expect not one.add(speck.mul(i)).is_real()
  expect not root(1, Int.max_value()).is_real()
  expect not cos(1, Int.max_value()).is_rational()
  expect one.add(speck.mul(cos(1, 8))).to_fraction() is none
}

test "a rational number gives its fraction in lowest terms" {
  expect fraction(-6, 4).to_fraction().map(value => "{value}") == "-3/2"
  expect cos(1, 2).to_fraction().map(value => "{value}") == "-1"
  expect sin(1, 2).to_fraction().map(value => "{value}") == "0"
}

// The expected floats here and in the next test were rounded from 3,000 digits in mpmath.
test "a root converts to the nearest floats" {
  expect root(1, 5).to_point() == Point { x: 0.30901699437494745, y: 0.9510565162951535 }
  expect root(1, 7).to_point() == Point { x: 0.6234898018587335, y: 0.7818314824680298 }
  expect root(1, 8).to_point() == Point { x: 0.7071067811865476, y: 0.7071067811865476 }
  expect root(100, 360).to_point() == Point { x: -0.17364817766693036, y: 0.984807753012208 }
  expect root(123456, 1000003).to_point() == Point { x: 0.7139348402268504, y: 0.7002121420757152 }
  expect root(1, Int.max_value()).to_point() == Point { x: 1.0, y: 6.812243160173109e-19 }
  expect root(-1, 4).to_point() == Point { x: 0.0, y: -1.0 }
}

test "a float is right when terms cancel, and at the ends of its range" {
  expect golden.pow(-1000).to_float() == 1.0288682133997336e-209
  expect one.sub(cos(1, Int.max_value())).to_float() == 2.3203328436662653e-37
  expect golden.pow(-1540).to_float() == 1.43e-322
  expect golden.pow(-2000).to_float().bits() == 0
  expect golden.pow(1474).to_float() == 1.1163020658834682e308
  expect golden.pow(1475).to_float() fails TooLargeForFloat {}
  expect golden.pow(1475).mul(i).to_point() fails TooLargeForFloat {}
  expect integer(-2).pow(1025).to_point() fails TooLargeForFloat {}
}

test "a number next to halfway between two floats rounds to its own side" {
  halfway = one.add(fraction(1, 1 << 53))
  speck = golden.pow(-500)
  expect halfway.to_float() == 1.0
  expect halfway.sub(speck).to_float() == 1.0
  expect halfway.add(speck).to_float() == 1.0 + F64.epsilon()
}

// Returns the exact value of the float that has these bits, which mustn't be negative.
fn value_of_bits(bits: u64) -> Cyclotomic {
  (exponent, digits) = (Int(bits >> 52), Int(bits & ((1 << 52) - 1)))
  significand = if exponent == 0 { digits } else { digits + (1 << 52) }
  integer(significand).mul(power_of_two(max(exponent, 1) - 1075))
}

fn power_of_two(exponent: Int) -> Cyclotomic {
  integer(2).pow(exponent) catch _ { never }
}

// Returns the point that's halfway from the float with these bits to the next.
fn halfway_above(bits: u64) -> Cyclotomic {
  value_of_bits(bits).add(value_of_bits(bits + 1)).mul(fraction(1, 2))
}

// These bits are those of a finite float that has a finite one above it.
type FloatBits = u64 where it < 0x7fef_ffff_ffff_ffff

// The last step of a conversion is big's, which isn't proved.
test "rounding changes just at the halfway points, and a tie goes to the even float" (
  bits: FloatBits,
) {
  halfway = halfway_above(bits)
  gap = value_of_bits(bits + 1).sub(value_of_bits(bits))
  even = bits + bits % 2
  expect halfway.to_float().bits() == even and halfway.neg().to_float().bits() == even | 1 << 63

  for speck in [gap.mul(fraction(1, 1 << 62)), gap.mul(sin(1, Int.max_value()))] {
    expect halfway.sub(speck).to_float().bits() == bits
    expect halfway.add(speck).to_float().bits() == bits + 1
    expect speck.sub(halfway).to_float().bits() == bits | 1 << 63
  }
}

test "a number that's too small for a float keeps its sign" {
  for speck in [golden.pow(-2000), power_of_two(-2000)] {
    expect speck.to_float().bits() == 0 and speck.neg().to_float().bits() == 1 << 63
  }

  expect zero.neg().to_float().bits() == 0
}

test "a number is too large for a float just when it would round to infinity" {
  edge = halfway_above(F64.max_value().bits())
  expect edge.to_float() fails TooLargeForFloat {}
  expect edge.add(cos(1, 7)).neg().to_float() fails TooLargeForFloat {}
  expect edge.sub(one).to_float() == F64.max_value()
  expect edge.sub(cos(1, 7)).neg().to_float() == -F64.max_value()
}

test "points and signs agree with a sum of floats" (seed: u64) {
  [model] = random_models(seed, 1) else never
  var x = 0.0, y = 0.0
  for k, c in model.coefficients {
    angle = tau * F64(k) / F64(model.order())
    x += F64(c) * angle.cos() / F64(model.denominator)
    y += F64(c) * angle.sin() / F64(model.denominator)
  }

  number = number_of(model)
  point = number.to_point()
  expect (point.x - x).abs() < 1e-13 and (point.y - y).abs() < 1e-13
  expect number.real_part().to_float() == point.x and number.imaginary_part().to_float() == point.y
  expect number.real_part().sign() == Int(point.x > 0.0) - Int(point.x < 0.0)
}

test "numbers are compared exactly, even when their floats are the same" {
  speck = golden.pow(-2000)
  expect cos(1, 7).add(speck).compare(cos(1, 7)) == 1
  expect cos(1, 7).compare(cos(1, 7).add(speck)) == -1
  expect cos(1, 7).compare(sin(3, 28)) == 0 and cos(1, 7).compare(sin(4, 28)) == -1
}

test "a number that isn't real has no sign, rank or single float" {
  expect i.sign() fails NotReal {}
  expect i.to_float() fails NotReal {}
  expect i.compare(one) fails NotReal {}
  expect one.compare(i) fails NotReal {}
  expect i.add(one).compare(i) fails NotReal {}
}

test "each failure to measure says what went wrong" {
  expect "{NotReal {}}" == "the number isn't real"
  expect "{TooLargeForFloat {}}" == "the number is too large for a float"
}

test "a number prints its stored form" {
  expect "{zero}" == "0" and "{fraction(-6, 4)}" == "-3/2"
  expect "{i}" == "root(1, 4)" and "{i.neg()}" == "-root(1, 4)"
  expect "{cos(72, 360)}" == "1/2*root(1, 5) + 1/2*root(4, 5)"
  expect "{one.sub(fraction(2, 3).rotate(1, 5))}" == "1 - 2/3*root(1, 5)"
  expect "{fraction(1, 2).add(i).add(root(1, 7))}" == "1/2 + root(1, 7) + root(1, 4)"
}

test "what most of a pentagon's corners hold is taken off them all, in the text and the hash" {
  two = one.add(root(1, 5))
  three = two.add(root(2, 5))
  expect "{two}" == "1 + root(1, 5)" and two.hash() == 8_345_694_230_419_340_766
  expect "{three}" == "-root(3, 5) - root(4, 5)" and three.hash() == 8_377_248_690_500_690_878
}

test "a turn can give a number far more terms, and turning back undoes that" {
  number = sum([3, 5, 7].flat_map(p => List.filled_by(p, k => integer(k).rotate(k, p))))
  turned = number.rotate(-1, 3).rotate(-1, 5).rotate(-1, 7)
  expect number.terms().size == 10 and turned.terms().size == 48
  expect turned.rotate(1, 3).rotate(1, 5).rotate(1, 7) == number
}

fn parse_integer(text: Str) -> big.Integer {
  big.Integer.parse_decimal(text) else panic("not an integer: {text}")
}

fn parse_fraction(text: Str, separator: Str) -> Fraction {
  (top, bottom) = text.cut_text(separator)
  Fraction { numerator: parse_integer(top), denominator: parse_integer(bottom else "1") }
}

// Reads a term such as `3`, `-root(1, 4)` or `2/3*root(1, 5)`.
fn parse_term(text: Str) -> Term {
  (size, angle) = text.cut_text("root(")
  coefficient = if size == "" or size == "-" { "{size}1" } else { "{size.trim_suffix("*")}" }
  Term {
    coefficient: parse_fraction(coefficient, "/"),
    turn: parse_fraction((angle else "0").trim_suffix(")"), ", "),
  }
}

fn parse_number(text: Str) -> Cyclotomic {
  from_terms(text.replace(" - ", " + -").split_text(" + ").map(parse_term))
}

test "a number's text reads back as that number" (seed: u64) {
  number = long_number(seed)
  expect parse_number("{number}") == number
}

test "a change to any term changes the hash" (seed: u64, place: u16) {
  number = long_number(seed)
  terms = number.terms()
  if terms.is_empty() { return }
  changed = number.add(from_terms([terms[Int(place) % terms.size]]))
  expect changed.hash() != number.hash()
}

test "a number can be rebuilt from its terms" (seed: u64, steps: Int, n: Denominator) {
  [x, y] = random_numbers(seed, 2) else never
  z = y.mul(fraction(steps, n)).rotate(steps, n)
  expect from_terms(x.terms()) == x and from_terms(z.terms()) == z
  expect from_terms(x.terms() + z.terms() + x.terms()) == x.add(z).add(x)
  expect sum([x, y, z]) == x.add(y).add(z)
}

test "a number's terms rise, are in lowest terms, and have no zeros" (
  seed: u64,
  steps: Int,
  n: Denominator,
) {
  [x, y] = random_numbers(seed, 2) else never
  var last_turn = integer(-1)
  for term in x.add(y.mul(fraction(steps, n)).rotate(steps, n)).terms() {
    turn = from_fraction(term.turn)
    expect turn.compare(last_turn) == 1 and turn.sign() >= 0 and turn.compare(one) == -1
    expect not term.coefficient.numerator.is_zero()
    for part in [term.coefficient, term.turn] {
      expect part.numerator.magnitude.gcd(part.denominator.magnitude).to_u64() == 1
    }

    last_turn = turn
  }
}

fn raw_fraction(numerator: Int, denominator: Int) -> Fraction {
  Fraction {
    numerator: big.Integer.from_int(numerator),
    denominator: big.Integer.from_int(denominator),
  }
}

test "terms and fractions needn't be tidy on the way in" {
  expect from_terms([]) == zero and sum([]) == zero
  expect from_fraction(raw_fraction(-6, 4)) == fraction(-3, 2)

  untidy = Term { coefficient: raw_fraction(2, 4), turn: raw_fraction(-8, 10) }
  nothing = Term { coefficient: raw_fraction(0, 3), turn: raw_fraction(1, 7) }
  tidy = Term { coefficient: raw_fraction(1, 2), turn: raw_fraction(1, 5) }
  expect from_terms([untidy, nothing]).terms() == [tidy]
}

test "equal numbers are one key and have one hash, whichever division they came from" {
  halves = [
    fraction(1, 2),
    cos(1, 6),
    sin(30, 360),
    cos(1, 10).sub(cos(1, 5)),
    cos(1, 14).sub(cos(2, 14)).add(cos(3, 14)),
  ]

  expect Set.of(halves).size == 1

  // This is FNV-1a of "1/2".
  expect halves.all(half => half.hash() == 0x4580_c318_1831_39c1)

  roots = List.filled_by(360, k => root(k, 360))
  expect Set.of(roots).size == 360 and Set.of(roots.map(point => point.hash())).size == 360
}
