// Making, adding and multiplying numbers. These tests are here to see the stored form, and those of
// the other subjects are in tests/.
import /tests/model { Model }
import /tests/numbers { constants, number_of, numbers_of_every_size, random_models, random_numbers }
import /tests/to_model { model_of }

// Expects the right value, in the coarsest division and in lowest terms.
fn expect_value(number: Cyclotomic, expected: Model) {
  model = model_of(number.form.numerator, number.form.denominator)
  expect model.equals(expected)
  expect model.has_least_order()
  var factor = model.denominator
  for c in model.coefficients { factor = factor.gcd(c) }
  expect model.denominator > 0 and factor == 1
}

test "five turns of 72 degrees end where they started" {
  var position = zero, heading = one
  for side in 1..=5 {
    position = position.add(heading)
    heading = heading.rotate(72, 360)
    expect (position == zero) == (side == 5)
  }

  expect heading == one
}

test "a number is reduced to the coarsest division" {
  expect root(72, 360) == root(1, 5) and root(-4, 5) == root(1, 5)
  expect root(72, 360).order().to_int() == 5
  expect root(1, 3).mul(i).order().to_int() == 12
  expect root(1, 3).add(root(1, 7)).sub(root(1, 3)).order().to_int() == 7
  expect root(1, 6).order().to_int() == 3
  expect root(1, 2) == integer(-1) and root(1, 2).order().to_int() == 1
  expect fraction(2, 6).add(fraction(1, 6)) == fraction(1, 2)
  expect fraction(0, 9) == zero and zero.order().to_int() == 1
}

test "arithmetic agrees with the model" (seed: u64) {
  [a, b] = random_models(seed, 2) else never
  (x, y) = (number_of(a), number_of(b))
  expect_value(x, a)
  expect_value(x.neg(), a.neg())
  expect_value(x.add(y), a.add(b))
  expect_value(x.sub(y), a.add(b.neg()))
  expect_value(x.mul(y), a.mul(b))
  expect (x == y) == a.equals(b)
  expect x.is_zero() == a.is_zero()
}

test "every route to a value gives the same stored form" (seed: u64, steps: Int, n: Denominator) {
  [x, y, small] = random_numbers(seed, 3) else never

  // This takes both the order and the coefficients beyond an Int.
  z = small.mul(fraction(steps, n)).rotate(steps, n)
  expect x.add(z).sub(z) == x
  expect x.add(y).add(z) == z.add(y).add(x)
  expect x.mul(y).mul(z) == z.mul(y).mul(x)
  expect x.add(y).mul(z) == x.mul(z).add(y.mul(z))
  expect x.neg() == zero.sub(x) and x.neg() == x.rotate(1, 2)
}

test "the ends of an Int's range are ordinary arguments" {
  (least, most) = (Int.min_value(), Int.max_value())
  expect root(least, most) == root(-1, most)
  expect root(most, most) == one
  expect integer(least).neg() == integer(most).add(one)
  expect fraction(least, most).add(one) == fraction(-1, most)
}

test "turns can add up to a division that's too fine for an Int" {
  var heading = one
  for n in 3..=50 { heading = heading.rotate(1, n) }
  expect heading.order().to_int() is none
  for n in 3..=50 { heading = heading.rotate(-1, n) }
  expect heading == one
}

test "a number of any size can be a constant, and is the same key as one made later" {
  keys = Set.of(numbers_of_every_size())
  expect constants == numbers_of_every_size()
  expect constants.all(number => keys.has(number))
}

test "sine squared plus cosine squared is one, for each angle of the small divisions" {
  n = each(1..=48)
  for k in 0..n {
    expect sin(k, n).mul(sin(k, n)).add(cos(k, n).mul(cos(k, n))) == one
  }
}

test "the laws of sines and cosines hold for any angles" (
  j: Int,
  m: Denominator,
  k: Int,
  n: Denominator,
) {
  expect sin(k, n).mul(sin(k, n)).add(cos(k, n).mul(cos(k, n))) == one
  expect cos(k, n).add(i.mul(sin(k, n))) == root(k, n)
  expect sin(k, n).is_real() and cos(k, n).is_real()

  both = root(j, m).rotate(k, n)
  expect both.real_part() == cos(j, m).mul(cos(k, n)).sub(sin(j, m).mul(sin(k, n)))
  expect both.imaginary_part() == sin(j, m).mul(cos(k, n)).add(cos(j, m).mul(sin(k, n)))
}

test "sines and cosines have their textbook values" {
  expect sin(30, 360) == fraction(1, 2) and cos(60, 360) == fraction(1, 2)
  expect sin(90, 360) == one and cos(90, 360) == zero and sin(-90, 360) == integer(-1)
  expect cos(45, 360).mul(cos(45, 360)) == fraction(1, 2)
  expect cos(36, 360).sub(cos(72, 360)) == fraction(1, 2)
  expect cos(20, 360).mul(cos(40, 360)).mul(cos(80, 360)) == fraction(1, 8)
}

test "only the angles of Niven's theorem have a rational cosine" {
  n = each(1..=120)
  expect cos(1, n).is_rational() == [1, 2, 3, 4, 6].has(n)
}

test "conjugates, and what's real or rational, agree with the model" (seed: u64) {
  [a] = random_models(seed, 1) else never
  mirror = a.with_roots_raised(-1)
  expect_value(number_of(a).conjugate(), mirror)

  // The last two are real, and often rational.
  for model in [a, a.add(mirror), a.mul(mirror)] {
    x = number_of(model)
    expect x.is_real() == model.equals(model.with_roots_raised(-1))
    expect x.is_rational() == model.fits_order(1)
    expect (x.to_fraction() is not none) == model.fits_order(1)
  }

  expect_value(number_of(a).abs_squared(), a.mul(mirror))
}

test "a number that's nearly real or nearly rational is neither" {
  speck = fraction(1, Int.max_value()).mul(fraction(1, Int.max_value()))
  expect not one.add(speck.mul(i)).is_real()
  expect not root(1, Int.max_value()).is_real()
  expect not cos(1, Int.max_value()).is_rational()
  expect one.add(speck.mul(cos(1, 8))).to_fraction() is none
}

test "a rational number gives its fraction in lowest terms" {
  expect fraction(-6, 4).to_fraction().map(value => "{value}") == "-3/2"
  expect cos(1, 2).to_fraction().map(value => "{value}") == "-1"
  expect sin(1, 2).to_fraction().map(value => "{value}") == "0"
}
