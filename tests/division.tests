// Quotients, inverses and powers, and the limits on them.
import big
import cyclotomic {
  Cyclotomic, Denominator, DivisionByZero, Fraction, TooFineToDivide, cos, fraction, from_fraction,
  from_terms, i, integer, one, root, sin, sum, zero,
}
import /algebra/whole { Whole }
import ./numbers { long_number, random_numbers }
import ./places { golden, too_fine }

test "dividing undoes multiplying" (seed: u64) {
  [x, y] = random_numbers(seed, 2) else never
  if y.is_zero() {
    expect x.div(y) fails DivisionByZero {}
  } else {
    expect x.div(y).mul(y) == x
    expect x.mul(y).div(y) == x
  }
}

test "a number of each small order has an inverse" {
  n = each(1..=50)
  for x in [root(1, n).add(integer(2)), cos(1, n).sub(fraction(7, 3)), root(1, n).add(cos(2, n))] {
    if not x.is_zero() { expect x.inverse().mul(x) == one }
  }
}

test "a zero in disguise can't be divided by" {
  nothing = one.add(root(1, 3)).add(root(2, 3))
  expect one.div(nothing) fails DivisionByZero {}
  expect zero.div(zero) fails DivisionByZero {}
  expect nothing.pow(-1) fails DivisionByZero {}
  expect nothing.pow(0) == one and nothing.pow(3) == zero
}

test "quotients have their textbook values" {
  expect golden.inverse() == golden.sub(one)
  expect sin(1, 8).div(cos(1, 8)) == one
  expect fraction(-2, 3).inverse() == fraction(-3, 2)

  // The tangents of 20, 40 and 80 degrees multiply to that of 60.
  [a, b, c, d] = [20, 40, 80, 60].map(angle => sin(angle, 360).div(cos(angle, 360))) else never
  expect a.mul(b).mul(c) == d
}

test "any root can be inverted and raised to any power" (k: Int, n: Denominator, exponent: Int) {
  expect root(k, n).inverse() == root(k, n).conjugate()
  expect root(1, n).pow(exponent) == root(exponent, n)
}

test "a power is repeated multiplication" (seed: u64) {
  [x] = random_numbers(seed, 1) else never
  var product = one
  for exponent in 0..7 {
    expect x.pow(exponent) == product
    if not x.is_zero() and exponent < 3 { expect x.pow(-exponent).mul(product) == one }
    product = product.mul(x)
  }
}

test "coefficients can outgrow an Int" {
  // The 200th Lucas number.
  lucas = golden.pow(200).add(golden.pow(-200)).to_fraction()
  expect lucas.map(value => "{value}") == "627376215338105766356982006981782561278127"
}

test "every sum or difference of two roots of a small order has an inverse" {
  n = each(1..=30)
  for k in 0..n {
    for x in [root(1, n).add(root(k, n)), root(1, n).sub(root(k, n)), sin(k, n), cos(k, n)] {
      if not x.is_zero() { expect x.inverse().mul(x) == one }
    }
  }
}

// Quotients are proved right, but only for calls that return.
test "division ends, even if a number's roots share a turn that's too fine for an Int" (
  seed: u64,
  steps: Int,
  n: Denominator,
) {
  [x] = random_numbers(seed, 1) else never
  divisor = x.mul(fraction(Int.max_value(), n)).rotate(steps, n).rotate(1, Int.max_value())
  if not x.is_zero() { expect divisor.inverse().mul(divisor) == one }
}

test "the tangent of a fine angle is quick" {
  tangent = sin(1, 10007).div(cos(1, 10007))
  expect tangent.mul(cos(1, 10007)) == sin(1, 10007)
}

fn three_cosines() -> Cyclotomic { sum([cos(1, 97), cos(1, 101), cos(1, 103)]) }

test "a rational quotient is found, though the divisor's inverse wouldn't fit in memory" {
  x = cos(1, 1_000_000_007)
  expect x.div(x) == one and zero.div(x) == zero and x.pow(0) == one
  expect x.div(zero) fails DivisionByZero {}

  y = three_cosines()
  expect fraction(-3, 7).mul(y).div(y) == fraction(-3, 7)
}

// Returns a number with up to a few hundred terms, which may be any distance apart.
fn fine_number(seed: u64, steps: Int, n: Denominator) -> Cyclotomic {
  [x, y] = random_numbers(seed, 2) else never
  x.rotate(steps, n).add(if seed % 2 == 0 { y } else { long_number(seed) })
}

test "any rational multiple of any number can be divided by that number" (
  seed: u64,
  steps: Int,
  n: Denominator,
  top: Int,
  bottom: Denominator,
) {
  divisor = fine_number(seed, steps, n)
  if divisor.is_zero() { return }
  for ratio in [zero, fraction(top, bottom), fraction(top, bottom).pow(3)] {
    expect ratio.mul(divisor).div(divisor) == ratio
  }
}

test "a quotient that only looks rational is still exact" {
  divisor = sum([one, integer(2).rotate(1, 7), integer(3).rotate(2, 7)])

  // The last has the divisor's remainders, by the prime that the first comparison uses.
  for last in [
    integer(3).rotate(3, 7),
    integer(-3).rotate(2, 7),
    integer(3 + 3_037_000_493).rotate(2, 7),
  ] {
    dividend = sum([one, integer(2).rotate(1, 7), last])
    expect dividend.div(divisor).mul(divisor) == dividend
  }
}

test "a division that's too fine fails, and the program goes on" {
  expect cos(1, Int.max_value()).inverse() fails TooFineToDivide(e)
    and e == too_fine(Int.max_value(), 2_000_000)

  (x, refusal) = (cos(1, 1_000_000_007), too_fine(1_000_000_007, 2_000_000))
  expect x.inverse() fails TooFineToDivide(e) and e == refusal
  expect x.pow(-2) fails TooFineToDivide(e) and e == refusal
  expect sin(1, 1_000_000_007).div(x) fails TooFineToDivide(e) and e == refusal
  expect x.mul(i).div(x) fails TooFineToDivide(e) and e == refusal

  y = three_cosines()
  expect y.terms().size == 6
  expect y.add(one).div(y) fails TooFineToDivide(e) and e == too_fine(1_009_091, 50_000)
}

// test/large_numbers.stet has the divisors that are just at their limits.
test "the limit depends on whether two coefficients are the same size" {
  for (first, n, limit) in [
    (2, 50_001, 50_000),
    (2, 1_296_000, 50_000),
    (1, 2_000_001, 2_000_000),
    (-1, 2_000_001, 2_000_000),
  ] {
    expect integer(first).add(root(1, n)).inverse() fails TooFineToDivide(e)
      and e == too_fine(n, limit)
  }
}

test "a fine turn doesn't make a number too fine to divide by" {
  x = integer(2).add(root(1, 5))
  expect "{x.inverse()}" == "5/11 - 3/11*root(1, 5) + 1/11*root(2, 5) - 1/11*root(3, 5)"
  expect x.rotate(1, 1_000_000_007).inverse() == x.inverse().rotate(-1, 1_000_000_007)

  most = Int.max_value()
  expect integer(3).mul(root(1, most)).inverse() == fraction(1, 3).mul(root(-1, most))
}

// Works out a number's spacing and limit from its listed terms, as a caller could.
fn spacing_and_limit(number: Cyclotomic) -> (big.Integer, Int) {
  terms = number.terms()
  var spacing = whole.one
  for at in 1..terms.size {
    gap = from_fraction(terms[at].turn).sub(from_fraction(terms[at - 1].turn))
    Fraction { denominator, .. } = gap.to_fraction() else panic("turns are rational")
    spacing = spacing.lcm(Whole.from_big(denominator))
  }

  sizes = terms.map(term => from_fraction(term.coefficient).abs_squared())
  (spacing.to_big(), if sizes is [a, b] and a == b { 2_000_000 } else { 50_000 })
}

// Inside its limit, a division can be too slow for a test, so only coarse ones are tried.
fn expect_division_rule(divisor: Cyclotomic) {
  (spacing, limit) = spacing_and_limit(divisor)
  if divisor.is_zero() {
    expect divisor.inverse() fails DivisionByZero {}
  } else if spacing.to_int() is some(n) and n <= limit {
    if n <= 60 { expect divisor.mul(i).div(divisor) == i }
  } else {
    refusal = TooFineToDivide { spacing, limit }
    expect divisor.inverse() fails TooFineToDivide(e) and e == refusal
    expect divisor.pow(-3) fails TooFineToDivide(e) and e == refusal
    for dividend in [one, divisor.mul(i), divisor.add(from_terms(divisor.terms()[1..]))] {
      expect dividend.div(divisor) fails TooFineToDivide(e) and e == refusal
    }
  }
}

test "any divisor that's over its limit is refused, with its spacing and that limit" (
  seed: u64,
  steps: Int,
  n: Denominator,
  beyond: u8,
) {
  expect_division_rule(fine_number(seed, steps, n))
  for order in [n, 50_001 + Int(beyond), 2_000_001 + Int(beyond)] {
    for rest in [one, integer(-1), integer(2), root(-1, order), one.add(root(2, order))] {
      divisor = root(1, order).add(rest)
      expect_division_rule(divisor)
      expect_division_rule(divisor.mul(fraction(steps, n)).rotate(steps, n))
    }
  }
}

test "each failure to divide says what went wrong" {
  expect "{DivisionByZero {}}" == "can't divide by zero"
  expect "{too_fine(1_000_000_007, 2_000_000)}"
    == "can't divide by a number whose spacing, 1,000,000,007, is above the limit of 2,000,000"
}
