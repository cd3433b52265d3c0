// The laws of inverses and powers.
part of exact

// Moves a factor from one side of a product to the other.
pub proof fn factor_moves(a: Exact, b: Exact, factor: Exact) {
  claim a.times(factor).times(b).equals(a.times(b.times(factor)))

  times_associates(a, factor, b)
  times_commutes(factor, b)
  times_respects(a, a, factor.times(b), b.times(factor))
}

pub proof fn one_on_the_right(a: Exact, one: Exact) {
  require one.is_one()
  claim a.times(one).equals(a)

  times_commutes(a, one)
  times_respects(one, Exact.fraction(1, 1), a, a)
  times_one(a)
}

pub proof fn fractions_are_inverses(a: Int, b: Int, c: Int, d: Int) {
  require b > 0, d > 0, a * c == b * d
  claim Exact.fraction(a, b).times(Exact.fraction(c, d)).is_one()

  (left, right) = (Exact.fraction(a, b), Exact.fraction(c, d))
  prove every heights: Circle {
    if divides(1, heights.order()) {
      left.times(right).is_level_with(Exact.fraction(1, 1), heights)
    }
  } by {
    height_of_times(left, right, heights, 0)
    height_of_fraction(a, b, right.applied_to(heights), 0)
    applied_at(right, heights, 0)
  }
}

// Multiplying by a fraction scales every height.
pub proof fn multiple_by_heights(multiple: Exact, ratio: Ratio, number: Exact) {
  require every heights: Circle {
    multiple.height(heights, 0) * (ratio.denominator * number.denominator)
      == ratio.numerator * number.height(heights, 0) * multiple.denominator
  }

  claim Exact.fraction(ratio.numerator, ratio.denominator).times(number).equals(multiple)
  claim multiple.is_rational_multiple_of(number)

  fraction = Exact.fraction(ratio.numerator, ratio.denominator)
  order = lcm(lcm(1, number.order), multiple.order)
  prove every heights: Circle {
    if divides(order, heights.order()) { fraction.times(number).is_level_with(multiple, heights) }
  } by {
    height_of_times(fraction, number, heights, 0)
    height_of_fraction(ratio.numerator, ratio.denominator, number.applied_to(heights), 0)
    applied_at(number, heights, 0)
  }
}

pub proof fn quotient_multiplies_back(
  quotient: Exact,
  dividend: Exact,
  inverse: Exact,
  divisor: Exact,
) {
  require quotient.equals(dividend.times(inverse)), inverse.times(divisor).is_one()
  claim quotient.times(divisor).equals(dividend)

  times_respects(quotient, dividend.times(inverse), divisor, divisor)
  times_associates(dividend, inverse, divisor)
  one_on_the_right(dividend, inverse.times(divisor))
}

pub proof fn power_of_product(product: Exact, a: Exact, b: Exact, exponent: Int) {
  require product.equals(a.times(b))
  claim product.power(exponent).equals(a.power(exponent).times(b.power(exponent)))

  if exponent <= 0 {
    times_one(Exact.fraction(1, 1))
    equals_both_ways(Exact.fraction(1, 1).times(Exact.fraction(1, 1)), Exact.fraction(1, 1))
    return
  }

  (x, y) = (a.power(exponent - 1), b.power(exponent - 1))
  power_of_product(product, a, b, exponent - 1)
  times_respects(product.power(exponent - 1), x.times(y), product, a.times(b))
  middle_factors_swap(x, y, a, b)
}

proof fn middle_factors_swap(a: Exact, b: Exact, c: Exact, d: Exact) {
  claim a.times(b).times(c.times(d)).equals(a.times(c).times(b.times(d)))

  factor_moves(a, c.times(d), b)
  factor_moves(c, b, d)
  times_respects(a, a, c.times(d).times(b), c.times(b.times(d)))
  times_associates(a, c, b.times(d))
  equals_both_ways(a.times(c).times(b.times(d)), a.times(c.times(b.times(d))))
}

proof fn exponents_add(a: Exact, m: Int, n: Int) {
  require m >= 0, n >= 0
  decreases n
  claim a.power(m).times(a.power(n)).equals(a.power(m + n))

  if n == 0 {
    one_on_the_right(a.power(m), Exact.fraction(1, 1))
    return
  }

  exponents_add(a, m, n - 1)
  times_associates(a.power(m), a.power(n - 1), a)
  equals_both_ways(a.power(m).times(a.power(n - 1)).times(a), a.power(m).times(a.power(n)))
  times_respects(a.power(m).times(a.power(n - 1)), a.power(m + n - 1), a, a)
}

// `product` is what the code made from two numbers that are powers of a base.
pub proof fn powers_multiply(product: Exact, a: Exact, b: Exact, base: Exact, m: Int, n: Int) {
  require m >= 0,
    n >= 0,
    a.equals(base.power(m)),
    b.equals(base.power(n)),
    product.equals(a.times(b))
  claim product.equals(base.power(m + n))

  times_respects(a, base.power(m), b, base.power(n))
  exponents_add(base, m, n)
}

pub proof fn first_power(a: Exact) {
  claim a.equals(a.power(1))

  times_one(a)
  equals_both_ways(a.power(1), a)
}

pub proof fn powers_are_inverses(power: Exact, inverse: Exact, a: Exact, exponent: Int) {
  require inverse.times(a).is_one(), power.equals(inverse.power(exponent))
  claim power.times(a.power(exponent)).is_one()

  (one, product) = (Exact.fraction(1, 1), inverse.power(exponent).times(a.power(exponent)))
  equals_both_ways(inverse.times(a), one)
  power_of_product(one, inverse, a, exponent)
  power_of_one(exponent)
  times_respects(power, inverse.power(exponent), a.power(exponent), a.power(exponent))
}

proof fn power_of_one(exponent: Int) {
  claim Exact.fraction(1, 1).power(exponent).is_one()

  one = Exact.fraction(1, 1)
  if exponent > 0 {
    power_of_one(exponent - 1)
    one_on_the_right(one.power(exponent - 1), one)
  }
}
