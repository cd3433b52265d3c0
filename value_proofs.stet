// Lemmas that take the claims about sums to claims about numbers, which have denominators too.
part of cyclotomic

proof fn numerator_mirrors(number: Cyclotomic, mirrored: Sum) {
  require mirrored.order == number.form.numerator.order
  require every heights: Circle {
    if mirrored.fits(heights) {
      mirrored.height(heights) == number.form.numerator.height(heights.view(heights.order(), -1, 0))
    }
  }

  claim mirrored.over(number.form.denominator.value()).equals(number.value().mirrored())

  (left, right) = (mirrored.over(number.form.denominator.value()), number.value().mirrored())
  prove every heights: Circle {
    if mirrored.fits(heights) { left.is_level_with(right, heights) }
  } by {
    exact.height_of_mirrored(number.value(), heights)
  }
}

proof fn numerators_multiply(a: Cyclotomic, b: Cyclotomic, product: Sum) {
  require product.order.value()
    == lcm(a.form.numerator.order.value(), b.form.numerator.order.value())
  require every heights: Circle {
    if product.fits(heights) {
      product.height(heights)
        == a.form.numerator.height(b.form.numerator.over(1).applied_to(heights))
    }
  }

  claim product.over(a.form.denominator.value() * b.form.denominator.value())
    .equals(a.value().times(b.value()))

  (left, right) = (
    product.over(a.form.denominator.value() * b.form.denominator.value()),
    a.value().times(b.value()),
  )
  prove every heights: Circle {
    if product.fits(heights) { left.is_level_with(right, heights) }
  } by {
    exact.height_of_times(a.value(), b.value(), heights, 0)
  }

  divisibility.is_multiple(left.order, left.order, 1)
}

// Whether a sum over this denominator is the number, term for term.
spec fn is_numerator_of(numerator: Sum, denominator: Whole, number: Cyclotomic) -> Bool {
  numerator.order == number.form.numerator.order and every heights: Circle {
    numerator.height(heights) * number.form.denominator.value()
      == number.form.numerator.height(heights) * denominator.value()
  }
}

proof fn over_common_denominator(x: Int, y: Int, common: Int, a: Int, p: Int, b: Int, q: Int) {
  require x * p == a * common, y * q == b * common
  claim (x + y) * (p * q) == (a * q + b * p) * common
}

proof fn numerators_add(numbers: [Cyclotomic], numerators: [Sum], total: Sum, denominator: Whole) {
  require denominator.value() > 0,
    are_numerators_of(numerators, denominator, numbers, total.order.value())
  require every heights: Circle {
    if total.fits(heights) {
      total.height(heights) == numerators.sum(sum => sum.height(heights))
    }
  }

  claim total.over(denominator.value()).equals(Exact.sum(numbers.map(number => number.value())))

  (left, right) =
    (total.over(denominator.value()), Exact.sum(numbers.map(number => number.value())))
  height_of_sum(numbers, numerators, denominator, left.order)
}

spec fn are_numerators_of(
  numerators: [Sum],
  denominator: Whole,
  numbers: [Cyclotomic],
  order: Int,
) -> Bool {
  numerators.size == numbers.size and every k in 0..numbers.size {
    is_numerator_of(numerators[k], denominator, numbers[k])
      and divides(numerators[k].order.value(), order)
  }
}

proof fn height_of_sum(numbers: [Cyclotomic], numerators: [Sum], denominator: Whole, order: Int) {
  require order > 0, are_numerators_of(numerators, denominator, numbers, order)

  spec all = Exact.sum(numbers.map(number => number.value()))
  claim divides(all.order, order)
  claim every heights: Circle {
    if divides(order, heights.order()) {
      numerators.sum(sum => sum.height(heights)) * all.denominator
        == all.height(heights, 0) * denominator.value()
    }
  }

  divisibility.is_multiple(order, 1, order)
  if numbers.last() is some(last) {
    count = numbers.size - 1
    height_of_sum(numbers[..count], numerators[..count], denominator, order)
    rest = Exact.sum(numbers[..count].map(number => number.value()))
    prove all == rest.plus(last.value())
    prove is_numerator_of(numerators[count], denominator, last)
    divisibility.lcm_divides(rest.order, last.value().order, order)
    prove every heights: Circle {
      if divides(order, heights.order()) {
        numerators.sum(sum => sum.height(heights)) * all.denominator
          == all.height(heights, 0) * denominator.value()
      }
    } by {
      exact.height_of_plus(rest, last.value(), heights, 0)
      over_common_denominator(
        numerators[..count].sum(sum => sum.height(heights)),
        numerators[count].height(heights),
        denominator.value(),
        rest.height(heights, 0),
        rest.denominator,
        last.value().height(heights, 0),
        last.value().denominator,
      )
    }
  }
}

proof fn multiples_are_in_proportion(a: Cyclotomic, b: Cyclotomic) {
  require a.is_canonical(), b.is_canonical(), a.form.numerator.terms.size > 0
  claim if a.value().is_rational_multiple_of(b.value()) {
    a.form.numerator.is_in_proportion_to(b.form.numerator)
  }

  (left, right) = (a.form.numerator, b.form.numerator)
  prove every ratio: exact.Ratio {
    if Exact.fraction(ratio.numerator, ratio.denominator).times(b.value()).equals(a.value()) {
      left.is_in_proportion_to(right)
    }
  } by {
    canonical.multiple_has_same_roots(a.value(), ratio, b.value())
    left.order.equals_by_value(right.order)
    prove every k in 0..left.terms.size { left.terms[k].exponent == right.terms[k].exponent } by {
      prove a.value().roots[k].steps == b.value().roots[k].steps
      left.terms[k].exponent.equals_by_value(right.terms[k].exponent)
    }
  }
}

proof fn proportion_gives_quotient(
  quotient: Exact,
  a: Cyclotomic,
  b: Cyclotomic,
  top: Int,
  bottom: Int,
) {
  require a.form.numerator.order == b.form.numerator.order, bottom > 0
  require sums.are_in_proportion(a.form.numerator.terms, bottom, b.form.numerator.terms, top)
  require quotient.equals(
    Exact.fraction(top * b.value().denominator, bottom * a.value().denominator)
  )
  claim quotient.times(b.value()).equals(a.value()) and a.value().is_rational_multiple_of(b.value())

  ratio = exact.Ratio {
    numerator: top * b.value().denominator,
    denominator: bottom * a.value().denominator,
  }

  sums.totals_in_proportion(a.form.numerator.terms, bottom, b.form.numerator.terms, top)
  prove every heights: Circle {
    a.value().height(heights, 0) * (ratio.denominator * b.value().denominator)
      == ratio.numerator * b.value().height(heights, 0) * a.value().denominator
  }

  exact.multiple_by_heights(a.value(), ratio, b.value())
  exact.times_respects(
    quotient,
    Exact.fraction(ratio.numerator, ratio.denominator),
    b.value(),
    b.value(),
  )
}

proof fn zero_is_a_multiple(nothing: Cyclotomic, number: Exact) {
  require nothing.form.numerator.terms.is_empty()
  claim zero.is_canonical() and zero.value().times(number).equals(nothing.value())
  claim nothing.value().is_rational_multiple_of(number)

  exact.multiple_by_heights(nothing.value(), exact.Ratio { numerator: 0, denominator: 1 }, number)
  exact.times_respects(zero.value(), Exact.fraction(0, 1), number, number)
}

spec fn times_all(first: Exact, factors: [Cyclotomic]) -> Exact {
  last = factors.last() else return first
  times_all(first, factors[..factors.size - 1]).times(last.value())
}

proof fn rational_is_inverted(inverse: Cyclotomic, number: Cyclotomic, value: Exact) {
  require number.is_form_of(value), number.value().order == 1, number.form.numerator.terms.size == 1

  spec top = number.form.numerator.terms[0].coefficient.value()
  spec bottom = number.form.denominator.value()

  require top != 0,
    inverse.equals(Exact.fraction(if top < 0 { -bottom } else { bottom }, top.abs()))

  claim inverse.value().times(value).is_one()

  flipped = Exact.fraction(if top < 0 { -bottom } else { bottom }, top.abs())
  canonical.order_one_is_a_fraction(number.value())
  exact.fractions_are_inverses(if top < 0 { -bottom } else { bottom }, top.abs(), top, bottom)
  exact.equals_both_ways(number.value(), value)
  exact.times_respects(inverse.value(), flipped, value, number.value())
}

proof fn cofactor_moves(inverse: Exact, earlier: Exact, rest: Exact, cofactor: Exact) {
  require earlier.times(rest.times(cofactor)).is_one(), inverse.equals(earlier.times(cofactor))
  claim inverse.times(rest).is_one()

  exact.times_respects(inverse, earlier.times(cofactor), rest, rest)
  exact.factor_moves(earlier, rest, cofactor)
}

proof fn bounds_show_sign(number: Cyclotomic, range: bounds.Bounds, bits: Size) {
  require range.hold(number.form.numerator, bits)
  claim if range.low.sign() > 0 { number.has_sign(1) }
  claim if range.high.sign() < 0 { number.has_sign(-1) }

  prove range.high.is_zero() == (range.high.value() == 0)
}
