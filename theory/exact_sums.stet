// The laws of sums and differences, and how multiplication spreads over them.
part of exact

// Whether a circle is fine enough for a number.
spec fn Exact.fits(self, heights: Circle) -> Bool { divides(@order, heights.order()) }

proof fn parts_fit(a: Exact, b: Exact, heights: Circle) {
  claim a.plus(b).fits(heights) == (a.fits(heights) and b.fits(heights))
}

proof fn equal_when_level(a: Exact, b: Exact) {
  require every heights: Circle {
    if heights.is_balanced() and a.fits(heights) and b.fits(heights) { a.is_level_with(b, heights) }
  }

  claim a.equals(b) and b.equals(a)

  equal_by_heights(a, b, lcm(a.order, b.order))
  equals_both_ways(a, b)
}

proof fn height_of_minus(a: Exact, b: Exact, heights: Circle) {
  require a.fits(heights), b.fits(heights)
  claim a.minus(b).height(heights, 0)
    == a.height(heights, 0) * b.denominator - b.height(heights, 0) * a.denominator

  height_of_plus(a, b.negated(), heights, 0)
  height_of_negated(b, heights, 0)
}

pub proof fn minus_respects(a: Exact, b: Exact, c: Exact, d: Exact) {
  require a.equals(b), c.equals(d)
  claim a.minus(c).equals(b.minus(d))

  negated_respects(c, d)
  plus_respects(a, b, c.negated(), d.negated())
}

pub proof fn plus_commutes(a: Exact, b: Exact) {
  claim a.plus(b).equals(b.plus(a))

  prove every heights: Circle {
    if a.plus(b).fits(heights) { a.plus(b).is_level_with(b.plus(a), heights) }
  } by {
    height_of_plus(a, b, heights, 0)
    height_of_plus(b, a, heights, 0)
  }

  equal_when_level(a.plus(b), b.plus(a))
}

proof fn plus_associates(a: Exact, b: Exact, c: Exact) {
  claim a.plus(b).plus(c).equals(a.plus(b.plus(c))) and a.plus(b.plus(c)).equals(a.plus(b).plus(c))

  (left, right) = (a.plus(b).plus(c), a.plus(b.plus(c)))
  prove every heights: Circle {
    if left.fits(heights) { left.is_level_with(right, heights) }
  } by {
    parts_fit(a.plus(b), c, heights)
    height_of_plus(a, b, heights, 0)
    height_of_plus(b, c, heights, 0)
    height_of_plus(a.plus(b), c, heights, 0)
    height_of_plus(a, b.plus(c), heights, 0)
  }

  equal_when_level(left, right)
}

pub proof fn middle_terms_swap(a: Exact, b: Exact, c: Exact, d: Exact) {
  claim a.plus(b).plus(c.plus(d)).equals(a.plus(c).plus(b.plus(d)))

  plus_associates(b, c, d)
  plus_commutes(b, c)
  plus_respects(b.plus(c), c.plus(b), d, d)
  plus_associates(c, b, d)
  plus_associates(a, b, c.plus(d))
  plus_respects(a, a, b.plus(c.plus(d)), c.plus(b.plus(d)))
  plus_associates(a, c, b.plus(d))
}

pub proof fn negated_twice(a: Exact) { claim a.negated().negated() == a }

pub proof fn negated_sum(a: Exact, b: Exact) {
  claim a.negated().plus(b.negated()).equals(a.plus(b).negated())

  (left, right) = (a.negated().plus(b.negated()), a.plus(b).negated())
  prove every heights: Circle {
    if left.fits(heights) { left.is_level_with(right, heights) }
  } by {
    height_of_plus(a, b, heights, 0)
    height_of_plus(a.negated(), b.negated(), heights, 0)
    height_of_negated(a, heights, 0)
    height_of_negated(b, heights, 0)
    height_of_negated(a.plus(b), heights, 0)
  }

  equal_when_level(left, right)
}

pub proof fn difference_reverses(a: Exact, b: Exact) {
  claim b.minus(a).equals(a.minus(b).negated())

  negated_twice(b)
  negated_sum(a, b.negated())
  plus_commutes(b, a.negated())
}

// Going from a start, and then measuring from an origin.
pub proof fn difference_after_step(start: Exact, step: Exact, origin: Exact) {
  claim start.plus(step).minus(origin).equals(step.minus(origin.minus(start)))

  (left, right) = (start.plus(step).minus(origin), step.minus(origin.minus(start)))
  prove every heights: Circle {
    if left.fits(heights) { left.is_level_with(right, heights) }
  } by {
    parts_fit(start.plus(step), origin.negated(), heights)
    parts_fit(origin, start.negated(), heights)
    height_of_plus(start, step, heights, 0)
    height_of_minus(start.plus(step), origin, heights)
    height_of_minus(origin, start, heights)
    height_of_minus(step, origin.minus(start), heights)
  }

  equal_when_level(left, right)
}

pub proof fn difference_cancels(a: Exact, b: Exact) {
  claim a.plus(b).minus(a).equals(b) and a.minus(b).plus(b).equals(a)

  (left, right) = (a.plus(b).minus(a), a.minus(b).plus(b))
  prove every heights: Circle {
    if a.fits(heights) and b.fits(heights) {
      left.is_level_with(b, heights) and right.is_level_with(a, heights)
    }
  } by {
    parts_fit(a, b, heights)
    height_of_plus(a, b, heights, 0)
    height_of_minus(a.plus(b), a, heights)
    height_of_minus(a, b, heights)
    height_of_plus(a.minus(b), b, heights, 0)
  }

  equal_when_level(left, b)
  equal_when_level(right, a)
}

pub proof fn zero_adds_nothing(a: Exact) {
  claim Exact.fraction(0, 1).plus(a).equals(a) and a.minus(a).is_zero()

  zero = Exact.fraction(0, 1)
  prove every heights: Circle {
    if a.fits(heights) and zero.fits(heights) {
      zero.plus(a).is_level_with(a, heights) and a.minus(a).is_level_with(zero, heights)
    }
  } by {
    height_of_fraction(0, 1, heights, 0)
    height_of_plus(zero, a, heights, 0)
    height_of_minus(a, a, heights)
  }

  equal_when_level(zero.plus(a), a)
  equal_when_level(a.minus(a), zero)
}

pub proof fn sum_of_two(a: Exact, b: Exact) {
  claim Exact.sum([a, b]).equals(a.plus(b))

  zero_adds_nothing(a)
  plus_respects(Exact.sum([a]), a, b, b)
}

pub proof fn no_difference_means_equal(a: Exact, b: Exact) {
  claim a.minus(b).is_zero() == a.equals(b)

  zero_adds_nothing(b)
  if a.equals(b) { minus_respects(a, b, b, b) }
  if a.minus(b).is_zero() {
    plus_respects(a.minus(b), Exact.fraction(0, 1), b, b)
    difference_cancels(a, b)
    equals_both_ways(a.minus(b).plus(b), a)
  }
}

pub proof fn only_zero_is_its_own_negative(a: Exact) {
  claim a.equals(a.negated()) == a.is_zero()

  zero = Exact.fraction(0, 1)
  prove every heights: Circle {
    a.is_level_with(a.negated(), heights) == a.is_level_with(zero, heights)
  } by {
    height_of_negated(a, heights, 0)
  }
}

pub proof fn negated_zero(a: Exact) {
  claim a.negated().is_zero() == a.is_zero()

  negated_twice(a)
  only_zero_is_its_own_negative(a)
  if a.is_zero() { equals_both_ways(a, a.negated()) }
}

pub proof fn sum_times(a: Exact, b: Exact, factor: Exact) {
  claim a.plus(b).times(factor).equals(a.times(factor).plus(b.times(factor)))

  (left, right) = (a.plus(b).times(factor), a.times(factor).plus(b.times(factor)))
  prove every heights: Circle {
    if left.fits(heights) { left.is_level_with(right, heights) }
  } by {
    height_of_times(a.plus(b), factor, heights, 0)
    height_of_plus(a, b, factor.applied_to(heights), 0)
    height_of_times(a, factor, heights, 0)
    height_of_times(b, factor, heights, 0)
    height_of_plus(a.times(factor), b.times(factor), heights, 0)
  }

  equal_when_level(left, right)
}

pub proof fn times_sum(factor: Exact, a: Exact, b: Exact) {
  claim factor.times(a.plus(b)).equals(factor.times(a).plus(factor.times(b)))

  times_commutes(factor, a.plus(b))
  sum_times(a, b, factor)
  plus_respects(a.times(factor), factor.times(a), b.times(factor), factor.times(b))
}

pub proof fn negated_times(a: Exact, factor: Exact) {
  claim a.negated().times(factor).equals(a.times(factor).negated())

  (left, right) = (a.negated().times(factor), a.times(factor).negated())
  prove every heights: Circle {
    if left.fits(heights) { left.is_level_with(right, heights) }
  } by {
    height_of_negated(a, factor.applied_to(heights), 0)
    height_of_times(a, factor, heights, 0)
  }

  equal_when_level(left, right)
}

pub proof fn times_negated(factor: Exact, a: Exact) {
  claim factor.times(a.negated()).equals(factor.times(a).negated())

  times_commutes(factor, a.negated())
  negated_times(a, factor)
  negated_respects(a.times(factor), factor.times(a))
}

pub proof fn zero_times(zero: Exact, factor: Exact) {
  require zero.is_zero()
  claim zero.times(factor).is_zero() and factor.times(zero).is_zero()

  times_respects(zero, zero.negated(), factor, factor)
  negated_times(zero, factor)
  only_zero_is_its_own_negative(zero.times(factor))
  times_commutes(factor, zero)
}

pub proof fn factor_cancels(a: Exact, factor: Exact, inverse: Exact) {
  require a.times(factor).is_zero(), factor.times(inverse).is_one()
  claim a.is_zero()

  zero_times(a.times(factor), inverse)
  times_associates(a, factor, inverse)
  one_on_the_right(a, factor.times(inverse))
  equals_both_ways(a.times(factor).times(inverse), a)
}
