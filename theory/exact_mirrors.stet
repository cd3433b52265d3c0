// The laws of conjugates, and of real and imaginary parts.
part of exact

pub proof fn mirrored_negative(a: Exact) { claim a.negated().mirrored() == a.mirrored().negated() }

pub proof fn mirrored_sum(a: Exact, b: Exact) {
  claim a.plus(b).mirrored().equals(a.mirrored().plus(b.mirrored()))

  (left, right) = (a.plus(b).mirrored(), a.mirrored().plus(b.mirrored()))
  prove every heights: Circle {
    if left.fits(heights) { left.is_level_with(right, heights) }
  } by {
    height_of_mirrored(a.plus(b), heights)
    height_of_plus(a, b, heights.view(heights.order(), -1, 0), 0)
    height_of_mirrored(a, heights)
    height_of_mirrored(b, heights)
  }

  equal_when_level(left, right)
}

proof fn applied_in_mirror(a: Exact, heights: Circle) {
  spec order = heights.order()
  claim a.applied_to(heights.view(order, -1, 0))
    == a.mirrored().applied_to(heights).view(order, -1, 0)

  (mirror, stretch) = (heights.view(order, -1, 0), over(order, a.order))
  prove every turn in 0..order {
    a.height(mirror, turn) == a.mirrored().applied_to(heights).at(turn * -1 + 0)
  } by {
    applied_at(a.mirrored(), heights, -turn)
    total_of_moved(a.roots, -1, 0, 1, heights, stretch, -turn)
    prove every root in a.roots {
      mirror.at(root.steps * stretch + turn) == heights.at(root.steps * (-1 * stretch) + -turn)
    } by {
      heights.view_at(order, -1, 0, root.steps * stretch + turn)
    }
  }
}

pub proof fn mirrored_product(a: Exact, b: Exact) {
  claim a.times(b).mirrored().equals(a.mirrored().times(b.mirrored()))

  (left, right) = (a.times(b).mirrored(), a.mirrored().times(b.mirrored()))
  prove every heights: Circle {
    if left.fits(heights) { left.is_level_with(right, heights) }
  } by {
    height_of_mirrored(a.times(b), heights)
    height_of_times(a, b, heights.view(heights.order(), -1, 0), 0)
    height_of_mirrored(a, b.mirrored().applied_to(heights))
    applied_in_mirror(b, heights)
  }

  equal_when_level(left, right)
}

// Real numbers

pub proof fn fraction_is_real(numerator: Int, denominator: Int) {
  require denominator > 0
  claim Exact.fraction(numerator, denominator).is_real()

  prove Exact.fraction(numerator, denominator).mirrored() == Exact.fraction(numerator, denominator)
}

pub proof fn real_respects(a: Exact, b: Exact) {
  require a.equals(b), b.is_real()
  claim a.is_real()

  equals_both_ways(a, b)
  mirrored_respects(b, a)
}

pub proof fn product_is_real(a: Exact, b: Exact) {
  require a.is_real(), b.is_real()
  claim a.times(b).is_real()

  times_respects(a, a.mirrored(), b, b.mirrored())
  mirrored_product(a, b)
  equals_both_ways(a.times(b).mirrored(), a.mirrored().times(b.mirrored()))
}

pub proof fn inverse_is_real(inverse: Exact, real: Exact) {
  require inverse.times(real).is_one(), real.is_real()
  claim inverse.is_real()

  // The conjugate is an inverse too, and a number has only one.
  mirror = inverse.mirrored()
  fraction_is_real(1, 1)
  real_respects(inverse.times(real), Exact.fraction(1, 1))
  equals_both_ways(inverse.times(real), inverse.times(real).mirrored())
  times_respects(mirror, mirror, real, real.mirrored())
  mirrored_product(inverse, real)
  equals_both_ways(inverse.times(real).mirrored(), mirror.times(real.mirrored()))

  quotient_multiplies_back(inverse.times(mirror), inverse, mirror, real)
  times_commutes(inverse, mirror)
  equals_both_ways(inverse.times(mirror).times(real), inverse)
}

// Real parts

pub proof fn real_part_is_real(a: Exact) {
  claim a.real_part().is_real()

  plus_commutes(a, a.mirrored())
  mirrored_sum(a, a.mirrored())
  equals_both_ways(a.plus(a.mirrored()).mirrored(), a.mirrored().plus(a))
  fraction_is_real(1, 2)
  product_is_real(a.plus(a.mirrored()), Exact.fraction(1, 2))
}

proof fn real_part_of_mirrored(a: Exact) {
  claim a.mirrored().real_part().equals(a.real_part())

  half = Exact.fraction(1, 2)
  plus_commutes(a.mirrored(), a)
  times_respects(a.mirrored().plus(a), a.plus(a.mirrored()), half, half)
}

proof fn real_part_of_sum(a: Exact, b: Exact) {
  claim a.plus(b).real_part().equals(a.real_part().plus(b.real_part()))

  (both, half) = (a.plus(b), Exact.fraction(1, 2))
  (twice_a, twice_b) = (a.plus(a.mirrored()), b.plus(b.mirrored()))
  mirrored_sum(a, b)
  plus_respects(both, both, both.mirrored(), a.mirrored().plus(b.mirrored()))
  middle_terms_swap(a, b, a.mirrored(), b.mirrored())
  times_respects(both.plus(both.mirrored()), twice_a.plus(twice_b), half, half)
  sum_times(twice_a, twice_b, half)
}

pub proof fn real_part_of_negated(a: Exact) {
  claim a.negated().real_part().equals(a.real_part().negated())

  (twice, half) = (a.plus(a.mirrored()), Exact.fraction(1, 2))
  mirrored_negative(a)
  negated_sum(a, a.mirrored())
  times_respects(a.negated().plus(a.mirrored().negated()), twice.negated(), half, half)
  negated_times(twice, half)
}

proof fn real_part_of_multiple(real: Exact, a: Exact) {
  require real.is_real()
  claim real.times(a).real_part().equals(real.times(a.real_part()))

  (multiple, twice, half) = (real.times(a), a.plus(a.mirrored()), Exact.fraction(1, 2))
  mirrored_product(real, a)
  equals_both_ways(real, real.mirrored())
  times_respects(real.mirrored(), real, a.mirrored(), a.mirrored())
  plus_respects(multiple, multiple, multiple.mirrored(), real.times(a.mirrored()))
  times_sum(real, a, a.mirrored())
  times_respects(multiple.plus(multiple.mirrored()), real.times(twice), half, half)
  times_associates(real, twice, half)
}

// Imaginary parts

// What turns the imaginary axis onto the real one.
spec fn quarter_back() -> Exact { Exact.root(-1, 4) }

proof fn quarter_turns() {
  claim quarter_back().mirrored().equals(quarter_back().negated())
  claim quarter_back().times(Exact.root(1, 4)).is_one()

  (back, ahead) = (quarter_back(), Exact.root(1, 4))
  prove every heights: Circle {
    if heights.is_balanced() and back.fits(heights) { ahead.is_level_with(back.negated(), heights) }
  } by {
    quarter = over(heights.order(), 4)
    opposites_cancel(heights, -quarter, 2 * quarter)
  }

  equal_when_level(ahead, back.negated())
  turns_add(back, -1, ahead, 1, 4)
  lone_roots_are_equal(back.times(ahead), Exact.fraction(1, 1))
}

pub proof fn imaginary_part_of_sum(a: Exact, b: Exact) {
  claim a.plus(b).imaginary_part().equals(a.imaginary_part().plus(b.imaginary_part()))

  back = quarter_back()
  sum_times(a, b, back)
  real_part_respects(a.plus(b).times(back), a.times(back).plus(b.times(back)))
  real_part_of_sum(a.times(back), b.times(back))
}

pub proof fn imaginary_part_of_negated(a: Exact) {
  claim a.negated().imaginary_part().equals(a.imaginary_part().negated())

  back = quarter_back()
  negated_times(a, back)
  real_part_respects(a.negated().times(back), a.times(back).negated())
  real_part_of_negated(a.times(back))
}

pub proof fn imaginary_part_of_multiple(real: Exact, a: Exact) {
  require real.is_real()
  claim real.times(a).imaginary_part().equals(real.times(a.imaginary_part()))

  back = quarter_back()
  times_associates(real, a, back)
  real_part_respects(real.times(a).times(back), real.times(a.times(back)))
  real_part_of_multiple(real, a.times(back))
}

proof fn turned_in_mirror(a: Exact) {
  claim a.times(quarter_back()).mirrored().equals(a.mirrored().times(quarter_back()).negated())

  back = quarter_back()
  quarter_turns()
  mirrored_product(a, back)
  times_respects(a.mirrored(), a.mirrored(), back.mirrored(), back.negated())
  times_negated(a.mirrored(), back)
}

pub proof fn imaginary_part_of_mirrored(a: Exact) {
  claim a.mirrored().imaginary_part().equals(a.imaginary_part().negated())

  turned = a.mirrored().times(quarter_back())
  real_part_of_mirrored(turned)
  equals_both_ways(turned.mirrored().real_part(), turned.real_part())
  turned_in_mirror(a.mirrored())
  real_part_respects(turned.mirrored(), a.times(quarter_back()).negated())
  real_part_of_negated(a.times(quarter_back()))
}

proof fn no_real_part(a: Exact) {
  require a.real_part().is_zero()
  claim a.equals(a.mirrored().negated())

  fractions_are_inverses(1, 2, 2, 1)
  factor_cancels(a.plus(a.mirrored()), Exact.fraction(1, 2), Exact.fraction(2, 1))
  negated_twice(a.mirrored())
  no_difference_means_equal(a, a.mirrored().negated())
}

pub proof fn only_zero_has_no_parts(a: Exact) {
  claim (a.real_part().is_zero() and a.imaginary_part().is_zero()) == a.is_zero()

  (back, turned) = (quarter_back(), a.times(quarter_back()))
  if a.is_zero() {
    only_zero_is_its_own_negative(a)
    real_part_respects(a, a.negated())
    real_part_of_negated(a)
    imaginary_part_respects(a, a.negated())
    imaginary_part_of_negated(a)
  } else if a.real_part().is_zero() and a.imaginary_part().is_zero() {
    // Then the turned number is both real and imaginary.
    no_real_part(a)
    times_respects(a, a.mirrored().negated(), back, back)
    negated_times(a.mirrored(), back)
    turned_in_mirror(a)
    equals_both_ways(turned, a.mirrored().times(back).negated())
    negated_respects(turned.mirrored(), turned)
    no_real_part(turned)
    quarter_turns()
    factor_cancels(a, back, Exact.root(1, 4))
  }
}
