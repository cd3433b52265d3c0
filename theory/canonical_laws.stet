// How canonical forms are made, and what they show about a number.
part of canonical

pub proof fn dividing_makes_canonical(divided: Exact, number: Exact, factor: Int) {
  require is_reduced(number.roots, number.order),
    factor == gcd_of(number.denominator, coefficients(number.roots))
  require divided.order == number.order, divided.denominator * factor == number.denominator
  require is_scaled(number.roots, divided.roots, 1, factor)
  claim is_canonical(divided)

  scaling_stays_tidy(number.roots, divided.roots, 1, factor, number.order)
  divisibility.gcd_of_scales(
    divided.denominator,
    coefficients(divided.roots),
    coefficients(number.roots),
    factor,
  )
}

pub proof fn negating_stays_canonical(negated: Exact, number: Exact) {
  require is_canonical(number),
    negated.order == number.order,
    negated.denominator == number.denominator
  require is_scaled(negated.roots, number.roots, 1, -1)
  claim is_canonical(negated)

  scaling_stays_tidy(negated.roots, number.roots, 1, -1, number.order)
  signs_are_ignored(number.denominator, coefficients(number.roots), coefficients(negated.roots))
}

proof fn signs_are_ignored(first: Int, numbers: [Int], negated: [Int]) {
  require negated.size == numbers.size, every i in 0..numbers.size { negated[i] == -numbers[i] }
  claim gcd_of(first, negated) == gcd_of(first, numbers)

  if numbers.size > 0 {
    signs_are_ignored(first, numbers[..numbers.size - 1], negated[..numbers.size - 1])
  }
}

// The canonical form of a fraction.
spec fn lowest_terms(ratio: Ratio) -> Exact {
  factor = divisibility.gcd(ratio.denominator, ratio.numerator)
  proof divisibility.gcd_divides(ratio.denominator, ratio.numerator)
  if ratio.numerator == 0 { return Exact { order: 1, roots: [], denominator: 1 } }
  Exact.fraction(over(ratio.numerator, factor), over(ratio.denominator, factor))
}

proof fn fraction_is_in_lowest_terms(number: Exact, ratio: Ratio) {
  spec fraction = Exact.fraction(ratio.numerator, ratio.denominator)

  require is_canonical(number), number.equals(fraction)

  claim number == lowest_terms(ratio)

  (lowest, factor) = (lowest_terms(ratio), divisibility.gcd(ratio.denominator, ratio.numerator))
  divisibility.gcd_divides(ratio.denominator, ratio.numerator)
  divisibility.gcd_scales(lowest.denominator, over(ratio.numerator, factor), factor)
  settled.lone_root_is_settled(lowest.roots, whole_circle(1))
  divisibility.division_is(1, 2, 0, 1)
  corners.no_polygon_no_corner(1, 2, 0)
  prove is_tidy(lowest.roots, 1)
  prove gcd_of(1, positions(lowest.roots)) == 1
  prove is_canonical(lowest)
  is_multiple(1, 1, 1)
  prove every heights: Circle { fraction.is_level_with(lowest, heights) } by {
    exact.height_of_fraction(ratio.numerator, ratio.denominator, heights, 0)
    exact.height_of_fraction(over(ratio.numerator, factor), lowest.denominator, heights, 0)
  }

  exact.equal_by_heights(fraction, lowest, 1)
  exact.equals_in_turn(number, fraction, lowest)
  canonical_is_unique(number, lowest)
}

pub proof fn zero_has_no_roots(number: Exact) {
  require is_canonical(number)
  claim number.equals(Exact.fraction(0, 1)) == (number.roots.size == 0)

  if number.equals(Exact.fraction(0, 1)) {
    fraction_is_in_lowest_terms(number, Ratio { numerator: 0, denominator: 1 })
  }

  if number.roots.size == 0 { is_multiple(1, 1, 1) }
}

pub proof fn rational_has_order_one(number: Exact) {
  require is_canonical(number)
  claim number.is_rational() == (number.order == 1)

  prove every ratio: Ratio {
    if number.equals(Exact.fraction(ratio.numerator, ratio.denominator)) { number.order == 1 }
  } by {
    fraction_is_in_lowest_terms(number, ratio)
  }

  if number.order == 1 { order_one_is_a_fraction(number) }
}

pub proof fn order_one_is_a_fraction(number: Exact) {
  require is_canonical(number), number.order == 1
  claim number.roots.size <= 1
  claim if number.roots is [root] {
    root.coefficient != 0 and number == Exact.fraction(root.coefficient, number.denominator)
  }

  claim number.equals(Exact.fraction(coefficients(number.roots).sum(), number.denominator))

  zero_has_no_roots(number)
}

// A rational multiple is stored with the same roots, and with coefficients in proportion.
pub proof fn multiple_has_same_roots(multiple: Exact, ratio: Ratio, number: Exact) {
  require is_canonical(multiple), is_canonical(number), multiple.roots.size > 0
  require Exact.fraction(ratio.numerator, ratio.denominator).times(number).equals(multiple)
  claim multiple.order == number.order and multiple.roots.size == number.roots.size
  claim every k in 0..number.roots.size {
    multiple.roots[k].steps == number.roots[k].steps
      and multiple.roots[k].coefficient * number.roots[0].coefficient
        == number.roots[k].coefficient * multiple.roots[0].coefficient
  }

  scaled = scaled_by(number, ratio)
  exact.equals_both_ways(Exact.fraction(ratio.numerator, ratio.denominator).times(number), multiple)
  if ratio.numerator == 0 {
    exact.equal_by_heights(scaled, Exact.fraction(0, 1), divisibility.lcm(1, number.order))
    zero_has_no_roots(multiple)
    return
  }

  scaling_stays_tidy(scaled.roots, number.roots, 1, ratio.numerator, number.order)
  prove positions(scaled.roots) == positions(number.roots)
  reduced_is_scaled(scaled, multiple)
  factor = gcd_of(scaled.denominator, coefficients(scaled.roots))
  prove every k in 0..number.roots.size {
    multiple.roots[k].coefficient * number.roots[0].coefficient
      == number.roots[k].coefficient * multiple.roots[0].coefficient
  } by {
    prove multiple.roots[0].coefficient * factor == number.roots[0].coefficient * ratio.numerator
  }
}

// Multiplies by a fraction, and leaves each root where it is.
spec fn scaled_by(number: Exact, ratio: Ratio) -> Exact {
  claim every heights: Circle {
    result.height(heights, 0) == ratio.numerator * number.height(heights, 0)
  }

  claim Exact.fraction(ratio.numerator, ratio.denominator).times(number).equals(result)

  roots = exact.moved(number.roots, 1, 0, ratio.numerator)
  scaled = Exact { ..number, roots, denominator: ratio.denominator * number.denominator }
  prove every heights: Circle {
    scaled.height(heights, 0) == ratio.numerator * number.height(heights, 0)
  } by {
    exact.total_of_moved(
      number.roots,
      1,
      0,
      ratio.numerator,
      heights,
      over(heights.order(), number.order),
      0,
    )
  }

  proof exact.multiple_by_heights(scaled, ratio, number)
  scaled
}

// A reduced number only differs from its canonical form by a common factor.
proof fn reduced_is_scaled(number: Exact, stored: Exact) {
  require is_reduced(number.roots, number.order), is_canonical(stored), stored.equals(number)

  spec factor = gcd_of(number.denominator, coefficients(number.roots))
  claim stored.order == number.order and is_scaled(number.roots, stored.roots, 1, factor)

  divisibility.gcd_of_divides(number.denominator, coefficients(number.roots))
  roots = number.roots.map(root => Root { ..root, coefficient: over(root.coefficient, factor) })
  divided = Exact { ..number, roots, denominator: over(number.denominator, factor) }
  dividing_makes_canonical(divided, number, factor)
  prove number.roots == exact.moved(roots, 1, 0, factor)
  prove every heights: Circle { number.is_level_with(divided, heights) } by {
    exact.total_of_moved(roots, 1, 0, factor, heights, over(heights.order(), number.order), 0)
  }

  exact.equal_by_heights(number, divided, number.order)
  canonical_is_unique(stored, divided)
}

pub proof fn simplest_forms() {
  claim is_canonical(Exact { order: 1, roots: [], denominator: 1 })
  claim is_canonical(Exact.fraction(1, 1)) and is_canonical(Exact.root(1, 4))
}
