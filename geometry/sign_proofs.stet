// Lemmas about signs, and the order of points.
part of cyclotomic

proof fn sign_respects(sign: Int, real: Exact, same: Exact) {
  require is_sign_of(sign, real), real.equals(same)
  claim is_sign_of(sign, same)

  exact.equals_both_ways(real, same)
}

proof fn sign_is_unique(sign: Int, other: Int, real: Exact) {
  require is_sign_of(sign, real), is_sign_of(other, real)
  claim sign == other

  prove every a: Cyclotomic, b: Cyclotomic {
    if a.is_form_of(real) and b.is_form_of(real) { not (a.has_sign(1) and b.has_sign(-1)) }
  } by {
    exact.equals_both_ways(b.value(), real)
    canonical.canonical_is_unique(a.value(), b.value())
    bounds_allow_one_sign(a, 1, b, -1, 1)
  }
}

proof fn negating_reverses_sign(sign: Int, real: Exact, other: Int, negative: Exact) {
  require is_sign_of(sign, real), is_sign_of(other, negative), negative.equals(real.negated())
  claim other == -sign

  exact.negated_zero(real)
  exact.equals_both_ways(negative, real.negated())
  prove every a: Cyclotomic, b: Cyclotomic {
    if sign != 0 and a.is_form_of(real) and b.is_form_of(negative) {
      not (a.has_sign(sign) and b.has_sign(sign))
    }
  } by {
    exact.negated_respects(a.value(), real)
    canonical.negating_stays_canonical(a.value().negated(), a.value())
    canonical.canonical_is_unique(b.value(), a.value().negated())
    bounds_allow_one_sign(a, sign, b, sign, -1)
  }
}

// The second number has the first's roots, times a factor.
proof fn bounds_allow_one_sign(a: Cyclotomic, sign: Int, b: Cyclotomic, other: Int, factor: Int) {
  require sign.abs() == 1, factor.abs() == 1, other == -sign * factor
  require b.value().order == a.value().order,
    b.value().roots == exact.moved(a.value().roots, 1, 0, factor)
  claim not (a.has_sign(sign) and b.has_sign(other))

  prove every x: bounds.Bounds, x_bits: Size, y: bounds.Bounds, y_bits: Size {
    if x.hold(a.form.numerator, x_bits) and y.hold(b.form.numerator, y_bits) {
      series.may_agree(x.low.value(), x.high.value(), y.low.value(), y.high.value(), factor)
    }
  } by {
    series.bounds_agree(
      a.value().roots,
      a.value().order,
      factor,
      series.Range { low: x.low.value(), high: x.high.value(), unit: big.power(2, x_bits) },
      series.Range { low: y.low.value(), high: y.high.value(), unit: big.power(2, y_bits) },
    )
  }
}

proof fn leading_part_gives_order(
  sign: Int,
  leading: Exact,
  x: Exact,
  gap: Exact,
  a: Exact,
  b: Exact,
) {
  require gap.equals(a.minus(b)), x.equals(gap.real_part()), is_sign_of(sign, leading)
  require if x.is_zero() { leading.equals(gap.imaginary_part()) } else { leading == x }
  claim is_order_of(sign, a, b) and (sign == 0) == a.equals(b)

  (real, imaginary) = (a.minus(b).real_part(), a.minus(b).imaginary_part())
  exact.real_part_respects(gap, a.minus(b))
  exact.imaginary_part_respects(gap, a.minus(b))
  exact.equals_both_ways(x, real)
  sign_respects(sign, leading, if x.is_zero() { imaginary } else { real })
  exact.only_zero_has_no_parts(a.minus(b))
  exact.no_difference_means_equal(a, b)
}

proof fn order_is_unique(order: Int, a: Exact, b: Exact) {
  require is_order_of(order, a, b)
  claim is_order_of(1, a, b) == (order == 1) and is_order_of(-1, a, b) == (order == -1)

  gap = a.minus(b)
  leading = if gap.real_part().is_zero() { gap.imaginary_part() } else { gap.real_part() }
  if is_sign_of(1, leading) { sign_is_unique(order, 1, leading) }
  if is_sign_of(-1, leading) { sign_is_unique(order, -1, leading) }
}

proof fn swapping_reverses_order(order: Int, reversed: Int, a: Exact, b: Exact) {
  require is_order_of(order, a, b), is_order_of(reversed, b, a)
  claim reversed == -order

  (gap, back) = (a.minus(b), b.minus(a))
  exact.difference_reverses(a, b)
  exact.real_part_respects(back, gap.negated())
  exact.real_part_of_negated(gap)
  exact.imaginary_part_respects(back, gap.negated())
  exact.imaginary_part_of_negated(gap)
  exact.negated_zero(gap.real_part())
  exact.equals_both_ways(back.real_part(), gap.real_part().negated())
  if gap.real_part().is_zero() {
    negating_reverses_sign(order, gap.imaginary_part(), reversed, back.imaginary_part())
  } else {
    negating_reverses_sign(order, gap.real_part(), reversed, back.real_part())
  }
}
