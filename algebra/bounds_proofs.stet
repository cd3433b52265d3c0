// Lemmas for the proof that the bounds hold.
part of bounds

// What the terms after this power add to an arctangent. The powers alternate in sign.
spec fn powers_after(power: Int, square: Int, degree: Int) -> Int {
  rest = series.arctangent_from(over(power.abs(), square), square, degree + 2)
  if power < 0 { rest } else { -rest }
}

proof fn arctangent_step(power: Int, square: Int, degree: Int) {
  require square > 1, degree > 0

  spec next = power / -square
  claim powers_after(power, square, degree)
    == next / (degree + 2) + powers_after(next, square, degree + 2)

  prove next == if power < 0 { over(-power, square) } else { -over(power, square) }
}

// What the terms after this one add to a cosine.
spec fn terms_after(term: Int, square: Int, scale: Int, degree: Int) -> Int {
  require degree >= 0

  series.rounded_from(series.next_term(term, square, scale, degree), square, scale, degree + 2)
}

proof fn taylor_step(term: Int, square: Int, scale: Int, degree: Int) {
  require scale > 0, 0 <= square <= 3 * scale, degree >= 0

  spec next = series.next_term(term, square, scale, degree)
  claim next == over(term * square, scale) / (-(degree + 2) * (degree + 1))
  claim terms_after(term, square, scale, degree)
    == next + terms_after(next, square, scale, degree + 2)

  series.terms_shrink(next, square, scale, degree + 2)
}

spec fn is_rounded_cosine(rounded: Int, steps: Int, order: Int, bits: Int) -> Bool {
  every zoom: Factor {
    series.is_near(
      series.cosine(steps, order, big.power(2, bits) * zoom.size),
      rounded,
      zoom.size,
      128 * (bits + 1),
    )
  }
}

proof fn cosine_is_rounded(total: Int, square: Int, part: Int, whole: Int, bits: Int, degree: Int) {
  spec scale = big.power(2, bits)

  require whole > 0,
    0 <= 2 * part <= whole,
    bits >= 0,
    degree >= 0,
    square == series.square_of(part, whole, scale)
  require total + terms_after(0, square, scale, degree)
    == scale + terms_after(scale, square, scale, 0)

  claim every zoom: Factor {
    series.is_near(
      series.acute_cosine(part, whole, scale * zoom.size),
      total,
      zoom.size,
      128 * (bits + 1),
    )
  } by {
    series.cosine_error(part, whole, bits, zoom.size)
  }

  prove terms_after(0, square, scale, degree) == 0
}

proof fn margin_is_enough(bits: Int, extra: Int) {
  require bits >= 0, extra >= 16, bits < big.power(2, extra - 16)
  claim 128 * (bits + extra + 1) <= big.power(2, extra)

  power_outgrows_exponent(extra - 16)
}

proof fn power_outgrows_exponent(n: Int) { claim n < big.power(2, n) }

// Whether 2^bits times the real part of some roots is within `radius` of `middle`.
spec fn is_about(
  roots: [Root],
  order: Int,
  middle: Int,
  radius: Int,
  bits: Int,
  extra: Int,
) -> Bool {
  every zoom: Factor {
    series.is_near(
      series.real_part(roots, order, big.power(2, bits + extra) * zoom.size),
      middle,
      big.power(2, extra) * zoom.size,
      radius,
    )
  }
}

proof fn next_root_adds(
  roots: [Root],
  order: Int,
  middle: Int,
  radius: Int,
  rounded: Int,
  cosine: Int,
  bits: Int,
  extra: Int,
) {
  require roots.size > 0, is_about(roots[..roots.size - 1], order, middle, radius, bits, extra)

  spec last = roots[roots.size - 1]
  spec unit = big.power(2, extra)

  require is_rounded_cosine(rounded, last.steps, order, bits + extra),
    128 * (bits + extra + 1) <= unit
  require cosine * unit <= rounded < (cosine + 1) * unit

  claim is_about(
    roots,
    order,
    middle + last.coefficient * cosine,
    radius + 2 * last.coefficient.abs(),
    bits,
    extra,
  )

  prove every zoom: Factor {
    series.is_near(
      series.real_part(roots, order, big.power(2, bits + extra) * zoom.size),
      middle + last.coefficient * cosine,
      unit * zoom.size,
      radius + 2 * last.coefficient.abs(),
    )
  } by {
    scale = big.power(2, bits + extra) * zoom.size
    fine = series.cosine(last.steps, order, scale)
    prove series.real_part(roots, order, scale)
      == series.real_part(roots[..roots.size - 1], order, scale) + last.coefficient * fine
    series.product_bound(rounded - cosine * unit, unit, zoom.size, zoom.size)
    series.product_bound(
      last.coefficient,
      last.coefficient.abs(),
      fine - cosine * unit * zoom.size,
      2 * unit * zoom.size,
    )
  }
}

proof fn bounds_follow(roots: [Root], order: Int, middle: Int, radius: Int, bits: Int, extra: Int) {
  require bits >= 0, extra >= 0, is_about(roots, order, middle, radius, bits, extra)
  claim series.lies_between(roots, order, middle - radius, middle + radius, big.power(2, bits))

  big.exponents_add(2, bits, extra)
  first = Factor { size: big.power(2, extra) }
  prove series.lies_between_from(
    roots,
    order,
    middle - radius,
    middle + radius,
    big.power(2, bits),
    first.size,
  )
  series.found_from(roots, order, middle - radius, middle + radius, big.power(2, bits), first)
}
