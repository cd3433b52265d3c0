// How far a series at one scale can be from the same series at any multiple of that scale.
part of series

// Whether `fine` is within `error` of `coarse`, at a scale that's `zoom` times larger.
pub spec fn is_near(fine: Int, coarse: Int, zoom: Int, error: Int) -> Bool {
  (fine - coarse * zoom).abs() <= error * zoom
}

spec fn rounds_down_to(fine: Int, coarse: Int, zoom: Int) -> Bool {
  coarse * zoom <= fine < coarse * zoom + zoom
}

proof fn division_rounds_alike(fine: Int, coarse: Int, zoom: Int, divisor: Int) {
  require zoom > 0, divisor > 0, rounds_down_to(fine, coarse, zoom)
  claim rounds_down_to(over(fine, divisor), over(coarse, divisor), zoom)

  (large, small) = (over(fine, divisor), over(coarse, divisor))
  prove small * divisor * zoom <= coarse * zoom
}

proof fn arctangent_range(power: Int, square: Int, degree: Int) {
  require power >= 0, square > 1, degree > 0
  decreases power
  claim 0 <= arctangent_from(power, square, degree) <= over(power, degree) <= power

  if power > 0 {
    next = over(power, square)
    arctangent_range(next, square, degree + 2)
  }
}

// Each term is off by less than 1, and there's at most one term for each bit.
proof fn arctangent_error(fine: Int, coarse: Int, zoom: Int, square: Int, degree: Int, bits: Int) {
  require zoom > 0,
    square > 1,
    degree > 0,
    bits >= 0,
    0 <= coarse < big.power(2, bits),
    rounds_down_to(fine, coarse, zoom)
  decreases bits
  claim is_near(
    arctangent_from(fine, square, degree),
    arctangent_from(coarse, square, degree),
    zoom,
    bits + 1,
  )

  arctangent_range(fine, square, degree)
  if coarse > 0 {
    division_rounds_alike(fine, coarse, zoom, degree)
    arctangent_error(over(fine, square), over(coarse, square), zoom, square, degree + 2, bits - 1)
  }
}

proof fn pi_error(bits: Int, zoom: Int) {
  require bits >= 0, zoom > 0

  spec scale = big.power(2, bits)
  claim is_near(pi(scale * zoom), pi(scale), zoom, 20 * (bits + 1))

  arctangent_error(over(scale * zoom, 5), over(scale, 5), zoom, 25, 1, bits)
  arctangent_error(over(scale * zoom, 239), over(scale, 239), zoom, 239 * 239, 1, bits)
}

proof fn pi_range(scale: Int) {
  require scale > 0
  claim 0 <= pi(scale) and 5 * pi(scale) <= 16 * scale

  arctangent_range(over(scale, 5), 25, 1)
}

pub spec fn angle_of(part: Int, whole: Int, scale: Int) -> Int { over(pi(scale) * part, whole) }

pub spec fn square_of(part: Int, whole: Int, scale: Int) -> Int {
  over(angle_of(part, whole, scale) * angle_of(part, whole, scale), scale)
}

pub proof fn angle_range(part: Int, whole: Int, scale: Int) {
  require scale > 0, whole > 0, 0 <= 2 * part <= whole
  claim 0 <= angle_of(part, whole, scale) and 5 * angle_of(part, whole, scale) <= 8 * scale
  claim 0 <= square_of(part, whole, scale) <= 3 * scale and pi(scale) >= 0

  pi_range(scale)
}

proof fn angle_error(fine: Int, coarse: Int, zoom: Int, error: Int, part: Int, whole: Int) {
  require zoom > 0, whole > 0, 0 <= 2 * part <= whole, is_near(fine, coarse, zoom, 2 * error)
  claim is_near(over(fine * part, whole), over(coarse * part, whole), zoom, error + 1)

  (large, small) = (over(fine * part, whole), over(coarse * part, whole))
  product_bound(fine - coarse * zoom, 2 * error * zoom, 2 * part, whole)
  prove 0 <= (coarse * part - small * whole) * zoom
}

proof fn square_error(fine: Int, coarse: Int, zoom: Int, error: Int, scale: Int) {
  require zoom > 0,
    scale > 0,
    0 <= coarse <= 2 * scale,
    0 <= fine <= 2 * scale * zoom,
    is_near(fine, coarse, zoom, error)
  claim is_near(over(fine * fine, scale * zoom), over(coarse * coarse, scale), zoom, 4 * error + 1)

  (large, small) = (over(fine * fine, scale * zoom), over(coarse * coarse, scale))
  product_bound(fine - coarse * zoom, error * zoom, fine + coarse * zoom, 4 * scale * zoom)
  quotient_bound(large - small * zoom, scale * zoom, (4 * error + 1) * zoom)
}

pub proof fn product_bound(a: Int, a_limit: Int, b: Int, b_limit: Int) {
  require a.abs() <= a_limit, b.abs() <= b_limit
  claim (a * b).abs() <= a_limit * b_limit
}

proof fn quotient_bound(n: Int, factor: Int, limit: Int) {
  require factor > 0, (n * factor).abs() <= limit * factor
  claim n.abs() <= limit
}

// Taylor's series as bounds.stet rounds it, where each term has its sign.
pub spec fn next_term(term: Int, square: Int, scale: Int, degree: Int) -> Int {
  require degree >= 0

  -(over(term * square, scale) / ((degree + 1) * (degree + 2)))
}

pub spec fn rounded_from(term: Int, square: Int, scale: Int, degree: Int) -> Int {
  require degree >= 0
  decreases term.abs()

  next = next_term(term, square, scale, degree)
  if next.abs() < term.abs() { term + rounded_from(next, square, scale, degree + 2) } else { 0 }
}

pub proof fn terms_shrink(term: Int, square: Int, scale: Int, degree: Int) {
  require scale > 0, 0 <= square <= 3 * scale, degree >= 2

  spec next = next_term(term, square, scale, degree)
  spec divisor = (degree + 1) * (degree + 2)
  claim 2 * next.abs() <= term.abs()
  claim (next * (scale * divisor) + term * square).abs() <= scale * divisor

  product = over(term * square, scale)
  product_bound(next * divisor + product, divisor - 1, scale, scale)
}

// One step divides the error so far by 4, and adds its own rounding and a share of the square's
// error.
proof fn term_error(
  fine: Int,
  fine_square: Int,
  coarse: Int,
  square: Int,
  scale: Int,
  zoom: Int,
  error: Int,
  divisor: Int,
  fine_next: Int,
  next: Int,
) {
  require scale > 0,
    zoom > 0,
    divisor >= 12,
    fine >= 0,
    error >= 0,
    0 <= square <= 3 * scale,
    is_near(fine_square, square, zoom, error)
  require 0 <= fine * fine_square - fine_next * (scale * zoom * divisor) < scale * zoom * divisor
  require (next * (scale * divisor) - coarse * square).abs() <= scale * divisor

  spec gap = (fine - coarse * zoom).abs()
  claim 12 * scale * (fine_next - next * zoom).abs()
    <= fine * error + 3 * scale * gap + 24 * scale * zoom

  (unit, next_gap) = (scale * zoom * divisor, fine_next - next * zoom)
  carried = fine * error + 3 * scale * gap
  product_bound(fine, fine, fine_square - square * zoom, error * zoom)
  product_bound(
    next * (scale * divisor) - coarse * square,
    scale * divisor,
    zoom * zoom,
    zoom * zoom,
  )
  quotient_bound(next_gap * scale * divisor, zoom, carried + 2 * unit)
  excess = scale * next_gap.abs() - 2 * scale * zoom
  prove excess * divisor <= carried
}

proof fn taylor_error(
  fine: Int,
  fine_square: Int,
  term: Int,
  sign: Int,
  square: Int,
  scale: Int,
  zoom: Int,
  error: Int,
  degree: Int,
  bits: Int,
) {
  require scale > 0,
    zoom > 0,
    degree >= 2,
    fine >= 0,
    error >= 0,
    bits >= 0,
    sign.abs() == 1,
    term.abs() < big.power(2, bits)
  require 0 <= square <= 3 * scale,
    0 <= fine_square <= 3 * scale * zoom,
    is_near(fine_square, square, zoom, error)
  decreases bits

  spec drift = taylor_from(fine, fine_square, scale * zoom, degree)
    - signed(rounded_from(term, square, scale, degree), sign) * zoom
  claim scale * drift.abs()
    <= 2 * scale * (fine - signed(term, sign) * zoom).abs() + fine * error + 4 * scale * zoom * bits

  if term == 0 { return }
  divisor = (degree + 1) * (degree + 2)
  (fine_next, next) =
    (over(fine * fine_square, scale * zoom * divisor), next_term(term, square, scale, degree))
  fine_terms_shrink(fine, fine_square, scale * zoom, degree)
  terms_shrink(term, square, scale, degree)
  term_error(
    fine,
    fine_square,
    signed(term, sign),
    square,
    scale,
    zoom,
    error,
    divisor,
    fine_next,
    signed(next, -sign),
  )
  taylor_error(
    fine_next,
    fine_square,
    next,
    -sign,
    square,
    scale,
    zoom,
    error,
    degree + 2,
    bits - 1,
  )
  later = taylor_from(fine_next, fine_square, scale * zoom, degree + 2)
    - signed(rounded_from(next, square, scale, degree + 2), -sign) * zoom
  gap = fine - signed(term, sign) * zoom
  prove drift == gap - later
  prove scale * drift.abs() <= scale * gap.abs() + scale * later.abs()
  prove 4 * fine_next * error <= fine * error
}

spec fn signed(n: Int, sign: Int) -> Int {
  if sign < 0 { -n } else { n }
}

// So the test in `taylor_from` only ends the series when its terms reach zero.
proof fn fine_terms_shrink(term: Int, square: Int, scale: Int, degree: Int) {
  require scale > 0, 0 <= square <= 3 * scale, degree >= 2, term >= 0

  spec next = over(term * square, scale * ((degree + 1) * (degree + 2)))
  claim 0 <= 4 * next <= term
  claim taylor_from(term, square, scale, degree)
    == term - taylor_from(next, square, scale, degree + 2)
}

pub spec fn rounded_cosine(part: Int, whole: Int, scale: Int) -> Int {
  square = square_of(part, whole, scale)
  scale + rounded_from(-over(square, 2), square, scale, 2)
}

pub proof fn cosine_error(part: Int, whole: Int, bits: Int, zoom: Int) {
  require whole > 0, 0 <= 2 * part <= whole, bits >= 0, zoom > 0

  spec scale = big.power(2, bits)
  claim is_near(
    acute_cosine(part, whole, scale * zoom),
    rounded_cosine(part, whole, scale),
    zoom,
    128 * (bits + 1),
  )

  (square, fine_square) = (square_of(part, whole, scale), square_of(part, whole, scale * zoom))
  error = 40 * (bits + 1) + 5
  angle_range(part, whole, scale)
  angle_range(part, whole, scale * zoom)
  pi_error(bits, zoom)
  angle_error(pi(scale * zoom), pi(scale), zoom, 10 * (bits + 1), part, whole)
  square_error(
    angle_of(part, whole, scale * zoom),
    angle_of(part, whole, scale),
    zoom,
    10 * (bits + 1) + 1,
    scale,
  )
  (first, fine_first) = (over(square, 2), over(fine_square, 2))
  taylor_error(fine_first, fine_square, -first, -1, square, scale, zoom, error, 2, bits + 1)
  gap = (fine_first - first * zoom).abs()
  prove 2 * gap * scale <= (error + 1) * zoom * scale
  prove 2 * fine_first * error <= 3 * scale * zoom * error
  drift = acute_cosine(part, whole, scale * zoom) - rounded_cosine(part, whole, scale) * zoom
  prove 2 * scale * drift.abs() <= scale * zoom * (5 * error + 2 + 8 * (bits + 1))
}
