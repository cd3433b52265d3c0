// What the package's claims mean by the real part of a sum of roots.
//
// Claims have no real numbers, so pi is Machin's series and a cosine is Taylor's, worked out in
// whole multiples of 1 / scale. They close in on the true values as the scale grows. So bounds that
// hold at ever larger scales hold of the true value too.
part series_errors, series_signs

import big
import ./divisibility { over, remainder }
import ./exact { Root }

// Whether the real part of a sum is from `low / unit` to `high / unit`.
pub spec fn lies_between(roots: [Root], order: Int, low: Int, high: Int, unit: Int) -> Bool {
  unit > 0 and any first: Factor { lies_between_from(roots, order, low, high, unit, first.size) }
}

pub spec fn lies_between_from(
  roots: [Root],
  order: Int,
  low: Int,
  high: Int,
  unit: Int,
  first: Int,
) -> Bool {
  every zoom: Factor {
    low * first * zoom.size
      <= real_part(roots, order, unit * first * zoom.size)
      <= high * first * zoom.size
  }
}

pub spec data Factor { size: Int } where size > 0

pub spec fn real_part(roots: [Root], order: Int, scale: Int) -> Int {
  roots.sum(root => root.coefficient * cosine(root.steps, order, scale))
}

// The cosine of `steps / order` of a turn. It's even, and changes its sign after half a turn.
pub spec fn cosine(steps: Int, order: Int, scale: Int) -> Int {
  opaque
  quarters = 4 * remainder(steps, order)
  if quarters <= order {
    acute_cosine(2 * remainder(steps, order), order, scale)
  } else if quarters < 3 * order {
    -acute_cosine((order - 2 * remainder(steps, order)).abs(), order, scale)
  } else {
    acute_cosine(2 * (order - remainder(steps, order)), order, scale)
  }
}

// The cosine of pi times `part / whole`, which is at most a half.
pub spec fn acute_cosine(part: Int, whole: Int, scale: Int) -> Int {
  opaque
  angle = over(pi(scale) * part, whole)
  square = over(angle * angle, scale)
  scale - taylor_from(over(square, 2), square, scale, 2)
}

// x^d / d! - x^(d + 2) / (d + 2)! + …, given its first term and the square of x.
pub spec fn taylor_from(term: Int, square: Int, scale: Int, degree: Int) -> Int {
  opaque

  decreases term
  claim 0 <= result <= max(term, 0)

  next = over(term * square, scale * ((degree + 1) * (degree + 2)))
  if 0 <= next < term { term - taylor_from(next, square, scale, degree + 2) } else { 0 }
}

pub spec fn pi(scale: Int) -> Int { 16 * arccotangent(5, scale) - 4 * arccotangent(239, scale) }

pub spec fn arccotangent(n: Int, scale: Int) -> Int { arctangent_from(over(scale, n), n * n, 1) }

// x^d / d - x^(d + 2) / (d + 2) + …, given x^d and the square of 1 / x.
pub spec fn arctangent_from(power: Int, square: Int, degree: Int) -> Int {
  decreases power

  if power <= 0 or square <= 1 { return 0 }
  over(power, degree) - arctangent_from(over(power, square), square, degree + 2)
}

pub proof fn found_from(roots: [Root], order: Int, low: Int, high: Int, unit: Int, first: Factor) {
  require unit > 0, lies_between_from(roots, order, low, high, unit, first.size)
  claim lies_between(roots, order, low, high, unit)
}
