// Bounds on the real part of a sum of roots, as tight as the caller asks for. Floats can't do this
// job, since terms with hundreds of digits may cancel down to a tiny value.
import big
import ./sums { Sum }
import ./whole { Whole }

// A number lies between low / 2^bits and high / 2^bits.
pub data Bounds { low: big.Integer, high: big.Integer }

// The bounds are 4 apart for each unit of the coefficients, whatever `bits` is.
pub fn real_part(sum: Sum, bits: Size) -> Bounds {
  // Rounding adds up to less than 16 units per bit in a cosine, so these extra bits absorb it all.
  extra = 16 + big.Nat.from_u64(u64(bits)).bit_length()
  pi = scaled_pi(bits + extra)
  var middle = big.Integer.from_int(0), radius = middle
  for term in sum.terms {
    // This is off by less than 2.
    cosine = scaled_cosine(term.exponent, sum.order, pi, bits + extra).shr(extra)
    coefficient = term.coefficient.to_big()
    middle = middle.add(coefficient.mul(cosine))
    radius = radius.add(coefficient.abs().shl(1))
  }

  Bounds { low: middle.sub(radius), high: middle.add(radius) }
}

// Returns about 2^bits times the cosine of `steps / order` of a turn. `pi` has the same scale.
fn scaled_cosine(steps: Whole, order: Whole, pi: big.Integer, bits: Size) -> big.Integer {
  // Symmetry brings the angle to at most a right angle, which is `half_steps / order` times pi.
  ahead = steps.floor_mod(order)
  behind = order.sub(ahead)
  from_start = (if behind.is_less_than(ahead) { behind } else { ahead }).mul(:small(2))
  from_opposite = order.sub(from_start)
  is_negative = from_opposite.is_less_than(from_start)
  half_steps = if is_negative { from_opposite } else { from_start }
  angle = quotient(pi.mul(half_steps.to_big()), order.to_big())

  // The Taylor series.
  square = angle.mul(angle).shr(bits)
  var term = big.Integer.from_int(1).shl(bits), total = term, degree = 0

  // allow(may-not-terminate): The square is below 2.5 and the divisors grow, so the terms reach 0.
  while not term.is_zero() {
    degree += 2
    term = quotient(term.mul(square).shr(bits), big.Integer.from_int(-degree * (degree - 1)))
    total = total.add(term)
  }

  if is_negative { total.neg() } else { total }
}

// Returns about 2^bits times pi, by Machin's formula.
fn scaled_pi(bits: Size) -> big.Integer {
  scaled_arccotangent(5, bits).mul_int(16).sub(scaled_arccotangent(239, bits).mul_int(4))
}

// Returns about 2^bits times the angle whose tangent is 1 / n.
fn scaled_arccotangent(n: Int, bits: Size) -> big.Integer {
  var power = quotient(big.Integer.from_int(1).shl(bits), big.Integer.from_int(n))
  var total = power, degree = 1

  // allow(may-not-terminate): The power is divided by n squared each time, toward 0.
  while not power.is_zero() {
    degree += 2
    power = quotient(power, big.Integer.from_int(-n * n))
    total = total.add(quotient(power, big.Integer.from_int(degree)))
  }

  total
}

// Rounds toward 0.
fn quotient(dividend: big.Integer, divisor: big.Integer) -> big.Integer {
  division = dividend.div_rem_truncated(divisor) else panic("no divisor here is zero")
  division.quotient
}
