// Bounds on the real part of a sum of roots, as tight as the caller asks for. Floats can't do this
// job, since terms with hundreds of digits may cancel down to a tiny value.
part bounds_proofs

import big
import ../theory/divisibility { over }
import ../theory/exact { Root }
import ../theory/series { Factor }
import ./sums { Sum, roots_of }
import ./whole { Whole }

// A number lies between low / 2^bits and high / 2^bits.
pub data Bounds { low: big.Integer, high: big.Integer }

pub spec fn Bounds.hold(self, sum: Sum, bits: Int) -> Bool {
  series.lies_between(
    roots_of(sum.terms),
    sum.order.value(),
    @low.value(),
    @high.value(),
    big.power(2, bits),
  )
}

// The bounds are 4 apart for each unit of the coefficients, whatever `bits` is.
pub fn real_part(sum: Sum, bits: Size) -> Bounds {
  claim result.hold(sum, bits)

  // Rounding adds up to at most 128 units per bit in a cosine, so these extra bits absorb it all.
  extra = 16 + big.Nat.from_u64(u64(bits)).bit_length()
  pi = scaled_pi(bits + extra)
  var middle = big.Integer.from_int(0), radius = middle
  proof margin_is_enough(bits, extra)
  for at, term in sum.terms {
    invariant is_about(
      roots_of(sum.terms)[..at],
      sum.order.value(),
      middle.value(),
      radius.value(),
      bits,
      extra,
    )

    // This is off by at most 2.
    rounded = scaled_cosine(term.exponent, sum.order, pi, bits + extra)
    cosine = rounded.shr(extra)
    proof next_root_adds(
      roots_of(sum.terms)[..at + 1],
      sum.order.value(),
      middle.value(),
      radius.value(),
      rounded.value(),
      cosine.value(),
      bits,
      extra,
    )
    coefficient = term.coefficient.to_big()
    middle = middle.add(coefficient.mul(cosine))
    radius = radius.add(coefficient.abs().shl(1))
  }

  proof bounds_follow(
    roots_of(sum.terms),
    sum.order.value(),
    middle.value(),
    radius.value(),
    bits,
    extra,
  )
  Bounds { low: middle.sub(radius), high: middle.add(radius) }
}

// Returns about 2^bits times the cosine of `steps / order` of a turn. `pi` has the same scale.
fn scaled_cosine(steps: Whole, order: Whole, pi: big.Integer, bits: Size) -> big.Integer {
  proved require order.value() > 0, pi.value() == series.pi(big.power(2, bits))
  claim is_rounded_cosine(result.value(), steps.value(), order.value(), bits)

  // Symmetry brings the angle to at most a right angle, which is `half_steps / order` times pi.
  ahead = steps.floor_mod(order)
  behind = order.sub(ahead)
  from_start = (if behind.is_less_than(ahead) { behind } else { ahead }).mul(:small(2))
  from_opposite = order.sub(from_start)
  is_negative = from_opposite.is_less_than(from_start)
  half_steps = if is_negative { from_opposite } else { from_start }
  angle = quotient(pi.mul(half_steps.to_big()), order.to_big())

  spec scale = big.power(2, bits)
  proof series.angle_range(half_steps.value(), order.value(), scale)
  prove angle.value() == series.angle_of(half_steps.value(), order.value(), scale)

  // The Taylor series.
  square = angle.mul(angle).shr(bits)
  var term = big.Integer.from_int(1).shl(bits), total = term, degree = 0

  // allow(may-not-terminate): The square is below 2.5 and the divisors grow, so the terms reach 0.
  while not term.is_zero() {
    invariant total.value() + terms_after(term.value(), square.value(), scale, degree)
      == scale + terms_after(scale, square.value(), scale, 0)

    proof taylor_step(term.value(), square.value(), scale, degree)
    degree += 2
    term = quotient(term.mul(square).shr(bits), big.Integer.from_int(-degree * (degree - 1)))
    total = total.add(term)
  }

  proof cosine_is_rounded(
    total.value(),
    square.value(),
    half_steps.value(),
    order.value(),
    bits,
    degree,
  )
  if is_negative { total.neg() } else { total }
}

// Returns about 2^bits times pi, by Machin's formula.
fn scaled_pi(bits: Size) -> big.Integer {
  claim result.value() == series.pi(big.power(2, bits))

  scaled_arccotangent(5, bits).mul_int(16).sub(scaled_arccotangent(239, bits).mul_int(4))
}

// Returns about 2^bits times the angle whose tangent is 1 / n.
fn scaled_arccotangent(n: Int, bits: Size) -> big.Integer {
  require n > 1
  claim result.value() == series.arccotangent(n, big.power(2, bits))

  var power = quotient(big.Integer.from_int(1).shl(bits), big.Integer.from_int(n))
  var total = power, degree = 1

  // allow(may-not-terminate): The power is divided by n squared each time, toward 0.
  while not power.is_zero() {
    invariant degree > 0
      and total.value() + powers_after(power.value(), n * n, degree)
        == series.arccotangent(n, big.power(2, bits))

    proof arctangent_step(power.value(), n * n, degree)
    degree += 2
    power = quotient(power, big.Integer.from_int(-n * n))
    total = total.add(quotient(power, big.Integer.from_int(degree)))
  }

  total
}

// Rounds toward 0.
fn quotient(dividend: big.Integer, divisor: big.Integer) -> big.Integer {
  claim divisor.value() != 0 and result.value() == dividend.value() / divisor.value()

  division = dividend.div_rem_truncated(divisor) else panic("no divisor here is zero")
  division.quotient
}
