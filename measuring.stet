// Signs, comparisons and floats. Each tightens bounds on an irrational value until they allow only
// one answer. That always happens, since the answer only changes at rational values.
part of cyclotomic

// The floats nearest to a number's real and imaginary parts.
pub data Point { x: F64, y: F64 }

pub data NotReal {}
pub data TooLargeForFloat {}

NotReal is Shown {
  fn text(self) -> LogLine { "the number isn't real" }
}

TooLargeForFloat is Shown {
  fn text(self) -> LogLine { "the number is too large for a float" }
}

// This is nearly always enough, unless a number's terms cancel.
const first_precision: Size = 96

// Tries more and more bits of precision, until they're enough for an answer. Each caller says why
// some number of bits will be.
fn with_enough_bits<T>(answer_at: fn(Size) -> T?) -> T {
  var bits = first_precision

  // allow(may-not-terminate): The bounds close in on the exact value as the bits grow.
  loop {
    if answer_at(bits) is some(answer) { return answer }
    bits *= 2
  }
}

// Returns -1, 0 or 1, as this real number is negative, zero or positive.
pub fn Cyclotomic.sign(self) -> Int fails NotReal {
  claim fails == not @is_real()
  claim if succeeds { -1 <= result <= 1 and (result == 0) == @is_zero() }
  claim if succeeds and result != 0 { @has_sign(result) }

  if not @is_real() { fail NotReal {} }
  if @is_zero() { return 0 }

  // The bounds close in on a number that isn't zero.
  with_enough_bits(bits => {
    range = bounds.real_part(@form.numerator, bits)
    proof bounds_show_sign(self, range, bits)
    if range.low.sign() > 0 { 1 } else if range.high.sign() < 0 { -1 } else { none }
  })
}

// Returns -1, 0 or 1, as this real number is less than, equal to or greater than another.
pub fn Cyclotomic.compare(self, other: Cyclotomic) -> Int fails NotReal {
  claim fails == (not other.is_real() or not @sub(other).is_real())
  claim if succeeds { result == @sub(other).sign() }

  if not other.is_real() { fail NotReal {} }
  @sub(other).sign()
}

// Returns the float nearest to this real number.
pub fn Cyclotomic.to_float(self) -> F64 fails NotReal | TooLargeForFloat {
  claim (fails NotReal) == not @is_real()
  claim if succeeds { @rounds_to(result) }
  claim if fails TooLargeForFloat { @rounds_to(none) }

  if not @is_real() { fail NotReal {} }
  @nearest_float() else fail TooLargeForFloat {}
}

// Returns where to draw this number. A coordinate that's exactly zero is 0.0.
pub fn Cyclotomic.to_point(self) -> Point fails TooLargeForFloat {
  claim if succeeds {
    @real_part().rounds_to(result.x) and @imaginary_part().rounds_to(result.y)
  }

  claim if fails {
    @real_part().rounds_to(none) or @imaginary_part().rounds_to(none)
  }

  x = @real_part().nearest_float() else fail TooLargeForFloat {}
  y = @imaginary_part().nearest_float() else fail TooLargeForFloat {}
  Point { x, y }
}

// The number must be real. Returns none if the nearest float is infinite.
fn Cyclotomic.nearest_float(self) -> F64? {
  claim @rounds_to(result)

  @rounded_by((numerator, denominator) => numerator.divide_to_float(denominator))
}

// Rounds this real number as `round` does a numerator and a denominator. Each answer of `round`
// must be for one unbroken range of fractions, whose ends are rational.
fn Cyclotomic.rounded_by<T: Equal + Owned>(self, round: fn(big.Integer, big.Integer) -> T) -> T {
  if @to_fraction() is some(value) { return round(value.numerator, value.denominator) }

  // An irrational number is never zero, or at an end of such a range.
  with_enough_bits(bits => {
    range = bounds.real_part(@form.numerator, bits)
    scale = @form.denominator.to_big().shl(bits)
    rounded = round(range.low, scale)

    // A float's two zeros are equal, so the signs are compared too.
    if range.low.sign() != range.high.sign() or rounded != round(range.high, scale) { return none }
    some(rounded)
  })
}

// Whether some bounds on this number's real part both have this sign.
spec fn Cyclotomic.has_sign(self, sign: Int) -> Bool {
  opaque
  any range: bounds.Bounds, bits: Size {
    range.hold(@form.numerator, bits)
      and if sign > 0 { range.low.value() > 0 } else { range.high.value() < 0 }
  }
}

// Whether big's rounding gives this float for the number's own fraction, or else for both of some
// bounds on its real part.
spec fn Cyclotomic.rounds_to(self, float: F64?) -> Bool {
  if @is_rational() {
    any value: Fraction {
      @to_fraction() == value
        and identical(value.numerator.divide_to_float(value.denominator), float)
    }
  } else {
    any range: bounds.Bounds, bits: Size, scale: big.Integer {
      range.hold(@form.numerator, bits)
        and scale.value() == @form.denominator.value() * big.power(2, bits)
        and range.low.sign() == range.high.sign()
        and identical(range.low.divide_to_float(scale), float)
        and range.high.divide_to_float(scale) == float
    }
  }
}
