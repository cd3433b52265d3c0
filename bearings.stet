// Rounded directions, and when it's safe to go by them.
part of cyclotomic

// A positive multiple of a direction, whose larger coordinate is 1 or -1 unless both are zero. So
// it fits in floats, however large or small the direction is.
type Bearing { x: F64, y: F64 }

// Which way one direction points from another, as far as their bearings show.
type Veer = left | right | unsure

// A coordinate is worked out to within 2^-bearing_bits. Rounding it to a float, or rounding any
// result that's at most 2, adds up to `float_error`.
const bearing_bits = 56
const float_error: F64 = F64.epsilon() / 2.0
const coordinate_error: F64 = F64(2).powi(-bearing_bits) + float_error

// A cross product of bearings has four coordinates, and is rounded three times.
const cross_error: F64 = 4.0 * coordinate_error + 3.0 * float_error

// A cross product's sign is only trusted this far from zero, which leaves room to spare.
const veer_margin = 1e-14

expect veer_margin > 10.0 * cross_error

// Parallel directions are always `:unsure`, and so is a zero one.
fn Bearing.veer_to(self, other: Bearing) -> Veer {
  product = @x * other.y - @y * other.x
  if product > veer_margin { :left } else if product < -veer_margin { :right } else { :unsure }
}

// Returns the bearing of the way from this point to another.
fn Cyclotomic.bearing_to(self, other: Cyclotomic) -> Bearing {
  direction = other.sub(self)
  if direction.is_zero() { return Bearing { x: 0.0, y: 0.0 } }
  across = direction.form.numerator
  up = across.mul(i.neg().form.numerator)

  // The bounds close in on a point that isn't zero.
  with_enough_bits(bits => {
    (x, y) = (bounds.real_part(across, bits), bounds.real_part(up, bits))
    size = if x.low.magnitude.compare(y.low.magnitude) < 0 { y.low.abs() } else { x.low.abs() }
    error = x.high.sub(x.low).add(y.high.sub(y.low))
    if error.shl(bearing_bits).compare(size) >= 0 { return none }
    Bearing {
      x: x.low.divide_to_float(size) else panic("no coordinate is above the size"),
      y: y.low.divide_to_float(size) else panic("no coordinate is above the size"),
    }
  })
}
