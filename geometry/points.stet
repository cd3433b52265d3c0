// Numbers as points of the plane, where x + iy is the point (x, y).
part of cyclotomic

// Returns -1, 0 or 1, as this point comes before, is, or comes after another, by x and then by y.
pub fn Cyclotomic.compare_points(self, other: Cyclotomic) -> Int {
  claim is_order_of(result, @value(), other.value())
  claim (result == 0) == @equals(other.value())

  gap = @sub(other)
  x = gap.real_part()
  spec across = x.value()
  leading = if x.is_zero() { gap.imaginary_part() } else { x }
  sign = sign_of(leading)
  proof leading_part_gives_order(
    sign,
    leading.value(),
    across,
    gap.value(),
    @value(),
    other.value(),
  )
  sign
}

// Whether a real number has this sign, by the same bounds that `sign` goes by.
spec fn is_sign_of(sign: Int, real: Exact) -> Bool {
  -1 <= sign <= 1
    and (sign == 0) == real.is_zero()
    and if sign != 0 {
      any stored: Cyclotomic { stored.is_form_of(real) and stored.has_sign(sign) }
    }
}

spec fn is_order_of(order: Int, a: Exact, b: Exact) -> Bool {
  gap = a.minus(b)
  is_sign_of(order, if gap.real_part().is_zero() { gap.imaginary_part() } else { gap.real_part() })
}

// Returns the cross product of two directions. It's positive if the second points to the left of
// the first, and zero if they're parallel or either is zero.
fn cross(u: Cyclotomic, v: Cyclotomic) -> Cyclotomic {
  claim result.is_form_of(plane.cross(u.value(), v.value()))

  shorter = shorter_for_cross(u, v)
  w = shorter else v
  mirror = u.conjugate()
  product = mirror.mul(w)
  proof exact.times_respects(mirror.value(), u.value().mirrored(), w.value(), w.value())
  proof exact.imaginary_part_respects(product.value(), u.value().mirrored().times(w.value()))
  product.imaginary_part()
}

fn sign_of(real: Cyclotomic) -> Int {
  claim if real.is_canonical() { is_sign_of(result, real.value()) }

  real.sign() catch _ {
    panic("geometry only takes the signs of real and imaginary parts")
  }
}
