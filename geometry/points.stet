// Numbers as points of the plane, where x + iy is the point (x, y).
part of cyclotomic

// Returns -1, 0 or 1, as this point comes before, is, or comes after another, by x and then by y.
pub fn Cyclotomic.compare_points(self, other: Cyclotomic) -> Int {
  gap = @sub(other)
  x = gap.real_part()
  sign_of(if x.is_zero() { gap.imaginary_part() } else { x })
}

// Returns the cross product of two directions. It's positive if the second points to the left of
// the first, and zero if they're parallel or either is zero.
fn cross(u: Cyclotomic, v: Cyclotomic) -> Cyclotomic { u.conjugate().mul(v).imaginary_part() }

fn sign_of(real: Cyclotomic) -> Int {
  real.sign() catch _ {
    panic("geometry only takes the signs of real and imaginary parts")
  }
}
