// Numbers as points of the plane, where x + iy is the point (x, y).
part of cyclotomic

// Returns -1, 0 or 1, as this point comes before, is, or comes after another, by x and then by y.
pub fn Cyclotomic.compare_points(self, other: Cyclotomic) -> Int {
  gap = @sub(other)
  x = gap.real_part()
  sign_of(if x.is_zero() { gap.imaginary_part() } else { x })
}

fn sign_of(real: Cyclotomic) -> Int {
  real.sign() catch _ {
    panic("geometry only takes the signs of real and imaginary parts")
  }
}
