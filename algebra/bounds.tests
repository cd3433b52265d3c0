import ./sums { SumTerm }

fn cosine_bounds(steps: Int, order: Int, bits: Size) -> Bounds {
  term = SumTerm { exponent: :small(steps), coefficient: :small(1) }
  real_part(Sum { order: :small(order), terms: [term] }, bits)
}

test "the bounds hold the cosines whose squares are rational, at any precision" {
  bits = each(8, 64, 128, 129, 1000, 5000)

  // The angle in degrees, the cosine's sign, and four times its square.
  cases = [(0, 1, 4), (30, 1, 3), (45, 1, 2), (60, 1, 1), (135, -1, 2), (210, -1, 3), (-60, 1, 1)]
  for (degrees, sign, quarters) in cases {
    bounds = cosine_bounds(degrees, 360, bits)
    expect bounds.low.sign() == sign and bounds.high.sub(bounds.low).to_int() == 4
    square = big.Integer.from_int(quarters).shl(2 * bits - 2)
    expect bounds.low.pow(2).compare(square) == -sign and bounds.high.pow(2).compare(square) == sign
  }

  right_angle = cosine_bounds(1, 4, bits)
  expect right_angle.low.sign() == -1 and right_angle.high.sign() == 1
}

test "tighter bounds lie within looser ones" (steps: Int, divisions: u32, bits: u8) {
  loose = cosine_bounds(steps, 1 + Int(divisions), bits)
  tight = cosine_bounds(steps, 1 + Int(divisions), Int(bits) + 100)
  expect loose.low.shl(100).compare(tight.low) < 0 and tight.high.compare(loose.high.shl(100)) < 0
}
