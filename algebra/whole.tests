// Numbers on both sides of each edge of an Int, where a Whole changes its form.
fn edge_cases() -> List<big.Integer> {
  [0, 32, 63, 64, 130].flat_map(bits => {
    power = big.Integer.from_int(1).shl(bits)
    [-1, 0, 1].flat_map(step => [power.add_int(step), power.add_int(step).neg()])
  })
}

test "a Whole agrees with a big.Integer at the edges of an Int" {
  for a in edge_cases() {
    for b in edge_cases() {
      x = Whole.from_big(a)
      y = Whole.from_big(b)
      expect (x == y) == (a == b)
      expect x.is_less_than(y) == (a.compare(b) < 0)
      expect x.add(y) == Whole.from_big(a.add(b))
      expect x.sub(y) == Whole.from_big(a.sub(b))
      expect x.mul(y) == Whole.from_big(a.mul(b))
      expect x.gcd(y) == Whole.from_big(a.magnitude.gcd(b.magnitude).to_integer())
      if b.sign() > 0 and a.div_rem_floor(b) is some(division) {
        expect x.floor_div(y) == Whole.from_big(division.quotient)
        expect x.floor_mod(y) == Whole.from_big(division.remainder)
      }
    }
  }
}

test "a least common multiple can outgrow an Int" {
  var multiple = one
  for n in 1..=50 { multiple = multiple.lcm(:small(n)) }
  expect "{multiple}" == "3099044504245996706400"
}

test "a modular inverse multiplies to 1" {
  for a in edge_cases() {
    for b in edge_cases() {
      (n, modulus) = (Whole.from_big(a), Whole.from_big(b))
      if zero.is_less_than(modulus) and n.gcd(modulus) == one {
        expect n.inverse_mod(modulus).mul(n).floor_mod(modulus) == one.floor_mod(modulus)
      }
    }
  }
}

// The answer is proved. This looks for an overflow on the way to it.
test "the gcd of long numbers agrees with big's" (a: [u64], b: [u64], shared: [u64], signs: u8) {
  factor = big.Nat.from_limbs(shared)
  (x, y) = (big.Nat.from_limbs(a).mul(factor), big.Nat.from_limbs(b).mul(factor))
  left = Whole.from_big(big.Integer.from_sign_and_magnitude(signs % 2 == 1, x))
  right = Whole.from_big(big.Integer.from_sign_and_magnitude(signs % 4 >= 2, y))
  expect left.gcd(right) == Whole.from_big(x.gcd(y).to_integer())
}
