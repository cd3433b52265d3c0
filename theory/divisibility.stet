// Facts about divisibility, for integers of any size.

pub spec fn divides(divisor: Int, n: Int) -> Bool {
  opaque
  divisor > 0 and n.floor_mod(divisor) == 0
}

// Returns `n / divisor`, rounded down.
pub spec fn over(n: Int, divisor: Int) -> Int {
  opaque

  claim if divides(divisor, n) { divisor > 0 and result * divisor == n }
  claim if divisor > 0 { 0 <= n - result * divisor < divisor }

  if divisor > 0 { n.floor_div(divisor) } else { 0 }
}

// Returns what's left of `n` after taking out multiples of the divisor.
pub spec fn remainder(n: Int, divisor: Int) -> Int {
  opaque

  claim if divisor > 0 {
    0 <= result < divisor and result == n - over(n, divisor) * divisor
  }

  claim divides(divisor, n) == (divisor > 0 and result == 0)

  if divisor > 0 { n.floor_mod(divisor) } else { 0 }
}

pub proof fn division_is(n: Int, divisor: Int, quotient: Int, rest: Int) {
  require 0 <= rest < divisor, n == quotient * divisor + rest
  claim over(n, divisor) == quotient and remainder(n, divisor) == rest
}

pub proof fn is_multiple(n: Int, divisor: Int, times: Int) {
  require divisor > 0, n == times * divisor
  claim divides(divisor, n) and over(n, divisor) == times

  division_is(n, divisor, times, 0)
}

pub proof fn divides_sum(divisor: Int, a: Int, b: Int) {
  require divides(divisor, a)
  claim divides(divisor, a + b) == divides(divisor, b)
  claim divides(divisor, b - a) == divides(divisor, b)
  claim remainder(a + b, divisor) == remainder(b, divisor)

  division_is(a + b, divisor, over(a, divisor) + over(b, divisor), remainder(b, divisor))
  division_is(b - a, divisor, over(b, divisor) - over(a, divisor), remainder(b, divisor))
}
