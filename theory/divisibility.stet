// Facts about divisibility, for integers of any size.

pub spec fn divides(divisor: Int, n: Int) -> Bool {
  opaque
  divisor > 0 and n.floor_mod(divisor) == 0
}

// Returns `n / divisor`, rounded down.
pub spec fn over(n: Int, divisor: Int) -> Int {
  opaque

  claim if divides(divisor, n) { divisor > 0 and result * divisor == n }
  claim if divisor > 0 { 0 <= n - result * divisor < divisor }

  if divisor > 0 { n.floor_div(divisor) } else { 0 }
}

// Returns what's left of `n` after taking out multiples of the divisor.
pub spec fn remainder(n: Int, divisor: Int) -> Int {
  opaque

  claim if divisor > 0 {
    0 <= result < divisor and result == n - over(n, divisor) * divisor
  }

  claim divides(divisor, n) == (divisor > 0 and result == 0)

  if divisor > 0 { n.floor_mod(divisor) } else { 0 }
}

pub proof fn division_is(n: Int, divisor: Int, quotient: Int, rest: Int) {
  require 0 <= rest < divisor, n == quotient * divisor + rest
  claim over(n, divisor) == quotient and remainder(n, divisor) == rest
}

pub proof fn is_multiple(n: Int, divisor: Int, times: Int) {
  require divisor > 0, n == times * divisor
  claim divides(divisor, n) and over(n, divisor) == times
}

pub proof fn divides_sum(divisor: Int, a: Int, b: Int) {
  require divides(divisor, a)
  claim divides(divisor, a + b) == divides(divisor, b)
  claim divides(divisor, b - a) == divides(divisor, b)
  claim remainder(a + b, divisor) == remainder(b, divisor)

  division_is(a + b, divisor, over(a, divisor) + over(b, divisor), remainder(b, divisor))
}

pub proof fn divides_in_turn(a: Int, b: Int, c: Int) {
  require divides(a, b), divides(b, c)
  claim divides(a, c) and over(c, a) == over(c, b) * over(b, a)
}

pub proof fn divisor_is_no_larger(divisor: Int, n: Int) {
  require divides(divisor, n), n != 0
  claim divisor <= n.abs()
}

// The greatest common divisor, which is 0 only if both numbers are.
pub spec fn gcd(a: Int, b: Int) -> Int {
  opaque

  decreases b.abs()
  claim result >= 0 and (result == 0) == (a == 0 and b == 0)

  if b == 0 { a.abs() } else { gcd(b.abs(), remainder(a, b.abs())) }
}

// Returns an x and a y for which ax + by is the greatest common divisor.
pub spec fn bezout(a: Int, b: Int) -> (Int, Int) {
  opaque

  decreases b.abs()
  claim a * result.0 + b * result.1 == gcd(a, b)

  if b == 0 {
    return (if a < 0 { -1 } else { 1 }, 0)
  }

  (x, y) = bezout(b.abs(), remainder(a, b.abs()))
  rest = x - over(a, b.abs()) * y
  (y, if b < 0 { -rest } else { rest })
}

pub proof fn divides_gcd(divisor: Int, a: Int, b: Int) {
  decreases b.abs()
  claim divides(divisor, gcd(a, b)) == (divides(divisor, a) and divides(divisor, b))

  if divisor <= 0 { return }
  if b == 0 { return }
  divides_gcd(divisor, b.abs(), remainder(a, b.abs()))
  if divides(divisor, b) { divides_sum(divisor, b.abs() * over(a, b.abs()), a) }
}

pub proof fn gcd_divides(a: Int, b: Int) {
  require a != 0 or b != 0
  claim divides(gcd(a, b), a) and divides(gcd(a, b), b)

  // The gcd divides itself, and whatever divides it divides both.
  divides_gcd(gcd(a, b), a, b)
}

// Two pairs have the same greatest common divisor if each one's divides the other pair.
pub proof fn gcd_is(a: Int, b: Int, divisor: Int) {
  require divides(divisor, a), divides(divisor, b), divides(gcd(a, b), divisor)
  claim gcd(a, b) == divisor

  divides_gcd(divisor, a, b)
}

// Euclid's lemma.
pub proof fn coprime_factor_is_ignored(divisor: Int, factor: Int, n: Int) {
  require gcd(divisor, factor) == 1, divides(divisor, factor * n)
  claim divides(divisor, n)

  (x, y) = bezout(divisor, factor)
  is_multiple(n, divisor, x * n + y * over(factor * n, divisor))
}

pub proof fn euclid_step(a: Int, b: Int, times: Int) {
  claim gcd(b, a - times * b) == gcd(a, b)

  if a == 0 and b == 0 { return }
  rest = a - times * b
  divides_sum(gcd(a, b), b * times, a)
  divides_gcd(gcd(a, b), b, rest)
  gcd_divides(b, rest)
  gcd_is(a, b, gcd(b, rest))
}

// The least common multiple of two positive numbers.
pub spec fn lcm(a: Int, b: Int) -> Int {
  opaque

  require a > 0, b > 0
  claim result > 0 and divides(a, result) and divides(b, result)

  proof {
    gcd_divides(a, b)
    is_multiple(over(a, gcd(a, b)) * b, b, over(a, gcd(a, b)))
    is_multiple(over(a, gcd(a, b)) * b, a, over(b, gcd(a, b)))
  }

  over(a, gcd(a, b)) * b
}

pub proof fn lcm_divides(a: Int, b: Int, n: Int) {
  require a > 0, b > 0

  about divides(lcm(a, b), n)
  claim divides(lcm(a, b), n) == (divides(a, n) and divides(b, n))

  if divides(lcm(a, b), n) {
    divides_in_turn(a, lcm(a, b), n)
    divides_in_turn(b, lcm(a, b), n)
  }

  if divides(a, n) and divides(b, n) {
    (x, y) = bezout(a, b)
    gcd_divides(a, b)
    prove lcm(a, b) * gcd(a, b) == a * b
    times = x * over(n, b) + y * over(n, a)
    prove n * gcd(a, b) == times * lcm(a, b) * gcd(a, b)
    is_multiple(n, lcm(a, b), times)
  }
}

// The greatest common divisor of a positive number and some others.
pub spec fn gcd_of(first: Int, numbers: [Int]) -> Int {
  claim if first > 0 { result > 0 }

  last = numbers.last() else return first
  gcd(gcd_of(first, numbers[..numbers.size - 1]), last)
}

pub proof fn gcd_of_divides(first: Int, numbers: [Int]) {
  require first > 0
  claim divides(gcd_of(first, numbers), first)
  claim every n in numbers { divides(gcd_of(first, numbers), n) }

  if numbers.last() is some(last) {
    rest = numbers[..numbers.size - 1]
    gcd_of_divides(first, rest)
    gcd_divides(gcd_of(first, rest), last)
  }
}

pub proof fn same_remainder(divisor: Int, a: Int, b: Int) {
  require divisor > 0
  claim (remainder(a, divisor) == remainder(b, divisor)) == divides(divisor, a - b)
}

pub proof fn remainder_of_product(divisor: Int, a: Int, b: Int) {
  require divisor > 0
  claim remainder(a * remainder(b, divisor), divisor) == remainder(a * b, divisor)

  is_multiple(a * b - a * remainder(b, divisor), divisor, a * over(b, divisor))
  same_remainder(divisor, a * b, a * remainder(b, divisor))
}

pub proof fn factor_cancels(divisor: Int, n: Int, factor: Int) {
  require divisor > 0, factor > 0
  claim divides(divisor * factor, n * factor) == divides(divisor, n)
}

pub proof fn same_multiple(factor: Int, a: Int, b: Int) {
  require factor != 0, factor * a == factor * b
  claim a == b
}

pub proof fn gcd_scales(a: Int, b: Int, factor: Int) {
  require factor > 0
  decreases b.abs()
  claim gcd(a * factor, b * factor) == gcd(a, b) * factor

  if b != 0 {
    gcd_scales(b.abs(), remainder(a, b.abs()), factor)
    division_is(a * factor, b.abs() * factor, over(a, b.abs()), remainder(a, b.abs()) * factor)
  }
}

pub proof fn gcd_of_scales(first: Int, numbers: [Int], scaled: [Int], factor: Int) {
  require factor > 0,
    scaled.size == numbers.size,
    every i in 0..scaled.size { scaled[i] == numbers[i] * factor }
  claim gcd_of(first * factor, scaled) == gcd_of(first, numbers) * factor

  if numbers.size > 0 {
    last = numbers.size - 1
    gcd_of_scales(first, numbers[..last], scaled[..last], factor)
    gcd_scales(gcd_of(first, numbers[..last]), numbers[last], factor)
  }
}

pub proof fn divides_scaled_gcd(first: Int, numbers: [Int], factor: Int) {
  require first > 0, factor > 0, every n in numbers { divides(first, n * factor) }
  claim divides(first, gcd_of(first, numbers) * factor)

  if numbers.last() is some(last) {
    rest = numbers[..numbers.size - 1]
    divides_scaled_gcd(first, rest, factor)
    gcd_scales(gcd_of(first, rest), last, factor)
    divides_gcd(first, gcd_of(first, rest) * factor, last * factor)
  }
}
