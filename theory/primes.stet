// Facts about primes and their powers.
import ./divisibility { bezout, divides, gcd, gcd_divides, is_multiple, over }

pub spec fn is_prime(n: Int) -> Bool {
  opaque

  claim if result { n >= 2 }

  n >= 2 and every divisor in 2..n { not divides(divisor, n) }
}

pub proof fn prime_is_coprime(prime: Int, n: Int) {
  require is_prime(prime), not divides(prime, n)
  claim gcd(prime, n) == 1

  gcd_divides(prime, n)
}

pub proof fn prime_divides_product(prime: Int, a: Int, b: Int) {
  require is_prime(prime)
  claim divides(prime, a * b) == (divides(prime, a) or divides(prime, b))

  if not divides(prime, a) {
    prime_is_coprime(prime, a)
    if divides(prime, a * b) { divisibility.coprime_factor_is_ignored(prime, a, b) }
  }
}

// The highest power of a prime that divides n.
pub spec fn power_in(n: Int, prime: Int) -> Int {
  opaque

  decreases n
  claim result > 0

  if n > 0 and prime > 1 and divides(prime, n) {
    prime * power_in(over(n, prime), prime)
  } else {
    1
  }
}

// What's left of n without that power.
pub spec fn rest_of(n: Int, prime: Int) -> Int { over(n, power_in(n, prime)) }

pub proof fn splits(n: Int, prime: Int) {
  require n > 0, prime > 1
  decreases n
  claim n == power_in(n, prime) * rest_of(n, prime) and divides(power_in(n, prime), n)
  claim rest_of(n, prime) > 0 and not divides(prime, rest_of(n, prime))

  if divides(prime, n) { splits(over(n, prime), prime) }
}

pub proof fn power_of_product(a: Int, b: Int, prime: Int) {
  require a > 0, b > 0, is_prime(prime)
  decreases a + b
  claim power_in(a * b, prime) == power_in(a, prime) * power_in(b, prime)

  prime_divides_product(prime, a, b)
  if divides(prime, a) {
    is_multiple(a * b, prime, over(a, prime) * b)
    power_of_product(over(a, prime), b, prime)
  } else if divides(prime, b) {
    is_multiple(a * b, prime, a * over(b, prime))
    power_of_product(a, over(b, prime), prime)
  }
}

pub proof fn power_is_coprime(n: Int, prime: Int, other: Int) {
  require is_prime(prime), not divides(prime, other)
  decreases n
  claim gcd(power_in(n, prime), other) == 1

  if n > 0 and divides(prime, n) {
    lower = power_in(over(n, prime), prime)
    power_is_coprime(over(n, prime), prime, other)
    prime_is_coprime(prime, other)
    (a, b) = bezout(lower, other)
    (c, d) = bezout(prime, other)
    combination_is_one(prime * lower, a * c, other, b + a * lower * d)
  }
}

proof fn combination_is_one(a: Int, x: Int, b: Int, y: Int) {
  require a * x + b * y == 1
  claim gcd(a, b) == 1

  gcd_divides(a, b)
  is_multiple(1, gcd(a, b), over(a, gcd(a, b)) * x + over(b, gcd(a, b)) * y)
}

pub proof fn rest_is_coprime(n: Int, prime: Int) {
  require n > 0, is_prime(prime)
  claim gcd(rest_of(n, prime), power_in(n, prime)) == 1

  splits(n, prime)
  power_is_coprime(n, prime, rest_of(n, prime))
  divisibility.euclid_step(power_in(n, prime), rest_of(n, prime), 0)
}
