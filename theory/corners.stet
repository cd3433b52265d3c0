// Numbers the corners of a circle's polygons, as reduction.stet's `PrimePolygon.corner` does.
import ./divisibility { bezout, divides, division_is, is_multiple, over, remainder }
import ./primes { is_prime, power_in, rest_of, splits }

// A fraction of a turn is a sum of one fraction for each prime. This is the numerator of one of
// them, whose denominator is the highest power of that prime in the order.
pub spec fn share(order: Int, prime: Int, point: Int) -> Int {
  opaque

  claim 0 <= result < power_in(order, prime)

  power = power_in(order, prime)
  remainder(point * bezout(power, rest_of(order, prime)).1, power)
}

// The first digit of that fraction.
pub spec fn corner(order: Int, prime: Int, point: Int) -> Int {
  opaque

  claim if prime > 0 { 0 <= result < prime }

  over(share(order, prime, point) * prime, power_in(order, prime))
}

proof fn share_is_right(order: Int, prime: Int, point: Int) {
  require order > 0, is_prime(prime)
  claim divides(power_in(order, prime), point - share(order, prime, point) * rest_of(order, prime))

  (power, rest) = (power_in(order, prime), rest_of(order, prime))
  splits(order, prime)
  primes.power_is_coprime(order, prime, rest)
}

// Any numerator that leaves the other primes' fractions is the share.
pub proof fn share_is(order: Int, prime: Int, point: Int, numerator: Int, turns: Int) {
  spec power = power_in(order, prime)

  require order > 0, is_prime(prime), 0 <= numerator < power
  require point == numerator * rest_of(order, prime) + turns * power

  claim share(order, prime, point) == numerator

  rest = rest_of(order, prime)
  error = share(order, prime, point) - numerator
  splits(order, prime)
  primes.power_is_coprime(order, prime, rest)
  divisibility.coprime_factor_is_ignored(power, rest, error)
}

spec fn turns_of(order: Int, prime: Int, point: Int) -> Int {
  over(point - share(order, prime, point) * rest_of(order, prime), power_in(order, prime))
}

// A move by a multiple of the prime's power leaves the corner alone.
pub proof fn corner_is_kept(order: Int, prime: Int, point: Int, move: Int) {
  require order > 0, is_prime(prime), divides(power_in(order, prime), move)
  claim corner(order, prime, point + move) == corner(order, prime, point)

  share_is_right(order, prime, point)
  turns = turns_of(order, prime, point) + over(move, power_in(order, prime))
  share_is(order, prime, point + move, share(order, prime, point), turns)
}

pub proof fn corner_by_division(order: Int, prime: Int, point: Int) {
  require order > 0, is_prime(prime), divides(prime, order)

  spec lower = power_in(over(order, prime), prime)
  claim power_in(order, prime) == prime * lower
  claim corner(order, prime, point) == over(share(order, prime, point), lower)

  numerator = share(order, prime, point)
  division_is(
    numerator * prime,
    prime * lower,
    over(numerator, lower),
    remainder(numerator, lower) * prime,
  )
}

// Each step along the polygon leads to the next corner.
pub proof fn corner_after_steps(order: Int, prime: Int, point: Int, steps: Int) {
  require order > 0, is_prime(prime), divides(prime, order)
  claim corner(order, prime, point + steps * over(order, prime))
    == remainder(corner(order, prime, point) + steps, prime)

  (lower, rest) = (power_in(over(order, prime), prime), rest_of(order, prime))
  (numerator, digit) = (share(order, prime, point), corner(order, prime, point) + steps)
  there = point + steps * over(order, prime)
  splits(order, prime)
  share_is_right(order, prime, point)
  corner_by_division(order, prime, point)
  corner_by_division(order, prime, there)
  is_multiple(order, prime, lower * rest)
  next = remainder(digit, prime) * lower + remainder(numerator, lower)
  share_is(order, prime, there, next, turns_of(order, prime, point) + over(digit, prime) * rest)
}

// A point has the same corner in a finer circle.
pub proof fn corner_in_finer_circle(order: Int, prime: Int, point: Int, factor: Int) {
  require order > 0, is_prime(prime), factor > 0
  claim corner(order * factor, prime, point * factor) == corner(order, prime, point)

  (power, extra) = (power_in(order, prime), power_in(factor, prime))
  numerator = share(order, prime, point)
  splits(order, prime)
  splits(factor, prime)
  primes.power_of_product(order, factor, prime)
  is_multiple(order * factor, power * extra, rest_of(order, prime) * rest_of(factor, prime))
  share_is_right(order, prime, point)
  share_is(
    order * factor,
    prime,
    point * factor,
    numerator * extra,
    turns_of(order, prime, point) * rest_of(factor, prime),
  )
  division_is(
    numerator * extra * prime,
    power * extra,
    corner(order, prime, point),
    remainder(numerator * prime, power) * extra,
  )
}

pub proof fn no_polygon_no_corner(order: Int, prime: Int, point: Int) {
  require not divides(prime, order)
  claim corner(order, prime, point) == 0
}
