// Lemmas for the proof that the code finds every polygon, and numbers its corners rightly.
part of reduction

proof fn corner_by_inverse(polygon: PrimePolygon, point: Int) {
  spec order = polygon.sides * polygon.step.value()
  spec numerator = remainder(point * polygon.inverse.value(), polygon.power.value())
  claim over(numerator, polygon.lower_power.value())
    == numbering.corner(order, polygon.sides, point)

  (power, rest, inverse) =
    (polygon.power.value(), rest_of(order, polygon.sides), polygon.inverse.value())
  turns = over(point * inverse, power) * rest - point * over(inverse * rest - 1, power)
  numbering.share_is(order, polygon.sides, point, numerator, turns)
  numbering.corner_by_division(order, polygon.sides, point)
}

// Whether a list has just the scope's polygons, smallest first.
spec fn are_polygons_of(polygons: [PrimePolygon], scope: Scope) -> Bool {
  largest = polygons.last() else return scope.is_empty()
  largest.sides == scope.sides()
    and largest.fits(scope.order)
    and are_polygons_of(polygons[..polygons.size - 1], scope.smaller())
}

// Whether n is what's left of the order without its prime factors below `from`.
spec fn is_unfactored(n: Int, order: Int, from: Int) -> Bool {
  n > 0
    and (every divisor in 2..from { not divides(divisor, n) })
    and every prime in from..1 << 64 {
      if is_prime(prime) { power_in(n, prime) == power_in(order, prime) }
    }
}

proof fn factoring_step(n: Int, order: Int, sides: Int, limit: Int) {
  require order > 0, 2 <= sides < limit < 1 << 64, is_unfactored(n, order, sides)

  spec scope = Scope { order, limit: sides }
  claim if n == 1 { scope.below(limit).sides() == scope.sides() }
  claim if divides(sides, n) {
    is_prime(sides)
      and divides(sides, order)
      and is_unfactored(over(n, power_in(order, sides)), order, sides + 1)
  } else {
    is_unfactored(n, order, sides + 1)
  }

  claim scope.below(sides + 1).sides()
    == if sides > 2 and divides(sides, n) { sides } else { scope.sides() }

  if divides(sides, n) {
    (power, rest) = (power_in(n, sides), rest_of(n, sides))
    primes.splits(n, sides)
    prove every divisor in 2..sides + 1 { not divides(divisor, rest) }

    prove every prime in sides + 1..1 << 64 {
      if is_prime(prime) { power_in(rest, prime) == power_in(order, prime) }
    } by {
      primes.power_is_coprime(n, sides, prime)
      divisibility.divides_gcd(prime, power, prime)
      primes.power_of_product(power, rest, prime)
    }
  }
}
