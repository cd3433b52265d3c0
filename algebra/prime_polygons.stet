// A circle's polygons with a prime number of sides, and which of them a sum has to be settled on.
part of reduction

// The regular polygons with a prime number of sides, in a circle of some order.
type PrimePolygon {
  sides: Int,
  // The difference between the exponents of neighboring corners.
  step: Whole,
  // The highest power of `sides` that divides the order, and the power before it.
  power: Whole,
  lower_power: Whole,
  // The inverse of the rest of the order, modulo `power`.
  inverse: Whole,
}
  claim is_prime(@sides) and @sides * @step.value() > 0
  claim @power.value() == power_in(@sides * @step.value(), @sides)
  claim @lower_power.value() * @sides == @power.value()
  claim divides(@power.value(), @inverse.value() * rest_of(@sides * @step.value(), @sides) - 1)

spec fn PrimePolygon.fits(self, order: Int) -> Bool {
  @sides > 1 and @sides * @step.value() == order
}

// Returns none if the circle has no such polygon.
fn PrimePolygon.of(sides: Int, order: Whole) -> PrimePolygon? {
  require sides > 1
  proved require is_prime(sides), order.value() > 0
  claim (result is not none) == divides(sides, order.value())
  claim if result is some(polygon) { polygon.sides == sides and polygon.fits(order.value()) }

  prime: Whole = :small(sides)
  if not order.floor_mod(prime).is_zero() { return none }
  var lower_power = one, power = prime

  while order.floor_div(power).floor_mod(prime).is_zero() {
    invariant power.value() > 0
      and power.value() == lower_power.value() * sides
      and divides(power.value(), order.value())
    invariant power.value() * power_in(over(order.value(), power.value()), sides)
      == power_in(order.value(), sides)
    decreases over(order.value(), power.value())

    proof divisibility.is_multiple(
      order.value(),
      power.value() * sides,
      over(over(order.value(), power.value()), sides),
    )
    (lower_power, power) = (power, power.mul(prime))
  }

  inverse = order.floor_div(power).inverse_mod(power)
  proof primes.rest_is_coprime(order.value(), sides)
  PrimePolygon { sides, step: order.floor_div(prime), power, lower_power, inverse }
}

// Numbers the corners from 0. A fraction of a turn is a sum of one fraction for each prime, with a
// power of that prime below the line, and the corner is the first digit of this prime's fraction.
// So it's the same in a circle of any order, and a step along another prime's polygon doesn't
// change it.
fn PrimePolygon.corner(self, exponent: Whole) -> Int {
  claim result == numbering.corner(@sides * @step.value(), @sides, exponent.value())

  proof corner_by_inverse(self, exponent.value())
  :small(corner) = exponent.mul(@inverse).floor_mod(@power).floor_div(@lower_power) else {
    panic("a corner is below the number of sides")
  }

  corner
}

// Nothing is taken off a polygon unless at least half its corners are in use. So this many points
// only matter to polygons with up to this many sides.
fn most_sides_for(points: Size) -> Int { 2 * points }

// Settling on this many polygons costs about as much as counting the corners that are in use.
const few_polygons = 8

// Returns the odd polygons, smallest first, up to the last whose corners the terms might half fill.
// Settling on one that they don't is harmless, so this only counts as closely as is worth the time.
fn polygons_to_settle(terms: [SumTerm], order: Whole) -> List<PrimePolygon> {
  proved require order.value() > 0
  claim are_enough_for(result, exponents_of(terms), order.value())

  // The terms use at most a corner each, so larger primes needn't even be looked for.
  var polygons = odd_polygons(order, most_sides_for(terms.size))
  spec (all, widest) = (polygons, Scope { order: order.value(), limit: 2 * terms.size })
  if polygons.size > few_polygons {
    exponents = terms.map(term => term.exponent)
    prove values_of(exponents) == exponents_of(terms)
    polygons.truncate(needed_count(polygons, exponents))
  }

  proof large_polygons_are_sparse(exponents_of(terms), widest)
  proof sparse_polygons_are_left_out(all, polygons.size, exponents_of(terms), widest)
  polygons
}

// Returns the polygons, smallest first, for the odd primes below `limit` that divide the order.
fn odd_polygons(order: Whole, limit: Int) -> List<PrimePolygon> {
  proved require order.value() > 0
  claim every polygon in result { polygon.fits(order.value()) }
  claim are_polygons_of(result, Scope { order: order.value(), limit })

  var polygons = List<PrimePolygon>(), unfactored = order
  for sides in 2..limit {
    // What's left has no smaller factor, so any `sides` that divides it is prime.
    invariant is_unfactored(unfactored.value(), order.value(), sides)
    invariant are_polygons_of(polygons, Scope { order: order.value(), limit: sides })

    proof factoring_step(unfactored.value(), order.value(), sides, limit)
    if unfactored == one { break }
    if not unfactored.floor_mod(:small(sides)).is_zero() { continue }
    polygon = PrimePolygon.of(sides, order) else panic("what's unfactored divides the order")
    unfactored = unfactored.floor_div(polygon.power)
    if sides != 2 { polygons.push(polygon) }
  }

  polygons
}

// Returns how many of the polygons have to be settled on. The exponents use fewer than half the
// corners of each later one. A sum of many divisions has hundreds of those, so this rules them out
// in batches: exponents with the same remainder by a batch's powers are on the same corners.
// allow(deep-input): Each level has half the polygons.
fn needed_count(polygons: [PrimePolygon], exponents: [Whole]) -> Size {
  claim result <= polygons.size
  claim every at in result..polygons.size { polygons[at].is_sparse(values_of(exponents)) }
  decreases polygons.size

  var modulus = one
  for at, polygon in polygons {
    invariant modulus.value() == product_of_powers(polygons[..at])

    modulus = modulus.mul(polygon.power)
  }

  remainders = Set.of(exponents.map(exponent => exponent.floor_mod(modulus))).keys()
  proof remainders_show_sparseness(polygons, values_of(exponents), values_of(remainders))
  if polygons.all(polygon => polygon.sides > most_sides_for(remainders.size)) { return 0 }
  if polygons.size == 1 { return 1 }

  half = polygons.size / 2
  larger = needed_count(polygons[half..], remainders)
  if larger > 0 { half + larger } else { needed_count(polygons[..half], remainders) }
}
