// Finds the one stored form that a sum of roots of unity has.
//
// Two sums differ in value only if they differ by more than regular polygons around the origin,
// since the corners of such a polygon add up to zero. So for each prime p that divides the order,
// the terms are laid on the corners of p-gons, and whatever most corners hold is taken off them
// all. The outcome doesn't depend on what had been added to every corner, so it's the same for
// equal values. Unlike a fixed basis, this leaves a lone root as one term, and never has to factor
// a large order, since a few terms can't fill most corners of a large polygon.
part polygon_proofs, reduction_proofs

import /theory/circle { Circle }
import /theory/corners as numbering
import /theory/divisibility { divides, gcd_of, over, remainder }
import /theory/primes { is_prime, power_in, rest_of }
import /theory/scopes { Scope, has_polygon }
import ./sums { Sum, Term, exponents_of }
import ./whole { Whole, one, zero }

// Returns the stored form, which has the least order that can express the value. Its exponents rise
// and are below the order, and no coefficient is zero.
pub fn reduced(sum: Sum) -> Sum {
  claim divides(result.order.value(), sum.order.value())
  claim every heights: Circle {
    if heights.is_balanced() and sum.fits(heights) { result.height(heights) == sum.height(heights) }
  }

  var terms = settled_terms(sum), stride = sum.order
  spec settled = terms
  for at, term in terms {
    invariant stride.value() == gcd_of(sum.order.value(), exponents_of(terms)[..at])

    stride = stride.gcd(term.exponent)
  }

  proof divisibility.gcd_of_divides(sum.order.value(), exponents_of(terms))
  for edit term in terms { term.exponent = term.exponent.floor_div(stride) }
  order = sum.order.floor_div(stride)
  proof {
    divisibility.is_multiple(sum.order.value(), order.value(), stride.value())
    sums.stretching_keeps_height(settled, sum.order, terms, order)
    finer_heights_agree(settled, sum.terms, sum.order)
  }

  Sum { order, terms }
}

// The regular polygons with a prime number of sides, in a circle of some order.
type Polygon {
  sides: Int,
  // The difference between the exponents of neighboring corners.
  step: Whole,
  // The highest power of `sides` that divides the order, and the power before it.
  power: Whole,
  lower_power: Whole,
  // The inverse of the rest of the order, modulo `power`.
  inverse: Whole,
}
  claim is_prime(@sides) and @sides * @step.value() > 0
  claim @power.value() == power_in(@sides * @step.value(), @sides)
  claim @lower_power.value() * @sides == @power.value()
  claim divides(@power.value(), @inverse.value() * rest_of(@sides * @step.value(), @sides) - 1)

// Returns none if the circle has no such polygon.
fn Polygon.of(sides: Int, order: Whole) -> Polygon? {
  require sides > 1
  proved require is_prime(sides), order.value() > 0
  claim (result is not none) == divides(sides, order.value())
  claim if result is some(polygon) { polygon.sides == sides and polygon.fits(order.value()) }

  prime: Whole = :small(sides)
  if not order.floor_mod(prime).is_zero() { return none }
  var lower_power = one, power = prime

  while order.floor_div(power).floor_mod(prime).is_zero() {
    invariant power.value() > 0
      and power.value() == lower_power.value() * sides
      and divides(power.value(), order.value())
    invariant power.value() * power_in(over(order.value(), power.value()), sides)
      == power_in(order.value(), sides)
    decreases over(order.value(), power.value())

    proof divisibility.is_multiple(
      order.value(),
      power.value() * sides,
      over(over(order.value(), power.value()), sides),
    )
    (lower_power, power) = (power, power.mul(prime))
  }

  inverse = order.floor_div(power).inverse_mod(power)
  proof primes.rest_is_coprime(order.value(), sides)
  Polygon { sides, step: order.floor_div(prime), power, lower_power, inverse }
}

// Numbers the corners from 0. A fraction of a turn is a sum of one fraction for each prime, with a
// power of that prime below the line, and the corner is the first digit of this prime's fraction.
// So it's the same in a circle of any order, and a step along another prime's polygon doesn't
// change it.
fn Polygon.corner(self, exponent: Whole) -> Int {
  claim result == numbering.corner(@sides * @step.value(), @sides, exponent.value())

  proof corner_by_inverse(self, exponent.value())
  :small(corner) = exponent.mul(@inverse).floor_mod(@power).floor_div(@lower_power) else {
    panic("a corner is below the number of sides")
  }

  corner
}

// Returns the polygons, smallest first, for the odd primes below `limit` that divide the order.
fn odd_polygons(order: Whole, limit: Int) -> List<Polygon> {
  proved require order.value() > 0
  claim every polygon in result { polygon.fits(order.value()) }
  claim are_polygons_of(result, Scope { order: order.value(), limit })

  var polygons = List<Polygon>(), unfactored = order
  for sides in 2..limit {
    invariant is_unfactored(unfactored.value(), order.value(), sides)
    invariant are_polygons_of(polygons, Scope { order: order.value(), limit: sides })
    invariant every polygon in polygons { polygon.fits(order.value()) }

    proof factoring_step(unfactored.value(), order.value(), sides, limit)
    if unfactored == one { break }
    if not unfactored.floor_mod(:small(sides)).is_zero() { continue }
    polygon = Polygon.of(sides, order) else panic("what's unfactored divides the order")
    unfactored = unfactored.floor_div(polygon.power)
    if sides != 2 { polygons.push(polygon) }
  }

  polygons
}

// Returns the terms of the stored form, with exponents for the sum's own order.
fn settled_terms(sum: Sum) -> List<Term> {
  claim have_same_value(result, sum.terms, sum.order)

  // Any larger polygon has more empty corners than full ones, so nothing would be taken off it.
  polygons = odd_polygons(sum.order, 2 * sum.terms.size)

  // Steps along those polygons only link exponents that differ by a multiple of this.
  var spacing = sum.order
  for polygon in polygons { spacing = spacing.floor_div(:small(polygon.sides)) }

  var terms = folded_terms(sum), settled = List<Term>()
  spec unsorted = terms
  terms.sort_with((a, b) => {
    a.exponent.floor_mod(spacing).is_less_than(b.exponent.floor_mod(spacing))
  })

  groups = terms.chunks_by(term => term.exponent.floor_mod(spacing))
  proof order_is_ignored(terms, unsorted)
  proof all_are_balanced(polygons, sum.order)
  proof pieces_add_up(terms, groups)
  for at, linked in groups {
    invariant every heights: Circle {
      if heights.is_balanced() and heights.order() == sum.order.value() {
        total(settled, heights) == total_of_pieces(groups[..at], heights)
      }
    }

    settle(linked, polygons, edit settled)
  }

  spec by_group = settled
  settled.sort_with((a, b) => a.exponent.is_less_than(b.exponent))
  proof order_is_ignored(settled, by_group)
  settled
}

// Brings the exponents into range. Opposite roots are each other's negatives, so of each such pair,
// only one is left in use.
fn folded_terms(sum: Sum) -> List<Term> {
  claim have_same_value(result, sum.terms, sum.order)

  proof primes.two_is_prime()
  diameter = Polygon.of(2, sum.order)
  var folded = List<Term>()
  for at, term in sum.terms {
    invariant have_same_value(folded, sum.terms[..at], sum.order)

    proof height_repeats(term.exponent, sum.order)
    if diameter is some(ends) and ends.corner(term.exponent) == 1 {
      opposite = term.exponent.add(ends.step)
      proof height_repeats(opposite, sum.order)
      proof opposites_cancel(term.exponent, ends)
      folded.push(Term {
        exponent: opposite.floor_mod(sum.order),
        coefficient: term.coefficient.neg(),
      })
    } else {
      folded.push(Term { ..term, exponent: term.exponent.floor_mod(sum.order) })
    }
  }

  folded
}

// Appends the settled form of some terms that steps along `polygons` link to each other.
// allow(deep-input): Each level is another prime factor of the order.
fn settle(terms: [Term], polygons: [Polygon], edit out: List<Term>) {
  claim every heights: Circle {
    if balances_all(heights, polygons) {
      total(out, heights) == total(old out, heights) + total(terms, heights)
    }
  }

  claim terminates
  decreases 2 * polygons.size

  if polygons.is_empty() or terms.size == 1 {
    merge(terms, edit out)
    return
  }

  polygon = polygons[polygons.size - 1]
  smaller = polygons[..polygons.size - 1]
  var settled = settle_corners(terms, polygon, smaller)
  common = commonest_corner(settled, polygon)
  if not common.is_empty() {
    for term in common { subtract_from_corners(term, polygon, edit settled) }
    settled = settle_corners(settled, polygon, smaller)
  }

  out.append(settled)
}

// Appends the sum of some terms that have the same exponent, unless it's zero.
fn merge(terms: [Term], edit out: List<Term>) {
  claim every heights: Circle {
    total(out, heights) == total(old out, heights) + total(terms, heights)
  }

  first = terms.first() else return
  var coefficient = zero
  for at, term in terms {
    invariant every heights: Circle {
      total(terms[..at], heights) == coefficient.value() * heights.at(first.exponent.value())
    }

    if term.exponent != first.exponent { panic("the corners of its polygons identify a root") }
    coefficient = coefficient.add(term.coefficient)
  }

  if not coefficient.is_zero() { out.push(Term { exponent: first.exponent, coefficient }) }
}

// Settles what each corner holds, so that corners with equal values have matching terms.
fn settle_corners(take terms: List<Term>, polygon: Polygon, smaller: [Polygon]) -> List<Term> {
  claim every heights: Circle {
    if balances_all(heights, smaller) { total(result, heights) == total(old terms, heights) }
  }

  decreases 2 * smaller.size + 1

  terms.sort_by_int(term => polygon.corner(term.exponent))
  var settled = List<Term>()
  corners = terms.chunks_by(term => polygon.corner(term.exponent))
  proof pieces_add_up(terms, corners)
  for at, corner in corners {
    invariant every heights: Circle {
      if balances_all(heights, smaller) {
        total(settled, heights) == total_of_pieces(corners[..at], heights)
      }
    }

    settle(corner, smaller, edit settled)
  }

  settled
}

// Returns the terms that the most corners hold, which may be none, with exponents below one step. A
// tie goes by the corners' numbers, since what they hold depends on how the value was written.
fn commonest_corner(terms: [Term], polygon: Polygon) -> List<Term> {
  if 2 * terms.size < polygon.sides { return [] }
  var corners = List.filled(polygon.sides, List<Term>())
  for term in terms {
    exponent = term.exponent.floor_mod(polygon.step)
    corners[polygon.corner(term.exponent)].push(Term { ..term, exponent })
  }

  var counts = Map<List<Term>, Int>(), commonest = 0, most = 0
  for at, corner in corners {
    edit count = counts.get_or_insert(corner, 0)
    count += 1
    if count >= most { (commonest, most) = (at, count) }
  }

  corners.swap_remove(commonest)
}

// Subtracts a term at every corner of its polygon, which adds zero in all.
fn subtract_from_corners(term: Term, polygon: Polygon, edit terms: List<Term>) {
  claim every heights: Circle {
    if heights.balances(polygon.sides) and polygon.fits(heights.order()) {
      total(terms, heights) == total(old terms, heights)
    }
  }

  // This is the one fact about roots of unity that the subtraction rests on.
  proof corners_cancel(term.exponent, polygon)
  for steps in 0..polygon.sides {
    invariant every heights: Circle {
      total(terms, heights)
        == total(old terms, heights)
          - term.coefficient.value() * heights.around(
            term.exponent.value(),
            polygon.step.value(),
            steps,
          )
    }

    exponent = term.exponent.add(polygon.step.mul(:small(steps)))
    terms.push(Term { exponent, coefficient: term.coefficient.neg() })
  }
}

spec fn have_same_value(a: [Term], b: [Term], order: Whole) -> Bool {
  every heights: Circle {
    if heights.is_balanced() and heights.order() == order.value() {
      total(a, heights) == total(b, heights)
    }
  }
}

spec fn Polygon.fits(self, order: Int) -> Bool { @sides > 1 and @sides * @step.value() == order }

spec fn balances_all(heights: Circle, polygons: [Polygon]) -> Bool {
  every polygon in polygons {
    polygon.fits(heights.order()) and heights.balances(polygon.sides)
  }
}

spec fn total(terms: [Term], heights: Circle) -> Int { terms.sum(term => worth(term, heights)) }

spec fn worth(term: Term, heights: Circle) -> Int {
  term.coefficient.value() * heights.at(term.exponent.value())
}
