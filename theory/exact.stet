// What the package's claims mean by a number: any fractional combination of roots of unity, with
// the schoolbook operations. Nothing here is reduced, and none of it runs or calls the package's
// code.
part exact_laws, exact_mirrors, exact_parts, exact_powers, exact_sines, exact_spacing, exact_sums

import ./circle { Circle }
import ./divisibility { divides, lcm, over }
import ./primes

// Stands for `coefficient` times the point that's this many steps around the circle.
pub spec data Root { steps: Int, coefficient: Int }

// Stands for the sum of some roots in a circle of `order` steps, over a denominator.
pub spec data Exact { order: Int, roots: List<Root>, denominator: Int }
  where order > 0 and denominator > 0

pub spec fn Exact.fraction(numerator: Int, denominator: Int) -> Exact {
  require denominator > 0

  Exact { order: 1, roots: [Root { steps: 0, coefficient: numerator }], denominator }
}

pub spec fn Exact.root(steps: Int, order: Int) -> Exact {
  require order > 0

  Exact { order, roots: [Root { steps, coefficient: 1 }], denominator: 1 }
}

pub spec fn Exact.plus(self, other: Exact) -> Exact {
  opaque

  claim result.order == lcm(@order, other.order)
  claim result.denominator == @denominator * other.denominator

  order = lcm(@order, other.order)
  left = moved(@roots, over(order, @order), 0, other.denominator)
  right = moved(other.roots, over(order, other.order), 0, @denominator)
  Exact { order, roots: left + right, denominator: @denominator * other.denominator }
}

// Multiplying two roots adds their angles.
pub spec fn Exact.times(self, other: Exact) -> Exact {
  opaque

  claim result.order == lcm(@order, other.order)
  claim result.denominator == @denominator * other.denominator

  order = lcm(@order, other.order)
  roots = products(@roots, over(order, @order), other.roots, over(order, other.order))
  Exact { order, roots, denominator: @denominator * other.denominator }
}

spec fn products(left: [Root], left_stretch: Int, right: [Root], right_stretch: Int) -> [Root] {
  last = left.last() else return []
  products(left[..left.size - 1], left_stretch, right, right_stretch)
    + moved(right, right_stretch, last.steps * left_stretch, last.coefficient)
}

pub spec fn Exact.negated(self) -> Exact {
  opaque

  claim result.order == @order and result.denominator == @denominator

  Exact { ..self, roots: moved(@roots, 1, 0, -1) }
}

pub spec fn Exact.minus(self, other: Exact) -> Exact { @plus(other.negated()) }

pub spec fn Exact.sum(numbers: [Exact]) -> Exact {
  last = numbers.last() else return Exact.fraction(0, 1)
  Exact.sum(numbers[..numbers.size - 1]).plus(last)
}

pub spec fn Exact.power(self, exponent: Int) -> Exact {
  if exponent <= 0 { Exact.fraction(1, 1) } else { @power(exponent - 1).times(self) }
}

pub spec fn Exact.is_zero(self) -> Bool { @equals(Exact.fraction(0, 1)) }

pub spec fn Exact.is_real(self) -> Bool { @equals(@mirrored()) }

pub spec fn Exact.is_one(self) -> Bool { @equals(Exact.fraction(1, 1)) }

pub spec fn Exact.real_part(self) -> Exact { @plus(@mirrored()).times(Exact.fraction(1, 2)) }

// A quarter turn clockwise takes the imaginary axis to the real one.
pub spec fn Exact.imaginary_part(self) -> Exact { @times(Exact.root(-1, 4)).real_part() }

// The complex conjugate.
pub spec fn Exact.mirrored(self) -> Exact {
  opaque

  claim result.order == @order and result.denominator == @denominator

  Exact { ..self, roots: moved(@roots, -1, 0, 1) }
}

pub spec fn moved(roots: [Root], stretch: Int, turn: Int, factor: Int) -> [Root] {
  roots.map(root => Root {
    steps: root.steps * stretch + turn,
    coefficient: root.coefficient * factor,
  })
}

// Whether two numbers are the same complex number. They are if they have the same height under any
// balanced heights, on every circle that's fine enough (see circle.stet).
pub spec fn Exact.equals(self, other: Exact) -> Bool {
  opaque
  any division: Division { @agrees_with(other, division.order) }
}

pub spec fn Exact.is_rational(self) -> Bool {
  any ratio: Ratio { @equals(Exact.fraction(ratio.numerator, ratio.denominator)) }
}

// Whether dividing by the other number, if that isn't zero, gives a rational quotient.
pub spec fn Exact.is_rational_multiple_of(self, other: Exact) -> Bool {
  any ratio: Ratio {
    Exact.fraction(ratio.numerator, ratio.denominator).times(other).equals(self)
  }
}

pub spec data Ratio { numerator: Int, denominator: Int } where denominator > 0

pub spec data Division { order: Int }

pub spec fn Exact.agrees_with(self, other: Exact, order: Int) -> Bool {
  order > 0 and divides(@order, order) and divides(other.order, order) and every heights: Circle {
    if heights.is_balanced() and divides(order, heights.order()) { @is_level_with(other, heights) }
  }
}

pub spec fn Exact.is_level_with(self, other: Exact, heights: Circle) -> Bool {
  @height(heights, 0) * other.denominator == other.height(heights, 0) * @denominator
}

// The numerator's height after a turn, on a circle whose order is a multiple of this number's.
pub spec fn Exact.height(self, heights: Circle, turn: Int) -> Int {
  opaque
  total(@roots, heights, over(heights.order(), @order), turn)
}

pub spec fn total(roots: [Root], heights: Circle, stretch: Int, turn: Int) -> Int {
  roots.sum(root => root.coefficient * heights.at(root.steps * stretch + turn))
}
