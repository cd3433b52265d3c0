// The stored form, and the proof that each value has only one.
part canonical_laws

import ./circle { Circle }
import ./corners { corner }
import ./divisibility { divides, gcd_of, is_multiple, over }
import ./exact { Division, Exact, Ratio, Root }
import ./primes
import ./readings { Point, held, reading }
import ./settled { is_scaled, is_settled, whole_circle }

pub spec fn is_canonical(number: Exact) -> Bool {
  is_reduced(number.roots, number.order)
    and gcd_of(number.denominator, coefficients(number.roots)) == 1
}

// Whether a sum is tidy, and its roots don't all lie on a coarser circle.
pub spec fn is_reduced(roots: [Root], order: Int) -> Bool {
  order > 0 and is_tidy(roots, order) and gcd_of(order, positions(roots)) == 1
}

pub spec fn is_tidy(roots: [Root], order: Int) -> Bool {
  opaque

  require order > 0

  are_rising(roots)
    and (every root in roots {
      is_in_range(root, order) and corner(order, 2, root.steps) == 0
    })
    and is_settled(roots, whole_circle(order))
}

pub spec fn are_rising(roots: [Root]) -> Bool {
  every j in 0..roots.size {
    every i in 0..j { roots[i].steps < roots[j].steps }
  }
}

pub spec fn is_in_range(root: Root, order: Int) -> Bool {
  0 <= root.steps < order and root.coefficient != 0
}

pub spec fn positions(roots: [Root]) -> [Int] { roots.map(root => root.steps) }

pub spec fn coefficients(roots: [Root]) -> [Int] { roots.map(root => root.coefficient) }

pub proof fn scaling_stays_tidy(
  fine: [Root],
  coarse: [Root],
  stretch: Int,
  factor: Int,
  order: Int,
) {
  require order > 0, is_scaled(fine, coarse, stretch, factor)
  claim is_tidy(fine, order * stretch) == is_tidy(coarse, order)

  settled.scaling_stays_settled(fine, coarse, stretch, factor, order)
  prove every i in 0..fine.size {
    corner(order * stretch, 2, fine[i].steps) == corner(order, 2, coarse[i].steps)
  } by {
    corners.corner_in_finer_circle(order, 2, coarse[i].steps, stretch)
  }
}

// Equal numbers have the same canonical form.
pub proof fn canonical_is_unique(a: Exact, b: Exact) {
  require is_canonical(a), is_canonical(b), a.equals(b)
  claim a == b

  prove every division: Division {
    if a.agrees_with(b, division.order) { a == b }
  } by {
    // Write both over one denominator, in one circle whose order is even.
    order = 2 * division.order
    is_multiple(order, division.order, 2)
    left = written_in(a, order, b.denominator)
    right = written_in(b, order, a.denominator)
    scaling_stays_tidy(left, a.roots, over(order, a.order), b.denominator, a.order)
    scaling_stays_tidy(right, b.roots, over(order, b.order), a.denominator, b.order)
    prove every heights: Circle {
      if heights.is_balanced() and heights.order() == order {
        exact.total(left, heights, 1, 0) == exact.total(right, heights, 1, 0)
      }
    } by {
      height_when_written_in(a, b.denominator, heights)
      height_when_written_in(b, a.denominator, heights)
    }

    tidy_is_unique(left, right, division.order)
    written_in_keeps_gcds(a, order, b.denominator)
    written_in_keeps_gcds(b, order, a.denominator)
    prove a.denominator == b.denominator and over(order, a.order) == over(order, b.order)
    prove every i in 0..left.size { a.roots[i] == b.roots[i] } by {
      divisibility.same_multiple(over(order, a.order), a.roots[i].steps, b.roots[i].steps)
      divisibility.same_multiple(a.denominator, a.roots[i].coefficient, b.roots[i].coefficient)
    }
  }
}

spec fn written_in(number: Exact, order: Int, factor: Int) -> [Root] {
  exact.moved(number.roots, over(order, number.order), 0, factor)
}

proof fn height_when_written_in(number: Exact, factor: Int, heights: Circle) {
  claim exact.total(written_in(number, heights.order(), factor), heights, 1, 0)
    == factor * number.height(heights, 0)

  exact.total_of_moved(number.roots, over(heights.order(), number.order), 0, factor, heights, 1, 0)
}

proof fn written_in_keeps_gcds(number: Exact, order: Int, factor: Int) {
  require is_canonical(number), order > 0, divides(number.order, order), factor > 0

  spec roots = written_in(number, order, factor)
  claim gcd_of(order, positions(roots)) == over(order, number.order)
  claim gcd_of(number.denominator * factor, coefficients(roots)) == factor

  divisibility.gcd_of_scales(
    number.order,
    positions(number.roots),
    positions(roots),
    over(order, number.order),
  )
  divisibility.gcd_of_scales(
    number.denominator,
    coefficients(number.roots),
    coefficients(roots),
    factor,
  )
}

proof fn tidy_is_unique(a: [Root], b: [Root], half: Int) {
  spec order = 2 * half

  require half > 0, is_tidy(a, order), is_tidy(b, order)
  require every heights: Circle {
    if heights.is_balanced() and heights.order() == order {
      exact.total(a, heights, 1, 0) == exact.total(b, heights, 1, 0)
    }
  }

  claim a == b

  scope = whole_circle(order)
  probe = readings.differences(readings.probe(scope), half)
  probe_is_balanced(half)
  prove every point: Point {
    reading(a, scope, point.steps) == reading(b, scope, point.steps)
  } by {
    // The opposite points' readings differ by the same in both, and one of the two points reads
    // zero.
    probe.view_is_balanced(order, 1, -point.steps)
    exact.total_in_view(a, probe, order, 1, -point.steps, 1)
    exact.total_in_view(b, probe, order, 1, -point.steps, 1)
    readings.total_of_differences(a, readings.probe(scope), half, -point.steps)
    readings.total_of_differences(b, readings.probe(scope), half, -point.steps)
    corners.corner_after_steps(order, 2, point.steps, 1)
    unused = if corner(order, 2, point.steps) == 1 { point.steps } else { point.steps + half }
    far_side_reads_zero(a, order, unused)
    far_side_reads_zero(b, order, unused)
  }

  prove every point in 0..order { held(a, order, point) == held(b, order, point) } by {
    settled.settled_is_unique(a, b, scope, point, 0)
  }

  same_roots(a, b, order)
  same_roots(b, a, order)
  same_members_sorted(a, b, (x, y) => x.steps < y.steps)
}

proof fn probe_is_balanced(half: Int) {
  require half > 0
  claim readings.differences(readings.probe(whole_circle(2 * half)), half).is_balanced()

  scope = whole_circle(2 * half)
  prove every sides in 2..scope.limit {
    if primes.is_prime(sides) and divides(sides, scope.order) {
      readings.differences(readings.probe(scope), half).balances(sides)
    }
  } by {
    if sides > 2 { readings.probe_balances(scope, sides) }
    readings.differences_balance(readings.probe(scope), half, sides)
  }
}

proof fn far_side_reads_zero(roots: [Root], order: Int, point: Int) {
  require order > 0, is_tidy(roots, order), corner(order, 2, point) == 1
  claim reading(roots, whole_circle(order), point) == 0

  scope = whole_circle(order)
  prove every root in roots { scope.group(root.steps) != scope.group(point) } by {
    scope.group_shares_corner(2, root.steps, point)
  }

  prove every other: Point {
    if scope.group(other.steps) == scope.group(point) { held(roots, order, other.steps) == 0 }
  } by {
    settled.nothing_in_other_groups(roots, scope, other.steps)
  }

  readings.reading_is_local(roots, [], scope, point, 0)
}

// Whether each root is in range, and has a point to itself.
pub spec fn are_apart(roots: [Root], order: Int) -> Bool {
  roots.all_distinct(root => root.steps) and every root in roots { is_in_range(root, order) }
}

pub proof fn same_roots(a: [Root], b: [Root], order: Int) {
  require are_apart(a, order),
    are_apart(b, order),
    every point in 0..order { held(a, order, point) == held(b, order, point) }
  claim every root in a { b.has(root) }

  prove every i in 0..a.size { b.has(a[i]) } by {
    holds_its_root(a, order, a[i])
    other = readings.root_at(b, order, a[i].steps)
    holds_its_root(b, order, other)
  }
}

proof fn holds_its_root(roots: [Root], order: Int, root: Root) {
  require are_apart(roots, order), roots.has(root)
  claim held(roots, order, root.steps) == root.coefficient

  (rest, last) = (roots[..roots.size - 1], roots[roots.size - 1])

  if last != root { holds_its_root(rest, order, root) }
}
