// What it means for a sum to be *settled*: on each polygon, what the most corners hold is nothing.
part settled_laws, settled_scaling, settled_uniqueness

import ./corners
import ./divisibility { divides, is_multiple, over }
import ./exact { Root }
import ./primes
import ./readings { Point, held, hold_the_same, reading }
import ./scopes { Scope, has_polygon }

pub spec fn is_settled(roots: [Root], scope: Scope) -> Bool {
  opaque

  decreases scope.limit

  scope.is_empty() or (is_settled_on_largest(roots, scope) and is_settled(roots, scope.smaller()))
}

pub spec fn is_settled_on_largest(roots: [Root], scope: Scope) -> Bool {
  every point: Point { is_settled_at(roots, scope, point.steps) }
}

// This and the next few are about one point's group, and the corners of the largest polygon.
pub spec fn is_settled_at(roots: [Root], scope: Scope, point: Int) -> Bool {
  is_bare(roots, scope, point, commonest(roots, scope, point))
}

pub spec fn is_bare(roots: [Root], scope: Scope, point: Int, corner: Int) -> Bool {
  opaque
  every other: Point {
    if scope.group(other.steps) == scope.group(point) {
      held(roots, scope.order, scope.at_corner(other.steps, corner)) == 0
    }
  }
}

pub spec fn are_alike(roots: [Root], scope: Scope, point: Int, a: Int, b: Int) -> Bool {
  opaque
  every other: Point {
    if scope.group(other.steps) == scope.group(point) {
      held(roots, scope.order, scope.at_corner(other.steps, a))
        == held(roots, scope.order, scope.at_corner(other.steps, b))
    }
  }
}

// The last corner that's like the most others.
pub spec fn commonest(roots: [Root], scope: Scope, point: Int) -> Int {
  last_highest(tallies(roots, scope, point))
}

// For each corner, how many up to and including it are like it.
pub spec fn tallies(roots: [Root], scope: Scope, point: Int) -> [Int] {
  opaque

  claim result.size == scope.sides()
  claim every corner in 0..result.size {
    result[corner] == tally(roots, scope, point, corner, corner + 1)
  }

  range_list(0, scope.sides()).map(corner => tally(roots, scope, point, corner, corner + 1))
}

// How many of the corners below `end` are like this one.
pub spec fn tally(roots: [Root], scope: Scope, point: Int, corner: Int, end: Int) -> Int {
  if end <= 0 { return 0 }
  tally(roots, scope, point, corner, end - 1) + Int(are_alike(roots, scope, point, end - 1, corner))
}

pub spec fn last_highest(numbers: [Int]) -> Int {
  claim if numbers.size > 0 { 0 <= result < numbers.size }
  claim every at in 0..numbers.size { numbers[at] <= numbers[result] }

  if numbers.size <= 1 { return 0 }
  earlier = last_highest(numbers[..numbers.size - 1])
  if numbers[numbers.size - 1] >= numbers[earlier] { numbers.size - 1 } else { earlier }
}

pub proof fn settled_at(roots: [Root], scope: Scope, point: Point) {
  require is_settled_on_largest(roots, scope)
  claim is_settled_at(roots, scope, point.steps)
}

pub proof fn bare_at(roots: [Root], scope: Scope, point: Int, corner: Int, other: Point) {
  require is_bare(roots, scope, point, corner), scope.group(other.steps) == scope.group(point)
  claim held(roots, scope.order, scope.at_corner(other.steps, corner)) == 0
}

pub proof fn alike_at(roots: [Root], scope: Scope, point: Int, a: Int, b: Int, other: Point) {
  require are_alike(roots, scope, point, a, b), scope.group(other.steps) == scope.group(point)
  claim held(roots, scope.order, scope.at_corner(other.steps, a))
    == held(roots, scope.order, scope.at_corner(other.steps, b))
}

// Which corner is commonest depends only on which corners are alike.
pub proof fn same_commonest(
  a: [Root],
  a_scope: Scope,
  a_point: Int,
  b: [Root],
  b_scope: Scope,
  b_point: Int,
) {
  require a_scope.sides() == b_scope.sides(),
    every i in 0..a_scope.sides() {
      every j in 0..a_scope.sides() {
        are_alike(a, a_scope, a_point, i, j) == are_alike(b, b_scope, b_point, i, j)
      }
    }

  claim commonest(a, a_scope, a_point) == commonest(b, b_scope, b_point)

  prove every corner in 0..a_scope.sides() {
    every end in 0..a_scope.sides() + 1 {
      tally(a, a_scope, a_point, corner, end) == tally(b, b_scope, b_point, corner, end)
    }
  }
}
