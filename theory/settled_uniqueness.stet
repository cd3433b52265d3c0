// Settled sums that give the same readings hold the same at every point.
//
// The proof is by induction on the polygons. On the largest, two such sums differ by the same
// amount at every corner. So the same corners are alike in both, and the same one is commonest.
// That one is bare in both, so the amount is zero.
part of settled

// Whether `a` reads, throughout one point's group, as `b` does a move away.
pub spec fn read_the_same(a: [Root], b: [Root], scope: Scope, point: Int, move: Int) -> Bool {
  every other: Point {
    if scope.group(other.steps) == scope.group(point) {
      reading(a, scope, other.steps) == reading(b, scope, other.steps + move)
    }
  }
}

pub proof fn settled_is_unique(a: [Root], b: [Root], scope: Scope, point: Int, move: Int) {
  require is_settled(a, scope), is_settled(b, scope)
  require scope.is_unmoved_by(move), read_the_same(a, b, scope, point, move)
  decreases (max(scope.limit, 0), 2)
  claim held(a, scope.order, point) == held(b, scope.order, point + move)

  if scope.is_empty() {
    readings.reading_by_largest(a, scope, point)
    readings.reading_by_largest(b, scope, point + move)
    return
  }

  smaller = scope.smaller()
  readings_decide_commonest(a, b, scope, point, move)
  bare = commonest(a, scope, point)
  prove every other: Point {
    if smaller.group(other.steps) == smaller.group(point) {
      reading(a, smaller, other.steps) == reading(b, smaller, other.steps + move)
    }
  } by {
    there = scope.at_corner(other.steps, bare)
    scope.group_splits(other.steps, point)
    scope.reaches_corner(other.steps, bare)
    scope.groups_move_together(there, point, move)
    corners.corner_is_kept(scope.order, scope.sides(), there, move)
    bare_reads_zero(a, scope, point, there)
    bare_reads_zero(b, scope, point + move, there + move)
    gap_is_constant(a, b, scope, point, move, other.steps, bare - scope.corner(other.steps))
  }

  settled_is_unique(a, b, smaller, point, move)
}

pub proof fn readings_decide_commonest(a: [Root], b: [Root], scope: Scope, point: Int, move: Int) {
  require not scope.is_empty(), is_settled(a, scope.smaller()), is_settled(b, scope.smaller())
  require scope.is_unmoved_by(move), read_the_same(a, b, scope, point, move)
  decreases (max(scope.limit, 0), 1)
  claim commonest(a, scope, point) == commonest(b, scope, point + move)

  reads_the_same_back(a, b, scope, point, move)
  prove every i in 0..scope.sides() {
    every j in 0..scope.sides() {
      are_alike(a, scope, point, i, j) == are_alike(b, scope, point + move, i, j)
    }
  } by {
    if are_alike(a, scope, point, i, j) { likeness_carries_over(a, b, scope, point, move, i, j) }
    if are_alike(b, scope, point + move, i, j) {
      likeness_carries_over(b, a, scope, point + move, -move, i, j)
    }
  }

  same_commonest(a, scope, point, b, scope, point + move)
}

proof fn likeness_carries_over(
  a: [Root],
  b: [Root],
  scope: Scope,
  point: Int,
  move: Int,
  i: Int,
  j: Int,
) {
  require 0 <= i < scope.sides(), 0 <= j < scope.sides(), is_settled(b, scope.smaller())
  require scope.is_unmoved_by(move), read_the_same(a, b, scope, point, move)
  require are_alike(a, scope, point, i, j)
  decreases (max(scope.limit, 0), 0)
  claim are_alike(b, scope, point + move, i, j)

  (smaller, across) = (scope.smaller(), (j - i) * scope.step())
  scope.steps_keep_smaller_corners(j - i)
  prove every other: Point {
    if scope.group(other.steps) == scope.group(point + move) {
      held(b, scope.order, scope.at_corner(other.steps, i))
        == held(b, scope.order, scope.at_corner(other.steps, j))
    }
  } by {
    start = scope.at_corner(other.steps, i)
    scope.reaches_corner(other.steps, i)
    prove every near: Point {
      if smaller.group(near.steps) == smaller.group(start) {
        reading(b, smaller, near.steps) == reading(b, smaller, near.steps + across)
      }
    } by {
      back = near.steps - move
      scope.group_splits(near.steps, start)
      scope.groups_move_together(back, point, move)
      corners.corner_is_kept(scope.order, scope.sides(), back, move)
      alike_reads_the_same(a, scope, point, back, j)
      gap_is_constant(a, b, scope, point, move, back, j - i)
    }

    settled_is_unique(b, b, smaller, start, across)
  }
}

proof fn reads_the_same_back(a: [Root], b: [Root], scope: Scope, point: Int, move: Int) {
  require scope.is_unmoved_by(move), read_the_same(a, b, scope, point, move)
  claim scope.is_unmoved_by(-move) and read_the_same(b, a, scope, point + move, -move)

  prove every other: Point {
    if scope.group(other.steps) == scope.group(point + move) {
      reading(b, scope, other.steps) == reading(a, scope, other.steps - move)
    }
  } by {
    scope.groups_move_together(other.steps - move, point, move)
  }
}

// The two sums' smaller readings differ by the same amount all around the largest polygon.
proof fn gap_is_constant(
  a: [Root],
  b: [Root],
  scope: Scope,
  point: Int,
  move: Int,
  start: Int,
  steps: Int,
) {
  require not scope.is_empty(),
    read_the_same(a, b, scope, point, move),
    scope.group(start) == scope.group(point)
  decreases steps.abs()

  spec end = start + steps * scope.step()
  claim reading(a, scope.smaller(), end) - reading(b, scope.smaller(), end + move)
    == reading(a, scope.smaller(), start) - reading(b, scope.smaller(), start + move)

  if steps == 0 { return }
  fewer = if steps > 0 { steps - 1 } else { steps + 1 }
  gap_is_constant(a, b, scope, point, move, start, fewer)
  lower = start + min(steps, fewer) * scope.step()
  scope.steps_stay_in_group(start, min(steps, fewer))
  readings.reading_by_largest(a, scope, lower)
  readings.reading_by_largest(b, scope, lower + move)
}

pub proof fn bare_reads_zero(roots: [Root], scope: Scope, point: Int, there: Int) {
  require not scope.is_empty(), scope.group(there) == scope.group(point)
  require is_bare(roots, scope, point, scope.corner(there))
  claim reading(roots, scope.smaller(), there) == 0

  prove every near: Point {
    if scope.smaller().group(near.steps) == scope.smaller().group(there) {
      held(roots, scope.order, near.steps) == 0
    }
  } by {
    scope.group_splits(near.steps, there)
  }

  readings.reading_is_local(roots, [], scope.smaller(), there, 0)
}

proof fn alike_reads_the_same(roots: [Root], scope: Scope, point: Int, there: Int, corner: Int) {
  require not scope.is_empty(), scope.group(there) == scope.group(point)
  require are_alike(roots, scope, point, scope.corner(there), corner)
  claim reading(roots, scope.smaller(), there)
    == reading(roots, scope.smaller(), scope.at_corner(there, corner))

  across = (corner - scope.corner(there)) * scope.step()
  prove every near: Point {
    if scope.smaller().group(near.steps) == scope.smaller().group(there) {
      held(roots, scope.order, near.steps) == held(roots, scope.order, near.steps + across)
    }
  } by {
    scope.group_splits(near.steps, there)
  }

  readings.reading_is_local(roots, roots, scope.smaller(), there, across)
}
