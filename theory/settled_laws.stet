// Ways to know that a sum is settled.
part of settled

// Scopes

// A scope's limit only matters for which polygons it lets in.
pub proof fn limit_is_ignored(roots: [Root], a: Scope, b: Scope) {
  require a.order == b.order, a.sides() == b.sides(), is_settled_on_largest(roots, a)
  claim is_settled_on_largest(roots, b)

  a.span_by_largest()
  b.span_by_largest()
  prove a.group_count() == b.group_count()
  prove every point: Point { is_settled_at(roots, b, point.steps) } by {
    prove every i in 0..a.sides() {
      every j in 0..a.sides() {
        are_alike(roots, a, point.steps, i, j) == are_alike(roots, b, point.steps, i, j)
      }
    }

    same_commonest(roots, a, point.steps, roots, b, point.steps)
    settled_at(roots, a, point)
  }
}

pub spec fn is_settled_on(roots: [Root], order: Int, sides: Int) -> Bool {
  require order > 0

  not has_polygon(order, sides) or is_settled_on_largest(roots, Scope { order, limit: sides + 1 })
}

pub proof fn settled_on_each(roots: [Root], scope: Scope) {
  decreases scope.limit
  claim is_settled(roots, scope)
    == every sides in 3..scope.limit { is_settled_on(roots, scope.order, sides) }

  if scope.is_empty() { return }
  tight = scope.below(scope.sides() + 1)
  settled_on_each(roots, scope.smaller())
  if is_settled_on_largest(roots, scope) { limit_is_ignored(roots, scope, tight) }
}

// Sparse sums

// A sum is settled on a polygon if it uses fewer than half of the corners.
pub proof fn sparse_is_settled(roots: [Root], scope: Scope, used: [Int]) {
  require 2 * used.size < scope.sides(), every root in roots { used.has(scope.corner(root.steps)) }
  claim is_settled_on_largest(roots, scope)

  prove every point: Point { is_settled_at(roots, scope, point.steps) } by {
    prove every corner in 0..scope.sides() {
      used.has(corner) or is_bare(roots, scope, point.steps, corner)
    } by {
      unused_is_bare(roots, scope, point.steps, corner)
    }

    most_are_bare(roots, scope, point.steps, used)
  }
}

proof fn unused_is_bare(roots: [Root], scope: Scope, point: Int, corner: Int) {
  require 0 <= corner < scope.sides(), every root in roots { scope.corner(root.steps) != corner }
  claim is_bare(roots, scope, point, corner)

  prove every other: Point {
    held(roots, scope.order, scope.at_corner(other.steps, corner)) == 0
  } by {
    there = scope.at_corner(other.steps, corner)
    root = readings.root_at(roots, scope.order, there)
    scope.reaches_corner(other.steps, corner)
    scope.smaller().turns_stay_in_group(root.steps, there)
    scope.group_splits(root.steps, there)
  }
}

proof fn most_are_bare(roots: [Root], scope: Scope, point: Int, used: [Int]) {
  require 2 * used.size < scope.sides(),
    every corner in 0..scope.sides() { used.has(corner) or is_bare(roots, scope, point, corner) }
  claim is_settled_at(roots, scope, point)

  winner = commonest(roots, scope, point)
  bare_count_is_large(roots, scope, point, used, scope.sides())
  bare_corners_compete(roots, scope, point, scope.sides())
  tally_against_bare(roots, scope, point, winner, scope.sides())
  tally_grows(roots, scope, point, winner, winner + 1, scope.sides())
}

spec fn bare_count(roots: [Root], scope: Scope, point: Int, end: Int) -> Int {
  if end <= 0 {
    0
  } else {
    bare_count(roots, scope, point, end - 1) + Int(is_bare(roots, scope, point, end - 1))
  }
}

proof fn bare_count_is_large(roots: [Root], scope: Scope, point: Int, used: [Int], end: Int) {
  require end >= 0,
    every corner in 0..end { used.has(corner) or is_bare(roots, scope, point, corner) }
  claim bare_count(roots, scope, point, end) + used.count(corner => 0 <= corner < end) >= end

  if end > 0 { bare_count_is_large(roots, scope, point, used, end - 1) }
}

proof fn tally_against_bare(roots: [Root], scope: Scope, point: Int, corner: Int, end: Int) {
  require end >= 0
  claim if is_bare(roots, scope, point, corner) {
    tally(roots, scope, point, corner, end) >= bare_count(roots, scope, point, end)
  } else {
    tally(roots, scope, point, corner, end) + bare_count(roots, scope, point, end) <= end
  }

  if end > 0 { tally_against_bare(roots, scope, point, corner, end - 1) }
}

proof fn tally_grows(roots: [Root], scope: Scope, point: Int, corner: Int, end: Int, later: Int) {
  require end <= later
  decreases later - end
  claim tally(roots, scope, point, corner, end) <= tally(roots, scope, point, corner, later)

  if end < later { tally_grows(roots, scope, point, corner, end, later - 1) }
}

proof fn bare_corners_compete(roots: [Root], scope: Scope, point: Int, end: Int) {
  require 0 <= end <= scope.sides(), not scope.is_empty()
  claim tallies(roots, scope, point)[commonest(roots, scope, point)]
    >= bare_count(roots, scope, point, end)

  if end > 0 {
    bare_corners_compete(roots, scope, point, end - 1)
    tally_against_bare(roots, scope, point, end - 1, end)
  }
}

pub proof fn lone_root_is_settled(roots: [Root], scope: Scope) {
  require roots.size <= 1
  decreases scope.limit
  claim is_settled(roots, scope)

  if not scope.is_empty() {
    lone_root_is_settled(roots, scope.smaller())
    sparse_is_settled(roots, scope, roots.map(root => scope.corner(root.steps)))
  }
}

pub proof fn empty_group_is_settled(roots: [Root], scope: Scope, point: Int) {
  require not scope.is_empty(),
    every root in roots { scope.group(root.steps) != scope.group(point) }
  claim is_settled_at(roots, scope, point)

  corner = commonest(roots, scope, point)
  prove every other: Point {
    if scope.group(other.steps) == scope.group(point) {
      held(roots, scope.order, scope.at_corner(other.steps, corner)) == 0
    }
  } by {
    scope.reaches_corner(other.steps, corner)
    nothing_in_other_groups(roots, scope, scope.at_corner(other.steps, corner))
  }
}

pub proof fn nothing_in_other_groups(roots: [Root], scope: Scope, point: Int) {
  require every root in roots { scope.group(root.steps) != scope.group(point) }
  claim held(roots, scope.order, point) == 0

  if held(roots, scope.order, point) != 0 {
    scope.turns_stay_in_group(readings.root_at(roots, scope.order, point).steps, point)
  }
}

// Sums that hold the same

pub proof fn settled_is_local(a: [Root], b: [Root], scope: Scope, point: Int) {
  require not scope.is_empty(), hold_the_same(a, b, scope, point, 0), is_settled_at(a, scope, point)
  claim is_settled_at(b, scope, point)

  prove every corner in 0..scope.sides() {
    every other: Point {
      if scope.group(other.steps) == scope.group(point) {
        held(a, scope.order, scope.at_corner(other.steps, corner))
          == held(b, scope.order, scope.at_corner(other.steps, corner))
      }
    }
  } by {
    scope.reaches_corner(other.steps, corner)
  }

  same_commonest(a, scope, point, b, scope, point)
}

pub proof fn reordering_stays_settled(a: [Root], b: [Root], scope: Scope) {
  require is_settled(a, scope),
    every point: Point {
      held(a, scope.order, point.steps) == held(b, scope.order, point.steps)
    }

  decreases scope.limit
  claim is_settled(b, scope)

  if scope.is_empty() { return }
  reordering_stays_settled(a, b, scope.smaller())
  prove every point: Point { is_settled_at(b, scope, point.steps) } by {
    settled_is_local(a, b, scope, point.steps)
  }
}

// Settled sums can be put together if they have no group in common.
pub proof fn joining_stays_settled(a: [Root], b: [Root], scope: Scope) {
  require is_settled(a, scope), is_settled(b, scope)
  require every left in a {
    every right in b { scope.group(left.steps) != scope.group(right.steps) }
  }

  decreases scope.limit
  claim is_settled(a + b, scope)

  if scope.is_empty() { return }
  prove every left in a {
    every right in b {
      scope.smaller().group(left.steps) != scope.smaller().group(right.steps)
    }
  } by {
    scope.group_splits(left.steps, right.steps)
  }

  joining_stays_settled(a, b, scope.smaller())
  prove every point: Point { is_settled_at(a + b, scope, point.steps) } by {
    is_left = any root in a { scope.group(root.steps) == scope.group(point.steps) }
    (own, rest) = if is_left { (a, b) } else { (b, a) }
    prove every other: Point {
      if scope.group(other.steps) == scope.group(point.steps) {
        held(own, scope.order, other.steps) == held(a + b, scope.order, other.steps)
      }
    } by {
      nothing_in_other_groups(rest, scope, other.steps)
    }

    settled_is_local(own, a + b, scope, point.steps)
  }
}
