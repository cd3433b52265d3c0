// The code compares corners by listing their roots. These lemmas show that the lists agree just
// when the corners are alike, and that taking the commonest list off every corner settles a group.
import ./canonical { are_apart }
import ./corners
import ./divisibility { divides, over, remainder }
import ./exact { Root }
import ./readings { Point, held, reading }
import ./scopes { Scope }
import ./settled { are_alike, commonest, is_bare, is_settled, is_settled_at }

// The group that a point is in.
pub spec data Group { scope: Scope, point: Int }

pub spec fn Group.has(self, point: Int) -> Bool {
  0 <= point < @scope.order and @scope.group(point) == @scope.group(@point)
}

pub spec fn Group.has_all(self, roots: [Root]) -> Bool {
  every root in roots { @has(root.steps) }
}

// Orders points by their corners, starting with the largest polygon's.
pub spec fn precedes(scope: Scope, a: Int, b: Int) -> Bool {
  opaque

  decreases scope.limit

  if scope.is_empty() { return false }
  if scope.corner(a) == scope.corner(b) {
    precedes(scope.smaller(), a, b)
  } else {
    scope.corner(a) < scope.corner(b)
  }
}

// Whether some roots are in that order, and none has a coefficient of zero.
pub spec fn are_arranged(roots: [Root], scope: Scope) -> Bool {
  (every root in roots { root.coefficient != 0 }) and every j in 0..roots.size {
    every i in 0..j { precedes(scope, roots[i].steps, roots[j].steps) }
  }
}

proof fn precedes_one_way(scope: Scope, a: Int, b: Int) {
  decreases scope.limit
  claim not (precedes(scope, a, b) and precedes(scope, b, a))

  if not scope.is_empty() { precedes_one_way(scope.smaller(), a, b) }
}

proof fn precedes_when_moved(scope: Scope, a: Int, a_move: Int, b: Int, b_move: Int) {
  require scope.is_unmoved_by(a_move), scope.is_unmoved_by(b_move)
  decreases scope.limit
  claim precedes(scope, a + a_move, b + b_move) == precedes(scope, a, b)

  if not scope.is_empty() {
    precedes_when_moved(scope.smaller(), a, a_move, b, b_move)
    corners.corner_is_kept(scope.order, scope.sides(), a, a_move)
  }
}

pub proof fn arranged_are_apart(roots: [Root], scope: Scope, order: Int) {
  require are_arranged(roots, scope), every root in roots { 0 <= root.steps < order }
  claim are_apart(roots, order)
  claim roots.strictly_sorted((a, b) => precedes(scope, a.steps, b.steps))

  prove every j in 0..roots.size {
    every i in 0..j { not precedes(scope, roots[j].steps, roots[i].steps) }
  } by {
    precedes_one_way(scope, roots[i].steps, roots[j].steps)
  }
}

// The roots on one corner of the largest polygon, each moved to its place below one step.
pub spec fn on_corner(roots: [Root], scope: Scope, corner: Int) -> [Root] {
  last = roots.last() else return []
  earlier = on_corner(roots[..roots.size - 1], scope, corner)
  if scope.corner(last.steps) != corner { return earlier }
  earlier + [Root { ..last, steps: remainder(last.steps, scope.step()) }]
}

pub proof fn held_on_corner(roots: [Root], scope: Scope, corner: Int, point: Int) {
  require 0 <= corner < scope.sides()
  claim held(roots, scope.order, scope.at_corner(point, corner))
    == held(on_corner(roots, scope, corner), scope.step(), point)

  if roots.last() is some(last) {
    held_on_corner(roots[..roots.size - 1], scope, corner, point)
    same_point_on_corner(scope, corner, last.steps, point)
  }
}

proof fn same_point_on_corner(scope: Scope, corner: Int, a: Int, b: Int) {
  require 0 <= corner < scope.sides()
  claim divides(scope.order, a - scope.at_corner(b, corner))
    == (scope.corner(a) == corner and divides(scope.step(), remainder(a, scope.step()) - b))

  (step, there) = (scope.step(), scope.at_corner(b, corner))
  scope.reaches_corner(b, corner)

  if divides(step, a - there) {
    steps = over(a - there, step)
    corners.corner_after_steps(scope.order, scope.sides(), there, steps)
    divisibility.division_is(corner, scope.sides(), 0, corner)
    divisibility.same_remainder(scope.sides(), corner + steps, corner)
    divisibility.factor_cancels(scope.sides(), steps, step)
  }
}

pub proof fn corner_list_is_arranged(roots: [Root], group: Group, corner: Int) {
  spec scope = group.scope
  spec list = on_corner(roots, scope, corner)

  require not scope.is_empty(), group.has_all(roots), are_arranged(roots, scope)

  claim group.has_all(list) and are_arranged(list, scope.smaller())
  claim every root in list { root.steps < scope.step() }

  if roots.last() is some(last) {
    rest = roots[..roots.size - 1]
    corner_list_is_arranged(rest, group, corner)
    scope.steps_stay_in_group(last.steps, -over(last.steps, scope.step()))
    if scope.corner(last.steps) == corner { corner_list_precedes(rest, scope, last.steps) }
  }
}

proof fn corner_list_precedes(roots: [Root], scope: Scope, next: Int) {
  require not scope.is_empty(), every root in roots { precedes(scope, root.steps, next) }
  claim every root in on_corner(roots, scope, scope.corner(next)) {
    precedes(scope.smaller(), root.steps, remainder(next, scope.step()))
  }

  if roots.last() is some(last) {
    corner_list_precedes(roots[..roots.size - 1], scope, next)
    (a, b) = (-over(last.steps, scope.step()), -over(next, scope.step()))
    scope.steps_keep_smaller_corners(a)
    scope.steps_keep_smaller_corners(b)
    precedes_when_moved(scope.smaller(), last.steps, a * scope.step(), next, b * scope.step())
  }
}

pub proof fn lists_show_likeness(roots: [Root], group: Group, i: Int, j: Int) {
  spec scope = group.scope

  require 0 <= i < scope.sides(),
    0 <= j < scope.sides(),
    group.has_all(roots),
    are_arranged(roots, scope)

  claim (on_corner(roots, scope, i) == on_corner(roots, scope, j))
    == are_alike(roots, scope, group.point, i, j)

  (a, b) = (on_corner(roots, scope, i), on_corner(roots, scope, j))
  if a == b {
    prove every other: Point {
      held(roots, scope.order, scope.at_corner(other.steps, i))
        == held(roots, scope.order, scope.at_corner(other.steps, j))
    } by {
      held_on_corner(roots, scope, i, other.steps)
      held_on_corner(roots, scope, j, other.steps)
    }
  } else if are_alike(roots, scope, group.point, i, j) {
    prove every point in 0..scope.step() {
      held(a, scope.step(), point) == held(b, scope.step(), point)
    } by {
      held_on_corner(roots, scope, i, point)
      held_on_corner(roots, scope, j, point)
      if scope.group(point) != scope.group(group.point) {
        scope.reaches_corner(point, i)
        settled.nothing_in_other_groups(roots, scope, scope.at_corner(point, i))
      }
    }

    corner_list_is_arranged(roots, group, i)
    corner_list_is_arranged(roots, group, j)
    arranged_are_apart(a, scope.smaller(), scope.step())
    arranged_are_apart(b, scope.smaller(), scope.step())
    canonical.same_roots(a, b, scope.step())
    canonical.same_roots(b, a, scope.step())
    same_members_sorted(a, b, (x, y) => precedes(scope.smaller(), x.steps, y.steps))
  }
}

pub proof fn empty_list_is_bare(roots: [Root], scope: Scope, point: Int, corner: Int) {
  require 0 <= corner < scope.sides(), on_corner(roots, scope, corner).size == 0
  claim is_bare(roots, scope, point, corner)

  prove every other: Point {
    held(roots, scope.order, scope.at_corner(other.steps, corner)) == 0
  } by {
    held_on_corner(roots, scope, corner, other.steps)
  }
}

// The negative of a root at each of the first corners of its polygon.
pub spec fn negatives_around(root: Root, step: Int, count: Int) -> [Root] {
  if count <= 0 { return [] }
  negatives_around(root, step, count - 1)
    + [Root { steps: root.steps + step * (count - 1), coefficient: -root.coefficient }]
}

pub proof fn held_around(root: Root, group: Group, count: Int, point: Int) {
  spec scope = group.scope

  require 0 <= root.steps < scope.step(), 0 <= count <= scope.sides(), not scope.is_empty()

  spec is_passed = divides(scope.step(), root.steps - point)
    and remainder(point, scope.order) < count * scope.step()
  claim held(negatives_around(root, scope.step(), count), scope.order, point)
    == if is_passed { -root.coefficient } else { 0 }

  if count == 0 { return }
  (step, place) = (scope.step(), remainder(point, scope.order))
  last = root.steps + step * (count - 1)
  held_around(root, group, count - 1, point)
  divisibility.division_is(last, scope.order, 0, last)
  divisibility.same_remainder(scope.order, last, point)
  divisibility.division_is(root.steps, step, 0, root.steps)
  divisibility.same_remainder(step, root.steps, point)
  divisibility.division_is(
    point,
    step,
    over(point, scope.order) * scope.sides() + over(place, step),
    remainder(place, step),
  )
  if (count - 1) * step <= place < count * step {
    divisibility.division_is(place, step, count - 1, place - (count - 1) * step)
  }
}

pub proof fn negatives_stay_in_group(root: Root, group: Group, count: Int) {
  require group.has(root.steps),
    root.steps < group.scope.step(),
    count <= group.scope.sides(),
    not group.scope.is_empty()
  claim group.has_all(negatives_around(root, group.scope.step(), count))

  if count > 0 {
    negatives_stay_in_group(root, group, count - 1)
    group.scope.steps_stay_in_group(root.steps, count - 1)
  }
}

// Whether `after` holds what `before` does, less `common` at every corner.
pub spec fn is_less_at_corners(
  after: [Root],
  before: [Root],
  common: [Root],
  scope: Scope,
) -> Bool {
  every point: Point {
    held(after, scope.order, point.steps)
      == held(before, scope.order, point.steps) - held(common, scope.step(), point.steps)
  }
}

pub spec fn have_same_readings(a: [Root], b: [Root], scope: Scope) -> Bool {
  every point: Point {
    reading(a, scope, point.steps) == reading(b, scope, point.steps)
  }
}

// The subtraction empties the commonest corner, and doesn't change which one that is.
pub proof fn subtraction_settles(
  before: [Root],
  subtracted: [Root],
  after: [Root],
  scope: Scope,
  point: Int,
) {
  require not scope.is_empty(),
    is_settled(before, scope.smaller()),
    is_settled(after, scope.smaller())
  require is_less_at_corners(
    subtracted,
    before,
    on_corner(before, scope, commonest(before, scope, point)),
    scope,
  )
  require have_same_readings(subtracted, before, scope),
    have_same_readings(after, subtracted, scope.smaller())
  claim is_settled_at(after, scope, point)

  (smaller, corner) = (scope.smaller(), commonest(before, scope, point))
  prove every other: Point {
    reading(before, scope, other.steps) == reading(after, scope, other.steps)
  } by {
    readings.reading_by_largest(subtracted, scope, other.steps)
    readings.reading_by_largest(after, scope, other.steps)
  }

  settled.readings_decide_commonest(before, after, scope, point, 0)
  prove every other: Point {
    held(subtracted, scope.order, scope.at_corner(other.steps, corner)) == 0
  } by {
    there = scope.at_corner(other.steps, corner)
    held_on_corner(before, scope, corner, there)
  }

  prove every other: Point {
    if scope.group(other.steps) == scope.group(point) {
      held(after, scope.order, scope.at_corner(other.steps, corner)) == 0
    }
  } by {
    there = scope.at_corner(other.steps, corner)
    scope.reaches_corner(other.steps, corner)
    prove every near: Point {
      if smaller.group(near.steps) == smaller.group(there) {
        reading(after, smaller, near.steps) == reading([], smaller, near.steps)
      }
    } by {
      scope.group_splits(near.steps, there)
      settled.bare_reads_zero(subtracted, scope, point, near.steps)
    }

    settled.lone_root_is_settled([], smaller)
    settled.settled_is_unique(after, [], smaller, there, 0)
  }
}

pub proof fn settled_group_is_settled(roots: [Root], group: Group) {
  spec scope = group.scope

  require not scope.is_empty(),
    group.has_all(roots),
    is_settled(roots, scope.smaller()),
    is_settled_at(roots, scope, group.point)

  claim is_settled(roots, scope)

  prove every point: Point { is_settled_at(roots, scope, point.steps) } by {
    if scope.group(point.steps) == scope.group(group.point) {
      settled.same_commonest(roots, scope, point.steps, roots, scope, group.point)
    } else {
      settled.empty_group_is_settled(roots, scope, point.steps)
    }
  }
}

// Whether some roots are what settling a group gives.
pub spec fn Group.is_settled_as(self, roots: [Root]) -> Bool {
  @has_all(roots) and are_arranged(roots, @scope) and is_settled(roots, @scope)
}

// Whether each corner of the largest polygon is settled in itself.
pub spec fn Group.has_settled_corners(self, roots: [Root]) -> Bool {
  @has_all(roots) and are_arranged(roots, @scope) and is_settled(roots, @scope.smaller())
}

// The part of this group that's on a point's corner.
pub spec fn Group.part_with(self, point: Int) -> Group { Group { scope: @scope.smaller(), point } }

pub proof fn next_corner_joins(earlier: [Root], next: [Root], group: Group, point: Int) {
  spec scope = group.scope

  require not scope.is_empty(),
    group.has(point),
    group.has_settled_corners(earlier),
    group.part_with(point).is_settled_as(next)
  require every root in earlier { scope.corner(root.steps) < scope.corner(point) }

  claim group.has_settled_corners(earlier + next)
  claim every root in earlier + next { scope.corner(root.steps) <= scope.corner(point) }

  prove every root in next {
    group.has(root.steps) and scope.corner(root.steps) == scope.corner(point)
  } by {
    scope.group_splits(root.steps, point)
  }

  prove every root in earlier {
    scope.smaller().group(root.steps) != scope.smaller().group(point)
  } by {
    scope.group_splits(root.steps, point)
  }

  settled.joining_stays_settled(earlier, next, scope.smaller())
}
