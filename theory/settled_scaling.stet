// Whether a sum is settled doesn't depend on the circle that it's written in, or on a common
// factor.
part of settled

// The scope that has all of a circle's polygons.
pub spec fn whole_circle(order: Int) -> Scope {
  require order > 0

  Scope { order, limit: order + 1 }
}

// Whether `fine` is `coarse` times a factor, written in a circle that's `stretch` times finer.
pub spec fn is_scaled(fine: [Root], coarse: [Root], stretch: Int, factor: Int) -> Bool {
  stretch > 0 and factor != 0 and fine.size == coarse.size and every i in 0..fine.size {
    fine[i].steps == coarse[i].steps * stretch
      and fine[i].coefficient == coarse[i].coefficient * factor
  }
}

pub proof fn scaling_stays_settled(
  fine: [Root],
  coarse: [Root],
  stretch: Int,
  factor: Int,
  order: Int,
) {
  require order > 0, is_scaled(fine, coarse, stretch, factor)
  claim is_settled(fine, whole_circle(order * stretch)) == is_settled(coarse, whole_circle(order))

  settled_on_each(fine, whole_circle(order * stretch))
  prove every sides in 3..order * stretch + 1 {
    is_settled_on(fine, order * stretch, sides) == is_settled_on(coarse, order, sides)
      and (sides <= order or not has_polygon(order, sides))
  } by {
    scope = Scope { order, limit: sides + 1 }
    if has_polygon(order, sides) {
      scaling_on_largest(fine, coarse, stretch, factor, scope)
    } else if has_polygon(order * stretch, sides) {
      // Only the finer circle has this polygon, so every root is at its first corner.
      prove scope.finer(stretch).sides() == sides
      prove every i in 0..fine.size { scope.finer(stretch).corner(fine[i].steps) == 0 } by {
        corners.corner_in_finer_circle(order, sides, coarse[i].steps, stretch)
        corners.no_polygon_no_corner(order, sides, coarse[i].steps)
      }

      sparse_is_settled(fine, scope.finer(stretch), [0])
    }
  }
}

proof fn scaling_on_largest(fine: [Root], coarse: [Root], stretch: Int, factor: Int, scope: Scope) {
  require is_scaled(fine, coarse, stretch, factor),
    not scope.is_empty(),
    scope.finer(stretch).sides() == scope.sides()
  claim is_settled_on_largest(fine, scope.finer(stretch)) == is_settled_on_largest(coarse, scope)

  finer = scope.finer(stretch)
  if is_settled_on_largest(fine, finer) {
    prove every point: Point { is_settled_at(coarse, scope, point.steps) } by {
      scaling_at(fine, coarse, stretch, factor, scope, point.steps * stretch, point.steps)
    }
  }

  if is_settled_on_largest(coarse, scope) {
    prove every point: Point { is_settled_at(fine, finer, point.steps) } by {
      if fine.find_where(root => finer.group(root.steps) == finer.group(point.steps)) is some(i) {
        scaling_at(fine, coarse, stretch, factor, scope, point.steps, coarse[i].steps)
      } else {
        empty_group_is_settled(fine, finer, point.steps)
      }
    }
  }
}

proof fn scaling_at(
  fine: [Root],
  coarse: [Root],
  stretch: Int,
  factor: Int,
  scope: Scope,
  fine_point: Int,
  point: Int,
) {
  require is_scaled(fine, coarse, stretch, factor),
    not scope.is_empty(),
    scope.finer(stretch).sides() == scope.sides()
  require scope.finer(stretch).group(fine_point) == scope.finer(stretch).group(point * stretch)
  claim is_settled_at(fine, scope.finer(stretch), fine_point) == is_settled_at(coarse, scope, point)

  finer = scope.finer(stretch)
  prove every i in 0..scope.sides() {
    every j in 0..scope.sides() {
      are_alike(fine, finer, fine_point, i, j) == are_alike(coarse, scope, point, i, j)
    }
  } by {
    if are_alike(fine, finer, fine_point, i, j) {
      prove every other: Point {
        if scope.group(other.steps) == scope.group(point) {
          held(coarse, scope.order, scope.at_corner(other.steps, i))
            == held(coarse, scope.order, scope.at_corner(other.steps, j))
        }
      } by {
        scope.groups_in_finer_circle(stretch, other.steps, point)
        alike_at(fine, finer, fine_point, i, j, Point { steps: other.steps * stretch })
        scaled_corner(fine, coarse, stretch, factor, scope, other.steps * stretch, i)
        scaled_corner(fine, coarse, stretch, factor, scope, other.steps * stretch, j)
        at_i = held(coarse, scope.order, scope.at_corner(other.steps, i))
        at_j = held(coarse, scope.order, scope.at_corner(other.steps, j))
        divisibility.same_multiple(factor, at_i, at_j)
      }
    } else {
      prove every other: Point {
        if finer.group(other.steps) == finer.group(fine_point) {
          held(fine, finer.order, finer.at_corner(other.steps, i))
            == held(fine, finer.order, finer.at_corner(other.steps, j))
        }
      } by {
        scaled_corner(fine, coarse, stretch, factor, scope, other.steps, i)
        scaled_corner(fine, coarse, stretch, factor, scope, other.steps, j)
        scope.groups_in_finer_circle(stretch, over(other.steps, stretch), point)
        alike_at(coarse, scope, point, i, j, Point { steps: over(other.steps, stretch) })
      }
    }
  }

  same_commonest(fine, finer, fine_point, coarse, scope, point)
  scaling_keeps_bare(
    fine,
    coarse,
    stretch,
    factor,
    scope,
    fine_point,
    point,
    commonest(coarse, scope, point),
  )
}

proof fn scaling_keeps_bare(
  fine: [Root],
  coarse: [Root],
  stretch: Int,
  factor: Int,
  scope: Scope,
  fine_point: Int,
  point: Int,
  corner: Int,
) {
  require is_scaled(fine, coarse, stretch, factor),
    not scope.is_empty(),
    scope.finer(stretch).sides() == scope.sides()
  require scope.finer(stretch).group(fine_point) == scope.finer(stretch).group(point * stretch)
  claim is_bare(fine, scope.finer(stretch), fine_point, corner)
    == is_bare(coarse, scope, point, corner)

  finer = scope.finer(stretch)
  if is_bare(fine, finer, fine_point, corner) {
    prove every other: Point {
      if scope.group(other.steps) == scope.group(point) {
        held(coarse, scope.order, scope.at_corner(other.steps, corner)) == 0
      }
    } by {
      scope.groups_in_finer_circle(stretch, other.steps, point)
      bare_at(fine, finer, fine_point, corner, Point { steps: other.steps * stretch })
      is_multiple(other.steps * stretch, stretch, other.steps)
      scaled_corner(fine, coarse, stretch, factor, scope, other.steps * stretch, corner)
    }
  } else if is_bare(coarse, scope, point, corner) {
    prove every other: Point {
      if finer.group(other.steps) == finer.group(fine_point) {
        held(fine, finer.order, finer.at_corner(other.steps, corner)) == 0
      }
    } by {
      scaled_corner(fine, coarse, stretch, factor, scope, other.steps, corner)
      scope.groups_in_finer_circle(stretch, over(other.steps, stretch), point)
    }
  }
}

// A polygon of the finer circle either is one of the coarser circle's, or holds nothing.
proof fn scaled_corner(
  fine: [Root],
  coarse: [Root],
  stretch: Int,
  factor: Int,
  scope: Scope,
  point: Int,
  corner: Int,
) {
  require is_scaled(fine, coarse, stretch, factor),
    not scope.is_empty(),
    scope.finer(stretch).sides() == scope.sides()
  claim held(fine, scope.order * stretch, scope.finer(stretch).at_corner(point, corner))
    == if divides(stretch, point) {
      factor * held(coarse, scope.order, scope.at_corner(over(point, stretch), corner))
    } else {
      0
    }

  finer = scope.finer(stretch)
  there = finer.at_corner(point, corner)
  is_multiple(finer.order, scope.sides(), scope.step() * stretch)
  scaled_point(fine, coarse, stretch, factor, scope.order, there)
  if divides(stretch, point) {
    corners.corner_in_finer_circle(scope.order, scope.sides(), over(point, stretch), stretch)
    is_multiple(there, stretch, scope.at_corner(over(point, stretch), corner))
  }
}

proof fn scaled_point(
  fine: [Root],
  coarse: [Root],
  stretch: Int,
  factor: Int,
  order: Int,
  point: Int,
) {
  require order > 0, is_scaled(fine, coarse, stretch, factor)
  claim held(fine, order * stretch, point)
    == if divides(stretch, point) { factor * held(coarse, order, over(point, stretch)) } else { 0 }

  if fine.size == 0 { return }
  last = fine.size - 1
  scaled_point(fine[..last], coarse[..last], stretch, factor, order, point)
  divisibility.factor_cancels(order, coarse[last].steps - over(point, stretch), stretch)
}
