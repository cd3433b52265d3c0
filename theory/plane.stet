// What the package's claims mean by a cross product and a line, and the laws of those.
import ./exact { Exact, Ratio }

// For the points (a, b) and (c, d), this is ad - bc.
pub spec fn cross(u: Exact, v: Exact) -> Exact { u.mirrored().times(v).imaginary_part() }

// The line that's made by going from `start` by multiples of `step`.
pub spec data Course { start: Exact, step: Exact }

pub spec fn Course.between(from: Exact, to: Exact) -> Course {
  Course { start: from, step: to.minus(from) }
}

pub spec fn Course.at(self, share: Exact) -> Exact { @start.plus(share.times(@step)) }

// This is positive for a point on the left, and negative for one on the right.
pub spec fn Course.offset(self, point: Exact) -> Exact { cross(@step, point.minus(@start)) }

pub spec fn Course.has(self, point: Exact) -> Bool { @offset(point).is_zero() }

pub spec fn Course.turn_to(self, other: Course) -> Exact { cross(@step, other.step) }

pub spec fn Course.crosses(self, other: Course) -> Bool { not @turn_to(other).is_zero() }

pub spec fn Course.is_in_line_with(self, other: Course) -> Bool {
  not @crosses(other) and @has(other.start) and other.has(@start)
}

pub spec fn Course.is_parallel_to(self, other: Course) -> Bool {
  not @crosses(other) and not @is_in_line_with(other)
}

// Whether a rational multiple of the step leads to the other line.
pub spec fn Course.reaches_rationally(self, other: Course) -> Bool {
  any ratio: Ratio {
    other.has(@at(Exact.fraction(ratio.numerator, ratio.denominator)))
  }
}

// Cross products

pub proof fn cross_respects(u: Exact, same_u: Exact, v: Exact, same_v: Exact) {
  require u.equals(same_u), v.equals(same_v)
  claim cross(u, v).equals(cross(same_u, same_v))

  exact.mirrored_respects(u, same_u)
  exact.times_respects(u.mirrored(), same_u.mirrored(), v, same_v)
  exact.imaginary_part_respects(u.mirrored().times(v), same_u.mirrored().times(same_v))
}

pub proof fn cross_is_real(u: Exact, v: Exact) {
  claim cross(u, v).is_real()

  exact.real_part_is_real(u.mirrored().times(v).times(Exact.root(-1, 4)))
}

proof fn cross_swaps(u: Exact, v: Exact) {
  claim cross(v, u).equals(cross(u, v).negated())

  product = u.mirrored().times(v)
  exact.times_commutes(v.mirrored(), u)
  exact.mirrored_product(u.mirrored(), v)
  exact.equals_both_ways(product.mirrored(), u.times(v.mirrored()))
  exact.imaginary_part_respects(v.mirrored().times(u), product.mirrored())
  exact.imaginary_part_of_mirrored(product)
}

proof fn cross_of_negated(u: Exact, v: Exact) {
  claim cross(u, v.negated()).equals(cross(u, v).negated())

  exact.times_negated(u.mirrored(), v)
  exact.imaginary_part_respects(u.mirrored().times(v.negated()), u.mirrored().times(v).negated())
  exact.imaginary_part_of_negated(u.mirrored().times(v))
}

proof fn cross_of_difference(u: Exact, v: Exact, w: Exact) {
  claim cross(u, v.minus(w)).equals(cross(u, v).minus(cross(u, w)))

  (first, second) = (u.mirrored().times(v), u.mirrored().times(w.negated()))
  exact.times_sum(u.mirrored(), v, w.negated())
  exact.imaginary_part_respects(u.mirrored().times(v.minus(w)), first.plus(second))
  exact.imaginary_part_of_sum(first, second)
  cross_of_negated(u, w)
  exact.plus_respects(cross(u, v), cross(u, v), cross(u, w.negated()), cross(u, w).negated())
}

proof fn cross_of_multiple(u: Exact, real: Exact, v: Exact) {
  require real.is_real()
  claim cross(u, real.times(v)).equals(real.times(cross(u, v)))

  mirror = u.mirrored()
  exact.times_commutes(mirror, real.times(v))
  exact.factor_moves(real, mirror, v)
  exact.imaginary_part_respects(mirror.times(real.times(v)), real.times(mirror.times(v)))
  exact.imaginary_part_of_multiple(real, mirror.times(v))
}

pub proof fn shear_keeps_cross(u: Exact, v: Exact, sheared: Exact) {
  require sheared.equals(v.minus(u)) or sheared.equals(v.plus(u))
  claim cross(u, sheared).equals(cross(u, v))

  if sheared.equals(v.minus(u)) {
    cross_respects(u, u, sheared, v.minus(u))
    own_step_is_ignored(u, v)
  } else {
    // Taking u off the sum gives v again.
    exact.plus_commutes(v, u)
    exact.minus_respects(sheared, u.plus(v), u, u)
    exact.difference_cancels(u, v)

    // So this is the first case backward.
    own_step_is_ignored(u, sheared)
    exact.equals_both_ways(cross(u, sheared.minus(u)), cross(u, sheared))
  }
}

proof fn own_step_is_ignored(u: Exact, v: Exact) {
  claim cross(u, v.minus(u)).equals(cross(u, v))

  (product, zero) = (cross(u, v), Exact.fraction(0, 1))
  cross_of_difference(u, v, u)
  cross_swaps(u, u)
  exact.only_zero_is_its_own_negative(cross(u, u))
  exact.plus_respects(product, product, cross(u, u).negated(), zero)
  exact.plus_commutes(product, zero)
  exact.zero_adds_nothing(product)
}

// Lines

pub proof fn Course.has_respects(self, point: Exact, same: Exact) {
  require point.equals(same), @has(same)
  claim @has(point)

  exact.minus_respects(point, same, @start, @start)
  cross_respects(@step, @step, point.minus(@start), same.minus(@start))
}

// Any real multiple of the step stays on the line.
pub proof fn Course.has_its_points(self, share: Exact) {
  require share.is_real()
  claim @has(@at(share))

  exact.difference_cancels(@start, share.times(@step))
  cross_respects(@step, @step, @at(share).minus(@start), share.times(@step))
  cross_of_multiple(@step, share, @step)
  cross_swaps(@step, @step)
  exact.only_zero_is_its_own_negative(cross(@step, @step))
  exact.zero_times(cross(@step, @step), share)
}

// Which multiple of the step leads to the other line.
proof fn Course.reaches(self, other: Course, share: Exact) {
  require share.is_real()

  spec gap = other.start.minus(@start)
  claim other.has(@at(share))
    == share.times(cross(other.step, @step)).equals(cross(other.step, gap))

  (step, needed) = (share.times(@step), cross(other.step, gap))
  made = share.times(cross(other.step, @step))
  exact.difference_after_step(@start, step, other.start)
  cross_respects(other.step, other.step, @at(share).minus(other.start), step.minus(gap))
  cross_of_difference(other.step, step, gap)
  cross_of_multiple(other.step, share, @step)
  exact.minus_respects(cross(other.step, step), made, needed, needed)
  exact.equals_both_ways(other.offset(@at(share)), made.minus(needed))
  exact.no_difference_means_equal(made, needed)
}

// Whichever of two equal numbers is put on either side, an equation is just as true.
proof fn same_equation(a: Exact, same_a: Exact, b: Exact, same_b: Exact) {
  require a.equals(same_a), b.equals(same_b)
  claim a.equals(b) == same_a.equals(same_b)

  exact.equals_both_ways(a, same_a)
}

// The cross products that Cramer's rule takes from two lines, or numbers that equal them.
pub spec data Cramer { turn: Exact, along_first: Exact, along_second: Exact }

pub spec fn Cramer.is_of(self, first: Course, second: Course) -> Bool {
  gap = second.start.minus(first.start)
  @turn.equals(first.turn_to(second))
    and @along_first.equals(cross(gap, second.step))
    and @along_second.equals(cross(gap, first.step))
}

proof fn gap_reverses(first: Course, second: Course) {
  claim cross(second.start.minus(first.start), first.step)
    .equals(first.offset(second.start).negated())
  claim cross(second.start.minus(first.start), second.step).equals(second.offset(first.start))

  gap = second.start.minus(first.start)
  cross_swaps(first.step, gap)
  cross_swaps(second.step, gap)
  exact.difference_reverses(second.start, first.start)
  cross_respects(second.step, second.step, first.start.minus(second.start), gap.negated())
  cross_of_negated(second.step, gap)
  exact.equals_both_ways(second.offset(first.start), cross(second.step, gap).negated())
}

pub proof fn Cramer.finds_one_line(self, first: Course, second: Course) {
  require @is_of(first, second)
  claim @turn.is_zero() == first.turn_to(second).is_zero()
  claim @along_first.is_zero() == second.has(first.start)
  claim @along_second.is_zero() == first.has(second.start)

  gap_reverses(first, second)
  exact.negated_zero(first.offset(second.start))
}

pub proof fn Cramer.crosses_along_first(self, first: Course, second: Course, share: Exact) {
  require @is_of(first, second), share.is_real()
  claim second.has(first.at(share)) == share.times(@turn).equals(@along_first)

  gap = second.start.minus(first.start)
  (back, needed) = (cross(second.step, first.step), cross(second.step, gap))
  first.reaches(second, share)
  cross_swaps(second.step, first.step)
  exact.times_respects(share, share, @turn, back.negated())
  exact.times_negated(share, back)
  same_equation(share.times(@turn), share.times(back).negated(), @along_first, needed.negated())
  negatives_are_equal(share.times(back), needed)
}

proof fn negatives_are_equal(a: Exact, b: Exact) {
  claim a.negated().equals(b.negated()) == a.equals(b)

  if a.equals(b) { exact.negated_respects(a, b) }
}

pub proof fn Cramer.crosses_along_second(self, first: Course, second: Course, share: Exact) {
  require @is_of(first, second), share.is_real()
  claim first.has(second.at(share)) == share.times(@turn).equals(@along_second)

  (gap, back) = (second.start.minus(first.start), first.start.minus(second.start))
  second.reaches(first, share)
  exact.times_respects(share, share, @turn, first.turn_to(second))
  cross_swaps(first.step, gap)
  exact.difference_reverses(second.start, first.start)
  cross_respects(first.step, first.step, back, gap.negated())
  cross_of_negated(first.step, gap)
  exact.equals_both_ways(cross(first.step, back), cross(first.step, gap).negated())
  same_equation(
    share.times(@turn),
    share.times(first.turn_to(second)),
    @along_second,
    cross(first.step, back),
  )
}

pub proof fn Cramer.finds_rational_crossings(self, first: Course, second: Course) {
  require @is_of(first, second)
  claim first.reaches_rationally(second) == @along_first.is_rational_multiple_of(@turn)
  claim second.reaches_rationally(first) == @along_second.is_rational_multiple_of(@turn)

  prove every ratio: Ratio {
    share = Exact.fraction(ratio.numerator, ratio.denominator)
    second.has(first.at(share)) == share.times(@turn).equals(@along_first)
      and first.has(second.at(share)) == share.times(@turn).equals(@along_second)
  } by {
    @crosses_along_first(first, second, Exact.fraction(ratio.numerator, ratio.denominator))
    @crosses_along_second(first, second, Exact.fraction(ratio.numerator, ratio.denominator))
  }
}

pub proof fn ends_are_whole_steps(from: Exact, to: Exact) {
  spec course = Course.between(from, to)
  claim from.equals(course.at(Exact.fraction(0, 1))) and to.equals(course.at(Exact.fraction(1, 1)))

  (zero, one) = (Exact.fraction(0, 1), Exact.fraction(1, 1))
  exact.zero_times(zero, course.step)
  exact.plus_respects(from, from, zero.times(course.step), zero)
  exact.plus_commutes(from, zero)
  exact.zero_adds_nothing(from)
  exact.equals_both_ways(course.at(zero), from)

  exact.times_one(course.step)
  exact.plus_respects(from, from, one.times(course.step), course.step)
  exact.plus_commutes(from, course.step)
  exact.difference_cancels(to, from)
}

// Two lines that reach the same point by whole steps cross there, unless they're one line.
pub proof fn lines_share_point(first: Course, j: Int, second: Course, k: Int, point: Exact) {
  spec along_first = Exact.fraction(j, 1)
  spec along_second = Exact.fraction(k, 1)

  require point.equals(first.at(along_first)), point.equals(second.at(along_second))

  claim first.has(point) and second.has(point) and first.reaches_rationally(second)
  claim first.crosses(second) or first.is_in_line_with(second)

  exact.fraction_is_real(j, 1)

  // Each line has the point that it reaches, and so has the equal one that the other reaches.
  first.has_its_points(along_first)
  second.has_its_points(along_second)
  second.has_respects(first.at(along_first), point)
  first.has_respects(second.at(along_second), point)

  if not first.crosses(second) {
    gap = second.start.minus(first.start)
    cramer = Cramer {
      turn: first.turn_to(second),
      along_first: cross(gap, second.step),
      along_second: cross(gap, first.step),
    }

    cramer.finds_one_line(first, second)
    cramer.crosses_along_first(first, second, along_first)
    cramer.crosses_along_second(first, second, along_second)
    exact.zero_times(cramer.turn, along_first)
    exact.zero_times(cramer.turn, along_second)
    exact.equals_both_ways(along_first.times(cramer.turn), cramer.along_first)
    exact.equals_both_ways(along_second.times(cramer.turn), cramer.along_second)
  }
}
