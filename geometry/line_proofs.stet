// Lemmas that take the laws of the plane to claims about a Pair.
part of cyclotomic

spec fn Way.is_of(self, course: Course) -> Bool {
  @start.value() == course.start and @step.equals(course.step)
}

spec fn Pair.cramer(self) -> plane.Cramer {
  plane.Cramer {
    turn: @turn.value(),
    along_first: @along_first.value(),
    along_second: @along_second.value(),
  }
}

spec fn Pair.is_of(self, first: Course, second: Course) -> Bool {
  @first.is_of(first)
    and @second.is_of(second)
    and @cramer().is_of(first, second)
    and @turn.is_canonical()
    and @along_first.is_canonical()
    and @along_second.is_canonical()
}

proof fn steps_give_cross_products(u: Exact, v: Exact, gap: Exact, first: Course, second: Course) {
  spec true_gap = second.start.minus(first.start)

  require u.equals(first.step), v.equals(second.step), gap.equals(true_gap)

  claim plane.cross(u, v).equals(first.turn_to(second))
  claim plane.cross(gap, v).equals(plane.cross(true_gap, second.step))
  claim plane.cross(gap, u).equals(plane.cross(true_gap, first.step))

  plane.cross_respects(u, first.step, v, second.step)
}

proof fn pair_finds_one_line(pair: Pair, first: Course, second: Course) {
  require pair.is_of(first, second)
  claim pair.turn.is_zero() == not first.crosses(second)
  claim pair.is_in_line() == first.is_in_line_with(second)

  pair.cramer().finds_one_line(first, second)
}

proof fn pair_finds_refusals(pair: Pair) {
  claim every first: Course, second: Course {
    if pair.is_of(first, second) and first.crosses(second) {
      is_too_fine_to_cross(first, second)
        == (pair.turn.is_too_fine()
          and not pair.along_first.value().is_rational_multiple_of(pair.turn.value())
          and not pair.along_second.value().is_rational_multiple_of(pair.turn.value()))
    }
  } by {
    pair.cramer().finds_rational_crossings(first, second)
    prove every turn: Cyclotomic {
      if turn.is_form_of(first.turn_to(second)) { turn.value() == pair.turn.value() }
    } by {
      exact.equals_both_ways(pair.turn.value(), first.turn_to(second))
      canonical.canonical_is_unique(turn.value(), pair.turn.value())
    }
  }
}

// Whether going this share of a way leads to the crossing of whichever lines a pair is of.
spec fn Pair.is_reached_by(self, way: Way, share: Exact) -> Bool {
  every point: Cyclotomic, first: Course, second: Course {
    if @is_of(first, second)
        and point.equals(way.start.value().plus(share.times(way.step.value()))) {
      first.has(point.value()) and second.has(point.value())
    }
  }
}

proof fn way_follows_course(point: Exact, way: Way, share: Exact, course: Course, other: Course) {
  require way.is_of(course), share.is_real(), other.has(course.at(share))
  require point.equals(course.start.plus(share.times(way.step.value())))
  claim course.has(point) and other.has(point)

  exact.times_respects(share, share, way.step.value(), course.step)
  exact.plus_respects(
    course.start,
    course.start,
    share.times(way.step.value()),
    share.times(course.step),
  )
  course.has_its_points(share)
  course.has_respects(point, course.at(share))
}

proof fn real_share_gives_crossing(pair: Pair, share: Exact) {
  require share.is_real()

  spec product = share.times(pair.turn.value())
  claim if product.equals(pair.along_first.value()) { pair.is_reached_by(pair.first, share) }
  claim if product.equals(pair.along_second.value()) { pair.is_reached_by(pair.second, share) }

  prove every point: Cyclotomic, first: Course, second: Course {
    if pair.is_of(first, second)
        and product.equals(pair.along_first.value())
        and point.equals(first.start.plus(share.times(pair.first.step.value()))) {
      first.has(point.value()) and second.has(point.value())
    }
  } by {
    pair.cramer().crosses_along_first(first, second, share)
    way_follows_course(point.value(), pair.first, share, first, second)
  }

  prove every point: Cyclotomic, first: Course, second: Course {
    if pair.is_of(first, second)
        and product.equals(pair.along_second.value())
        and point.equals(second.start.plus(share.times(pair.second.step.value()))) {
      first.has(point.value()) and second.has(point.value())
    }
  } by {
    pair.cramer().crosses_along_second(first, second, share)
  }
}

proof fn rational_share_gives_crossing(pair: Pair, share: Exact) {
  require share.is_rational()

  spec product = share.times(pair.turn.value())
  claim if product.equals(pair.along_first.value()) { pair.is_reached_by(pair.first, share) }
  claim if product.equals(pair.along_second.value()) { pair.is_reached_by(pair.second, share) }

  prove every ratio: exact.Ratio {
    if share.equals(Exact.fraction(ratio.numerator, ratio.denominator)) { share.is_real() }
  } by {
    exact.fraction_is_real(ratio.numerator, ratio.denominator)
  }

  real_share_gives_crossing(pair, share)
}

proof fn inverse_gives_crossing(pair: Pair, inverse: Exact, share: Exact) {
  spec turn = pair.turn.value()
  spec along = pair.along_first.value()

  require share.equals(along.times(inverse)),
    not pair.turn.is_canonical() or inverse.times(turn).is_one()

  claim pair.is_reached_by(pair.first, share)

  prove every first: Course, second: Course {
    if pair.is_of(first, second) { pair.is_reached_by(pair.first, share) }
  } by {
    gap = second.start.minus(first.start)

    // The turn is a cross product, so it's real, and so is its inverse.
    plane.cross_is_real(first.step, second.step)
    exact.real_respects(turn, first.turn_to(second))
    exact.inverse_is_real(inverse, turn)
    plane.cross_is_real(gap, second.step)

    // `along` is real too, so the share is, and a real share keeps to the first line.
    exact.real_respects(along, plane.cross(gap, second.step))
    exact.product_is_real(along, inverse)
    exact.quotient_multiplies_back(share, along, inverse, turn)
    real_share_gives_crossing(pair, share)
  }
}

proof fn common_ends_are_shared(a: Segment, b: Segment) {
  claim if b.has_end(a.first) { is_shared_without_dividing(a.first, a, b) }
  claim if b.has_end(a.second) { is_shared_without_dividing(a.second, a, b) }

  if b.has_end(a.first) { common_end_is_shared(a, b, a.first) }
  if b.has_end(a.second) { common_end_is_shared(a, b, a.second) }
}

spec fn is_shared_without_dividing(point: Cyclotomic, a: Segment, b: Segment) -> Bool {
  Shared.point(point).is_on(a, b) and not is_too_fine_to_cross(a.course(), b.course())
}

proof fn common_end_is_shared(a: Segment, b: Segment, end: Cyclotomic) {
  require a.has_end(end), b.has_end(end)

  spec first = a.course()
  spec second = b.course()
  claim first.has(end.value()) and second.has(end.value()) and first.reaches_rationally(second)
  claim first.crosses(second) or first.is_in_line_with(second)

  (along_a, along_b) = (if end == a.first { 0 } else { 1 }, if end == b.first { 0 } else { 1 })
  plane.ends_are_whole_steps(a.first.value(), a.second.value())
  plane.ends_are_whole_steps(b.first.value(), b.second.value())
  plane.lines_share_point(first, along_a, second, along_b, end.value())
}
