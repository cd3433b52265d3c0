// Sine squared plus cosine squared is one.
part of exact

pub proof fn squares_add_up_to_one(steps: Int, order: Int) {
  require order > 0

  spec sine = Exact.root(steps, order).imaginary_part()
  spec cosine = Exact.root(steps, order).real_part()
  claim sine.times(sine).plus(cosine.times(cosine)).is_one()

  both = sine.times(sine).plus(cosine.times(cosine))
  fine = lcm(both.order, lcm(order, 4))
  prove every heights: Circle {
    if heights.is_balanced() and divides(fine, heights.order()) {
      both.is_level_with(Exact.fraction(1, 1), heights)
    }
  } by {
    divisibility.lcm_divides(sine.times(sine).order, cosine.times(cosine).order, heights.order())
    (point, turned) = (Exact.root(steps, order), Exact.root(steps, order).times(Exact.root(-1, 4)))
    (angle, quarter) = (steps * over(heights.order(), order), over(heights.order(), 4))
    turns_add(point, angle, Exact.root(-1, 4), -quarter, heights.order())
    square_of_real_part(point, angle, heights)
    square_of_real_part(turned, angle - quarter, heights)
    height_of_plus(sine.times(sine), cosine.times(cosine), heights, 0)
    height_of_fraction(1, 1, heights, 0)

    // The doubled angles are opposite, so they cancel.
    opposites_cancel(heights, 2 * angle - 2 * quarter, 2 * quarter)
    opposites_cancel(heights, -2 * angle, 2 * quarter)
  }

  equal_by_heights(both, Exact.fraction(1, 1), fine)
}

proof fn opposites_cancel(heights: Circle, point: Int, half: Int) {
  require heights.is_balanced(), 2 * half == heights.order()
  claim heights.at(point) + heights.at(point + half) == 0

  heights.polygon_cancels(point, half, 2)
}

// Whether a number is the one root that's at a point of a circle.
spec fn is_at(number: Exact, point: Int, order: Int) -> Bool {
  number.denominator == 1
    and divides(number.order, order)
    and number.roots.size == 1
    and number.roots[0].coefficient == 1
    and number.roots[0].steps * over(order, number.order) == point
}

proof fn turns_add(a: Exact, a_point: Int, b: Exact, b_point: Int, order: Int) {
  require is_at(a, a_point, order), is_at(b, b_point, order)
  claim is_at(a.times(b), a_point + b_point, order)

  both = lcm(a.order, b.order)
  divisibility.lcm_divides(a.order, b.order, order)
  divisibility.divides_in_turn(a.order, both, order)
  divisibility.divides_in_turn(b.order, both, order)
  prove a.times(b).roots
    == moved(b.roots, over(both, b.order), a.roots[0].steps * over(both, a.order), 1)
}

proof fn height_of_real_part(number: Exact, point: Int, heights: Circle, turn: Int) {
  require is_at(number, point, heights.order())
  claim divides(number.real_part().order, heights.order()) and number.real_part().denominator == 2
  claim number.real_part().height(heights, turn)
    == heights.at(turn + point) + heights.at(turn - point)

  (twice, half) = (number.plus(number.mirrored()), Exact.fraction(1, 2))
  halved = half.applied_to(heights)
  height_of_times(twice, half, heights, turn)
  height_of_plus(number, number.mirrored(), halved, turn)
  total_by_last(number.roots, halved, over(heights.order(), number.order), turn)
  total_by_last(number.mirrored().roots, halved, over(heights.order(), number.order), turn)
  applied_at(half, heights, turn + point)
  applied_at(half, heights, turn - point)
  height_of_fraction(1, 2, heights, turn + point)
  height_of_fraction(1, 2, heights, turn - point)
}

proof fn square_of_real_part(number: Exact, point: Int, heights: Circle) {
  require is_at(number, point, heights.order())

  spec square = number.real_part().times(number.real_part())
  claim square.denominator == 4
  claim square.height(heights, 0)
    == heights.at(2 * point) + 2 * heights.at(0) + heights.at(-2 * point)

  part = number.real_part()
  height_of_real_part(number, point, part.applied_to(heights), 0)
  height_of_times(part, part, heights, 0)
  applied_at(part, heights, point)
  applied_at(part, heights, -point)
  height_of_real_part(number, point, heights, point)
  height_of_real_part(number, point, heights, -point)
}
