// Lemmas about the heights of lists of terms.
part of sums

proof fn roots_have_same_height(order: Whole, terms: [SumTerm], heights: Circle) {
  claim exact.total(roots_of(terms), heights, over(heights.order(), order.value()), 0)
    == height_in(order, terms, heights)
}

// Two lists have the same exponents, and the first's coefficients times `down` are the second's
// times `up`.
pub spec fn are_in_proportion(a: [SumTerm], down: Int, b: [SumTerm], up: Int) -> Bool {
  a.size == b.size and every i in 0..a.size {
    a[i].exponent == b[i].exponent
      and a[i].coefficient.value() * down == b[i].coefficient.value() * up
  }
}

// Whether two sums have the same roots, and all their coefficients have the ratio of the first two.
pub spec fn Sum.is_in_proportion_to(self, other: Sum) -> Bool {
  @order == other.order
    and @terms.size > 0
    and other.terms.size > 0
    and are_in_proportion(
      @terms,
      other.terms[0].coefficient.value(),
      other.terms,
      @terms[0].coefficient.value(),
    )
}

proof fn proportion_cancels(a: [SumTerm], down: Int, b: [SumTerm], up: Int, factor: Int) {
  require factor != 0, are_in_proportion(a, down * factor, b, up * factor)
  claim are_in_proportion(a, down, b, up)
}

pub proof fn totals_in_proportion(a: [SumTerm], down: Int, b: [SumTerm], up: Int) {
  require are_in_proportion(a, down, b, up)
  claim every order: Whole, heights: Circle {
    height_in(order, a, heights) * down == height_in(order, b, heights) * up
  } by {
    heights_in_proportion(order, a, down, b, up, heights)
  }
}

proof fn heights_in_proportion(
  order: Whole,
  a: [SumTerm],
  down: Int,
  b: [SumTerm],
  up: Int,
  heights: Circle,
) {
  require are_in_proportion(a, down, b, up)
  claim height_in(order, a, heights) * down == height_in(order, b, heights) * up

  if a.size > 0 {
    last = a.size - 1
    heights_in_proportion(order, a[..last], down, b[..last], up, heights)
    prove worth(order, a[last].exponent, a[last].coefficient, heights) * down
      == worth(order, b[last].exponent, b[last].coefficient, heights) * up
  }
}

pub spec fn is_stretched(fine: [SumTerm], coarse: [SumTerm], factor: Int) -> Bool {
  fine.size == coarse.size and every i in 0..fine.size {
    fine[i].exponent.value() == coarse[i].exponent.value() * factor
      and fine[i].coefficient == coarse[i].coefficient
  }
}

pub proof fn stretching_keeps_height(
  fine: [SumTerm],
  fine_order: Whole,
  coarse: [SumTerm],
  coarse_order: Whole,
) {
  require is_stretched(fine, coarse, over(fine_order.value(), coarse_order.value()))
  claim every heights: Circle {
    if divides(coarse_order.value(), fine_order.value())
        and divides(fine_order.value(), heights.order()) {
      height_in(fine_order, fine, heights) == height_in(coarse_order, coarse, heights)
    }
  } by {
    divisibility.divides_in_turn(coarse_order.value(), fine_order.value(), heights.order())
    same_worths(fine_order, fine, heights, coarse_order, coarse, heights)
  }
}

proof fn same_worths(
  a_order: Whole,
  a: [SumTerm],
  a_heights: Circle,
  b_order: Whole,
  b: [SumTerm],
  b_heights: Circle,
) {
  require a.size == b.size,
    every i in 0..a.size {
      worth(a_order, a[i].exponent, a[i].coefficient, a_heights)
        == worth(b_order, b[i].exponent, b[i].coefficient, b_heights)
    }

  claim height_in(a_order, a, a_heights) == height_in(b_order, b, b_heights)

  if a.size > 0 {
    same_worths(a_order, a[..a.size - 1], a_heights, b_order, b[..b.size - 1], b_heights)
  }
}

proof fn exponent_wraps(order: Int, exponent: Int, heights: Circle) {
  require divides(order, heights.order())

  spec stretch = over(heights.order(), order)
  claim heights.at(divisibility.remainder(exponent, order) * stretch)
    == heights.at(exponent * stretch)

  wrapped = divisibility.remainder(exponent, order) * stretch
  heights.repeats(exponent * stretch, wrapped)
}

proof fn mirroring_reflects(mirrored: [SumTerm], terms: [SumTerm], order: Whole) {
  require mirrored.size == terms.size,
    every i in 0..terms.size {
      mirrored[i].exponent.value()
          == divisibility.remainder(-terms[i].exponent.value(), order.value())
        and mirrored[i].coefficient == terms[i].coefficient
    }

  claim every heights: Circle {
    if divides(order.value(), heights.order()) {
      height_in(order, mirrored, heights)
        == height_in(order, terms, heights.view(heights.order(), -1, 0))
    }
  } by {
    view = heights.view(heights.order(), -1, 0)
    prove every i in 0..terms.size {
      worth(order, mirrored[i].exponent, mirrored[i].coefficient, heights)
        == worth(order, terms[i].exponent, terms[i].coefficient, view)
    } by {
      exponent_wraps(order.value(), -terms[i].exponent.value(), heights)
      heights.view_at(
        heights.order(),
        -1,
        0,
        terms[i].exponent.value() * over(heights.order(), order.value()),
      )
    }
  }
}

// The height of one term's products with some others.
spec fn height_of_row(order: Whole, a: SumTerm, others: [SumTerm], heights: Circle) -> Int {
  others.sum(b => worth_of_product(order, a, b, heights))
}

spec fn worth_of_product(order: Whole, a: SumTerm, b: SumTerm, heights: Circle) -> Int {
  exponent = a.exponent.value() + b.exponent.value()
  a.coefficient.value() * b.coefficient.value()
    * heights.at(exponent * over(heights.order(), order.value()))
}

proof fn product_wraps(order: Whole, a: SumTerm, b: SumTerm) {
  spec exponent = a.exponent.value() + b.exponent.value()
  claim every heights: Circle {
    if divides(order.value(), heights.order()) {
      heights.at(
        divisibility.remainder(exponent, order.value()) * over(heights.order(), order.value())
      ) == heights.at(exponent * over(heights.order(), order.value()))
    }
  } by {
    exponent_wraps(order.value(), exponent, heights)
  }
}

proof fn row_is_applied(order: Whole, a: SumTerm, others: [SumTerm], other: Sum) {
  require divides(other.order.value(), order.value())
  require is_stretched(others, other.terms, over(order.value(), other.order.value()))
  claim every heights: Circle {
    if divides(order.value(), heights.order()) {
      height_of_row(order, a, others, heights)
        == worth(order, a.exponent, a.coefficient, other.over(1).applied_to(heights))
    }
  } by {
    turn = a.exponent.value() * over(heights.order(), order.value())
    turned = heights.view(heights.order(), 1, turn)
    exact.applied_at(other.over(1), heights, turn)
    exact.total_in_view(
      other.over(1).roots,
      heights,
      heights.order(),
      1,
      turn,
      over(heights.order(), other.order.value()),
    )
    prove other.over(1).height(heights, turn) == other.over(1).height(turned, 0)
    stretching_keeps_height(others, order, other.terms, other.order)
    prove every b in others {
      worth_of_product(order, a, b, heights)
        == a.coefficient.value() * worth(order, b.exponent, b.coefficient, turned)
    } by {
      heights.view_at(
        heights.order(),
        1,
        turn,
        b.exponent.value() * over(heights.order(), order.value()),
      )
    }

    sum_scaled(
      others,
      a.coefficient.value(),
      b => worth(order, b.exponent, b.coefficient, turned),
      b => worth_of_product(order, a, b, heights),
    )
  }
}

pub proof fn roots_tell_terms_apart(a: [SumTerm], b: [SumTerm]) {
  claim (roots_of(a) == roots_of(b)) == (a == b)

  if roots_of(a) == roots_of(b) {
    prove every i in 0..a.size { a[i] == b[i] } by {
      a[i].exponent.equals_by_value(b[i].exponent)
      a[i].coefficient.equals_by_value(b[i].coefficient)
    }
  }
}
