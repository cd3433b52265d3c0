// Lemmas for the proof that settling a sum's terms doesn't change its value.
part of reduction

proof fn height_repeats(exponent: Whole, order: Whole) {
  claim every heights: Circle {
    if heights.order() == order.value() {
      heights.at(exponent.value().floor_mod(order.value())) == heights.at(exponent.value())
    }
  }
}

proof fn all_are_balanced(polygons: [PrimePolygon], order: Whole) {
  require every polygon in polygons { polygon.fits(order.value()) }
  claim every heights: Circle {
    if heights.is_balanced() and heights.order() == order.value() {
      balances_all(heights, polygons)
    }
  }
}

proof fn corners_cancel(start: Whole, polygon: PrimePolygon) {
  claim every heights: Circle {
    if heights.balances(polygon.sides) and polygon.fits(heights.order()) {
      heights.around(start.value(), polygon.step.value(), polygon.sides) == 0
    }
  } by {
    heights.polygon_cancels(start.value(), polygon.step.value(), polygon.sides)
  }
}

proof fn opposites_cancel(start: Whole, diameter: PrimePolygon) {
  require diameter.sides == 2
  claim every heights: Circle {
    if heights.is_balanced() and diameter.fits(heights.order()) {
      heights.at(start.value() + diameter.step.value()) == -heights.at(start.value())
    }
  } by {
    heights.polygon_cancels(start.value(), diameter.step.value(), 2)
  }
}

spec fn total_of_pieces(pieces: [[SumTerm]], heights: Circle) -> Int {
  pieces.sum(piece => total(piece, heights))
}

// What holds for the heights of a sum's own circle holds for those of a finer one.
proof fn finer_heights_agree(a: [SumTerm], b: [SumTerm], order: Whole) {
  require have_same_value(a, b, order)
  claim every heights: Circle {
    if heights.is_balanced() and divides(order.value(), heights.order()) {
      sums.height_in(order, a, heights) == sums.height_in(order, b, heights)
    }
  } by {
    heights.view_is_balanced(order.value(), over(heights.order(), order.value()), 0)
    total_in_own_circle(a, order, heights)
    total_in_own_circle(b, order, heights)
  }
}

proof fn total_in_own_circle(terms: [SumTerm], order: Whole, heights: Circle) {
  require divides(order.value(), heights.order())

  spec stretch = over(heights.order(), order.value())
  claim total(terms, heights.view(order.value(), stretch, 0))
    == sums.height_in(order, terms, heights)

  prove every term in terms {
    worth(term, heights.view(order.value(), stretch, 0))
      == sums.worth(order, term.exponent, term.coefficient, heights)
  } by {
    heights.view_at(order.value(), stretch, 0, term.exponent.value())
  }
}
