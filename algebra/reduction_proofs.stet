// Lemmas for the proof that settling a sum's terms doesn't change its value.
part of reduction

proof fn height_repeats(exponent: Whole, order: Whole) {
  claim every heights: Circle {
    if heights.order() == order.value() {
      heights.at(exponent.value().floor_mod(order.value())) == heights.at(exponent.value())
    }
  } by {
    heights.wraps(exponent.value())
  }
}

proof fn all_are_balanced(polygons: [Polygon], order: Whole) {
  require every polygon in polygons { polygon.fits(order.value()) }
  claim every heights: Circle {
    if heights.is_balanced() and heights.order() == order.value() {
      balances_all(heights, polygons)
    }
  } by {
    prove every polygon in polygons { heights.balances(polygon.sides) } by {
      divisibility.is_multiple(order.value(), polygon.sides, polygon.step.value())
    }
  }
}

proof fn corners_cancel(start: Whole, polygon: Polygon) {
  claim every heights: Circle {
    if heights.balances(polygon.sides) and polygon.fits(heights.order()) {
      heights.around(start.value(), polygon.step.value(), polygon.sides) == 0
    }
  } by {
    heights.polygon_cancels(start.value(), polygon.step.value(), polygon.sides)
  }
}

proof fn opposites_cancel(start: Whole, diameter: Polygon) {
  require diameter.sides == 2
  claim every heights: Circle {
    if heights.is_balanced() and diameter.fits(heights.order()) {
      heights.at(start.value() + diameter.step.value()) == -heights.at(start.value())
    }
  } by {
    divisibility.is_multiple(heights.order(), 2, diameter.step.value())
    heights.polygon_cancels(start.value(), diameter.step.value(), 2)
  }
}

proof fn order_is_ignored(a: [Term], b: [Term]) {
  require is_permutation(a, b)
  claim every heights: Circle { total(a, heights) == total(b, heights) }
}

spec fn total_of_pieces(pieces: [[Term]], heights: Circle) -> Int {
  pieces.sum(piece => total(piece, heights))
}

proof fn pieces_add_up(terms: [Term], pieces: [[Term]]) {
  require identical(pieces.flat_map(piece => piece), terms)
  claim every heights: Circle { total_of_pieces(pieces, heights) == total(terms, heights) } by {
    sum_by_pieces(terms, pieces, term => worth(term, heights))
  }
}
