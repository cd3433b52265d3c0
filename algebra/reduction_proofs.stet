// Lemmas for the proof that settling a sum's terms doesn't change its value.
part of reduction

proof fn height_repeats(exponent: Whole, order: Whole) {
  claim every heights: [Int] {
    if order.value() > 0 and heights.size == order.value() {
      height(heights, exponent.value().floor_mod(order.value()))
        == height(heights, exponent.value())
    }
  }
}

proof fn corners_cancel(start: Whole, polygon: Polygon) {
  claim every heights: [Int] {
    if is_balanced(heights) and polygon.fits(heights.size) {
      around(heights, start.value(), polygon.step.value(), polygon.sides) == 0
    }
  }
}

proof fn opposites_cancel(start: Whole, diameter: Polygon) {
  require diameter.sides == 2
  claim every heights: [Int] {
    if is_balanced(heights) and diameter.fits(heights.size) {
      height(heights, start.value() + diameter.step.value()) == -height(heights, start.value())
    }
  }

  corners_cancel(start, diameter)
}

proof fn order_is_ignored(a: [Term], b: [Term]) {
  require is_permutation(a, b)
  claim every heights: [Int] { total(a, heights) == total(b, heights) }
}

spec fn total_of_pieces(pieces: [[Term]], heights: [Int]) -> Int {
  pieces.sum(piece => total(piece, heights))
}

proof fn pieces_add_up(terms: [Term], pieces: [[Term]]) {
  require identical(pieces.flat_map(piece => piece), terms)
  claim every heights: [Int] { total_of_pieces(pieces, heights) == total(terms, heights) } by {
    sum_by_pieces(terms, pieces, term => worth(term, heights))
  }
}
