// Lemmas for the proof that nothing would be taken off the polygons that the code leaves out.
part of reduction

spec data Corners { used: List<Int> }

// Whether some points use fewer than half of a polygon's corners.
spec fn is_sparse(points: [Int], order: Int, sides: Int) -> Bool {
  any corners: Corners { corners.are_few_and_hold(points, order, sides) }
}

spec fn Corners.are_few_and_hold(self, points: [Int], order: Int, sides: Int) -> Bool {
  2 * @used.size < sides
    and every point in points { @used.has(numbering.corner(order, sides, point)) }
}

spec fn PrimePolygon.order(self) -> Int { @sides * @step.value() }

spec fn PrimePolygon.is_sparse(self, points: [Int]) -> Bool { is_sparse(points, @order(), @sides) }

spec fn is_sparse_beyond(points: [Int], scope: Scope) -> Bool {
  every sides in scope.limit..scope.order + 1 {
    if has_polygon(scope.order, sides) { is_sparse(points, scope.order, sides) }
  }
}

spec fn values_of(numbers: [Whole]) -> [Int] { numbers.map(n => n.value()) }

proof fn few_points_are_sparse(points: [Int], order: Int, sides: Int) {
  require 2 * points.size < sides
  claim is_sparse(points, order, sides)

  corners = Corners { used: points.map(point => numbering.corner(order, sides, point)) }
  prove corners.are_few_and_hold(points, order, sides)
}

proof fn large_polygons_are_sparse(points: [Int], scope: Scope) {
  require scope.limit == 2 * points.size
  claim is_sparse_beyond(points, scope)

  prove every sides in scope.limit..scope.order + 1 {
    if has_polygon(scope.order, sides) { is_sparse(points, scope.order, sides) }
  } by {
    few_points_are_sparse(points, scope.order, sides)
  }
}

// The scope that ends with the last of some polygons.
spec fn scope_of(polygons: [PrimePolygon], order: Int) -> Scope {
  require order > 0

  Scope { order, limit: if polygons.last() is some(largest) { largest.sides + 1 } else { 0 } }
}

// Whether a list has each odd polygon up to its last, and the points are sparse on all the others.
spec fn are_enough_for(polygons: [PrimePolygon], points: [Int], order: Int) -> Bool {
  require order > 0

  scope = scope_of(polygons, order)
  are_polygons_of(polygons, scope) and is_sparse_beyond(points, scope)
}

proof fn sparse_polygons_are_left_out(
  polygons: [PrimePolygon],
  kept: Int,
  points: [Int],
  scope: Scope,
) {
  require are_polygons_of(polygons, scope), is_sparse_beyond(points, scope)
  require 0 <= kept <= polygons.size,
    every at in kept..polygons.size { polygons[at].is_sparse(points) }
  decreases polygons.size

  claim are_enough_for(polygons[..kept], points, scope.order)

  if kept < polygons.size {
    sparse_polygons_are_left_out(polygons[..polygons.size - 1], kept, points, scope.smaller())
  }
}

spec fn product_of_powers(polygons: [PrimePolygon]) -> Int {
  last = polygons.last() else return 1
  product_of_powers(polygons[..polygons.size - 1]) * last.power.value()
}

proof fn powers_divide_product(polygons: [PrimePolygon]) {
  claim product_of_powers(polygons) > 0
  claim every polygon in polygons { divides(polygon.power.value(), product_of_powers(polygons)) }

  if polygons.last() is some(last) {
    rest = polygons[..polygons.size - 1]
    powers_divide_product(rest)
    divisibility.is_multiple(
      product_of_powers(polygons),
      last.power.value(),
      product_of_powers(rest),
    )
    prove every polygon in rest { divides(polygon.power.value(), product_of_powers(polygons)) }
  }
}

proof fn remainders_show_sparseness(polygons: [PrimePolygon], points: [Int], remainders: [Int]) {
  spec modulus = product_of_powers(polygons)

  require every point in points { remainders.has(remainder(point, modulus)) }

  claim every polygon in polygons {
    if 2 * remainders.size < polygon.sides or polygon.is_sparse(remainders) {
      polygon.is_sparse(points)
    }
  } by {
    powers_divide_product(polygons)
    if 2 * remainders.size < polygon.sides {
      few_points_are_sparse(remainders, polygon.order(), polygon.sides)
    }

    prove every point in points {
      numbering.corner(polygon.order(), polygon.sides, remainder(point, modulus))
        == numbering.corner(polygon.order(), polygon.sides, point)
    } by {
      move = modulus * over(point, modulus)
      numbering.corner_is_kept(polygon.order(), polygon.sides, remainder(point, modulus), move)
    }

    prove every corners: Corners {
      if corners.are_few_and_hold(remainders, polygon.order(), polygon.sides) {
        corners.are_few_and_hold(points, polygon.order(), polygon.sides)
      }
    }
  }
}
