import cyclotomic { Cyclotomic, Polygon, fraction, integer, one, root, sin, zero }
import ./grid { unit }
import ./places { Small, at, close_points, golden, huge, layouts }

test "a pentagram's middle counts twice, and is inside" {
  star = Polygon { corners: [0, 2, 4, 1, 3].map(k => root(k, 5)) }
  expect star.area() == fraction(5, 2).mul(sin(2, 5))
  expect star.locate(zero) == :inside and star.locate(at(-1, 0, 2)) == :outside
  expect star.locate(root(3, 10).div(golden.mul(golden))) == :boundary
}

test "a bow tie has no area, but both its halves are inside" {
  tie = Polygon { corners: [at(0, 0), at(2, 2), at(2, 0), at(0, 2)] }
  expect tie.area() == zero
  expect tie.locate(at(1, 1)) == :boundary and tie.locate(at(2, 1, 2)) == :outside
  expect tie.locate(at(1, 2, 2)) == :inside and tie.locate(at(3, 2, 2)) == :inside
}

test "listing a square backward negates its area, and changes nothing else" {
  corners = [at(1, 0), at(0, 1), at(-1, 0), at(0, -1)]
  for (square, area) in [
    (Polygon { corners: copy corners }, 2),
    (Polygon { corners: corners.reversed() }, -2),
  ] {
    expect square.area() == integer(area) and square.locate(zero) == :inside
    expect square.locate(at(-2, 0)) == :outside and square.locate(at(-2, 1)) == :outside
  }
}

test "going around a square again doubles its area, and going back around cancels it" {
  around: List<Cyclotomic> = [at(0, 0), at(2, 0), at(2, 2), at(0, 2)]
  twice = Polygon { corners: around + around }
  expect twice.area() == integer(8) and twice.locate(at(1, 1)) == :inside

  undone = Polygon { corners: around + [at(0, 0), at(0, 2), at(2, 2), at(2, 0)] }
  expect undone.area() == zero and undone.locate(at(1, 1)) == :outside
  expect twice.locate(at(1, 0)) == :boundary and undone.locate(at(1, 0)) == :boundary
}

test "the regular 12-gon has area 3" {
  expect Polygon { corners: List.filled_by(12, k => root(k, 12)) }.area() == integer(3)
}

test "fewer than three corners make no area, and only a boundary" {
  (a, b) = (root(1, 5), root(1, 7))
  middle = a.add(b).mul(fraction(1, 2))
  for count in 0..3 {
    polygon = Polygon { corners: copy [a, b][..count] }
    expect polygon.area() == zero and polygon.locate(zero) == :outside
    expect polygon.locate(a) == if count > 0 { :boundary } else { :outside }
    expect polygon.locate(middle) == if count > 1 { :boundary } else { :outside }
  }
}

test "points that floats can't tell apart are inside, on and outside a triangle" {
  scale = each(one, huge)
  triangle = Polygon { corners: [zero, scale, at(1, 1).mul(scale)] }
  expect close_points(scale).map(point => triangle.locate(point)) == [:inside, :boundary, :outside]
}

type Corners = List<(Small, Small)> where it.size <= 9

test "a polygon agrees with the model, all over a grid of halves" (corners: Corners) {
  sides = grid.sides_of(corners)
  polygon = Polygon { corners: corners.map(((x, y)) => at(x, y)) }
  for x in -5..=5 {
    for y in -5..=5 {
      expect polygon.locate(at(x, y, 2)) == grid.locate(sides, (x * unit / 2, y * unit / 2))
    }
  }
}

test "a polygon agrees with the model, however the grid is laid" (
  corners: Corners,
  point: (Small, Small),
) {
  sides = grid.sides_of(corners)
  for layout in layouts {
    polygon = Polygon { corners: corners.map(((x, y)) => layout.at(x, y)) }
    cell = layout.across.conjugate().mul(layout.up).imaginary_part()
    expect polygon.area() == cell.mul(fraction(grid.doubled_area(sides), 2))
    expect polygon.locate(layout.at(point.0, point.1)) == grid.locate(sides, grid.spot(point))
  }
}
