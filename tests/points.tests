import cyclotomic { one, root }
import ./places { Small, at, close_points, fine, huge, in_order, upright_layouts }

test "points are ordered by x and then by y, and only equal ones tie" (
  a: (Small, Small),
  b: (Small, Small),
) {
  for layout in upright_layouts {
    expect layout.at(a.0, a.1).compare_points(layout.at(b.0, b.1)) == Int(a > b) - Int(a < b)
  }
}

test "a pentagon's corners sort from left to right, and the lower of two comes first" {
  expect in_order(List.filled_by(5, k => root(k, 5))) == [3, 2, 4, 1, 0].map(k => root(k, 5))
  expect root(1, 3).compare_points(root(1, 6).sub(at(1, 0))) == 0
}

test "points that floats can't tell apart are still ordered" {
  points = close_points(each(one, huge))
  expect in_order(points.reversed()) == points
  expect fine.compare_points(one) == -1 and fine.compare_points(fine.conjugate()) == 1
}
