// Reads the dots back from a picture.
fn dots_in(svg: Html) -> List<(F64, F64)> {
  svg.text().split_text("<circle ").list()[1..].map(circle => {
    [_, x, _, y, ..] = circle.split('\'').list() else panic("a circle starts with cx and cy")
    (x.to_float() else panic("cx is a number"), y.to_float() else panic("cy is a number"))
  })
}

test "the picture has 56 dots, and none where only three or four thick rhombuses meet" {
  dots = dots_in(picture(penrose.decagon(6)))
  expect dots.size == 56
  expect [0.0, 118.03, -190.98].all(x => dots.has((x, 0.0)))
  expect not [-72.95, -236.07].any(x => dots.has((x, 0.0)))
}

// This goes by the shapes alone, and not by `kind`. Two halves with the same diagonal make a
// rhombus, which is thick if that's longer than its sides. Its sharp corners are the diagonal's
// ends.
fn centers_of_stars(halves: [Half]) -> List<Cyclotomic> {
  var sharp_corners = Map<Cyclotomic, Int>()
  for diagonal, pair in halves.group_by(half => cyclotomic.Segment(half.left, half.right)) {
    side = pair[0].apex.sub(diagonal.first)
    is_thick = diagonal.second.sub(diagonal.first).abs_squared().compare(side.abs_squared()) > 0
    if pair.size == 2 and is_thick {
      sharp_corners.increment(diagonal.first)
      sharp_corners.increment(diagonal.second)
    }
  }

  sharp_corners.keys().filter(corner => sharp_corners.get(corner) == 5)
}

test "a picture has a dot just where five thick rhombuses make a star, however often it's cut" {
  halves = penrose.decagon(each(0..=6))
  (dots, stars) = (dots_in(picture(halves)), centers_of_stars(halves))
  expect dots.size == stars.size
  for star in stars {
    point = star.to_point()
    expect dots.any(((x, y)) => (x - 500.0 * point.x).abs() + (y + 500.0 * point.y).abs() <= 0.01)
  }
}
