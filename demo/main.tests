// Reads the dots back from a picture.
fn dots_in(svg: Html) -> List<(F64, F64)> {
  svg.text().split_text("<circle ").list()[1..].map(circle => {
    [_, x, _, y, ..] = circle.split('\'').list() else panic("a circle starts with cx and cy")
    (x.to_float() else panic("cx is a number"), y.to_float() else panic("cy is a number"))
  })
}

test "the picture has 56 dots, and none where only three or four thick rhombuses meet" {
  dots = dots_in(picture(penrose.decagon(6)))
  expect dots.size == 56
  expect [0.0, 118.03, -190.98].all(x => dots.has((x, 0.0)))
  expect not [-72.95, -236.07].any(x => dots.has((x, 0.0)))
}
