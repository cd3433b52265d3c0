import cyclotomic { Segment, Shared, TooFineToDivide, fraction, i, one, root, sum, zero }
import ./grid { Stroke, placed }
import ./places {
  Layout, at, close_points, fine, fine_refusal, golden, huge, layouts, long_speck, too_fine,
}

// Expects the same from either segment, and that `touches` agrees.
fn expect_shared(a: Segment, b: Segment, shared: Shared) {
  expect a.shared_with(b) == shared and b.shared_with(a) == shared
  expect a.touches(b) == (shared != :nothing) and b.touches(a) == (shared != :nothing)
}

test "segments share nothing, a point or a segment" {
  segment = Segment(at(0, 0), at(4, 0))
  expect_shared(segment, Segment(at(6, 0), at(2, 0)), :segment(Segment(at(2, 0), at(4, 0))))
  expect_shared(segment, Segment(at(4, 0), at(6, 0)), :point(at(4, 0)))
  expect_shared(segment, Segment(at(5, 0), at(6, 0)), :nothing)
  expect_shared(segment, Segment(at(1, 0), at(1, 0)), :point(at(1, 0)))
  expect_shared(segment, Segment(at(0, 1), at(4, 1)), :nothing)
  expect_shared(segment, Segment(at(7, 1), at(8, 2)), :nothing)
  expect_shared(segment, Segment(at(1, -1), at(2, 2)), :point(at(4, 0, 3)))
}

test "a segment lists its lesser end first, and is one key whichever way it's drawn" (
  stroke: Stroke,
) {
  for layout in layouts {
    (a, b) = (layout.at(stroke.from.0, stroke.from.1), layout.at(stroke.to.0, stroke.to.1))
    segment = Segment(a, b)
    expect Set.of([segment, Segment(b, a)]).size == 1
    expect Set.of([segment.first, segment.second]) == Set.of([a, b])
    expect segment.first.compare_points(segment.second) <= 0
  }
}

fn expect_as_in_model(a: Stroke, b: Stroke, layout: Layout) {
  shared: Shared = match a.shared_with(b).map(point => placed(point, layout)) {
    [] => :nothing
    [point] => :point(point)
    [from, to] => :segment(Segment(from, to))
    else => never
  }

  expect_shared(a.laid(layout), b.laid(layout), shared)
}

test "segments agree with the model, however the grid is laid" (a: Stroke, b: Stroke) {
  for layout in layouts { expect_as_in_model(a, b, layout) }
}

test "segments with long ends agree with the model too" (a: Stroke, b: Stroke, choice: u8) {
  layout = layouts[Int(choice) % layouts.size]
  expect_as_in_model(a, b, Layout { ..layout, origin: layout.origin.add(long_speck) })
}

test "segments with long ends are told apart at any angle, however fine" {
  (bits, turn) = (each(10, 40, 46, 47, 48, 53, 60), each(one, root(1, 7), huge.mul(root(2, 5))))
  layout = Layout { origin: long_speck, across: turn, up: turn.mul(fraction(1, 1 << bits)).mul(i) }
  strokes: List<Stroke> = [
    Stroke { from: (-2, 0), to: (2, 0) },
    Stroke { from: (-2, 0), to: (1, 0) },
    Stroke { from: (-2, 0), to: (2, 1) },
    Stroke { from: (-1, 1), to: (2, 2) },
    Stroke { from: (-1, 1), to: (1, 0) },
    Stroke { from: (-1, 1), to: (1, -1) },
  ]

  for k, a in strokes {
    for b in strokes[..k] { expect_as_in_model(a, b, layout) }
  }
}

test "segments with long ends overlap, though rounding makes their directions differ" {
  start = sum(List.filled_by(300, k => root(k, 1009)))

  // This slope is just above halfway between two floats, so it can be rounded to either.
  slope = sum([fraction(1, 2), fraction(1, 1 << 54), fraction(1, 1 << 40).pow(2)])
  step = one.add(slope.mul(i))
  shorter = Segment(start, start.add(step.mul(golden.pow(-20))))
  expect_shared(Segment(start, start.add(step)), shorter, :segment(shorter))
}

test "every two segments of a small grid agree with the model" {
  var strokes = List<Stroke>()
  for from in 0..12 {
    for to in from..12 {
      strokes.push(Stroke { from: (from % 3, from / 3 - 1), to: (to % 3, to / 3 - 1) })
    }
  }

  for k, a in strokes {
    for b in strokes[k..] { expect_as_in_model(a, b, Layout {}) }
  }
}

test "two sides of a pentagram cross in the golden ratio" {
  crossing = root(3, 10).div(golden.mul(golden))
  expect_shared(Segment(root(0, 5), root(2, 5)), Segment(root(1, 5), root(3, 5)), :point(crossing))
}

test "a segment that misses by less than a float can show doesn't touch" {
  scale = each(one, huge)
  [below, on, above] = close_points(scale) else never
  (diagonal, corner) = (Segment(zero, at(1, 1).mul(scale)), at(1, 0).mul(scale))
  expect_shared(diagonal, Segment(corner, below), :nothing)
  expect_shared(diagonal, Segment(corner, on), :point(on))
  expect_shared(diagonal, Segment(above, above), :nothing)
  expect_shared(diagonal, Segment(below, above), :point(on))
}

test "a crossing can be too fine to give, but only for segments that touch" {
  axis = Segment(at(-2, 0), at(2, 0))
  expect_shared(axis, Segment(fine.conjugate(), fine), :point(fine.real_part()))
  expect_shared(axis, Segment(fine.real_part(), fine.add(i)), :point(fine.real_part()))
  expect_shared(axis, Segment(at(0, 1), fine.add(at(0, 2))), :nothing)

  slanted = Segment(at(0, -1), fine.add(i))
  expect axis.touches(slanted) and slanted.touches(axis)
  expect axis.shared_with(slanted) fails TooFineToDivide(e) and e == fine_refusal
  expect slanted.shared_with(axis) fails TooFineToDivide(e) and e == fine_refusal
}

test "chords of two modest divisions can be too fine to cross" {
  (a, b) = (Segment(root(1, 359), root(180, 359)), Segment(root(89, 360), root(271, 360)))
  expect a.touches(b)
  expect a.shared_with(b) fails TooFineToDivide(e) and e == too_fine(64_620, 50_000)
}
