import cyclotomic { Cyclotomic, Line, NoLine, Side, TooFineToDivide, fraction, i, one, root, zero }
import ./places { Small, at, close_points, fine, fine_refusal, huge, layouts, long_speck, too_fine }

test "lines are the same, are parallel or cross" {
  line = Line(at(0, 0), at(4, 0))
  expect line.meet(Line(at(6, 0), at(2, 0))) == :same
  expect line.meet(Line(at(4, 0), at(6, 0))) == :same
  expect line.meet(Line(at(5, 0), at(6, 0))) == :same
  expect line.meet(Line(at(0, 1), at(4, 1))) == :parallel
  expect line.meet(Line(at(7, 1), at(8, 2))) == :crossing(at(6, 0))
  expect line.meet(Line(at(1, -1), at(2, 2))) == :crossing(at(4, 0, 3))
}

test "two equal points make no line, however they were made" {
  expect Line(at(1, 0), at(1, 0)) fails NoLine {}
  expect Line(one.add(root(1, 3)), root(1, 6)) fails NoLine {}
  expect "{NoLine {}}" == "two equal points make no line"
}

test "points that floats can't tell apart are on different sides of a line" {
  scale = each(one, huge)
  line = Line(zero, at(1, 1).mul(scale))
  expect close_points(scale).map(point => line.side_of(point)) == [:right, :on, :left]
}

test "lines agree with their equations, however the grid is laid" (corners: [(Small, Small); 4]) {
  [(ax, ay), (bx, by), (cx, cy), (dx, dy)] = corners
  if (ax, ay) == (bx, by) or (cx, cy) == (dx, dy) { return }

  // The lines are px + qy = r and sx + ty = u, and the first has px + qy > r on its left.
  (p, q, r) = (ay - by, bx - ax, bx * ay - ax * by)
  (s, t, u) = (cy - dy, dx - cx, dx * cy - cx * dy)
  (x, y, over) = (r * t - q * u, p * u - r * s, p * t - q * s)
  side = [Side.right, :on, :left][(p * cx + q * cy - r).sign() + 1]
  for layout in layouts {
    first = Line(layout.at(ax, ay), layout.at(bx, by))
    second = Line(layout.at(cx, cy), layout.at(dx, dy))
    expect first.side_of(second.from) == side
    expect first.is_same_as(second) == (over == 0 and side == :on)
    expect first.is_parallel_to(second) == (over == 0 and side != :on)
    expect first.meet(second)
      == if over != 0 {
        :crossing(layout.at(x * over.sign(), y * over.sign(), over.abs()))
      } else if side == :on {
        :same
      } else {
        :parallel
      }
  }
}

test "an irrational crossing is on both lines, whichever is first" (turns: [u8; 4]) {
  order = each(5, 7, 9, 24)
  [a, b, c, d] = turns.map(k => root(k, order)) else never
  (first, second) = (Line(a, b.add(b)), Line(c, d.add(d)))
  expect first.meet(second) == second.meet(first)
  if first.meet(second) is :crossing(point) {
    expect first.side_of(point) == :on and second.side_of(point) == :on
  }
}

// Returns the line through two points, run both ways.
fn both_ways(a: Cyclotomic, b: Cyclotomic) -> List<Line> { [Line(a, b), Line(b, a)] }

test "a fine crossing is given if it's a rational multiple of the way along either line" {
  crossing = fine.real_part()
  step = fine.add(at(0, 2))
  share = each(zero, one, fraction(1, 2), fraction(-22, 7))
  start = crossing.sub(step.mul(share))
  for axis in both_ways(at(-2, 0), at(2, 0)) {
    for line in both_ways(start, start.add(step)) {
      expect axis.meet(line) == :crossing(crossing) and line.meet(axis) == :crossing(crossing)
    }
  }
}

test "any other fine crossing fails as dividing by the cross product does" {
  for axis in both_ways(at(-2, 0), at(2, 0)) {
    for line in both_ways(at(0, -1), fine.add(i)) {
      expect axis.meet(line) fails TooFineToDivide(e) and e == fine_refusal
      expect line.meet(axis) fails TooFineToDivide(e) and e == fine_refusal
      expect not axis.is_same_as(line) and not axis.is_parallel_to(line)
    }
  }
}

test "a cross product that's a lone sine has the higher limit" {
  axis = Line(zero, one)
  steep = Line(i, i.add(root(1, 60_000)))
  :crossing(point) = axis.meet(steep) else never
  expect point.is_real()
    and point.mul(root(1, 60_000).imaginary_part()) == root(1, 60_000).real_part().neg()

  expect axis.meet(Line(i, i.add(fine))) fails TooFineToDivide(e)
    and e == too_fine(1_000_000_007, 2_000_000)
}

test "lines through one long point agree with those through a short point in its place" (
  ends: [(Small, Small); 2],
) {
  // The short point is (0, 1/2), and the long one is less than a millionth from it.
  (short, long) = (at(0, 1, 2), at(0, 1, 2).add(long_speck))
  [a, b] = ends.map(((x, y)) => at(2 * x + 1, 2 * y + 1, 3)) else never
  side = Line(short, a).side_of(b)
  if side == :on { return }
  expect Line(long, a).side_of(b) == side and Line(b, long).side_of(a) == side
  for first in both_ways(long, a) {
    for second in both_ways(long, b) { expect first.meet(second) == :crossing(long) }
  }
}
