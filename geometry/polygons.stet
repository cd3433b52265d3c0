// Polygons, with their areas and what's inside them.
part of cyclotomic

// The last corner is joined to the first. Corners may repeat, and sides may cross.
pub data Polygon { corners: List<Cyclotomic> }

pub type Location = inside | boundary | outside

// Counts each region as often as the outline winds counterclockwise around it.
pub fn Polygon.area(self) -> Cyclotomic {
  // Each side makes a triangle with zero, whose signed area is half the cross product of its ends.
  spec crosses = range_list(0, @corners.size).map(at => plane.cross(@corner(at), @corner(at + 1)))
  claim result.is_form_of(Exact.sum(crosses).times(Exact.fraction(1, 2)))

  doubled = List.filled_by(@corners.size, at => cross(@corners[at], @corners[@after(at)]))
  (total, half) = (sum(doubled), fraction(1, 2))
  proof exact.sum_respects(doubled.map(number => number.value()), crosses)
  proof exact.times_respects(total.value(), Exact.sum(crosses), half.value(), Exact.fraction(1, 2))
  total.mul(half)
}

// A point that's on no side is inside unless the outline winds around it zero times.
pub fn Polygon.locate(self, point: Cyclotomic) -> Location {
  claim (result == :boundary)
    == any at in 0..@corners.size { is_on_segment(point.value(), @corner(at), @corner(at + 1)) }

  orders = @corners.map(corner => corner.compare_points(point))
  prove every at in 0..@corners.size {
    (orders[at] == 0) == @corners[at].equals(point.value())
      and (orders[at] == -1) == is_order_of(-1, @corners[at].value(), point.value())
      and -1 <= orders[at] <= 1
  } by {
    order_is_unique(orders[at], @corners[at].value(), point.value())
  }

  if orders.has(0) { return :boundary }

  // This counts the sides that pass below the point. A corner that's straight below it comes before
  // it in the order of points, so a side that ends there needs no case of its own.
  var winding = 0
  for at, corner in @corners {
    invariant every k in 0..at { not is_on_segment(point.value(), @corner(k), @corner(k + 1)) }

    next = @after(at)
    if orders[at] == orders[next] { continue }
    match side_of(corner, @corners[next], point) {
      :on => return :boundary
      :left => if orders[at] < 0 { winding += 1 }
      :right => if orders[at] > 0 { winding -= 1 }
    }
  }

  if winding == 0 { :outside } else { :inside }
}

// Returns the position of the corner that follows the one at this position.
fn Polygon.after(self, at: Size) -> Size {
  if at + 1 < @corners.size { at + 1 } else { 0 }
}

// The first corner comes again after the last.
spec fn Polygon.corner(self, at: Int) -> Exact {
  (@corners.get(if at == @corners.size { 0 } else { at }) else zero).value()
}

// Whether a point is an end, or is on the ends' line and comes after just one of them.
spec fn is_on_segment(point: Exact, a: Exact, b: Exact) -> Bool {
  a.equals(point)
    or b.equals(point)
    or (Course.between(a, b).has(point) and is_order_of(-1, a, point) != is_order_of(-1, b, point))
}
