// Polygons, with their areas and what's inside them.
part of cyclotomic

// The last corner is joined to the first. Corners may repeat, and sides may cross.
pub data Polygon { corners: List<Cyclotomic> }

pub type Location = inside | boundary | outside

// Counts each region as often as the outline winds counterclockwise around it.
pub fn Polygon.area(self) -> Cyclotomic {
  // Each side makes a triangle with zero, whose signed area is half the cross product of its ends.
  doubled = List.filled_by(@corners.size, at => cross(@corners[at], @corners[@after(at)]))
  sum(doubled).mul(fraction(1, 2))
}

// A point that's on no side is inside unless the outline winds around it zero times.
pub fn Polygon.locate(self, point: Cyclotomic) -> Location {
  orders = @corners.map(corner => corner.compare_points(point))
  if orders.has(0) { return :boundary }

  // This counts the sides that pass below the point. A corner that's straight below it comes before
  // it in the order of points, so a side that ends there needs no case of its own.
  var winding = 0
  for at, corner in @corners {
    next = @after(at)
    if orders[at] == orders[next] { continue }
    match side_of(corner, @corners[next], point) {
      :on => return :boundary
      :left => if orders[at] < 0 { winding += 1 }
      :right => if orders[at] > 0 { winding -= 1 }
    }
  }

  if winding == 0 { :outside } else { :inside }
}

// Returns the position of the corner that follows the one at this position.
fn Polygon.after(self, at: Size) -> Size { (at + 1) % @corners.size }
