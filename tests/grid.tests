// A plain model of geometry on a small grid, in whole numbers. It shares no code with the package,
// and finds where segments meet by trying every point where they could.
import cyclotomic { Cyclotomic, Location, Segment }
import math { pi }
import ./places { Layout, Small }

// The point (x, y) / unit.
pub type Spot = (Int, Int)

// Every crossing of two strokes has a denominator of at most 32, and this is a multiple of those.
pub const unit = 144_403_552_893_600

pub data Stroke { from: (Small, Small), to: (Small, Small) }

pub fn spot(point: (Small, Small)) -> Spot { (point.0 * unit, point.1 * unit) }

pub fn Stroke.ends(self) -> List<Spot> { [spot(@from), spot(@to)] }

fn Stroke.step(self) -> (Int, Int) { (@to.0 - @from.0, @to.1 - @from.1) }

pub fn Stroke.has(self, point: Spot) -> Bool {
  (a, b) = (spot(@from), spot(@to))
  (point.0 - a.0) * @step().1 == (point.1 - a.1) * @step().0
    and min(a.0, b.0) <= point.0 <= max(a.0, b.0)
    and min(a.1, b.1) <= point.1 <= max(a.1, b.1)
}

// Returns the ends of what two strokes share, in order: none, one or two.
pub fn Stroke.shared_with(self, other: Stroke) -> List<Spot> {
  var tried = @ends() + other.ends()
  parts = (@step().0 * other.step().1 - @step().1 * other.step().0).abs()
  start = spot(@from)
  for k in 1..parts {
    tried.push((start.0 + unit / parts * k * @step().0, start.1 + unit / parts * k * @step().1))
  }

  Set.of(tried.filter(point => @has(point) and other.has(point))).keys().sorted()
}

// Returns the vertices and the edges of a drawing, in order.
pub fn cut_up(strokes: [Stroke]) -> (List<Spot>, List<(Spot, Spot)>) {
  var points = Set.of(strokes.flat_map(stroke => stroke.ends())), edges = Set<(Spot, Spot)>()
  for a in strokes {
    for b in strokes {
      if a.shared_with(b) is [point] { points.add(point) }
    }
  }

  vertices = points.keys().sorted()
  for stroke in strokes {
    along = vertices.filter(vertex => stroke.has(vertex))
    for k in 1..along.size { edges.add((along[k - 1], along[k])) }
  }

  (vertices, edges.keys().sorted())
}

// Returns the lowest of the pens that the whole of an edge was drawn with.
pub fn pen_of(edge: (Spot, Spot), drawn: [(Stroke, Int)]) -> Int? {
  drawn.filter(((stroke, _)) => stroke.has(edge.0) and stroke.has(edge.1)).map(item => item.1).min()
}

pub fn sides_of(corners: [(Small, Small)]) -> List<Stroke> {
  List.filled_by(corners.size, k => Stroke {
    from: corners[k],
    to: corners[(k + 1) % corners.size],
  })
}

// Adds up the trapezoids below the sides.
pub fn doubled_area(sides: [Stroke]) -> Int {
  sides.sum(side => (side.from.0 - side.to.0) * (side.from.1 + side.to.1))
}

// Adds up the angles that the sides take up, as seen from the point.
pub fn locate(sides: [Stroke], point: Spot) -> Location {
  if sides.any(side => side.has(point)) { return :boundary }
  var angle = 0.0
  for side in sides {
    [(ax, ay), (bx, by)] =
      side.ends().map(((x, y)) => (F64(x - point.0), F64(y - point.1))) else never
    angle += (ax * by - ay * bx).atan2(ax * bx + ay * by)
  }

  if angle.abs() > pi { :inside } else { :outside }
}

pub fn placed(point: Spot, layout: Layout) -> Cyclotomic { layout.at(point.0, point.1, unit) }

pub fn Stroke.laid(self, layout: Layout) -> Segment {
  Segment(layout.at(@from.0, @from.1), layout.at(@to.0, @to.1))
}
