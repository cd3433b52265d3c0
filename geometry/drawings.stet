// Cutting up a drawing wherever its segments meet.
part of cyclotomic

// The vertices are in the order of `compare_points`, and the edges by first end and then second.
// Each comes once. Edges meet only at their ends, and no vertex lies within an edge.
pub data Drawing { vertices: List<Cyclotomic>, edges: List<Segment> }

// Fails just when `shared_with` would for some two of the segments.
pub fn cut_up(segments: [Segment]) -> Drawing fails TooFineToDivide {
  // In order, the segments give the same error however they came.
  var strokes = Set.of(segments).keys()
  strokes.sort_with((a, b) => {
    order = a.first.compare_points(b.first)
    order < 0 or (order == 0 and a.second.compare_points(b.second) < 0)
  })

  // Overlapping strokes aren't merged, since one may fail to cross where another doesn't.
  var stops = strokes.map(stroke => Set.of([stroke.first, stroke.second]))
  for later, stroke in strokes {
    for earlier in 0..later {
      for point in strokes[earlier].shared_with(stroke).ends() {
        stops[earlier].add(point)
        stops[later].add(point)
      }
    }
  }

  joined(stops)
}

fn Shared.ends(take self) -> List<Cyclotomic> {
  match take self {
    :nothing => []
    :point(point) => [point]
    :segment(segment) => [segment.first, segment.second]
  }
}

// Takes all the vertices on each stroke, and joins those that are neighbors there.
fn joined(stops: [Set<Cyclotomic>]) -> Drawing {
  var points = Set<Cyclotomic>()
  for stroke in stops { points.add_all(stroke) }
  var vertices = points.keys()
  vertices.sort_with((a, b) => a.compare_points(b) < 0)

  var positions = Map<Cyclotomic, Int>(), links = Set<(Int, Int)>()
  for at, vertex in vertices { positions[vertex] = at }
  for stroke in stops {
    // Points lie along any line in their own order.
    along = stroke.map(stop => positions.get(stop) else panic("every stop is a vertex")).sorted()
    for at in 1..along.size { links.add((along[at - 1], along[at])) }
  }

  edges = links.keys().sorted().map(((a, b)) => Segment { first: vertices[a], second: vertices[b] })
  Drawing { vertices, edges }
}
