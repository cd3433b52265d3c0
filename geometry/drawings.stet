// Cutting up a drawing wherever its segments meet.
part of cyclotomic

// The vertices are in the order of `compare_points`, and the edges by first end and then second.
// Each comes once. Edges meet only at their ends, and no vertex lies within an edge.
pub data Drawing { vertices: List<Cyclotomic>, edges: List<Segment> }

// Fails just when `shared_with` would for some two of the segments.
pub fn cut_up(segments: [Segment]) -> Drawing fails TooFineToDivide {
  network = network_of(strokes_of(segments))
  edges = network.links().map(link => network.edge(link))
  Drawing { vertices: network.vertices, edges }
}

// A drawing's vertices, in order, and for each stroke the positions of those along it.
type Network { vertices: List<Cyclotomic>, paths: List<List<Int>> }

// The positions of an edge's ends among the vertices.
type Link = (Int, Int)

// Returns each link once, and in order.
fn Network.links(self) -> List<Link> { Set.of(@paths.flat_map(links_along)).keys().sorted() }

fn links_along(path: List<Int>) -> List<Link> {
  claim every link in result { is_step_of(link, path) }

  var links = List<Link>()
  for at in 1..path.size { links.push((path[at - 1], path[at])) }
  links
}

fn Network.edge(self, link: Link) -> Segment {
  Segment { first: @vertices[link.0], second: @vertices[link.1] }
}

fn network_of(strokes: [Stroke]) -> Network fails TooFineToDivide {
  // Overlapping strokes aren't merged, since one may fail to cross where another doesn't.
  var stops = strokes.map(stroke => Set.of([stroke.segment.first, stroke.segment.second]))
  var cache = Cache { capacity: strokes.size }
  for at, stroke in strokes {
    for later in at + 1..strokes.size {
      // Strokes can only touch if the boxes around them do, and they're in order of their left
      // ends.
      other = strokes[later]
      if other.first.x > stroke.second.x { break }
      if other.is_above(stroke) or stroke.is_above(other) { continue }

      for point in cache.shared_ends(stroke.segment, other.segment) {
        stops[at].add(point)
        stops[later].add(point)
      }
    }
  }

  joined(stops)
}

// A segment, and the ranks of its ends among all of a drawing's.
type Stroke { segment: Segment, first: Rank, second: Rank }

// Returns each segment once, and in order, so that not even an error depends on how they came.
fn strokes_of(segments: [Segment]) -> List<Stroke> {
  ranks = ranks_of(segments.flat_map(segment => [segment.first, segment.second]))
  strokes = Set.of(segments).map(segment => {
    first = ranks.get(segment.first) else panic("every end has a rank")
    second = ranks.get(segment.second) else panic("every end has a rank")
    Stroke { segment, first, second }
  })

  strokes.sorted_by(stroke => (stroke.first, stroke.second))
}

fn Stroke.is_above(self, other: Stroke) -> Bool {
  min(@first.y, @second.y) > max(other.first.y, other.second.y)
}

// The ends of what some pairs of segments share, with each pair moved so that it starts at zero. In
// a tiling, neighbors lie in only a few ways. Moving a pair doesn't change whether it's too fine.
type Cache { capacity: Size, ends: Map<(Segment, Segment), List<Cyclotomic>> = Map() }

fn Cache.shared_ends(edit self, a: Segment, b: Segment) -> List<Cyclotomic> fails TooFineToDivide {
  // A drawing that never repeats itself could otherwise fill memory with its pairs.
  if @ends.size > @capacity { @ends.clear() }
  pair = (a.seen_from(a.first), b.seen_from(a.first))
  ends = @ends.get_or_insert_by(pair, () => pair.0.shared_with(pair.1).ends())
  ends.map(end => end.add(a.first))
}

fn Segment.seen_from(self, origin: Cyclotomic) -> Segment {
  Segment { first: @first.sub(origin), second: @second.sub(origin) }
}

fn Shared.ends(take self) -> List<Cyclotomic> {
  match take self {
    :nothing => []
    :point(point) => [point]
    :segment(segment) => [segment.first, segment.second]
  }
}

// Takes all the vertices on each stroke, and puts them in order along it.
fn joined(stops: [Set<Cyclotomic>]) -> Network {
  var ranks = ranks_of(stops.flat_map(stroke => stroke.keys())).entry_list()
  ranks.sort_by(entry => entry.value)
  vertices = ranks.map(entry => entry.key)

  var positions = Map<Cyclotomic, Int>()
  for at, vertex in vertices { positions[vertex] = at }

  // Points lie along any line in their own order.
  paths = stops.map(stroke => {
    stroke.map(stop => positions.get(stop) else panic("every stop is a vertex")).sorted()
  })

  Network { vertices, paths }
}
