import cyclotomic {
  Cyclotomic, Drawing, PenDrawing, PenSegment, Segment, TooFineToDivide, cut_up, cut_up_with_pens,
  fraction, i, integer, one, root, sum, zero,
}
import random
import ./grid { Stroke, placed }
import ./places {
  at, fine, fine_refusal, golden, huge, in_order, layouts, speck, too_fine, upright_layouts,
}

fn segments_of(ends: [(Int, Int, Int, Int)]) -> List<Segment> {
  ends.map(((a, b, c, d)) => Segment(at(a, b), at(c, d)))
}

test "overlaps, repeats, an end on a stroke and lone points are each counted once" {
  drawing = cut_up(segments_of([
    (0, 0, 4, 0),
    (6, 0, 2, 0),
    (4, 0, 0, 0),
    (3, 2, 3, 0),
    (1, 0, 1, 0),
    (9, 9, 9, 9),
  ]))

  vertices = [(0, 0), (1, 0), (2, 0), (3, 0), (3, 2), (4, 0), (6, 0), (9, 9)]
  expect drawing.vertices == vertices.map(((x, y)) => at(x, y))
  expect drawing.edges == segments_of([
    (0, 0, 1, 0),
    (1, 0, 2, 0),
    (2, 0, 3, 0),
    (3, 0, 3, 2),
    (3, 0, 4, 0),
    (4, 0, 6, 0),
  ])

  expect cut_up([]) == Drawing { vertices: [], edges: [] }
}

test "cutting up the edges again keeps a lone point that cut one, and loses any other" {
  drawing = cut_up(segments_of([(0, 0, 2, 0), (1, 0, 1, 0), (5, 5, 5, 5)]))
  expect drawing.vertices == [at(0, 0), at(1, 0), at(2, 0), at(5, 5)]
  expect drawing.edges == segments_of([(0, 0, 1, 0), (1, 0, 2, 0)])
  expect cut_up(drawing.edges) == Drawing { ..drawing, vertices: [at(0, 0), at(1, 0), at(2, 0)] }
}

test "a pentagram has 10 vertices and 15 edges" {
  drawing = cut_up(List.filled_by(5, k => Segment(root(2 * k, 5), root(2 * k + 2, 5))))
  expect drawing.vertices.size == 10 and drawing.edges.size == 15
}

fn all_joined(corners: [Cyclotomic]) -> List<Segment> {
  var segments = List<Segment>()
  for k, corner in corners {
    segments.append(corners[..k].map(other => Segment(corner, other)))
  }

  segments
}

test "the diagonals of a 12-gon meet in threes and more, however it's turned" {
  corners = List.filled_by(12, k => root(k, 12))
  drawing = cut_up(all_joined(corners))
  expect drawing.vertices.size == 313 and drawing.edges.size == 756
  expect drawing.vertices.first() == at(-1, 0) and drawing.vertices.last() == at(1, 0)
  expect drawing.edges.count(edge => edge.first == zero or edge.second == zero) == 12
  expect cut_up(drawing.edges) == drawing

  turned = cut_up(all_joined(corners.map(corner => corner.mul(fine))))
  expect turned.vertices == in_order(drawing.vertices.map(vertex => vertex.mul(fine)))
  expect turned.edges.size == 756
}

type Strokes = List<Stroke> where it.size <= 8

test "a drawing agrees with the model, however the grid is laid" (strokes: Strokes) {
  (vertices, edges) = grid.cut_up(strokes)
  for layout in layouts {
    drawing = cut_up(strokes.map(stroke => stroke.laid(layout)))
    expected = Drawing {
      vertices: vertices.map(vertex => placed(vertex, layout)),
      edges: edges.map(((a, b)) => Segment(placed(a, layout), placed(b, layout))),
    }

    if upright_layouts.has(layout) { expect drawing == expected }
    expect drawing.vertices == in_order(expected.vertices)
    expect drawing.edges.size == edges.size and Set.of(drawing.edges) == Set.of(expected.edges)
  }
}

// Sums of these have every size, and differ in any digit. Some are at the edges of floats'
// rounding.
const coordinates: List<Cyclotomic> = [
  zero,
  one,
  integer(2),
  fraction(1, 3),
  fraction(1, 1 << 53),
  fraction(1, 1 << 54),
  golden,
  speck,
  huge,
  huge.inverse(),
  huge.mul(golden),
  fine.real_part(),
]

test "vertices are in the order of points, at any size and however close" (seed: u64) {
  var rng = random.new(seed)
  reals = List.filled_by(12, _ => {
    sum(List.filled_by(3, _ => (rng.choice(coordinates) else never).rotate(rng.below(2), 2)))
  })

  points = List.filled_by(16, _ => reals[rng.below(12)].add(reals[rng.below(12)].mul(i)))
  vertices = cut_up(points.map(point => Segment(point, point))).vertices
  expect Set.of(vertices) == Set.of(points)
  for k in 1..vertices.size { expect vertices[k - 1].compare_points(vertices[k]) == -1 }
}

// Returns a few segments between some of the given points.
fn random_segments(edit rng: random.Rng, points: [Cyclotomic]) -> List<Segment> {
  List.filled_by(rng.below(8), _ => {
    Segment(rng.choice(points) else never, rng.choice(points) else never)
  })
}

// Returns the same segments in another order, with some of them reversed or repeated.
fn redrawn(edit rng: random.Rng, segments: [Segment]) -> List<Segment> {
  var again = segments.map(segment => Segment(segment.second, segment.first))
  again.append(segments.filter(_ => rng.below(2) == 0))
  rng.shuffle(edit again)
  again
}

fn is_piece_of(edge: Segment, segment: Segment) -> Bool {
  edge.shared_with(segment) == :segment(edge)
}

test "a drawing covers just what was drawn, and its edges meet only at their ends" (seed: u64) {
  var rng = random.new(seed)
  order = rng.choice([5, 7, 8, 12]) else never
  points = List.filled_by(6, _ => root(rng.below(order), order).add(root(rng.below(order), order)))
  segments = random_segments(edit rng, points)
  drawing = cut_up(segments)
  expect cut_up(redrawn(edit rng, segments)) == drawing

  // Each segment is a chain of edges from one end to the other, and nothing else is drawn.
  for segment in segments {
    var reached = segment.first
    for edge in drawing.edges.filter(edge => is_piece_of(edge, segment)) {
      expect edge.first == reached
      reached = edge.second
    }

    expect reached == segment.second and drawing.vertices.has(reached)
  }

  for k, edge in drawing.edges {
    expect segments.any(segment => is_piece_of(edge, segment))
    ends: List<Cyclotomic> = [edge.first, edge.second]
    expect drawing.vertices.filter(vertex => edge.touches(Segment(vertex, vertex))) == ends
    for other in drawing.edges[..k] {
      shared = edge.shared_with(other)
      expect shared is :nothing or (shared is :point(point) and ends.has(point))
    }
  }

  for vertex in drawing.vertices {
    expect segments.any(segment => segment.touches(Segment(vertex, vertex)))
  }
}

test "a drawing fails if two segments would, even if a third gives their crossing" {
  axis = Segment(at(-2, 0), at(2, 0))
  expect cut_up([axis, Segment(at(0, -1), fine.add(i))]) fails TooFineToDivide(e)
    and e == fine_refusal

  // The axis crosses the middle of the short one, but an irrational part of the way along the long.
  (crossing, step) = (fine.real_part(), fine.add(at(0, 2)))
  short = Segment(crossing.sub(step), crossing.add(step))
  long = Segment(crossing.sub(step), crossing.add(step.mul(golden)))
  expect cut_up([axis, short]).vertices.has(crossing)
  expect cut_up([axis, short, long, Segment(crossing, crossing)]) fails TooFineToDivide(_)
}

test "overlapping segments don't fail just because they would as one" {
  (crossing, step) = (fine.real_part(), fine.add(at(0, 2)))
  drawing = cut_up([
    Segment(at(-2, 0), at(2, 0)),
    Segment(crossing.sub(step), crossing.add(step)),
    Segment(crossing, crossing.add(step.mul(golden))),
  ])

  expect drawing.vertices.size == 6 and drawing.edges.size == 5
}

test "a new stroke can be too fine to cross an edge, though it crosses the whole segment" {
  [left, right, middle] = [(-1, 359), (1, 360), (0, 12)].map(((x, n)) => {
    Segment(at(x, -1), at(x, -1).add(at(0, 2).rotate(1, n)))
  }) else never

  axis = Segment(at(-2, 0), at(2, 0))
  (before, after) = (cut_up([axis, left, right]), cut_up([axis, left, right, middle]))
  expect before.vertices.size == 8 and before.edges.size == 7
  expect after.vertices.size == 11 and after.edges.size == 10

  expect cut_up(before.edges + [middle]) fails TooFineToDivide(e) and e == too_fine(64_620, 50_000)
}

fn refusal_of(segments: [Segment]) -> TooFineToDivide? {
  _ = cut_up(segments) catch e { return e }
  none
}

fn refusal_with_pens(drawn: [PenSegment]) -> TooFineToDivide? {
  _ = cut_up_with_pens(drawn) catch e { return e }
  none
}

test "a drawing fails just when a pair does, and in one way however it's drawn" (seed: u64) {
  var rng = random.new(seed)
  points = [
    at(-2, 0),
    at(2, 0),
    at(0, -1),
    at(0, 2),
    fine.add(i),
    fine,
    root(1, 998_244_353).add(i),
  ]
  segments = random_segments(edit rng, points)
  var refusals = List<TooFineToDivide>()
  for a in segments {
    for b in segments {
      _ = a.shared_with(b) catch e { refusals.push(e) }
    }
  }

  refusal = refusal_of(segments)
  expect if refusal is some(e) { refusals.has(e) } else { refusals.is_empty() }
  expect refusal_of(redrawn(edit rng, segments)) == refusal
  expect refusal_with_pens(with_random_pens(edit rng, segments)) == refusal
}

fn pen_segments_of(drawn: [(Int, Int, Int, Int, Int)]) -> List<PenSegment> {
  drawn.map(((a, b, c, d, pen)) => PenSegment { segment: Segment(at(a, b), at(c, d)), pen })
}

test "segments with different pens cut each other, and each piece keeps its pen" {
  drawing = cut_up_with_pens(pen_segments_of([(0, 0, 4, 0, 1), (2, 1, 2, -1, 2)]))
  expect drawing.vertices == [at(0, 0), at(2, -1), at(2, 0), at(2, 1), at(4, 0)]
  expect drawing.edges
    == pen_segments_of([(0, 0, 2, 0, 1), (2, -1, 2, 0, 2), (2, 0, 2, 1, 2), (2, 0, 4, 0, 1)])
}

test "a pen may be negative, and that of a lone point shows nowhere" {
  drawing = cut_up_with_pens(pen_segments_of([(5, 0, 2, 0, -3), (0, 0, 2, 0, 7), (1, 0, 1, 0, 9)]))
  expect drawing.vertices == [at(0, 0), at(1, 0), at(2, 0), at(5, 0)]
  expect drawing.edges == pen_segments_of([(0, 0, 1, 0, 7), (1, 0, 2, 0, 7), (2, 0, 5, 0, -3)])
  expect cut_up_with_pens([]) == PenDrawing { vertices: [], edges: [] }
}

test "each side of a pentagram keeps its own pen" {
  drawing = cut_up_with_pens(List.filled_by(5, k => {
    PenSegment { segment: Segment(root(k, 5), root(k + 2, 5)), pen: k }
  }))

  expect drawing.vertices.size == 10
  expect drawing.edges.map(edge => edge.pen) == [1, 3, 2, 0, 2, 1, 2, 3, 0, 1, 4, 4, 3, 4, 0]
}

test "the diagonals of a 12-gon keep a pen for each length" {
  var drawn = List<PenSegment>()
  for k in 0..12 {
    for j in 0..k {
      segment = Segment(root(j, 12), root(k, 12))
      drawn.push(PenSegment { segment, pen: min(k - j, 12 - (k - j)) })
    }
  }

  drawing = cut_up_with_pens(drawn)
  expect drawing.vertices.size == 313 and drawing.edges.size == 756
  counts = List.filled_by(6, k => drawing.edges.count(edge => edge.pen == k + 1))
  expect counts == [12, 120, 168, 168, 204, 84]
}

test "a crossing that's too fine fails with pens too" {
  expect cut_up_with_pens([
    PenSegment { segment: Segment(at(-2, 0), at(2, 0)), pen: 1 },
    PenSegment { segment: Segment(at(0, -1), fine.add(i)), pen: 2 },
  ]) fails TooFineToDivide(e) and e == fine_refusal
}

test "where segments overlap, an edge gets the lowest pen of those that cover all of it" {
  (least, most) = (Int.min_value(), Int.max_value())
  drawn = pen_segments_of([
    (0, 0, 6, 0, most),
    (1, 0, 3, 0, 5),
    (2, 0, 4, 0, 2),
    (4, 0, 2, 0, 0),
    (2, 0, 4, 0, 8),
    (5, 0, 5, 0, least),
    (6, 0, 7, 0, least),
  ])

  drawing = cut_up_with_pens(drawn)
  expect drawing.edges.map(edge => edge.pen) == [most, 5, 0, 0, most, most, least]
  expect cut_up_with_pens(drawn.reversed()) == drawing
}

type PenStrokes = List<(Stroke, Int)> where it.size <= 8

test "pens agree with the model, however the grid is laid" (drawn: PenStrokes) {
  (_, edges) = grid.cut_up(drawn.map(item => item.0))
  for layout in layouts {
    drawing = cut_up_with_pens(drawn.map(((stroke, pen)) => {
      PenSegment { segment: stroke.laid(layout), pen }
    }))

    expect Set.of(drawing.edges) == Set.of(edges.map(edge => PenSegment {
      segment: Segment(placed(edge.0, layout), placed(edge.1, layout)),
      pen: grid.pen_of(edge, drawn) else panic("every edge was drawn"),
    }))
  }
}

fn with_random_pens(edit rng: random.Rng, segments: [Segment]) -> List<PenSegment> {
  segments.map(segment => PenSegment { segment, pen: rng.below(9) - 4 })
}

test "pens change no cut, and each drew the whole of its edge, in any order" (seed: u64) {
  var rng = random.new(seed)

  // Four of the points are on one line, so that segments often overlap.
  step = root(rng.below(5), 5)
  points = [step.neg(), zero, step, step.mul(golden), root(rng.below(5), 5), i]
  segments = random_segments(edit rng, points)
  drawn = with_random_pens(edit rng, segments + redrawn(edit rng, segments))
  (drawing, plain) = (cut_up_with_pens(drawn), cut_up(segments))
  expect drawing.vertices == plain.vertices
  expect drawing.edges.map(edge => edge.segment) == plain.edges
  for edge in drawing.edges {
    expect drawn.any(item => item.pen == edge.pen and is_piece_of(edge.segment, item.segment))
  }

  var again = drawn + drawn.filter(_ => rng.below(2) == 0)
  rng.shuffle(edit again)
  expect cut_up_with_pens(again) == drawing
}

test "cutting up a drawing's edges gives them again, in order and with their pens" (seed: u64) {
  var rng = random.new(seed)
  order = rng.choice([5, 7, 8, 12]) else never

  // A crossing of strokes that end at the last point can be too fine, but one of edges never is.
  points = List.filled_by(5, _ => root(rng.below(order), order).add(root(rng.below(order), order)))
    + [fine]
  drawn = with_random_pens(edit rng, random_segments(edit rng, points))
  edges = (cut_up_with_pens(drawn) catch _ { return }).edges
  expect cut_up_with_pens(edges).edges == edges

  plain = edges.map(edge => edge.segment)
  expect cut_up(plain).edges == plain
}
