import cyclotomic {
  Cyclotomic, Drawing, Segment, TooFineToDivide, cut_up, fraction, i, integer, one, root, sum, zero,
}
import random
import ./grid { Stroke, placed }
import ./places {
  at, fine, fine_refusal, golden, huge, in_order, layouts, speck, too_fine, upright_layouts,
}
import ./sketches { is_piece_of, random_fine_segments, random_segments, redrawn, refusal_of }

fn segments_of(ends: [(Int, Int, Int, Int)]) -> List<Segment> {
  ends.map(((a, b, c, d)) => Segment(at(a, b), at(c, d)))
}

test "overlaps, repeats, an end on a stroke and lone points are each counted once" {
  drawing = cut_up(segments_of([
    (0, 0, 4, 0),
    (6, 0, 2, 0),
    (4, 0, 0, 0),
    (3, 2, 3, 0),
    (1, 0, 1, 0),
    (9, 9, 9, 9),
  ]))

  vertices = [(0, 0), (1, 0), (2, 0), (3, 0), (3, 2), (4, 0), (6, 0), (9, 9)]
  expect drawing.vertices == vertices.map(((x, y)) => at(x, y))
  expect drawing.edges == segments_of([
    (0, 0, 1, 0),
    (1, 0, 2, 0),
    (2, 0, 3, 0),
    (3, 0, 3, 2),
    (3, 0, 4, 0),
    (4, 0, 6, 0),
  ])

  expect cut_up([]) == Drawing { vertices: [], edges: [] }
}

test "cutting up the edges again keeps a lone point that cut one, and loses any other" {
  drawing = cut_up(segments_of([(0, 0, 2, 0), (1, 0, 1, 0), (5, 5, 5, 5)]))
  expect drawing.vertices == [at(0, 0), at(1, 0), at(2, 0), at(5, 5)]
  expect drawing.edges == segments_of([(0, 0, 1, 0), (1, 0, 2, 0)])
  expect cut_up(drawing.edges) == Drawing { ..drawing, vertices: [at(0, 0), at(1, 0), at(2, 0)] }
}

test "a pentagram has 10 vertices and 15 edges" {
  drawing = cut_up(List.filled_by(5, k => Segment(root(2 * k, 5), root(2 * k + 2, 5))))
  expect drawing.vertices.size == 10 and drawing.edges.size == 15
}

fn all_joined(corners: [Cyclotomic]) -> List<Segment> {
  var segments = List<Segment>()
  for k, corner in corners {
    segments.append(corners[..k].map(other => Segment(corner, other)))
  }

  segments
}

test "the diagonals of a 12-gon meet in threes and more, however it's turned" {
  corners = List.filled_by(12, k => root(k, 12))
  drawing = cut_up(all_joined(corners))
  expect drawing.vertices.size == 313 and drawing.edges.size == 756
  expect drawing.vertices.first() == at(-1, 0) and drawing.vertices.last() == at(1, 0)
  expect drawing.edges.count(edge => edge.first == zero or edge.second == zero) == 12
  expect cut_up(drawing.edges) == drawing

  turned = cut_up(all_joined(corners.map(corner => corner.mul(fine))))
  expect turned.vertices == in_order(drawing.vertices.map(vertex => vertex.mul(fine)))
  expect turned.edges.size == 756
}

type Strokes = List<Stroke> where it.size <= 8

test "a drawing agrees with the model, however the grid is laid" (strokes: Strokes) {
  (vertices, edges) = grid.cut_up(strokes)
  for layout in layouts {
    drawing = cut_up(strokes.map(stroke => stroke.laid(layout)))
    expected = Drawing {
      vertices: vertices.map(vertex => placed(vertex, layout)),
      edges: edges.map(((a, b)) => Segment(placed(a, layout), placed(b, layout))),
    }

    if upright_layouts.has(layout) { expect drawing == expected }
    expect drawing.vertices == in_order(expected.vertices)
    expect drawing.edges.size == edges.size and Set.of(drawing.edges) == Set.of(expected.edges)
  }
}

// Sums of these have every size, and differ in any digit. Some are at the edges of floats'
// rounding.
const coordinates: List<Cyclotomic> = [
  zero,
  one,
  integer(2),
  fraction(1, 3),
  fraction(1, 1 << 53),
  fraction(1, 1 << 54),
  golden,
  speck,
  huge,
  huge.inverse(),
  huge.mul(golden),
  fine.real_part(),
]

test "vertices are in the order of points, at any size and however close" (seed: u64) {
  var rng = random.new(seed)
  reals = List.filled_by(12, _ => {
    sum(List.filled_by(3, _ => (rng.choice(coordinates) else never).rotate(rng.below(2), 2)))
  })

  points = List.filled_by(16, _ => reals[rng.below(12)].add(reals[rng.below(12)].mul(i)))
  vertices = cut_up(points.map(point => Segment(point, point))).vertices
  expect Set.of(vertices) == Set.of(points)
  for k in 1..vertices.size { expect vertices[k - 1].compare_points(vertices[k]) == -1 }
}

test "a drawing covers just what was drawn, and its edges meet only at their ends" (seed: u64) {
  var rng = random.new(seed)
  order = rng.choice([5, 7, 8, 12]) else never
  points = List.filled_by(6, _ => root(rng.below(order), order).add(root(rng.below(order), order)))
  segments = random_segments(edit rng, points)
  drawing = cut_up(segments)
  expect cut_up(redrawn(edit rng, segments)) == drawing

  // Each segment is a chain of edges from one end to the other, and nothing else is drawn.
  for segment in segments {
    var reached = segment.first
    for edge in drawing.edges.filter(edge => is_piece_of(edge, segment)) {
      expect edge.first == reached
      reached = edge.second
    }

    expect reached == segment.second and drawing.vertices.has(reached)
  }

  for k, edge in drawing.edges {
    expect segments.any(segment => is_piece_of(edge, segment))
    ends: List<Cyclotomic> = [edge.first, edge.second]
    expect drawing.vertices.filter(vertex => edge.touches(Segment(vertex, vertex))) == ends
    for other in drawing.edges[..k] {
      shared = edge.shared_with(other)
      expect shared is :nothing or (shared is :point(point) and ends.has(point))
    }
  }

  for vertex in drawing.vertices {
    expect segments.any(segment => segment.touches(Segment(vertex, vertex)))
  }
}

test "a drawing fails if two segments would, even if a third gives their crossing" {
  axis = Segment(at(-2, 0), at(2, 0))
  expect cut_up([axis, Segment(at(0, -1), fine.add(i))]) fails TooFineToDivide(e)
    and e == fine_refusal

  // The axis crosses the middle of the short one, but an irrational part of the way along the long.
  (crossing, step) = (fine.real_part(), fine.add(at(0, 2)))
  short = Segment(crossing.sub(step), crossing.add(step))
  long = Segment(crossing.sub(step), crossing.add(step.mul(golden)))
  expect cut_up([axis, short]).vertices.has(crossing)
  expect cut_up([axis, short, long, Segment(crossing, crossing)]) fails TooFineToDivide(_)
}

test "overlapping segments don't fail just because they would as one" {
  (crossing, step) = (fine.real_part(), fine.add(at(0, 2)))
  drawing = cut_up([
    Segment(at(-2, 0), at(2, 0)),
    Segment(crossing.sub(step), crossing.add(step)),
    Segment(crossing, crossing.add(step.mul(golden))),
  ])

  expect drawing.vertices.size == 6 and drawing.edges.size == 5
}

test "a new stroke can be too fine to cross an edge, though it crosses the whole segment" {
  [left, right, middle] = [(-1, 359), (1, 360), (0, 12)].map(((x, n)) => {
    Segment(at(x, -1), at(x, -1).add(at(0, 2).rotate(1, n)))
  }) else never

  axis = Segment(at(-2, 0), at(2, 0))
  (before, after) = (cut_up([axis, left, right]), cut_up([axis, left, right, middle]))
  expect before.vertices.size == 8 and before.edges.size == 7
  expect after.vertices.size == 11 and after.edges.size == 10

  expect cut_up(before.edges + [middle]) fails TooFineToDivide(e) and e == too_fine(64_620, 50_000)
}

test "a drawing fails just when a pair does, and in one way however it's drawn" (seed: u64) {
  var rng = random.new(seed)
  segments = random_fine_segments(edit rng)
  var refusals = List<TooFineToDivide>()
  for a in segments {
    for b in segments {
      _ = a.shared_with(b) catch e { refusals.push(e) }
    }
  }

  refusal = refusal_of(segments)
  expect if refusal is some(e) { refusals.has(e) } else { refusals.is_empty() }
  expect refusal_of(redrawn(edit rng, segments)) == refusal
}
