import cyclotomic {
  PenDrawing, PenSegment, Segment, TooFineToDivide, cut_up, cut_up_with_pens, i, root, zero,
}
import random
import ./grid { Stroke, placed }
import ./places { at, fine, fine_refusal, golden, layouts }
import ./sketches { is_piece_of, random_fine_segments, random_segments, redrawn, refusal_of }

fn pen_segments_of(drawn: [(Int, Int, Int, Int, Int)]) -> List<PenSegment> {
  drawn.map(((a, b, c, d, pen)) => PenSegment { segment: Segment(at(a, b), at(c, d)), pen })
}

test "segments with different pens cut each other, and each piece keeps its pen" {
  drawing = cut_up_with_pens(pen_segments_of([(0, 0, 4, 0, 1), (2, 1, 2, -1, 2)]))
  expect drawing.vertices == [at(0, 0), at(2, -1), at(2, 0), at(2, 1), at(4, 0)]
  expect drawing.edges
    == pen_segments_of([(0, 0, 2, 0, 1), (2, -1, 2, 0, 2), (2, 0, 2, 1, 2), (2, 0, 4, 0, 1)])
}

test "a pen may be negative, and that of a lone point shows nowhere" {
  drawing = cut_up_with_pens(pen_segments_of([(5, 0, 2, 0, -3), (0, 0, 2, 0, 7), (1, 0, 1, 0, 9)]))
  expect drawing.vertices == [at(0, 0), at(1, 0), at(2, 0), at(5, 0)]
  expect drawing.edges == pen_segments_of([(0, 0, 1, 0, 7), (1, 0, 2, 0, 7), (2, 0, 5, 0, -3)])
  expect cut_up_with_pens([]) == PenDrawing { vertices: [], edges: [] }
}

test "each side of a pentagram keeps its own pen" {
  drawing = cut_up_with_pens(List.filled_by(5, k => {
    PenSegment { segment: Segment(root(k, 5), root(k + 2, 5)), pen: k }
  }))

  expect drawing.vertices.size == 10
  expect drawing.edges.map(edge => edge.pen) == [1, 3, 2, 0, 2, 1, 2, 3, 0, 1, 4, 4, 3, 4, 0]
}

test "the diagonals of a 12-gon keep a pen for each length" {
  var drawn = List<PenSegment>()
  for k in 0..12 {
    for j in 0..k {
      segment = Segment(root(j, 12), root(k, 12))
      drawn.push(PenSegment { segment, pen: min(k - j, 12 - (k - j)) })
    }
  }

  drawing = cut_up_with_pens(drawn)
  expect drawing.vertices.size == 313 and drawing.edges.size == 756
  counts = List.filled_by(6, k => drawing.edges.count(edge => edge.pen == k + 1))
  expect counts == [12, 120, 168, 168, 204, 84]
}

test "a crossing that's too fine fails with pens too" {
  expect cut_up_with_pens([
    PenSegment { segment: Segment(at(-2, 0), at(2, 0)), pen: 1 },
    PenSegment { segment: Segment(at(0, -1), fine.add(i)), pen: 2 },
  ]) fails TooFineToDivide(e) and e == fine_refusal
}

test "where segments overlap, an edge gets the lowest pen of those that cover all of it" {
  (least, most) = (Int.min_value(), Int.max_value())
  drawn = pen_segments_of([
    (0, 0, 6, 0, most),
    (1, 0, 3, 0, 5),
    (2, 0, 4, 0, 2),
    (4, 0, 2, 0, 0),
    (2, 0, 4, 0, 8),
    (5, 0, 5, 0, least),
    (6, 0, 7, 0, least),
  ])

  drawing = cut_up_with_pens(drawn)
  expect drawing.edges.map(edge => edge.pen) == [most, 5, 0, 0, most, most, least]
  expect cut_up_with_pens(drawn.reversed()) == drawing
}

type PenStrokes = List<(Stroke, Int)> where it.size <= 8

test "pens agree with the model, however the grid is laid" (drawn: PenStrokes) {
  (_, edges) = grid.cut_up(drawn.map(item => item.0))
  for layout in layouts {
    drawing = cut_up_with_pens(drawn.map(((stroke, pen)) => {
      PenSegment { segment: stroke.laid(layout), pen }
    }))

    expect Set.of(drawing.edges) == Set.of(edges.map(edge => PenSegment {
      segment: Segment(placed(edge.0, layout), placed(edge.1, layout)),
      pen: grid.pen_of(edge, drawn) else panic("every edge was drawn"),
    }))
  }
}

fn with_random_pens(edit rng: random.Rng, segments: [Segment]) -> List<PenSegment> {
  segments.map(segment => PenSegment { segment, pen: rng.below(9) - 4 })
}

test "pens change no cut, and each drew the whole of its edge, in any order" (seed: u64) {
  var rng = random.new(seed)

  // Four of the points are on one line, so that segments often overlap.
  step = root(rng.below(5), 5)
  points = [step.neg(), zero, step, step.mul(golden), root(rng.below(5), 5), i]
  segments = random_segments(edit rng, points)
  drawn = with_random_pens(edit rng, segments + redrawn(edit rng, segments))
  (drawing, plain) = (cut_up_with_pens(drawn), cut_up(segments))
  expect drawing.vertices == plain.vertices
  expect drawing.edges.map(edge => edge.segment) == plain.edges
  for edge in drawing.edges {
    expect drawn.any(item => item.pen == edge.pen and is_piece_of(edge.segment, item.segment))
  }

  var again = drawn + drawn.filter(_ => rng.below(2) == 0)
  rng.shuffle(edit again)
  expect cut_up_with_pens(again) == drawing
}

fn refusal_with_pens(drawn: [PenSegment]) -> TooFineToDivide? {
  _ = cut_up_with_pens(drawn) catch e { return e }
  none
}

test "a drawing with pens fails just as it does without them" (seed: u64) {
  var rng = random.new(seed)
  segments = random_fine_segments(edit rng)
  expect refusal_with_pens(with_random_pens(edit rng, segments)) == refusal_of(segments)
}

test "cutting up a drawing's edges gives them again, in order and with their pens" (seed: u64) {
  var rng = random.new(seed)
  order = rng.choice([5, 7, 8, 12]) else never

  // A crossing of strokes that end at the last point can be too fine, but one of edges never is.
  points = List.filled_by(5, _ => root(rng.below(order), order).add(root(rng.below(order), order)))
    + [fine]
  drawn = with_random_pens(edit rng, random_segments(edit rng, points))
  edges = (cut_up_with_pens(drawn) catch _ { return }).edges
  expect cut_up_with_pens(edges).edges == edges

  plain = edges.map(edge => edge.segment)
  expect cut_up(plain).edges == plain
}
