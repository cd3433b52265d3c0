// Random drawings, for the tests of cutting up with and without pens.
import cyclotomic { Cyclotomic, Segment, TooFineToDivide, cut_up, i, root }
import random
import ./places { at, fine }

// Returns a few segments between some of the given points.
pub fn random_segments(edit rng: random.Rng, points: [Cyclotomic]) -> List<Segment> {
  List.filled_by(rng.below(8), _ => {
    Segment(rng.choice(points) else never, rng.choice(points) else never)
  })
}

// Returns a few segments, of which some pairs may be too fine to cross, and in different ways.
pub fn random_fine_segments(edit rng: random.Rng) -> List<Segment> {
  points = [
    at(-2, 0),
    at(2, 0),
    at(0, -1),
    at(0, 2),
    fine.add(i),
    fine,
    root(1, 998_244_353).add(i),
  ]

  random_segments(edit rng, points)
}

// Returns the same segments in another order, with some of them reversed or repeated.
pub fn redrawn(edit rng: random.Rng, segments: [Segment]) -> List<Segment> {
  var again = segments.map(segment => Segment(segment.second, segment.first))
  again.append(segments.filter(_ => rng.below(2) == 0))
  rng.shuffle(edit again)
  again
}

pub fn is_piece_of(edge: Segment, segment: Segment) -> Bool {
  edge.shared_with(segment) == :segment(edge)
}

pub fn refusal_of(segments: [Segment]) -> TooFineToDivide? {
  _ = cut_up(segments) catch e { return e }
  none
}
