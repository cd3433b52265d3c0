// Cuts up edges whose ends are all long with the built package, with limits on time and memory.
import cyclotomic { Segment, cut_up, root, sum }
import random
import /tests/places { at }
import ./jobs { check_within }

// Returns the edges of a few random strokes, with the plane stretched so that every vertex, and
// every step between two of them, has thousands of terms.
fn long_edges(seed: Int) -> List<Segment> {
  var rng = random.new(u64(seed))
  [across, up] = List.filled_by(2, _ => {
    sum(List.filled_by(15_000, _ => root(rng.below(100_003), 100_003)))
  }) else never

  strokes = List.filled_by(5, _ => {
    Segment(at(rng.below(4), rng.below(4)), at(rng.below(4), rng.below(4)))
  })

  cut_up(strokes).edges.map(edge => {
    [from, to] = [edge.first, edge.second].map(end => {
      across.mul(end.real_part()).add(up.mul(end.imaginary_part()))
    }) else never

    Segment(from, to)
  })
}

fn main() {
  for seed in 0..2 {
    check_within("the edges of a random drawing with long vertices, with seed {seed}", 500, () => {
      edges = long_edges(seed)
      Set.of(cut_up(edges).edges) == Set.of(edges) and edges[1..].all(edge => {
        edge.touches(edges[0])
          == Set.of([edge.first, edge.second]).has_any(Set.of([edges[0].first, edges[0].second]))
      })
    })
  }
}
