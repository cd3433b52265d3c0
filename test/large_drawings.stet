// Cuts up large drawings with the built package, and prints how long each takes.
import cyclotomic { Cyclotomic, Segment, cos, cut_up, fraction, i, integer, one, root, zero }
import random

data Wrong { job: Text }

fn check(job: Str, segments: [Segment], vertices: Int, edges: Int) {
  start = Clock.monotonic()
  drawing = cut_up(segments)
  if drawing.vertices.size != vertices or drawing.edges.size != edges { fail Wrong { job } }
  Console.print("{job}: {Clock.monotonic() - start}")
}

// Draws the sides and the diagonals of each cell of a grid, given where its corners are.
fn crossed_cells(columns: Size, rows: Size, corner: fn(Int, Int) -> Cyclotomic) -> List<Segment> {
  corners = List.filled_by(columns + 1, j => List.filled_by(rows + 1, k => corner(j, k)))
  var segments = List<Segment>()
  for j in 0..columns {
    for k in 0..rows {
      cell = [corners[j][k], corners[j + 1][k], corners[j + 1][k + 1], corners[j][k + 1]]
      for at, from in cell { segments.append(cell[..at].map(to => Segment(from, to))) }
    }
  }

  segments
}

fn lattice(j: Int, k: Int) -> Cyclotomic { integer(j).add(integer(k).rotate(1, 5)) }

fn main() {
  (golden, huge) = (cos(1, 10).mul(integer(2)), integer(10).pow(400))
  for (job, scale, origin) in [
    ("21,600 segments of rhombuses", one, zero),
    ("those, turned by a very fine angle", root(1, 1_000_000_007), zero),
    ("those, too large for floats", huge, zero),
    ("those, too small for floats", huge.inverse(), zero),
    ("those, far away", one, huge.rotate(1, 8)),
    ("those, too close for floats", golden.pow(-200), one.add(i)),
  ] {
    check(job, crossed_cells(60, 60, (j, k) => lattice(j, k).mul(scale).add(origin)), 7321, 21_720)
  }

  var rng = random.new(1)
  shaken = crossed_cells(60, 60, (j, k) => {
    lattice(j, k).add(fraction(rng.below(100), 1000).rotate(rng.below(5), 5))
  })

  check("those, with every corner out of place", shaken, 7321, 21_720)

  column = crossed_cells(1, 4000, (j, k) => integer(j).add(golden.mul(integer(k)).mul(i)))
  check("24,000 segments in one column", column, 12_002, 28_001)
}
