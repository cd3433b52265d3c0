// Cuts up large drawings with the built package, and prints how long each takes.
import cyclotomic {
  Cyclotomic, Drawing, PenSegment, Segment, cut_up, cut_up_with_pens, fraction, i, integer, one,
  zero,
}
import random
import /tests/places { fine, golden, huge, speck }
import ./jobs { check }

// `edges` says how many edges have pen 0, and how many have pen 1.
fn check_drawing(job: Str, drawn: [PenSegment], vertices: Int, edges: (Int, Int)) {
  segments = drawn.map(item => item.segment)
  var plain = Drawing { vertices: [], edges: [] }
  check(job, () => {
    plain = cut_up(segments)
    plain.vertices.size == vertices and plain.edges.size == edges.0 + edges.1
  })

  check("{job}, with pens", () => {
    drawing = cut_up_with_pens(drawn)
    pens = drawing.edges.map(edge => edge.pen)
    drawing.vertices == plain.vertices
      and drawing.edges.map(edge => edge.segment) == plain.edges
      and (pens.count(pen => pen == 0), pens.count(pen => pen == 1)) == edges
  })
}

// Draws each cell of a grid, given where its corners are. Sides have pen 0, and diagonals pen 1.
fn crossed_cells(
  columns: Size,
  rows: Size,
  corner: fn(Int, Int) -> Cyclotomic,
) -> List<PenSegment> {
  corners = List.filled_by(columns + 1, j => List.filled_by(rows + 1, k => corner(j, k)))
  var drawn = List<PenSegment>()
  for j in 0..columns {
    for k in 0..rows {
      cell = [corners[j][k], corners[j + 1][k], corners[j + 1][k + 1], corners[j][k + 1]]
      for (from, to, pen) in [(0, 1, 0), (1, 2, 0), (2, 3, 0), (3, 0, 0), (0, 2, 1), (1, 3, 1)] {
        drawn.push(PenSegment { segment: Segment(cell[from], cell[to]), pen })
      }
    }
  }

  drawn
}

fn lattice(j: Int, k: Int) -> Cyclotomic { integer(j).add(integer(k).rotate(1, 5)) }

fn main() {
  for (job, scale, origin) in [
    ("21,600 segments of rhombuses", one, zero),
    ("those, turned by a very fine angle", fine, zero),
    ("those, too large for floats", huge, zero),
    ("those, too small for floats", huge.inverse(), zero),
    ("those, far away", one, huge.rotate(1, 8)),
    ("those, too close for floats", speck, one.add(i)),
  ] {
    drawn = crossed_cells(60, 60, (j, k) => lattice(j, k).mul(scale).add(origin))
    check_drawing(job, drawn, 7321, (7320, 14_400))
  }

  var rng = random.new(1)
  shaken = crossed_cells(60, 60, (j, k) => {
    lattice(j, k).add(fraction(rng.below(100), 1000).rotate(rng.below(5), 5))
  })

  check_drawing("those, with every corner out of place", shaken, 7321, (7320, 14_400))

  column = crossed_cells(1, 4000, (j, k) => integer(j).add(golden.mul(integer(k)).mul(i)))
  check_drawing("24,000 segments in one column", column, 12_002, (12_001, 16_000))
}
