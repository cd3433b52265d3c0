// Cuts up a finely tilted cross twice with pens in the built package, with limits on time and
// memory.
import cyclotomic { PenSegment, cut_up_with_pens }
import ./jobs { check_within }
import ./tilted_cross { flat, tilted }

fn main() {
  check_within("a tilted cross with pens, cut up twice", 500, () => {
    drawing = cut_up_with_pens([
      PenSegment { segment: flat, pen: 1 },
      PenSegment { segment: tilted, pen: 2 },
    ])

    drawing.edges.map(edge => edge.pen) == [1, 2, 2, 1]
      and cut_up_with_pens(drawing.edges) == drawing
  })
}
