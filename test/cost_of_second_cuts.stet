// Cuts up a finely tilted cross twice in the built package, with limits on time and memory.
import cyclotomic { cut_up }
import ./jobs { check_within }
import ./tilted_cross { flat, tilted }

fn main() {
  check_within("a tilted cross, cut up twice", 500, () => {
    drawing = cut_up([flat, tilted])
    [_, _, crossing, _, _] = drawing.vertices else return false
    drawing.edges.size == 4
      and crossing.terms().size == 120_960
      and crossing.to_float() == -0.000004848136811133344
      and cut_up(drawing.edges) == drawing
      and drawing.edges.all(a => drawing.edges.all(b => {
        a == b or (a.touches(b) and a.shared_with(b) is :point(point) and point == crossing)
      }))
  })
}
