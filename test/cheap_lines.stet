// Uses a crossing of 120,960 terms in the built package, with limits on time and memory.
import cyclotomic { Line, Polygon, Segment, cut_up }
import /tests/places { at }
import ./limits { check }

fn main() {
  flat = Segment(at(-2, 0), at(2, 0))
  drawing = cut_up([flat, Segment(at(0, -1), at(0, -1).add(at(0, 2).rotate(1, 1_296_000)))])
  [_, top, crossing, _, right] = drawing.vertices else panic("a cross has five vertices")
  check("lines and a polygon through a long point", 500, () => {
    Line(crossing, right).side_of(top) == :left
      and Line(crossing, right).meet(Line(crossing, top)) == :crossing(crossing)
      and Polygon { corners: [crossing, right, top] }.locate(at(1, -1)) == :outside
  })

  check("a stroke that retraces its edges", 500, () => cut_up(drawing.edges + [flat]) == drawing)
}
