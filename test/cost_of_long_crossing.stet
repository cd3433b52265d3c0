// Uses a crossing of 120,960 terms in the built package, with limits on time and memory.
import cyclotomic { Line, Polygon, cut_up }
import /tests/places { at }
import ./jobs { check_within }
import ./tilted_cross { flat, tilted }

fn main() {
  drawing = cut_up([flat, tilted])
  [_, top, crossing, _, right] = drawing.vertices else panic("a cross has five vertices")
  check_within("lines and a polygon through a long point", 500, () => {
    Line(crossing, right).side_of(top) == :left
      and Line(crossing, right).meet(Line(crossing, top)) == :crossing(crossing)
      and Polygon { corners: [crossing, right, top] }.locate(at(1, -1)) == :outside
  })

  check_within(
    "a stroke that retraces its edges",
    500,
    () => cut_up(drawing.edges + [flat]) == drawing,
  )
}
