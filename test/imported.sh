#!/bin/sh
# Adds the package to a new project, as a user would. That catches an import which only works inside
# this folder, and a claim that a user's constant would have to prove again.
set -eu

package=$PWD
project=$(mktemp -d)
trap 'rm -rf "$project"' EXIT
cd "$project"

stet new . tool empty
stet add "$package" me/cyclotomic
cat > src/main.stet <<'STET'
import me/cyclotomic { Cyclotomic, cos, integer, one }

const golden: Cyclotomic = cos(36, 360).mul(integer(2))
const lucas: Cyclotomic = golden.pow(100).add(golden.pow(-100))

fn main() { Console.print("{one.div(golden) == golden.sub(one)} {golden.to_float()} {lucas}") }
STET

stet prove
test "$(stet run src/main.stet)" = "true 1.618033988749895 792070839848372253127"

# This is README.md's drawing, with the segments in a constant.
cat > src/main.stet <<'STET'
import me/cyclotomic { Polygon, Segment, cut_up, root, zero }

const sides: List<Segment> = List.filled_by(5, k => Segment(root(k, 5), root(k + 2, 5)))

fn main() {
  drawing = cut_up(sides)
  star = Polygon { corners: [0, 2, 4, 1, 3].map(k => root(k, 5)) }
  (left, edges) = (drawing.edges[0].first, Set.of(drawing.edges))
  Console.print("{drawing.vertices.size} {edges.size} {left} {star.locate(zero)}")
}
STET

stet prove
test "$(stet run src/main.stet)" = "10 15 root(3, 5) inside"

# This is README.md's drawing with two pens.
cat > src/main.stet <<'STET'
import me/cyclotomic { Cyclotomic, PenSegment, Segment, cut_up_with_pens, i, integer }

fn at(x: Int, y: Int) -> Cyclotomic { integer(x).add(integer(y).mul(i)) }

fn main() {
  drawing = cut_up_with_pens([
    PenSegment { segment: Segment(at(0, 0), at(4, 0)), pen: 1 },
    PenSegment { segment: Segment(at(2, 1), at(2, -1)), pen: 2 },
  ])

  for edge in drawing.edges {
    (from, to) = (edge.segment.first.to_point(), edge.segment.second.to_point())
    Console.print("pen {edge.pen}: M {from.x} {from.y} L {to.x} {to.y}")
  }
}
STET

stet prove
test "$(stet run src/main.stet)" = "pen 1: M 0 0 L 2 0
pen 2: M 2 -1 L 2 0
pen 2: M 2 0 L 2 1
pen 1: M 2 0 L 4 0"
