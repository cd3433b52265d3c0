#!/bin/sh
# Adds the package to a new project, as a user would. That catches an import which only works inside
# this folder, and a claim that a user's constant would have to prove again. It also runs the
# examples in README.md.
set -eu

package=$PWD
project=$(mktemp -d)
trap 'rm -rf "$project"' EXIT
cd "$project"

stet new . tool empty
stet add "$package" me/cyclotomic
cat > src/main.stet <<'STET'
import me/cyclotomic { Cyclotomic, cos, integer, one }

const golden: Cyclotomic = cos(36, 360).mul(integer(2))
const lucas: Cyclotomic = golden.pow(100).add(golden.pow(-100))

fn main() { Console.print("{one.div(golden) == golden.sub(one)} {golden.to_float()} {lucas}") }
STET

stet prove
test "$(stet run src/main.stet)" = "true 1.618033988749895 792070839848372253127"

# Segments can be in a constant too.
cat > src/main.stet <<'STET'
import me/cyclotomic { Polygon, Segment, cut_up, root, zero }

const sides: List<Segment> = List.filled_by(5, k => Segment(root(k, 5), root(k + 2, 5)))

fn main() {
  drawing = cut_up(sides)
  star = Polygon { corners: [0, 2, 4, 1, 3].map(k => root(k, 5)) }
  (left, edges) = (drawing.edges[0].first, Set.of(drawing.edges))
  Console.print("{drawing.vertices.size} {edges.size} {left} {star.locate(zero)}")
}
STET

stet prove
test "$(stet run src/main.stet)" = "10 15 root(3, 5) inside"

# README.md's blocks come in pairs: a program, and then what it prints.
block() {
  awk -v wanted="$1" '/^```/ { fences++; next } fences == 2 * wanted - 1' "$package/README.md"
}

examples=$(grep -c '^```stet' "$package/README.md")
for example in $(seq "$examples"); do
  block $((2 * example - 1)) > src/main.stet
  stet prove
  test "$(stet run src/main.stet)" = "$(block $((2 * example)))"
done
