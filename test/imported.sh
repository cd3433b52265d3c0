#!/bin/sh
# Adds the package to a new project, as a user would. That catches an import which only works inside
# this folder, and a claim that a user's constant would have to prove again.
set -eu

package=$PWD
project=$(mktemp -d)
trap 'rm -rf "$project"' EXIT
cd "$project"

stet new . tool empty
stet add "$package" me/cyclotomic
cat > src/main.stet <<'STET'
import me/cyclotomic { Cyclotomic, cos, integer, one }

const golden: Cyclotomic = cos(36, 360).mul(integer(2))
const lucas: Cyclotomic = golden.pow(100).add(golden.pow(-100))

fn main() { Console.print("{one.div(golden) == golden.sub(one)} {golden.to_float()} {lucas}") }
STET

stet prove
test "$(stet run src/main.stet)" = "true 1.618033988749895 792070839848372253127"
