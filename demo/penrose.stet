// A Penrose tiling, made by cutting half-rhombuses into smaller ones. Neighbors work out the
// corners that they share by different routes, and since the numbers are exact, they get the same
// keys.
import cyclotomic { Cyclotomic, cos, integer, root }

pub type Kind = thin | thick

// Half of a rhombus, cut along the diagonal from `left` to `right`.
pub data Half { kind: Kind, apex: Cyclotomic, left: Cyclotomic, right: Cyclotomic }

// The inverse of the golden ratio.
const shrink: Cyclotomic = cos(72, 360).mul(integer(2))

// Returns a decagon around zero, with its tiles cut this many times.
pub fn decagon(cuts: Size) -> List<Half> {
  var halves = List.filled_by(10, k => {
    (left, right) = if k % 2 == 0 { (k + 1, k) } else { (k, k + 1) }
    Half { kind: :thin, apex: cyclotomic.zero, left: root(left, 10), right: root(right, 10) }
  })

  for _ in 0..cuts { halves = halves.flat_map(half => half.cut()) }
  halves
}

// Returns how many halves meet at each vertex.
pub fn vertices(halves: [Half]) -> Map<Cyclotomic, Int> {
  var counts = Map<Cyclotomic, Int>()
  for half in halves {
    counts.increment(half.apex)
    counts.increment(half.left)
    counts.increment(half.right)
  }

  counts
}

// Returns the vertices where five thick rhombuses make a star. A thick half has a tenth of a turn
// at each end of its diagonal, so ten of those leave room for nothing else.
pub fn stars(halves: [Half]) -> Set<Cyclotomic> {
  var tenths = Map<Cyclotomic, Int>()
  for half in halves {
    if half.kind != :thick { continue }
    tenths.increment(half.left)
    tenths.increment(half.right)
  }

  Set.of(tenths.keys().filter(vertex => tenths.get(vertex) == 10))
}

fn Half.cut(self) -> List<Half> {
  match @kind {
    :thin => {
      side = golden_section(@apex, @left)
      [
        Half { kind: :thin, apex: @right, left: side, right: @left },
        Half { kind: :thick, apex: side, left: @right, right: @apex },
      ]
    }
    :thick => {
      side = golden_section(@left, @apex)
      base = golden_section(@left, @right)
      [
        Half { kind: :thick, apex: base, left: @right, right: @apex },
        Half { kind: :thick, apex: side, left: base, right: @left },
        Half { kind: :thin, apex: base, left: side, right: @apex },
      ]
    }
  }
}

fn golden_section(from: Cyclotomic, to: Cyclotomic) -> Cyclotomic {
  from.add(to.sub(from).mul(shrink))
}
