// Euler's formula only holds for a disk if every shared corner and edge was recognized as shared.
test "the tiles fit together with no vertex doubled or merged" {
  halves = decagon(each(0..=5))
  var edges = Set<(Cyclotomic, Cyclotomic)>()
  for half in halves {
    for (a, b) in [(half.apex, half.left), (half.left, half.right), (half.right, half.apex)] {
      if not edges.has((b, a)) { edges.add((a, b)) }
    }
  }

  expect vertices(halves).size - edges.size + halves.size == 1
}

test "every rhombus has sides of exactly the same length" {
  for half in decagon(4) {
    expect half.left.sub(half.apex).abs_squared() == shrink.pow(8)
    expect half.right.sub(half.apex).abs_squared() == shrink.pow(8)
  }
}

test "a fifth of a turn takes each vertex to another" {
  counts = vertices(decagon(4))
  for vertex, count in counts { expect counts.get(vertex.rotate(1, 5)) == count }
}
