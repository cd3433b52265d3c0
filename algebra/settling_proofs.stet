// Lemmas for the proof that `reduced` gives the canonical form. They tie its lists of terms to the
// facts in theory/.
part of reduction

spec fn PrimePolygon.is_largest_of(self, scope: Scope) -> Bool {
  @sides == scope.sides() and @fits(scope.order)
}

proof fn roots_of_parts(all: [SumTerm], start: [SumTerm]) {
  require start.is_prefix_of(all)
  claim roots_of(all) == roots_of(start) + roots_of(all[start.size..])
}

// Runs

spec fn runs_in(keyed: [Keyed]) -> [[SumTerm]] {
  keyed.chunks_by(item => item.key).map(run => run.map(item => item.term))
}

spec fn are_runs_of(runs: [[SumTerm]], keyed: [Keyed]) -> Bool {
  (every run in runs { run.size > 0 })
    and (any keys: Keys { are_keys_of(keys.rising, runs, keyed) })
    and every heights: Circle {
      total_of_pieces(runs, heights) == total(keyed.map(item => item.term), heights)
    }
}

spec data Keys { rising: List<Int> }

spec fn are_keys_of(keys: [Int], runs: [[SumTerm]], keyed: [Keyed]) -> Bool {
  keys.size == runs.size
    and (every j in 0..keys.size {
      every i in 0..j { keys[i] < keys[j] }
    })
    and every i in 0..keys.size {
      every term in runs[i] {
        any item in keyed { item.term == term and item.key.value() == keys[i] }
      }
    }
}

proof fn sorted_chunks_are_runs(runs: [[SumTerm]], sorted: [Keyed], keyed: [Keyed]) {
  spec chunks = sorted.chunks_by(item => item.key)

  require is_permutation(sorted, keyed), sorted.sorted((a, b) => a.key.value() < b.key.value())
  require runs == chunks.map(run => run.map(item => item.term))

  claim are_runs_of(runs, keyed)

  keys = Keys { rising: chunks.map(chunk => chunk[0].key.value()) }
  chunks_rise(sorted)
  prove every i in 0..runs.size {
    every k in 0..runs[i].size {
      any item in keyed {
        item.term == runs[i][k] and item.key.value() == keys.rising[i]
      }
    }
  } by {
    prove keyed.has(chunks[i][k])
  }

  prove are_keys_of(keys.rising, runs, keyed)
  prove every heights: Circle {
    total_of_pieces(runs, heights) == total(keyed.map(item => item.term), heights)
  } by {
    sum_by_pieces(sorted, chunks, item => worth(item.term, heights))
    permutation_sum(sorted, keyed, item => worth(item.term, heights))
    prove every chunk in chunks {
      total(chunk.map(item => item.term), heights) == chunk.sum(item => worth(item.term, heights))
    }
  }
}

proof fn chunks_rise(sorted: [Keyed]) {
  require sorted.sorted((a, b) => a.key.value() < b.key.value())
  decreases sorted.size

  spec chunks = sorted.chunks_by(item => item.key)
  claim every chunk in chunks {
    every item in chunk { sorted.has(item) and item.key == chunk[0].key }
  }

  claim every j in 0..chunks.size {
    every i in 0..j { chunks[i][0].key.value() < chunks[j][0].key.value() }
  }

  if sorted.size > 0 {
    end = chunks[0].size
    prove chunks == [sorted[..end]] + sorted[end..].chunks_by(item => item.key)
    prove every i in 0..end { sorted[i].key == sorted[0].key }
    if end < sorted.size { sorted[end].key.equals_by_value(sorted[0].key) }
    prove every i in end..sorted.size { sorted[i].key.value() > sorted[0].key.value() }
    chunks_rise(sorted[end..])
  }
}

// If each term's key is its rank, there's one run for each rank, in order.
proof fn runs_by_rank(
  runs: [[SumTerm]],
  keyed: [Keyed],
  terms: [SumTerm],
  rank: fn(SumTerm) -> Int,
) {
  require are_runs_of(runs, keyed), keyed.map(item => item.term) == terms
  require every item in keyed { item.key.value() == rank(item.term) }
  claim are_runs_by_rank(runs, terms, rank)
}

spec fn are_runs_by_rank(runs: [[SumTerm]], terms: [SumTerm], rank: fn(SumTerm) -> Int) -> Bool {
  (every run in runs {
    run.size > 0 and every term in run { terms.has(term) and rank(term) == rank(run[0]) }
  })
    and (every j in 0..runs.size {
      every i in 0..j { rank(runs[i][0]) < rank(runs[j][0]) }
    })
    and every heights: Circle { total_of_pieces(runs, heights) == total(terms, heights) }
}

// Folding

spec fn is_folded(point: Int, order: Int) -> Bool {
  0 <= point < order and numbering.corner(order, 2, point) == 0
}

proof fn folding_works(point: Int, order: Int) {
  require order > 0
  claim if divides(2, order) and numbering.corner(order, 2, point) == 1 {
    is_folded(remainder(point + over(order, 2), order), order)
  } else {
    is_folded(remainder(point, order), order)
  }

  wrapping_keeps_corner(point, order)
  if divides(2, order) { numbering.corner_after_steps(order, 2, point, 1) }
}

proof fn wrapping_keeps_corner(point: Int, order: Int) {
  require order > 0
  claim numbering.corner(order, 2, remainder(point, order)) == numbering.corner(order, 2, point)

  scope = Scope { order, limit: 0 }
  scope.group_shares_corner(2, point, remainder(point, order))
}

// Groups

spec fn group_count_of(polygons: [PrimePolygon], order: Int) -> Int {
  largest = polygons.last() else return order
  over(group_count_of(polygons[..polygons.size - 1], order), largest.sides)
}

proof fn group_count_is_right(polygons: [PrimePolygon], scope: Scope) {
  require are_polygons_of(polygons, scope)
  claim group_count_of(polygons, scope.order) == scope.group_count() and scope.group_count() > 0

  scope.group_count_fits()
  if polygons.size > 0 {
    group_count_is_right(polygons[..polygons.size - 1], scope.smaller())
  }
}

// Whether some roots are what settling some of the groups of `terms` gives.
spec fn are_settled_groups(roots: [Root], terms: [SumTerm], scope: Scope) -> Bool {
  settling.is_settled(roots, scope)
    and canonical.are_apart(roots, scope.order)
    and every root in roots {
      any term in terms {
        scope.group(term.exponent.value()) == scope.group(root.steps)
      }
    }
}

proof fn next_group_joins(
  earlier: [Root],
  next: [Root],
  terms: [SumTerm],
  first: SumTerm,
  scope: Scope,
) {
  spec point = first.exponent.value()

  require are_settled_groups(earlier, terms, scope),
    terms.has(first),
    Group { scope, point }.is_settled_as(next)
  require every root in earlier { scope.group(root.steps) < scope.group(point) }

  claim are_settled_groups(earlier + next, terms, scope)
  claim every root in earlier + next { scope.group(root.steps) <= scope.group(point) }

  settling.joining_stays_settled(earlier, next, scope)
  corner_lists.arranged_are_apart(next, scope, scope.order)
}

proof fn sorting_makes_tidy(
  sorted: [SumTerm],
  by_group: [SumTerm],
  terms: [SumTerm],
  scope: Scope,
) {
  require is_sparse_beyond(exponents_of(terms), scope),
    every term in terms { is_folded(term.exponent.value(), scope.order) }
  require are_settled_groups(roots_of(by_group), terms, scope), is_permutation(sorted, by_group)
  require sorted.sorted((a, b) => a.exponent.value() < b.exponent.value())
  claim canonical.is_tidy(roots_of(sorted), scope.order)

  roots = roots_of(sorted)

  settling.reordering_stays_settled(roots_of(by_group), roots, scope)
  prove every i in 0..roots.size { roots_of(by_group).has(roots[i]) }

  prove by_group.all_distinct(term => term.exponent.value())

  permutation_distinct(sorted, by_group, term => term.exponent.value())
  other_polygons_are_settled(roots, terms, scope)
}

// Settling doesn't change a root's corner on the polygons that it leaves out. So the opposite
// points stay unused, and so do most corners of each large polygon.
proof fn other_polygons_are_settled(roots: [Root], terms: [SumTerm], scope: Scope) {
  require is_sparse_beyond(exponents_of(terms), scope),
    every term in terms { is_folded(term.exponent.value(), scope.order) }
  require are_settled_groups(roots, terms, scope)
  claim settling.is_settled(roots, settling.whole_circle(scope.order))
  claim every root in roots { numbering.corner(scope.order, 2, root.steps) == 0 }

  prove every root in roots { numbering.corner(scope.order, 2, root.steps) == 0 } by {
    corner_was_used(root, terms, scope, 2)
  }

  settling.settled_on_each(roots, scope)
  prove every sides in 3..scope.order + 1 { settling.is_settled_on(roots, scope.order, sides) } by {
    if sides >= scope.limit and has_polygon(scope.order, sides) {
      large = scope.below(sides + 1)
      prove every corners: Corners {
        if corners.are_few_and_hold(exponents_of(terms), scope.order, sides) {
          settling.is_settled_on_largest(roots, large)
        }
      } by {
        prove every root in roots { corners.used.has(large.corner(root.steps)) } by {
          corner_was_used(root, terms, scope, sides)
        }

        settling.sparse_is_settled(roots, large, corners.used)
      }
    }
  }
}

proof fn corner_was_used(root: Root, terms: [SumTerm], scope: Scope, prime: Int) {
  require is_prime(prime), prime == 2 or prime >= scope.limit
  require any term in terms {
    scope.group(term.exponent.value()) == scope.group(root.steps)
  }

  claim terms
    .map(term => numbering.corner(scope.order, prime, term.exponent.value()))
    .has(numbering.corner(scope.order, prime, root.steps))

  if terms.find_where(term => scope.group(term.exponent.value()) == scope.group(root.steps))
      is some(i) {
    scope.group_shares_corner(prime, terms[i].exponent.value(), root.steps)
  }
}

proof fn stride_leaves_it_reduced(terms: [SumTerm], order: Int, settled: [SumTerm], stride: Int) {
  require order > 0, stride > 0, sums.is_stretched(settled, terms, stride)
  require canonical.is_tidy(roots_of(settled), order * stride),
    gcd_of(order * stride, exponents_of(settled)) == stride
  claim canonical.is_reduced(roots_of(terms), order)

  canonical.scaling_stays_tidy(roots_of(settled), roots_of(terms), stride, 1, order)
  divisibility.gcd_of_scales(
    order,
    canonical.positions(roots_of(terms)),
    exponents_of(settled),
    stride,
  )
}

// Corners

proof fn corner_is_a_group(terms: [SumTerm], group: Group) {
  require not group.scope.is_empty(),
    terms.size > 0,
    every term in terms {
      group.has(term.exponent.value())
        and group.scope.corner(term.exponent.value())
          == group.scope.corner(terms[0].exponent.value())
    }

  spec part = group.part_with(terms[0].exponent.value())
  claim part.has_all(roots_of(terms))

  prove every term in terms { part.has(term.exponent.value()) } by {
    group.scope.group_splits(term.exponent.value(), part.point)
  }
}

spec fn are_corners_of(corners: [List<SumTerm>], roots: [Root], scope: Scope) -> Bool {
  corners.size == scope.sides() and every corner in 0..corners.size {
    roots_of(corners[corner]) == on_corner(roots, scope, corner)
  }
}

proof fn count_is_tally(
  corners: [List<SumTerm>],
  roots: [Root],
  group: Group,
  corner: Int,
  end: Int,
) {
  require are_corners_of(corners, roots, group.scope), group.has_settled_corners(roots)
  require 0 <= corner < corners.size, 0 <= end <= corners.size
  claim corners[..end].count_of(corners[corner])
    == settling.tally(roots, group.scope, group.point, corner, end)

  if end > 0 {
    count_is_tally(corners, roots, group, corner, end - 1)
    corner_lists.lists_show_likeness(roots, group, end - 1, corner)
    sums.roots_tell_terms_apart(corners[end - 1], corners[corner])
  }
}

// Subtracting

spec fn are_below_one_step(terms: [SumTerm], group: Group) -> Bool {
  every root in roots_of(terms) { group.has(root.steps) and root.steps < group.scope.step() }
}

spec fn PrimePolygon.negatives(self, term: SumTerm, count: Int) -> [Root] {
  root = Root { steps: term.exponent.value(), coefficient: term.coefficient.value() }
  corner_lists.negatives_around(root, @step.value(), count)
}

proof fn subtraction_step(
  now: [Root],
  before: [Root],
  common: [SumTerm],
  at: Int,
  polygon: PrimePolygon,
  group: Group,
) {
  spec scope = group.scope

  require polygon.is_largest_of(scope), are_below_one_step(common, group), 0 <= at < common.size
  require group.has_all(now),
    corner_lists.is_less_at_corners(now, before, roots_of(common[..at]), scope)

  spec next = now + polygon.negatives(common[at], polygon.sides)
  claim group.has_all(next)
    and corner_lists.is_less_at_corners(next, before, roots_of(common[..at + 1]), scope)

  root = roots_of(common)[at]
  divisibility.is_multiple(scope.order, polygon.sides, polygon.step.value())
  corner_lists.negatives_stay_in_group(root, group, polygon.sides)
  prove every point: Point {
    held(next, scope.order, point.steps)
      == held(before, scope.order, point.steps)
        - held(roots_of(common[..at + 1]), scope.step(), point.steps)
  } by {
    corner_lists.held_around(root, group, polygon.sides, point.steps)
  }
}

// A reading is a total of heights that balance the scope's polygons.
proof fn same_readings(a: [SumTerm], b: [SumTerm], polygons: [PrimePolygon], scope: Scope) {
  require are_polygons_of(polygons, scope),
    every heights: Circle {
      if balances_all(heights, polygons) { total(a, heights) == total(b, heights) }
    }

  claim corner_lists.have_same_readings(roots_of(a), roots_of(b), scope)

  polygons_are_in_scope(polygons, scope)
  prove every point: Point {
    readings.reading(roots_of(a), scope, point.steps)
      == readings.reading(roots_of(b), scope, point.steps)
  } by {
    probe = readings.probe(scope)
    turned = probe.view(scope.order, 1, -point.steps)
    prove every polygon in polygons { turned.balances(polygon.sides) } by {
      readings.probe_balances(scope, polygon.sides)
      probe.view_balances(scope.order, 1, -point.steps, polygon.sides)
    }

    total_of_roots(a, turned)
    total_of_roots(b, turned)
    exact.total_in_view(roots_of(a), probe, scope.order, 1, -point.steps, 1)
    exact.total_in_view(roots_of(b), probe, scope.order, 1, -point.steps, 1)
  }
}

proof fn total_of_roots(terms: [SumTerm], heights: Circle) {
  claim exact.total(roots_of(terms), heights, 1, 0) == total(terms, heights)
}

proof fn polygons_are_in_scope(polygons: [PrimePolygon], scope: Scope) {
  require are_polygons_of(polygons, scope)
  claim every polygon in polygons {
    polygon.fits(scope.order)
      and has_polygon(scope.order, polygon.sides)
      and polygon.sides < scope.limit
  }

  if polygons.size > 0 {
    polygons_are_in_scope(polygons[..polygons.size - 1], scope.smaller())
  }
}
