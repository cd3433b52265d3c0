// Finds the one stored form that a sum of roots of unity has.
//
// Two sums differ in value only if they differ by more than regular polygons around the origin,
// since the corners of such a polygon add up to zero. So for each prime p that divides the order,
// the terms are laid on the corners of p-gons, and whatever most corners hold is taken off them
// all. The outcome doesn't depend on what had been added to every corner, so it's the same for
// equal values. Unlike a fixed basis, this leaves a lone root as one term, and never has to factor
// a large order, since a few terms can't fill most corners of a large polygon.
part prime_polygons
part prime_polygon_proofs, reduction_proofs, settling_proofs, sparse_proofs

import ../theory/canonical
import ../theory/circle { Circle }
import ../theory/corner_lists { Group, on_corner }
import ../theory/corners as numbering
import ../theory/divisibility { divides, gcd_of, over, remainder }
import ../theory/exact { Root }
import ../theory/primes { is_prime, power_in, rest_of }
import ../theory/readings { Point, held }
import ../theory/scopes { Scope, has_polygon }
import ../theory/settled as settling
import ./sums { Sum, SumTerm, exponents_of, roots_of }
import ./whole { Whole, one, zero }

// Returns the stored form, which has the least order that can express the value. Its exponents rise
// and are below the order, and no coefficient is zero.
pub fn reduced(sum: Sum) -> Sum {
  claim canonical.is_reduced(roots_of(result.terms), result.order.value())
  claim divides(result.order.value(), sum.order.value())
  claim every heights: Circle {
    if heights.is_balanced() and sum.fits(heights) { result.height(heights) == sum.height(heights) }
  }

  var terms = settled_terms(sum), stride = sum.order
  spec settled = terms
  for at, term in terms {
    invariant stride.value() == gcd_of(sum.order.value(), exponents_of(terms)[..at])

    stride = stride.gcd(term.exponent)
  }

  proof divisibility.gcd_of_divides(sum.order.value(), exponents_of(terms))
  if stride != one {
    for edit term in terms { term.exponent = term.exponent.floor_div(stride) }
  }

  order = sum.order.floor_div(stride)
  proof {
    divisibility.is_multiple(sum.order.value(), order.value(), stride.value())
    sums.stretching_keeps_height(settled, sum.order, terms, order)
    finer_heights_agree(settled, sum.terms, sum.order)
    stride_leaves_it_reduced(terms, order.value(), settled, stride.value())
  }

  Sum { order, terms }
}

// Returns the terms of the stored form, with exponents for the sum's own order.
fn settled_terms(sum: Sum) -> List<SumTerm> {
  claim canonical.is_tidy(roots_of(result), sum.order.value())
  claim have_same_value(result, sum.terms, sum.order)

  folded = folded_terms(sum)
  polygons = polygons_to_settle(folded, sum.order)
  spec (terms, scope) = (folded, scope_of(polygons, sum.order.value()))
  var settled = settle_groups(folded, polygons, sum.order, proof_only(scope))
  spec by_group = settled
  settled.sort_with((a, b) => a.exponent.is_less_than(b.exponent))
  proof sorting_makes_tidy(settled, by_group, terms, scope)
  settled
}

// Settles each group of terms that steps along the polygons link, one group after another.
fn settle_groups(
  take folded: List<SumTerm>,
  polygons: [PrimePolygon],
  order: Whole,
  scope: ProofOnly<Scope>,
) -> List<SumTerm> {
  spec terms = old folded
  proved require scope.order == order.value(), are_polygons_of(polygons, scope)
  proved require every term in folded { is_folded(term.exponent.value(), order.value()) }
  claim are_settled_groups(roots_of(result), terms, scope)
  claim have_same_value(result, terms, order)

  var keyed = keyed_by_group(folded, polygons, order, scope)
  spec items = keyed
  sort_by_key(edit keyed)
  spec groups = runs_in(keyed)
  proof runs_by_rank(groups, items, terms, term => scope.group(term.exponent.value()))

  var settled = List<SumTerm>()
  settled.reserve(keyed.size)
  proof settling.lone_root_is_settled([], scope)
  proof polygons_are_in_scope(polygons, scope)
  proof all_are_balanced(polygons, order)
  for at, run in keyed.chunks_by(item => item.key) {
    // The groups so far are settled.
    invariant are_settled_groups(roots_of(settled), terms, scope)

    // The groups come in order, so no later one can disturb those.
    invariant every root in roots_of(settled) {
      every later in at..groups.size {
        scope.group(root.steps) < scope.group(groups[later][0].exponent.value())
      }
    }

    invariant every heights: Circle {
      if heights.is_balanced() and heights.order() == order.value() {
        total(settled, heights) == total_of_pieces(groups[..at], heights)
      }
    }

    linked = run.map(item => item.term)
    prove linked == groups[at]
    spec (earlier, group) = (settled, Group { scope, point: linked[0].exponent.value() })
    prove every term in linked { terms.has(term) and group.has(term.exponent.value()) }
    settle(linked, polygons, edit settled, proof_only(group))
    proof roots_of_parts(settled, earlier)
    proof next_group_joins(
      roots_of(earlier),
      roots_of(settled[earlier.size..]),
      terms,
      groups[at][0],
      scope,
    )
  }

  settled
}

// Returns the terms with each one's group as its key. It takes them, so that their memory is free
// again before they're sorted, which is when a large sum needs the most.
fn keyed_by_group(
  take terms: List<SumTerm>,
  polygons: [PrimePolygon],
  order: Whole,
  scope: ProofOnly<Scope>,
) -> List<Keyed> {
  proved require scope.order == order.value(), are_polygons_of(polygons, scope)
  claim result.map(item => item.term) == old terms
  claim every item in result { item.key.value() == scope.group(item.term.exponent.value()) }

  // Steps along the polygons link the exponents that have the same remainder by this.
  var group_count = order
  for at, polygon in polygons {
    invariant group_count.value() == group_count_of(polygons[..at], order.value())

    group_count = group_count.floor_div(:small(polygon.sides))
  }

  proof group_count_is_right(polygons, scope)
  terms.map(term => Keyed { key: term.exponent.floor_mod(group_count), term })
}

// A key is worked out before the sort, which is only proved to sort if its comparison can't panic.
data Keyed { key: Whole, term: SumTerm }

fn sort_by_key(edit keyed: List<Keyed>) {
  claim are_runs_of(runs_in(keyed), old keyed)

  keyed.sort_with((a, b) => a.key.is_less_than(b.key))
  proof sorted_chunks_are_runs(runs_in(keyed), keyed, old keyed)
}

// Brings the exponents into range. Opposite roots are each other's negatives, so of each such pair,
// only one is left in use.
fn folded_terms(sum: Sum) -> List<SumTerm> {
  claim result.size == sum.terms.size
    and every term in result { is_folded(term.exponent.value(), sum.order.value()) }
  claim have_same_value(result, sum.terms, sum.order)

  diameter = PrimePolygon.of(2, sum.order)
  var folded = List<SumTerm>()
  folded.reserve(sum.terms.size)
  for at, term in sum.terms {
    invariant have_same_value(folded, sum.terms[..at], sum.order)

    proof folding_works(term.exponent.value(), sum.order.value())
    proof height_repeats(term.exponent, sum.order)
    if diameter is some(ends) and ends.corner(term.exponent) == 1 {
      opposite = term.exponent.add(ends.step)
      proof height_repeats(opposite, sum.order)
      proof opposites_cancel(term.exponent, ends)
      folded.push(SumTerm {
        exponent: opposite.floor_mod(sum.order),
        coefficient: term.coefficient.neg(),
      })
    } else {
      folded.push(SumTerm { ..term, exponent: term.exponent.floor_mod(sum.order) })
    }
  }

  folded
}

// Appends the settled form of some terms that steps along `polygons` link to each other. Only
// the proofs read `group`, which says where those terms are. It takes the terms, since there can be
// hundreds of levels, and each would otherwise hold a copy of nearly all of them.
// allow(deep-input): Each level is another prime factor of the order.
fn settle(
  take terms: List<SumTerm>,
  polygons: [PrimePolygon],
  edit out: List<SumTerm>,
  group: ProofOnly<Group>,
) {
  proved require are_polygons_of(polygons, group.scope), group.has_all(roots_of(terms))
  claim (old out).is_prefix_of(out) and group.is_settled_as(roots_of(out[old out.size..]))
  claim every heights: Circle {
    if balances_all(heights, polygons) {
      total(out, heights) == total(old out, heights) + total(old terms, heights)
    }
  }

  claim terminates
  decreases 2 * polygons.size

  if polygons.is_empty() or terms.size == 1 {
    spec start = out.size
    merge(terms, edit out)
    proof settling.lone_root_is_settled(roots_of(out[start..]), group.scope)
    return
  }

  polygon = polygons[polygons.size - 1]
  smaller = polygons[..polygons.size - 1]
  var settled = settle_corners(terms, polygon, smaller, group)
  common = commonest_corner(settled, polygon, group)
  if not common.is_empty() {
    spec before = settled
    subtract_everywhere(common, polygon, edit settled, group)
    spec subtracted = settled
    settled = settle_corners(settled, polygon, smaller, group)
    proof {
      same_readings(subtracted, before, polygons, group.scope)
      corner_lists.subtraction_settles(
        roots_of(before),
        roots_of(subtracted),
        roots_of(settled),
        group.scope,
        group.point,
      )
    }
  }

  proof corner_lists.settled_group_is_settled(roots_of(settled), group)
  out.append(settled)
}

// Appends the sum of some terms that have the same exponent, unless it's zero.
fn merge(terms: [SumTerm], edit out: List<SumTerm>) {
  claim (old out).is_prefix_of(out) and out.size <= old out.size + min(terms.size, 1)
  claim every term in out[old out.size..] {
    term.exponent == terms[0].exponent and not term.coefficient.is_zero()
  }

  claim every heights: Circle {
    total(out, heights) == total(old out, heights) + total(terms, heights)
  }

  first = terms.first() else return
  var coefficient = zero
  for at, term in terms {
    invariant every heights: Circle {
      total(terms[..at], heights) == coefficient.value() * heights.at(first.exponent.value())
    }

    if term.exponent != first.exponent { panic("the corners of its polygons identify a root") }
    coefficient = coefficient.add(term.coefficient)
  }

  if not coefficient.is_zero() { out.push(SumTerm { exponent: first.exponent, coefficient }) }
}

// Settles what each corner holds, so that corners with equal values have matching terms.
fn settle_corners(
  take terms: List<SumTerm>,
  polygon: PrimePolygon,
  smaller: [PrimePolygon],
  group: ProofOnly<Group>,
) -> List<SumTerm> {
  proved require polygon.is_largest_of(group.scope), are_polygons_of(smaller, group.scope.smaller())
  proved require group.has_all(roots_of(terms))
  claim group.has_settled_corners(roots_of(result))
  claim every heights: Circle {
    if balances_all(heights, smaller) { total(result, heights) == total(old terms, heights) }
  }

  decreases 2 * smaller.size + 1

  runs = split_by_corner(terms, polygon, group)
  spec corners = runs
  var settled = List<SumTerm>()
  proof settling.lone_root_is_settled([], group.scope.smaller())
  for at, corner in take runs {
    // The corners come in order, so each one's terms can follow those before it.
    invariant group.has_settled_corners(roots_of(settled))
    invariant every heights: Circle {
      if balances_all(heights, smaller) {
        total(settled, heights) == total_of_pieces(corners[..at], heights)
      }
    }

    spec (earlier, point) = (settled, corner[0].exponent.value())
    proof corner_is_a_group(corner, group)
    settle(corner, smaller, edit settled, proof_only(group.part_with(point)))
    proof roots_of_parts(settled, earlier)
    proof corner_lists.next_corner_joins(
      roots_of(earlier),
      roots_of(settled[earlier.size..]),
      group,
      point,
    )
  }

  settled
}

// Returns what each corner holds, in order, and leaves out the empty ones.
fn split_by_corner(
  take terms: List<SumTerm>,
  polygon: PrimePolygon,
  group: ProofOnly<Group>,
) -> List<List<SumTerm>> {
  proved require polygon.is_largest_of(group.scope)
  claim are_runs_by_rank(result, old terms, term => group.scope.corner(term.exponent.value()))

  var keyed = terms.map(term => Keyed { key: :small(polygon.corner(term.exponent)), term })
  spec items = keyed
  sort_by_key(edit keyed)
  proof runs_by_rank(
    runs_in(keyed),
    items,
    terms,
    term => group.scope.corner(term.exponent.value()),
  )
  keyed.chunks_by(item => item.key).map(run => run.map(item => item.term))
}

// Returns the terms that the most corners hold, which may be none, with exponents below one step. A
// tie goes by the corners' numbers, since what they hold depends on how the value was written.
fn commonest_corner(
  terms: [SumTerm],
  polygon: PrimePolygon,
  group: ProofOnly<Group>,
) -> List<SumTerm> {
  spec roots = roots_of(terms)
  spec scope = group.scope
  proved require polygon.is_largest_of(scope), group.has_settled_corners(roots)
  claim if result.is_empty() {
    settling.is_settled_at(roots, scope, group.point)
  } else {
    roots_of(result) == on_corner(roots, scope, settling.commonest(roots, scope, group.point))
  }

  claim are_below_one_step(result, group)

  if polygon.sides > most_sides_for(terms.size) {
    proof settling.sparse_is_settled(roots, scope, roots.map(root => scope.corner(root.steps)))
    proof settling.settled_at(roots, scope, Point { steps: group.point })
    return []
  }

  proof divisibility.is_multiple(scope.order, polygon.sides, polygon.step.value())
  var corners = List.filled(polygon.sides, List<SumTerm>())
  for at, term in terms {
    invariant are_corners_of(corners, roots[..at], scope)

    exponent = term.exponent.floor_mod(polygon.step)
    corners[polygon.corner(term.exponent)].push(SumTerm { ..term, exponent })
  }

  var counts = Map<List<SumTerm>, Int>(), commonest = 0, most = 0
  spec tallies = settling.tallies(roots, scope, group.point)
  for at, corner in corners {
    invariant every list: List<SumTerm> {
      (counts.get(list) else 0) == corners[..at].count_of(list)
    }

    invariant commonest == settling.last_highest(tallies[..at])
      and most == if at == 0 { 0 } else { tallies[commonest] }

    proof count_is_tally(corners, roots, group, at, at + 1)
    edit count = counts.get_or_insert(corner, 0)
    count += 1
    if count >= most { (commonest, most) = (at, count) }
  }

  proof {
    corner_lists.corner_list_is_arranged(roots, group, commonest)
    if corners[commonest].is_empty() {
      corner_lists.empty_list_is_bare(roots, scope, group.point, commonest)
    }
  }

  corners.swap_remove(commonest)
}

// Takes what one corner holds off every corner.
fn subtract_everywhere(
  common: [SumTerm],
  polygon: PrimePolygon,
  edit terms: List<SumTerm>,
  group: ProofOnly<Group>,
) {
  proved require polygon.is_largest_of(group.scope),
    are_below_one_step(common, group),
    group.has_all(roots_of(terms))
  claim group.has_all(roots_of(terms))
  claim corner_lists.is_less_at_corners(
    roots_of(terms),
    roots_of(old terms),
    roots_of(common),
    group.scope,
  )
  claim every heights: Circle {
    if heights.balances(polygon.sides) and polygon.fits(heights.order()) {
      total(terms, heights) == total(old terms, heights)
    }
  }

  for at, term in common {
    proof subtraction_step(roots_of(terms), roots_of(old terms), common, at, polygon, group)
    subtract_from_corners(term, polygon, edit terms)
  }
}

// Subtracts a term at every corner of its polygon, which adds zero in all.
fn subtract_from_corners(term: SumTerm, polygon: PrimePolygon, edit terms: List<SumTerm>) {
  claim roots_of(terms) == roots_of(old terms) + polygon.negatives(term, polygon.sides)
  claim every heights: Circle {
    if heights.balances(polygon.sides) and polygon.fits(heights.order()) {
      total(terms, heights) == total(old terms, heights)
    }
  }

  // This is the one fact about roots of unity that the subtraction rests on.
  proof corners_cancel(term.exponent, polygon)
  for steps in 0..polygon.sides {
    invariant roots_of(terms) == roots_of(old terms) + polygon.negatives(term, steps)
    invariant every heights: Circle {
      total(terms, heights)
        == total(old terms, heights)
          - term.coefficient.value() * heights.around(
            term.exponent.value(),
            polygon.step.value(),
            steps,
          )
    }

    exponent = term.exponent.add(polygon.step.mul(:small(steps)))
    terms.push(SumTerm { exponent, coefficient: term.coefficient.neg() })
  }
}

spec fn have_same_value(a: [SumTerm], b: [SumTerm], order: Whole) -> Bool {
  every heights: Circle {
    if heights.is_balanced() and heights.order() == order.value() {
      total(a, heights) == total(b, heights)
    }
  }
}

spec fn balances_all(heights: Circle, polygons: [PrimePolygon]) -> Bool {
  every polygon in polygons {
    polygon.fits(heights.order()) and heights.balances(polygon.sides)
  }
}

spec fn total(terms: [SumTerm], heights: Circle) -> Int { terms.sum(term => worth(term, heights)) }

spec fn worth(term: SumTerm, heights: Circle) -> Int {
  term.coefficient.value() * heights.at(term.exponent.value())
}
