// A number is the sum of its roots, however each one's fractions are written.
part of exact

pub spec fn Exact.with_roots(self, roots: [Root]) -> Exact { Exact { ..self, roots } }

pub proof fn lone_roots_are_equal(a: Exact, b: Exact) {
  require a.roots.size == 1, b.roots.size == 1
  require a.roots[0].steps * b.order == b.roots[0].steps * a.order
  require a.roots[0].coefficient * b.denominator == b.roots[0].coefficient * a.denominator
  claim a.equals(b)

  order = lcm(a.order, b.order)
  prove every heights: Circle {
    if divides(order, heights.order()) { a.is_level_with(b, heights) }
  } by {
    (j, k) = (over(heights.order(), a.order), over(heights.order(), b.order))
    divisibility.same_multiple(a.order, a.roots[0].steps * j, b.roots[0].steps * k)
    total_by_last(a.roots, heights, j, 0)
    total_by_last(b.roots, heights, k, 0)
  }
}

pub proof fn parts_add_up(parts: [Exact], number: Exact) {
  require parts.size == number.roots.size
  require every k in 0..parts.size { parts[k].equals(number.with_roots([number.roots[k]])) }
  claim Exact.sum(parts).equals(number)
  decreases parts.size

  if parts.is_empty() {
    no_roots_make_zero(number)
  } else {
    last = parts.size - 1
    rest = number.with_roots(number.roots[..last])
    parts_add_up(parts[..last], rest)
    plus_respects(Exact.sum(parts[..last]), rest, parts[last], number.with_roots([
      number.roots[last],
    ]))
    last_root_adds(number)
  }
}

proof fn no_roots_make_zero(number: Exact) {
  require number.roots.is_empty()
  claim Exact.fraction(0, 1).equals(number)

  prove every heights: Circle { Exact.fraction(0, 1).is_level_with(number, heights) } by {
    height_of_fraction(0, 1, heights, 0)
  }

  equal_by_heights(Exact.fraction(0, 1), number, lcm(1, number.order))
}

proof fn last_root_adds(number: Exact) {
  require number.roots.size > 0

  spec rest = number.with_roots(number.roots[..number.roots.size - 1])
  spec last = number.with_roots([number.roots[number.roots.size - 1]])
  claim rest.plus(last).equals(number)

  order = lcm(number.order, number.order)
  prove every heights: Circle {
    if divides(order, heights.order()) { rest.plus(last).is_level_with(number, heights) }
  } by {
    height_of_plus(rest, last, heights, 0)
    total_by_last(number.roots, heights, over(heights.order(), number.order), 0)
    prove number.height(heights, 0) == rest.height(heights, 0) + last.height(heights, 0)
  }

  divisibility.is_multiple(order, order, 1)
  equal_by_heights(rest.plus(last), number, order)
}
