// The laws of exact numbers. Each comes from working out the heights of its two sides.
part of exact

// The heights of sums and products

pub proof fn total_of_moved(
  roots: [Root],
  stretch: Int,
  turn: Int,
  factor: Int,
  heights: Circle,
  outer_stretch: Int,
  outer_turn: Int,
) {
  claim total(moved(roots, stretch, turn, factor), heights, outer_stretch, outer_turn)
    == factor * total(roots, heights, stretch * outer_stretch, turn * outer_stretch + outer_turn)

  if roots.size > 0 {
    rest = roots[..roots.size - 1]
    total_of_moved(rest, stretch, turn, factor, heights, outer_stretch, outer_turn)
    all = moved(roots, stretch, turn, factor)
    prove all[..all.size - 1] == moved(rest, stretch, turn, factor)
    total_by_last(all, heights, outer_stretch, outer_turn)
    total_by_last(roots, heights, stretch * outer_stretch, turn * outer_stretch + outer_turn)
  }
}

pub proof fn total_by_last(roots: [Root], heights: Circle, stretch: Int, turn: Int) {
  require roots.size > 0

  spec last = roots[roots.size - 1]
  claim total(roots, heights, stretch, turn)
    == total(roots[..roots.size - 1], heights, stretch, turn)
      + last.coefficient * heights.at(last.steps * stretch + turn)
}

pub proof fn height_of_plus(a: Exact, b: Exact, heights: Circle, turn: Int) {
  require divides(a.order, heights.order()), divides(b.order, heights.order())
  claim a.plus(b).height(heights, turn)
    == a.height(heights, turn) * b.denominator + b.height(heights, turn) * a.denominator

  order = lcm(a.order, b.order)
  divisibility.lcm_divides(a.order, b.order, heights.order())
  divisibility.divides_in_turn(a.order, order, heights.order())
  divisibility.divides_in_turn(b.order, order, heights.order())
  stretch = over(heights.order(), order)
  total_of_moved(a.roots, over(order, a.order), 0, b.denominator, heights, stretch, turn)
  total_of_moved(b.roots, over(order, b.order), 0, a.denominator, heights, stretch, turn)
}

pub proof fn height_of_negated(a: Exact, heights: Circle, turn: Int) {
  claim a.negated().height(heights, turn) == -a.height(heights, turn)
}

// Gives each point the height of this number's product with it.
pub spec fn Exact.applied_to(self, heights: Circle) -> Circle {
  opaque

  claim result.order() == heights.order()

  Circle { values: range_list(0, heights.order()).map(turn => @height(heights, turn)) }
}

pub proof fn applied_at(a: Exact, heights: Circle, turn: Int) {
  claim a.applied_to(heights).at(turn) == a.height(heights, turn)

  stretch = over(heights.order(), a.order)
  rest = divisibility.remainder(turn, heights.order())
  divisibility.is_multiple(turn - rest, heights.order(), over(turn, heights.order()))
  prove every root in a.roots {
    heights.at(root.steps * stretch + turn) == heights.at(root.steps * stretch + rest)
  } by {
    heights.repeats(root.steps * stretch + turn, root.steps * stretch + rest)
  }

  prove a.height(heights, turn) == a.height(heights, rest)
}

pub proof fn height_of_times(a: Exact, b: Exact, heights: Circle, turn: Int) {
  require divides(a.order, heights.order()), divides(b.order, heights.order())
  claim a.times(b).height(heights, turn) == a.height(b.applied_to(heights), turn)

  order = lcm(a.order, b.order)
  divisibility.divides_in_turn(a.order, order, heights.order())
  total_of_products(
    a.roots,
    over(order, a.order),
    b,
    over(order, b.order),
    heights,
    over(heights.order(), order),
    turn,
  )
}

proof fn total_of_products(
  left: [Root],
  left_stretch: Int,
  b: Exact,
  right_stretch: Int,
  heights: Circle,
  stretch: Int,
  turn: Int,
) {
  require right_stretch * stretch == over(heights.order(), b.order)
  claim total(products(left, left_stretch, b.roots, right_stretch), heights, stretch, turn)
    == total(left, b.applied_to(heights), left_stretch * stretch, turn)

  if left.last() is some(last) {
    total_of_products(left[..left.size - 1], left_stretch, b, right_stretch, heights, stretch, turn)
    total_of_moved(
      b.roots,
      right_stretch,
      last.steps * left_stretch,
      last.coefficient,
      heights,
      stretch,
      turn,
    )
    applied_at(b, heights, last.steps * left_stretch * stretch + turn)
  }
}

pub proof fn total_in_view(
  roots: [Root],
  heights: Circle,
  order: Int,
  stretch: Int,
  start: Int,
  inner: Int,
) {
  require order > 0, order * stretch.abs() == heights.order()
  claim total(roots, heights.view(order, stretch, start), inner, 0)
    == total(roots, heights, inner * stretch, start)

  prove every root in roots {
    heights.view(order, stretch, start).at(root.steps * inner)
      == heights.at(root.steps * (inner * stretch) + start)
  } by {
    heights.view_at(order, stretch, start, root.steps * inner)
  }
}

pub proof fn height_of_mirrored(a: Exact, heights: Circle) {
  claim a.mirrored().height(heights, 0) == a.height(heights.view(heights.order(), -1, 0), 0)

  total_of_moved(a.roots, -1, 0, 1, heights, over(heights.order(), a.order), 0)
  total_in_view(a.roots, heights, heights.order(), -1, 0, over(heights.order(), a.order))
}

// Equality

pub proof fn equal_by_heights(a: Exact, b: Exact, order: Int) {
  require a.agrees_with(b, order)
  claim a.equals(b)
}

pub proof fn equals_itself(a: Exact) {
  about a.equals(a)
  claim a.equals(a)

  divisibility.is_multiple(a.order, a.order, 1)
}

pub proof fn equals_both_ways(a: Exact, b: Exact) {
  require a.equals(b)
  claim b.equals(a)
}

pub proof fn equals_in_turn(a: Exact, b: Exact, c: Exact) {
  require a.equals(b), b.equals(c)

  about a.equals(b), b.equals(c)
  claim a.equals(c)

  prove every first: Division, second: Division {
    if a.agrees_with(b, first.order) and b.agrees_with(c, second.order) { a.equals(c) }
  } by {
    order = lcm(first.order, second.order)
    divisibility.divides_in_turn(a.order, first.order, order)
    prove every heights: Circle {
      if heights.is_balanced() and divides(order, heights.order()) { a.is_level_with(c, heights) }
    } by {
      prove a.height(heights, 0) * c.denominator * b.denominator
        == c.height(heights, 0) * a.denominator * b.denominator
    }
  }
}

// Equal numbers can stand in for each other

pub proof fn plus_respects(a: Exact, b: Exact, c: Exact, d: Exact) {
  require a.equals(b), c.equals(d)
  claim a.plus(c).equals(b.plus(d))

  prove every first: Division, second: Division {
    if a.agrees_with(b, first.order) and c.agrees_with(d, second.order) {
      a.plus(c).equals(b.plus(d))
    }
  } by {
    order = lcm(first.order, second.order)
    finer_agrees(a, b, first.order, order)
    finer_agrees(c, d, second.order, order)
    prove every heights: Circle {
      if heights.is_balanced() and divides(order, heights.order()) {
        a.plus(c).is_level_with(b.plus(d), heights)
      }
    } by {
      finer_agrees(a, b, order, heights.order())
      finer_agrees(c, d, order, heights.order())
      height_of_plus(a, c, heights, 0)
    }

    divisibility.lcm_divides(a.order, c.order, order)
    divisibility.lcm_divides(b.order, d.order, order)
    equal_by_heights(a.plus(c), b.plus(d), order)
  }
}

pub proof fn finer_agrees(a: Exact, b: Exact, order: Int, finer: Int) {
  require a.agrees_with(b, order), divides(order, finer), finer > 0
  claim a.agrees_with(b, finer)
}

pub proof fn negated_respects(a: Exact, b: Exact) {
  require a.equals(b)
  claim a.negated().equals(b.negated())

  prove every division: Division {
    if a.agrees_with(b, division.order) { a.negated().equals(b.negated()) }
  } by {
    prove every heights: Circle {
      if a.is_level_with(b, heights) { a.negated().is_level_with(b.negated(), heights) }
    } by {
      height_of_negated(a, heights, 0)
    }
  }
}

pub proof fn mirrored_respects(a: Exact, b: Exact) {
  require a.equals(b)
  claim a.mirrored().equals(b.mirrored())

  prove every division: Division {
    if a.agrees_with(b, division.order) { a.mirrored().equals(b.mirrored()) }
  } by {
    prove every heights: Circle {
      if heights.is_balanced() and divides(division.order, heights.order()) {
        a.mirrored().is_level_with(b.mirrored(), heights)
      }
    } by {
      heights.view_is_balanced(heights.order(), -1, 0)
      height_of_mirrored(a, heights)
      height_of_mirrored(b, heights)
    }
  }
}

pub proof fn times_respects(a: Exact, b: Exact, c: Exact, d: Exact) {
  require a.equals(b), c.equals(d)
  claim a.times(c).equals(b.times(d))

  times_commutes(a, d)
  same_multiple(d, a, b)
}

proof fn same_multiple(factor: Exact, a: Exact, b: Exact) {
  require a.equals(b)
  claim factor.times(a).equals(factor.times(b))

  prove every division: Division {
    if a.agrees_with(b, division.order) { factor.times(a).equals(factor.times(b)) }
  } by {
    order = lcm(factor.order, division.order)
    finer_agrees(a, b, division.order, order)
    prove every heights: Circle {
      if heights.is_balanced() and divides(order, heights.order()) {
        factor.times(a).is_level_with(factor.times(b), heights)
      }
    } by {
      divisibility.lcm_divides(factor.order, division.order, heights.order())
      finer_agrees(a, b, order, heights.order())
      height_of_times(factor, a, heights, 0)
      height_of_times(factor, b, heights, 0)
      level_at_every_turn(factor.roots, over(heights.order(), factor.order), a, b, order, heights)
    }

    equal_by_heights(factor.times(a), factor.times(b), order)
  }
}

proof fn level_at_every_turn(
  roots: [Root],
  stretch: Int,
  a: Exact,
  b: Exact,
  order: Int,
  heights: Circle,
) {
  require a.agrees_with(b, order), heights.is_balanced(), divides(order, heights.order())
  claim total(roots, a.applied_to(heights), stretch, 0) * b.denominator
    == total(roots, b.applied_to(heights), stretch, 0) * a.denominator

  if roots.last() is some(last) {
    level_at_every_turn(roots[..roots.size - 1], stretch, a, b, order, heights)
    total_by_last(roots, a.applied_to(heights), stretch, 0)
    total_by_last(roots, b.applied_to(heights), stretch, 0)
    turn = last.steps * stretch
    heights.view_is_balanced(heights.order(), 1, turn)
    prove a.is_level_with(b, heights.view(heights.order(), 1, turn))
    total_in_view(a.roots, heights, heights.order(), 1, turn, over(heights.order(), a.order))
    total_in_view(b.roots, heights, heights.order(), 1, turn, over(heights.order(), b.order))
    prove a.height(heights, turn) * b.denominator == b.height(heights, turn) * a.denominator
    applied_at(a, heights, turn)
    applied_at(b, heights, turn)
  }
}

// The laws of multiplication

pub proof fn times_commutes(a: Exact, b: Exact) {
  claim a.times(b).equals(b.times(a))

  order = lcm(a.order, b.order)
  prove every heights: Circle {
    if divides(order, heights.order()) { a.times(b).is_level_with(b.times(a), heights) }
  } by {
    height_of_times(a, b, heights, 0)
    heights_commute(a, b, heights)
  }

  equal_by_heights(a.times(b), b.times(a), order)
}

proof fn heights_commute(a: Exact, b: Exact, heights: Circle) {
  claim a.height(b.applied_to(heights), 0) == b.height(a.applied_to(heights), 0)

  (j, k) = (over(heights.order(), a.order), over(heights.order(), b.order))
  prove every row in a.roots {
    row.coefficient * b.applied_to(heights).at(row.steps * j + 0)
      == b.roots.sum(column => cell(row, j, column, k, heights))
  } by {
    applied_at(b, heights, row.steps * j)
    sum_scaled(
      b.roots,
      row.coefficient,
      root => root.coefficient * heights.at(root.steps * k + row.steps * j),
      column => cell(row, j, column, k, heights),
    )
  }

  prove every column in b.roots {
    column.coefficient * a.applied_to(heights).at(column.steps * k + 0)
      == a.roots.sum(row => cell(row, j, column, k, heights))
  } by {
    applied_at(a, heights, column.steps * k)
    sum_scaled(
      a.roots,
      column.coefficient,
      root => root.coefficient * heights.at(root.steps * j + column.steps * k),
      row => cell(row, j, column, k, heights),
    )
  }

  sum_by_rows_or_columns(
    a.roots,
    b.roots,
    (row, column) => cell(row, j, column, k, heights),
    row => row.coefficient * b.applied_to(heights).at(row.steps * j + 0),
    column => column.coefficient * a.applied_to(heights).at(column.steps * k + 0),
  )
}

spec fn cell(row: Root, j: Int, column: Root, k: Int, heights: Circle) -> Int {
  row.coefficient * column.coefficient * heights.at(row.steps * j + column.steps * k)
}

pub proof fn times_associates(a: Exact, b: Exact, c: Exact) {
  claim a.times(b).times(c).equals(a.times(b.times(c)))

  order = lcm(lcm(a.order, b.order), c.order)
  prove every heights: Circle {
    if divides(order, heights.order()) {
      a.times(b).times(c).is_level_with(a.times(b.times(c)), heights)
    }
  } by {
    divisibility.lcm_divides(b.order, c.order, heights.order())
    height_of_times(a.times(b), c, heights, 0)
    height_of_times(a, b, c.applied_to(heights), 0)
    height_of_times(a, b.times(c), heights, 0)
    prove every turn in 0..heights.order() {
      b.times(c).height(heights, turn) == b.height(c.applied_to(heights), turn)
    }

    prove b.times(c).applied_to(heights) == b.applied_to(c.applied_to(heights))
  }

  divisibility.is_multiple(order, order, 1)
  divisibility.lcm_divides(a.order, lcm(b.order, c.order), order)
}

pub proof fn height_of_fraction(numerator: Int, denominator: Int, heights: Circle, turn: Int) {
  require denominator > 0
  claim Exact.fraction(numerator, denominator).height(heights, turn) == numerator * heights.at(turn)
}

pub proof fn times_one(a: Exact) {
  claim Exact.fraction(1, 1).times(a).equals(a)

  one = Exact.fraction(1, 1)
  order = lcm(1, a.order)
  prove every heights: Circle {
    if divides(order, heights.order()) { one.times(a).is_level_with(a, heights) }
  } by {
    height_of_times(one, a, heights, 0)
    height_of_fraction(1, 1, a.applied_to(heights), 0)
    applied_at(a, heights, 0)
  }
}

pub proof fn real_part_respects(a: Exact, b: Exact) {
  require a.equals(b)
  claim a.real_part().equals(b.real_part())

  mirrored_respects(a, b)
  plus_respects(a, b, a.mirrored(), b.mirrored())
  times_respects(
    a.plus(a.mirrored()),
    b.plus(b.mirrored()),
    Exact.fraction(1, 2),
    Exact.fraction(1, 2),
  )
}

pub proof fn imaginary_part_respects(a: Exact, b: Exact) {
  require a.equals(b)
  claim a.imaginary_part().equals(b.imaginary_part())

  times_respects(a, b, Exact.root(-1, 4), Exact.root(-1, 4))
  real_part_respects(a.times(Exact.root(-1, 4)), b.times(Exact.root(-1, 4)))
}

pub proof fn sum_respects(a: [Exact], b: [Exact]) {
  require a.size == b.size, every i in 0..a.size { a[i].equals(b[i]) }
  claim Exact.sum(a).equals(Exact.sum(b))

  if a.size > 0 {
    last = a.size - 1
    sum_respects(a[..last], b[..last])
    plus_respects(Exact.sum(a[..last]), Exact.sum(b[..last]), a[last], b[last])
  }
}

pub proof fn fraction_cancels(numerator: Int, denominator: Int) {
  require denominator > 0

  spec factor = divisibility.gcd(numerator, denominator)
  claim over(denominator, factor) > 0
    and Exact.fraction(numerator, denominator)
      .equals(Exact.fraction(over(numerator, factor), over(denominator, factor)))
  claim divisibility.gcd(over(numerator, factor), over(denominator, factor)) == 1
  claim numerator * over(denominator, factor) == over(numerator, factor) * denominator

  divisibility.gcd_divides(numerator, denominator)
  divisibility.gcd_scales(over(numerator, factor), over(denominator, factor), factor)
  (fraction, lowest) = (
    Exact.fraction(numerator, denominator),
    Exact.fraction(over(numerator, factor), over(denominator, factor)),
  )
  prove every heights: Circle { fraction.is_level_with(lowest, heights) } by {
    height_of_fraction(numerator, denominator, heights, 0)
  }
}
