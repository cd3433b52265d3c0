// The polygons that a step of the reduction works with, and the points that they link.
import ./corners { corner }
import ./divisibility { bezout, divides, is_multiple, over, remainder }
import ./primes { is_prime, power_in }

// The polygons in a circle whose number of sides is an odd prime below a limit.
pub spec data Scope { order: Int, limit: Int } where order > 0

pub spec fn has_polygon(order: Int, sides: Int) -> Bool {
  sides > 2 and is_prime(sides) and divides(sides, order)
}

// The number of sides of the largest polygon, or 0 if there's none.
pub spec fn Scope.sides(self) -> Int {
  opaque

  decreases @limit
  claim result == 0 or (has_polygon(@order, result) and result < @limit)
  claim every sides in result + 1..@limit { not has_polygon(@order, sides) }

  if @limit <= 3 { return 0 }
  if has_polygon(@order, @limit - 1) { @limit - 1 } else { @below(@limit - 1).sides() }
}

pub spec fn Scope.is_empty(self) -> Bool { @sides() == 0 }

pub spec fn Scope.below(self, limit: Int) -> Scope { Scope { order: @order, limit } }

// The same without the largest polygon.
pub spec fn Scope.smaller(self) -> Scope { @below(@sides()) }

// A step along the largest polygon.
pub spec fn Scope.step(self) -> Int { over(@order, @sides()) }

// A point's corner on the largest polygon.
pub spec fn Scope.corner(self, point: Int) -> Int { corner(@order, @sides(), point) }

// Moves a point along the largest polygon to one of its corners.
pub spec fn Scope.at_corner(self, point: Int, to: Int) -> Int {
  point + (to - @corner(point)) * @step()
}

// The product of the polygons' numbers of sides.
pub spec fn Scope.span(self) -> Int {
  opaque

  decreases @limit
  claim result > 0

  if @limit <= 3 { return 1 }
  @below(@limit - 1).span() * if has_polygon(@order, @limit - 1) { @limit - 1 } else { 1 }
}

// How many groups the circle's points fall into.
pub spec fn Scope.group_count(self) -> Int { over(@order, @span()) }

// Two points are in the same group if steps along the polygons link them.
pub spec fn Scope.group(self, point: Int) -> Int { remainder(point, @group_count()) }

pub proof fn Scope.span_by_largest(self) {
  decreases @limit
  claim @span() == if @is_empty() { 1 } else { @smaller().span() * @sides() }

  if @limit > 3 { @below(@limit - 1).span_by_largest() }
}

proof fn Scope.span_leaves_out(self, prime: Int) {
  require is_prime(prime), prime == 2 or prime >= @limit
  decreases @limit
  claim not divides(prime, @span())

  @span_by_largest()
  if not @is_empty() {
    @smaller().span_leaves_out(prime)
    primes.prime_divides_product(prime, @smaller().span(), @sides())
  }
}

pub proof fn Scope.group_count_fits(self) {
  decreases @limit
  claim @group_count() > 0 and @group_count() * @span() == @order
  claim if @is_empty() {
    @group_count() == @order
  } else {
    @smaller().group_count() == @group_count() * @sides()
  }

  @span_by_largest()
  if not @is_empty() {
    smaller = @smaller()
    smaller.group_count_fits()
    smaller.span_leaves_out(@sides())
    primes.prime_divides_product(@sides(), smaller.group_count(), smaller.span())
    is_multiple(@order, @span(), over(smaller.group_count(), @sides()))
  }
}

pub proof fn Scope.same_group(self, a: Int, b: Int) {
  claim (@group(a) == @group(b)) == divides(@group_count(), a - b)

  @group_count_fits()
  divisibility.same_remainder(@group_count(), a, b)
}

pub proof fn Scope.groups_move_together(self, a: Int, b: Int, move: Int) {
  claim (@group(a + move) == @group(b + move)) == (@group(a) == @group(b))

  @same_group(a, b)
  @same_group(a + move, b + move)
}

pub proof fn Scope.steps_stay_in_group(self, point: Int, steps: Int) {
  require not @is_empty()
  claim @group(point + steps * @step()) == @group(point)

  @group_count_fits()
  @span_by_largest()
  is_multiple(steps * @step(), @group_count(), steps * @smaller().span())
  @same_group(point + steps * @step(), point)
}

pub proof fn Scope.turns_stay_in_group(self, a: Int, b: Int) {
  require divides(@order, a - b)
  claim @group(a) == @group(b)

  @group_count_fits()

  // The number of groups divides the order, so it divides any whole number of turns.
  is_multiple(a - b, @group_count(), over(a - b, @order) * @span())
  @same_group(a, b)
}

// The points of a group share their corner on each polygon that's outside the scope.
pub proof fn Scope.group_shares_corner(self, prime: Int, a: Int, b: Int) {
  require is_prime(prime), prime == 2 or prime >= @limit, @group(a) == @group(b)
  claim corner(@order, prime, a) == corner(@order, prime, b)

  power = power_in(@order, prime)
  @group_count_fits()
  @span_leaves_out(prime)
  primes.splits(@order, prime)
  primes.power_is_coprime(@order, prime, @span())
  divisibility.coprime_factor_is_ignored(power, @span(), @group_count())
  corners.corner_is_kept(@order, prime, b, a - b)
}

// The largest polygon's corners split a group into the smaller scope's groups.
pub proof fn Scope.group_splits(self, a: Int, b: Int) {
  require not @is_empty()
  claim (@smaller().group(a) == @smaller().group(b))
    == (@group(a) == @group(b) and @corner(a) == @corner(b))

  (smaller, sides) = (@smaller(), @sides())
  @group_count_fits()
  @span_by_largest()
  @same_group(a, b)
  smaller.same_group(a, b)
  if smaller.group(a) == smaller.group(b) {
    smaller.group_shares_corner(sides, a, b)
    is_multiple(a - b, @group_count(), over(a - b, smaller.group_count()) * sides)
  } else if @group(a) == @group(b) and @corner(a) == @corner(b) {
    // The move from b to a is some steps along the largest polygon, and some along the others.
    smaller.span_leaves_out(sides)
    primes.prime_is_coprime(sides, smaller.span())
    (x, y) = bezout(sides, smaller.span())
    count = over(a - b, @group_count())
    is_multiple(@order, sides, @group_count() * smaller.span())
    between = b + count * y * @step()
    is_multiple(a - between, smaller.group_count(), count * x)
    smaller.same_group(a, between)
    smaller.group_shares_corner(sides, a, between)
    corners.corner_after_steps(@order, sides, b, count * y)
    turns = over(@corner(b) + count * y, sides)
    prove count * y == turns * sides
    smaller.turns_stay_in_group(between, b)
  }
}

pub proof fn Scope.reaches_corner(self, point: Int, to: Int) {
  require not @is_empty(), 0 <= to < @sides()
  claim @corner(@at_corner(point, to)) == to and @group(@at_corner(point, to)) == @group(point)

  @steps_stay_in_group(point, to - @corner(point))
  corners.corner_after_steps(@order, @sides(), point, to - @corner(point))
}

// Whether a move leaves the corners of all the polygons alone.
pub spec fn Scope.is_unmoved_by(self, move: Int) -> Bool {
  every sides in 3..@limit {
    if has_polygon(@order, sides) { divides(power_in(@order, sides), move) }
  }
}

pub proof fn Scope.steps_keep_smaller_corners(self, steps: Int) {
  require not @is_empty()
  claim @smaller().is_unmoved_by(steps * @step())

  prove every sides in 3..@sides() {
    if has_polygon(@order, sides) { divides(power_in(@order, sides), steps * @step()) }
  } by {
    primes.splits(@order, sides)
    primes.power_is_coprime(@order, sides, @sides())
    divisibility.coprime_factor_is_ignored(power_in(@order, sides), @sides(), @step())
  }
}

// The same scope in a circle that's some times finer.
pub spec fn Scope.finer(self, factor: Int) -> Scope {
  require factor > 0

  Scope { order: @order * factor, limit: @limit }
}

pub proof fn Scope.groups_in_finer_circle(self, factor: Int, a: Int, b: Int) {
  require factor > 0
  claim (@finer(factor).group(a * factor) == @finer(factor).group(b * factor))
    == (@group(a) == @group(b))

  finer = @finer(factor)
  @group_count_fits()
  finer.group_count_fits()
  @same_group(a, b)
  finer.same_group(a * factor, b * factor)
  @extra_sides_are_ignored(factor, a - b)
  divisibility.factor_cancels(@group_count(), a - b, @span())
  divisibility.factor_cancels(finer.group_count(), a * factor - b * factor, finer.span())
  divisibility.factor_cancels(@order, (a - b) * finer.span(), factor)
}

proof fn Scope.extra_sides_are_ignored(self, factor: Int, move: Int) {
  require factor > 0
  decreases @limit
  claim divides(@order, move * @finer(factor).span()) == divides(@order, move * @span())

  if @limit <= 3 { return }
  (sides, below) = (@limit - 1, @below(@limit - 1))
  below.extra_sides_are_ignored(factor, move)
  below.extra_sides_are_ignored(factor, move * sides)
  if is_prime(sides) { primes.prime_divides_product(sides, @order, factor) }
  if has_polygon(@order * factor, sides) and not has_polygon(@order, sides) {
    product = move * below.finer(factor).span()
    primes.prime_is_coprime(sides, @order)
    if divides(@order, sides * product) {
      divisibility.coprime_factor_is_ignored(@order, sides, product)
    }
  }
}
