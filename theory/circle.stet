// Lets claims say what a sum of roots is worth, without using real numbers.
//
// Give each point of a circle a height, so that every regular polygon's heights add up to zero, as
// the true sines and cosines do. Two sums are equal exactly when their total heights agree for
// every such choice.
import ./divisibility { divides, divides_sum, over, remainder }
import ./primes { is_prime }

// An integer for each of some equally spaced points on the circle. There may be any number of them.
pub spec data Circle { values: List<Int> } where values.size > 0

pub spec fn Circle.order(self) -> Int { @values.size }

// Points are counted counterclockwise, and the count may go around any number of times.
pub spec fn Circle.at(self, point: Int) -> Int {
  opaque
  @values[remainder(point, @order())]
}

// The total of `count` points that are `step` apart.
pub spec fn Circle.around(self, start: Int, step: Int, count: Int) -> Int {
  if count <= 0 { return 0 }
  @around(start, step, count - 1) + @at(start + step * (count - 1))
}

// Whether each regular polygon with this many sides adds up to zero.
pub spec fn Circle.balances(self, sides: Int) -> Bool {
  opaque
  divides(sides, @order())
    and every start in 0..@order() { @around(start, over(@order(), sides), sides) == 0 }
}

// Every other regular polygon is made of ones with a prime number of sides.
pub spec fn Circle.is_balanced(self) -> Bool {
  every sides in 2..@order() + 1 {
    if is_prime(sides) and divides(sides, @order()) { @balances(sides) }
  }
}

pub proof fn Circle.repeats(self, a: Int, b: Int) {
  require divides(@order(), a - b)
  claim @at(a) == @at(b)

  divides_sum(@order(), a - b, b)
}

pub proof fn Circle.wraps(self, point: Int) { claim @at(remainder(point, @order())) == @at(point) }

pub proof fn Circle.polygon_cancels(self, start: Int, step: Int, sides: Int) {
  require @balances(sides), sides * step == @order()
  claim @around(start, step, sides) == 0

  divisibility.is_multiple(@order(), sides, step)
  @around_repeats(start, remainder(start, @order()), step, sides)
}

proof fn Circle.around_repeats(self, a: Int, b: Int, step: Int, count: Int) {
  require divides(@order(), a - b)
  claim @around(a, step, count) == @around(b, step, count)

  if count > 0 {
    @around_repeats(a, b, step, count - 1)
    @repeats(a + step * (count - 1), b + step * (count - 1))
  }
}

// Reads every `stretch`th point from `start` on, to make a circle of another order.
pub spec fn Circle.view(self, order: Int, stretch: Int, start: Int) -> Circle {
  opaque

  require order > 0
  claim result.order() == order

  Circle { values: range_list(0, order).map(point => @at(point * stretch + start)) }
}

pub proof fn Circle.view_at(self, order: Int, stretch: Int, start: Int, point: Int) {
  require order > 0, order * stretch.abs() == @order()
  claim @view(order, stretch, start).at(point) == @at(point * stretch + start)

  @repeats(point * stretch + start, remainder(point, order) * stretch + start)
}

// Heights stay balanced when they're turned, reflected or read on a coarser circle.
pub proof fn Circle.view_is_balanced(self, order: Int, stretch: Int, start: Int) {
  require @is_balanced(), order > 0, order * stretch.abs() == @order()
  claim @view(order, stretch, start).is_balanced()

  prove every sides in 2..order + 1 {
    if is_prime(sides) and divides(sides, order) { @view(order, stretch, start).balances(sides) }
  } by {
    @view_balances(order, stretch, start, sides)
  }
}

pub proof fn Circle.view_balances(self, order: Int, stretch: Int, start: Int, sides: Int) {
  require @balances(sides), divides(sides, order), order > 0, order * stretch.abs() == @order()
  claim @view(order, stretch, start).balances(sides)

  step = over(order, sides)
  prove every from in 0..order { @view(order, stretch, start).around(from, step, sides) == 0 } by {
    @view_around(order, stretch, start, from, step, sides)
    corner = from * stretch + start
    if stretch > 0 {
      @polygon_cancels(corner, step * stretch, sides)
    } else {
      @around_backward(corner, step * stretch, sides)
      @polygon_cancels(corner + step * stretch * (sides - 1), -step * stretch, sides)
    }
  }
}

proof fn Circle.view_around(
  self,
  order: Int,
  stretch: Int,
  start: Int,
  from: Int,
  step: Int,
  count: Int,
) {
  require order > 0, order * stretch.abs() == @order()
  claim @view(order, stretch, start).around(from, step, count)
    == @around(from * stretch + start, step * stretch, count)

  if count > 0 {
    @view_around(order, stretch, start, from, step, count - 1)
    @view_at(order, stretch, start, from + step * (count - 1))
  }
}

proof fn Circle.around_backward(self, start: Int, step: Int, count: Int) {
  claim @around(start, step, count) == @around(start + step * (count - 1), -step, count)

  if count > 0 {
    @around_backward(start + step, step, count - 1)
    @around_from_first(start, step, count)
  }
}

proof fn Circle.around_from_first(self, start: Int, step: Int, count: Int) {
  require count > 0
  claim @around(start, step, count) == @at(start) + @around(start + step, step, count - 1)

  if count > 1 { @around_from_first(start, step, count - 1) }
}
