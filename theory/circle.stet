// Lets claims say what a sum of roots is worth, without using real numbers.
//
// Give each point of a circle a height, so that every regular polygon's heights add up to zero, as
// the true sines and cosines do. Two sums are equal exactly when their total heights agree for
// every such choice.
import ./divisibility { divides, divides_sum, over, remainder }

// An integer for each of some equally spaced points on the circle. There may be any number of them.
pub spec data Circle { values: List<Int> } where values.size > 0

pub spec fn Circle.order(self) -> Int { @values.size }

// Points are counted counterclockwise, and the count may go around any number of times.
pub spec fn Circle.at(self, point: Int) -> Int {
  opaque
  @values[remainder(point, @order())]
}

// The total of `count` points that are `step` apart.
pub spec fn Circle.around(self, start: Int, step: Int, count: Int) -> Int {
  if count <= 0 { return 0 }
  @around(start, step, count - 1) + @at(start + step * (count - 1))
}

// Whether each regular polygon with this many sides adds up to zero.
pub spec fn Circle.balances(self, sides: Int) -> Bool {
  opaque
  divides(sides, @order())
    and every start in 0..@order() { @around(start, over(@order(), sides), sides) == 0 }
}

pub spec fn Circle.is_balanced(self) -> Bool {
  every sides in 2..@order() + 1 {
    if divides(sides, @order()) { @balances(sides) }
  }
}

pub proof fn Circle.repeats(self, a: Int, b: Int) {
  require divides(@order(), a - b)
  claim @at(a) == @at(b)

  divides_sum(@order(), a - b, b)
}

pub proof fn Circle.wraps(self, point: Int) { claim @at(remainder(point, @order())) == @at(point) }

pub proof fn Circle.polygon_cancels(self, start: Int, step: Int, sides: Int) {
  require @balances(sides), sides * step == @order()
  claim @around(start, step, sides) == 0

  divisibility.is_multiple(@order(), sides, step)
  divisibility.is_multiple(start - remainder(start, @order()), @order(), over(start, @order()))
  @around_repeats(start, remainder(start, @order()), step, sides)
}

proof fn Circle.around_repeats(self, a: Int, b: Int, step: Int, count: Int) {
  require divides(@order(), a - b)
  claim @around(a, step, count) == @around(b, step, count)

  if count > 0 {
    @around_repeats(a, b, step, count - 1)
    @repeats(a + step * (count - 1), b + step * (count - 1))
  }
}
