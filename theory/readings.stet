// Heights that tell different values apart.
//
// Take the difference between each point and its neighbor on a polygon. That can't see what was
// added to every corner, and it sees all else. A *reading* does so for each polygon of a scope.
import ./circle { Circle }
import ./divisibility { divides, over, remainder }
import ./exact { Root, total }
import ./scopes { Scope, has_polygon }

// The total coefficient of the roots that are at a point.
pub spec fn held(roots: [Root], order: Int, point: Int) -> Int {
  roots.sum(root => if divides(order, root.steps - point) { root.coefficient } else { 0 })
}

pub spec fn reading(roots: [Root], scope: Scope, point: Int) -> Int {
  opaque
  total(roots, probe(scope), 1, -point)
}

pub spec fn probe(scope: Scope) -> Circle {
  opaque

  decreases scope.limit
  claim result.order() == scope.order

  if scope.is_empty() {
    spike(scope.order)
  } else {
    differences(probe(scope.smaller()), scope.step())
  }
}

spec fn spike(order: Int) -> Circle {
  require order > 0

  Circle { values: range_list(0, order).map(point => if point == 0 { 1 } else { 0 }) }
}

pub spec fn differences(heights: Circle, step: Int) -> Circle {
  opaque

  claim result.order() == heights.order()

  Circle {
    values: range_list(0, heights.order())
      .map(point => heights.at(point - step) - heights.at(point)),
  }
}

proof fn differences_at(heights: Circle, step: Int, point: Int) {
  claim differences(heights, step).at(point) == heights.at(point - step) - heights.at(point)

  rest = remainder(point, heights.order())
  heights.wraps(point)
  heights.repeats(point - step, rest - step)
}

proof fn differences_around(heights: Circle, step: Int, start: Int, stride: Int, count: Int) {
  claim differences(heights, step).around(start, stride, count)
    == heights.around(start - step, stride, count) - heights.around(start, stride, count)
  claim if stride == step and count >= 0 {
    differences(heights, step).around(start, stride, count)
      == heights.at(start - step) - heights.at(start + step * (count - 1))
  }

  if count > 0 {
    differences_around(heights, step, start, stride, count - 1)
    differences_at(heights, step, start + stride * (count - 1))
  }
}

pub proof fn differences_balance(heights: Circle, step: Int, sides: Int) {
  require divides(sides, heights.order()),
    heights.balances(sides) or step * sides == heights.order()
  claim differences(heights, step).balances(sides)

  stride = over(heights.order(), sides)
  prove every start in 0..heights.order() {
    differences(heights, step).around(start, stride, sides) == 0
  } by {
    differences_around(heights, step, start, stride, sides)
    if heights.balances(sides) {
      heights.polygon_cancels(start, stride, sides)
    } else {
      heights.repeats(start + step * (sides - 1), start - step)
    }
  }
}

pub proof fn probe_balances(scope: Scope, sides: Int) {
  require has_polygon(scope.order, sides), sides < scope.limit
  decreases scope.limit
  claim probe(scope).balances(sides)

  if sides < scope.sides() { probe_balances(scope.smaller(), sides) }
  differences_balance(probe(scope.smaller()), scope.step(), sides)
}

pub proof fn total_of_differences(roots: [Root], heights: Circle, step: Int, turn: Int) {
  claim total(roots, differences(heights, step), 1, turn)
    == total(roots, heights, 1, turn - step) - total(roots, heights, 1, turn)

  if roots.last() is some(last) {
    total_of_differences(roots[..roots.size - 1], heights, step, turn)
    differences_at(heights, step, last.steps + turn)
  }
}

pub proof fn reading_by_largest(roots: [Root], scope: Scope, point: Int) {
  claim reading(roots, scope, point)
    == if scope.is_empty() {
      held(roots, scope.order, point)
    } else {
      reading(roots, scope.smaller(), point + scope.step()) - reading(roots, scope.smaller(), point)
    }

  if scope.is_empty() {
    prove every root in roots {
      root.coefficient * probe(scope).at(root.steps * 1 - point)
        == if divides(scope.order, root.steps - point) { root.coefficient } else { 0 }
    }
  } else {
    total_of_differences(roots, probe(scope.smaller()), scope.step(), -point)
  }
}

// Any point of the circle, in a form that `every` can range over without a limit.
pub spec data Point { steps: Int }

// Whether `a` holds, throughout one point's group, what `b` holds a move away.
pub spec fn hold_the_same(a: [Root], b: [Root], scope: Scope, point: Int, move: Int) -> Bool {
  every other: Point {
    if scope.group(other.steps) == scope.group(point) {
      held(a, scope.order, other.steps) == held(b, scope.order, other.steps + move)
    }
  }
}

// A reading depends only on what its point's group holds.
pub proof fn reading_is_local(a: [Root], b: [Root], scope: Scope, point: Int, move: Int) {
  require hold_the_same(a, b, scope, point, move)
  decreases scope.limit
  claim reading(a, scope, point) == reading(b, scope, point + move)

  reading_by_largest(a, scope, point)
  reading_by_largest(b, scope, point + move)
  if not scope.is_empty() {
    next = point + scope.step()
    scope.steps_stay_in_group(point, 1)
    prove every other: Point {
      if scope.smaller().group(other.steps) == scope.smaller().group(point)
          or scope.smaller().group(other.steps) == scope.smaller().group(next) {
        scope.group(other.steps) == scope.group(point)
      }
    } by {
      scope.group_splits(other.steps, point)
      scope.group_splits(other.steps, next)
    }

    reading_is_local(a, b, scope.smaller(), point, move)
    reading_is_local(a, b, scope.smaller(), next, move)
  }
}

// Returns a root that's at a point which holds something.
pub spec fn root_at(roots: [Root], order: Int, point: Int) -> Root {
  opaque

  require held(roots, order, point) != 0
  claim roots.has(result) and divides(order, result.steps - point)

  last = roots[roots.size - 1]
  if divides(order, last.steps - point) {
    last
  } else {
    root_at(roots[..roots.size - 1], order, point)
  }
}
