// Times the package on small numbers, as a tiling has, and on ones with as many terms as their
// order allows. An argument picks the cases whose names contain it.
import cyclotomic { Cyclotomic, cos, integer, sin }
import random
import extra/timing

// Returns a number with a small random coefficient for each root of the order.
fn dense(order: cyclotomic.Denominator, seed: u64) -> Cyclotomic {
  var rng = random.new(seed)
  cyclotomic.sum(List.filled_by(order, k => integer(rng.below(19) - 9).rotate(k, order)))
}

fn main() {
  filter = if Env.args() is [word] { "{word}" } else { "" }
  report = timing.run(timing.Options { rounds: 5, filter }, (edit bench) => {
    for order in [5, 12, 360, 1009] {
      pairs = timing.inputs([(dense(order, 1), dense(order, 2))])
      bench.time("add, order {order}", pairs, ((a, b)) => a.add(b))
      bench.time("rotate, order {order}", pairs, ((a, _)) => a.rotate(1, order))
      bench.time("mul, order {order}", pairs, ((a, b)) => a.mul(b))
      bench.time("div, order {order}", pairs, ((a, b)) => a.div(b))
      bench.time("tangent, order {order}", timing.inputs([order]), n => sin(1, n).div(cos(1, n)))
      bench.time("to_point, order {order}", pairs, ((a, _)) => a.to_point())
    }
  })

  Console.print(report.text())
}
