// Runs jobs that must be cheap through the built package, and stops any that goes over its limits.
// The limits on time leave room for a slow machine.
import cyclotomic { Cyclotomic, Polygon, fraction, i, integer, sum }
import tasks

data Wrong { job: Text }

fn check(
  job: Str,
  megabytes: Size,
  is_right: concurrent fn() -> Bool fails cyclotomic.DivisionByZero | cyclotomic.TooFineToDivide | cyclotomic.NotReal | cyclotomic.TooLargeForFloat,
) {
  Console.print(job)
  limits = tasks.Limits { cpu: :total(60s), memory: megabytes << 20 }
  if not tasks.isolated(limits: limits, is_right) { fail Wrong { job } }
}

fn at(x: Int, y: Int) -> Cyclotomic { integer(x).add(integer(y).mul(i)) }

fn main() {
  check("the area of 30,000 rational corners", 50, () => {
    corners = List.filled_by(30_000, k => at(30_000, k).div(at(30_000, -k)))
    area = Polygon { corners }.area()
    area.is_rational() and area.to_float() == 0.2853814963274396
  })

  check("the sum of 1/k up to 100,000", 50, () => {
    total = sum(List.filled_by(100_000, k => fraction(1, k + 1)))
    total.is_rational() and total.to_float() == 12.090146129863427
  })
}
