// Adds up many fractions in the built package, with limits on time and memory.
import cyclotomic { Polygon, fraction, sum }
import /tests/places { at }
import ./jobs { check_within }

fn main() {
  check_within("the area of 30,000 rational corners", 50, () => {
    corners = List.filled_by(30_000, k => at(30_000, k).div(at(30_000, -k)))
    area = Polygon { corners }.area()
    area.is_rational() and area.to_float() == 0.2853814963274396
  })

  check_within("the sum of 1/k up to 100,000", 50, () => {
    total = sum(List.filled_by(100_000, k => fraction(1, k + 1)))
    total.is_rational() and total.to_float() == 12.090146129863427
  })
}
