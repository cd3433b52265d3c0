// Runs large numbers through the built package, and prints how long each job takes.
import cyclotomic { Cyclotomic, Denominator, cos, integer, one, root, sin, sum, zero }
import /demo/penrose
import ./jobs { check }

fn corners(sides: Denominator) -> List<Cyclotomic> { List.filled_by(sides, k => root(k, sides)) }

// Adds up the roots for the squares. For a prime that's 1 more than a multiple of 4, that gives its
// square root.
fn gauss_sum(n: Denominator) -> Cyclotomic { sum(List.filled_by(n, k => root(k * k, n))) }

fn main() {
  check("a polygon with a prime number of sides", () => sum(corners(1_000_003)) == zero)
  check("a polygon whose sides have seven prime factors", () => sum(corners(510_510)) == zero)
  check("a square root", () => gauss_sum(4001).mul(gauss_sum(4001)) == integer(4001))

  check("a thousand different divisions", () => {
    roots = List.filled_by(1000, n => root(1, n + 1))
    sum(roots).sub(sum(roots[1..])) == one
  })

  check("a walk in steps of one degree", () => {
    var position = zero
    for degrees in 0..36_000 { position = position.add(root(degrees, 360)) }
    position == zero
  })

  check("a tangent of one second of arc", () => {
    (opposite, adjacent) = (sin(1, 1_296_000), cos(1, 1_296_000))
    opposite.div(adjacent).mul(adjacent) == opposite
  })

  check("a division with no shortcut", () => {
    divisor = integer(3).add(root(1, 401)).add(root(7, 401))
    divisor.inverse().mul(divisor) == one
  })

  check("a divisor at the limit of 50,000", () => {
    divisor = integer(2).add(root(1, 50_000))
    divisor.inverse().mul(divisor) == one
  })

  check("a divisor at the limit of 2,000,000", () => {
    divisor = one.add(root(1, 2_000_000))
    divisor.inverse().mul(divisor) == one
  })

  check("a rational quotient and a refusal, of half a million terms", () => {
    divisor = sum(List.filled_by(500_000, k => integer(k + 1).rotate(k, 1_000_000_007)))

    // Scaling the whole divisor by the ratio of the first terms would take 100 GB.
    lopsided = divisor.add(integer(3).pow(1_000_000))
    _ = lopsided.div(divisor) catch cyclotomic.TooFineToDivide(_) {
      return divisor.neg().div(divisor) == integer(-1)
    }

    false
  })

  check("a tiling with five-fold symmetry", () => {
    vertices = penrose.vertices(penrose.decagon(10))
    vertices.all((vertex, _) => vertices.has(vertex.rotate(1, 5)))
  })
}
