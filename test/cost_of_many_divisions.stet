// Adds up roots of many divisions in the built package, with limits on time and memory.
import cyclotomic { Point, root, sum }
import random
import ./jobs { check_within }
import ./walks { roots_up_to, walk }

fn main() {
  check_within("the sum of 4,000 divisions", 100, () => {
    total = sum(roots_up_to(4000))
    total.terms().size == 4117
      and total.to_point() == Point { x: 3991.3595840985845, y: 43.55454735360874 }
      and total.hash() == 13_126_602_414_830_276_567
  })

  for seed in 0..2 {
    check_within("there and back from a sum of 5,000 divisions, with seed {seed}", 100, () => {
      var rng = random.new(u64(seed))
      turn = root(seed, 1_000_000_007)
      steps = List.filled_by(5000, k => root(rng.below(k + 1), k + 1).mul(turn))
      (start, last) = (sum(steps), steps[4990..])
      walk([start] + last + last.map(step => step.neg())) == start
    })
  }
}
