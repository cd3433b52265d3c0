// Adds up roots of many divisions in the built package, with limits on time and memory.
import cyclotomic { Cyclotomic, Point, root, sum, zero }
import random
import ./jobs { check_within }

fn roots_up_to(last: Size) -> List<Cyclotomic> { List.filled_by(last, k => root(1, k + 1)) }

fn walk(steps: [Cyclotomic]) -> Cyclotomic {
  var position = zero
  for step in steps { position = position.add(step) }
  position
}

fn main() {
  check_within("the sum of 4,000 divisions", 100, () => {
    total = sum(roots_up_to(4000))
    total.terms().size == 4117
      and total.to_point() == Point { x: 3991.3595840985845, y: 43.55454735360874 }
      and total.hash() == 13_126_602_414_830_276_567
  })

  check_within("a walk through 1,000 divisions", 20, () => {
    end = walk(roots_up_to(1000))
    end.terms().size == 1028
      and end.to_point() == Point { x: 991.3743792343944, y: 34.846578054575794 }
      and end.hash() == 13_906_789_810_280_482_862
      and end == sum(roots_up_to(1000))
  })

  check_within("a walk through 2,000 divisions", 50, () => {
    end = walk(roots_up_to(2000))
    end.terms().size == 2039 and end == sum(roots_up_to(2000))
  })

  for seed in 0..2 {
    check_within(
      "there and back from a random sum of 5,000 divisions, with seed {seed}",
      100,
      () => {
        var rng = random.new(u64(seed))
        turn = root(seed, 1_000_000_007)
        steps = List.filled_by(5000, k => root(rng.below(k + 1), k + 1).mul(turn))
        (start, last) = (sum(steps), steps[4990..])
        walk([start] + last + last.map(step => step.neg())) == start
      },
    )
  }
}
