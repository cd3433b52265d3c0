// Draws jobs whose arguments and answers are modest, and stops any that needs far more than those.
import big
import cyclotomic { Cyclotomic, Fraction, Term, fraction, from_terms, one, root, sum, zero }
import random
import tasks

fn one_at_a_time(numbers: [Cyclotomic]) -> Cyclotomic {
  var total = zero
  for number in numbers { total = total.add(number) }
  total
}

fn sum_within(megabytes: Size, numbers: [Cyclotomic]) -> Cyclotomic {
  tasks.isolated(limits: tasks.Limits { memory: megabytes << 20 }, () => sum(numbers))
}

test "a long sum of a few roots needs little memory, whatever makes its digits long" (seed: u64) {
  var rng = random.new(seed)
  unit = Fraction { numerator: big.Integer.from_int(1), denominator: big.Integer.from_int(1) }
  tiny = Fraction { ..unit, denominator: big.Integer.from_int(3).pow(10_000) }
  turn = rng.choice([one, root(1, 1_000_000_007)]) else never

  // The digits come from many short denominators, from one long one, or from one long order.
  for (largest, extra) in [
    (1 << 30, zero),
    (3, from_terms([Term { coefficient: tiny, turn: unit }])),
    (3, from_terms([Term { coefficient: unit, turn: tiny }])),
  ] {
    var numbers = List.filled_by(1000, _ => {
      fraction(rng.below(9) - 4, 1 + rng.below(largest)).rotate(rng.below(3), 12).mul(turn)
    })

    total = sum(numbers.chunks(50).map(one_at_a_time)).add(extra)
    numbers.insert(rng.below(1001), extra)
    expect sum_within(1, numbers) == total
  }
}
