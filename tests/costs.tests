// Draws jobs whose arguments and answers are modest, and stops any that needs far more than those.
// Each takes up to a second, so they have only a few seeds. A slower job belongs in a `cost_of_`
// script in test/.
import big
import cyclotomic { Cyclotomic, Fraction, Term, fraction, from_terms, one, root, sum, zero }
import random
import tasks

fn sum_within(megabytes: Size, numbers: [Cyclotomic]) -> Cyclotomic {
  tasks.isolated(limits: tasks.Limits { memory: megabytes << 20 }, () => sum(numbers))
}

test "a long sum of a few roots needs little memory, whatever makes its digits long" {
  var rng = random.new(u64(each(0..8)))
  unit = Fraction { numerator: big.Integer.from_int(1), denominator: big.Integer.from_int(1) }
  tiny = Fraction { ..unit, denominator: big.Integer.from_int(3).pow(10_000) }
  turn = rng.choice([one, root(1, 1_000_000_007)]) else never

  // The digits come from many short denominators, from one long one, or from one long order.
  for (largest, extra) in [
    (1 << 40, zero),
    (3, from_terms([Term { coefficient: tiny, turn: unit }])),
    (3, from_terms([Term { coefficient: unit, turn: tiny }])),
  ] {
    added = List.filled_by(500, _ => {
      fraction(rng.below(9) - 4, 1 + rng.below(largest)).rotate(rng.below(3), 12).mul(turn)
    })

    // All but two cancel.
    var numbers = added + added[1..].map(number => number.neg()) + [extra]
    rng.shuffle(edit numbers)
    expect sum_within(1, numbers) == added[0].add(extra)
  }
}

test "a sum of many divisions needs little memory, even if it fills a large polygon" {
  var rng = random.new(u64(each(0..4)))
  turn = root(rng.below(2), 1_000_000_007)
  roots = List.filled_by(800, k => root(rng.below(k + 1), k + 1).mul(turn))
  total = sum_within(4, roots)

  // The corners add up to zero.
  sides = rng.choice([701, 797, 809]) else never
  expect sum_within(4, roots + List.filled_by(sides, k => turn.rotate(k, sides))) == total
}
