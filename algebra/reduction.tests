import big
import random
import /tests/model { Model, primes_of }
import /tests/to_model { int_of, model_of }

fn sum_of(order: Int, terms: [(Int, Int)]) -> Sum {
  Sum {
    order: :small(order),
    terms: terms.map(((k, c)) => SumTerm { exponent: :small(k), coefficient: :small(c) }),
  }
}

// Checks all that `reduced` promises of one sum, and returns the stored form.
fn checked_form(sum: Sum) -> Sum {
  form = reduced(sum)
  expect model_of(form).equals(model_of(sum))
  expect model_of(form).has_least_order()
  expect form.terms.all(term => not term.coefficient.is_zero())
  exponents = [-1] + form.terms.map(term => int_of(term.exponent)) + [int_of(form.order)]
  for at in 1..exponents.size { expect exponents[at - 1] < exponents[at] }
  form
}

test "a regular polygon's corners add up to zero" {
  sides = each(2..=30)
  expect reduced(sum_of(3 * sides, List.filled_by(sides, k => (3 * k + 1, 7)))) == sum_of(1, [])
}

test "a lone root stays one term" {
  order = each(1..=60)
  for k in 0..order { expect checked_form(sum_of(order, [(k, 1)])).terms.size == 1 }
}

test "a sixth of a turn needs only thirds, and half a turn needs no division" {
  expect reduced(sum_of(6, [(1, 1)])) == sum_of(3, [(2, -1)])
  expect reduced(sum_of(2, [(1, 1)])) == sum_of(1, [(0, -1)])
}

test "every subset of a small circle's points has a form that only equal values share" {
  order = each(1..=12)
  var forms = Set<Sum>()
  for subset in 0..(1 << order) {
    forms.add(checked_form(sum_of(order, List.filled_by(order, k => (k, (subset >> k) & 1)))))
  }

  // How many different values those subsets have, which is sequence A107861 in the OEIS.
  expect forms.size == [2, 3, 7, 9, 31, 19, 127, 81, 343, 211, 2047, 361][order - 1]
}

test "a value has one form, whatever circle it's written in and whatever polygons are added" (
  seed: u64,
) {
  var rng = random.new(seed)
  order = rng.choice([1, 3, 4, 5, 7, 8, 9, 12, 15, 20, 21, 25, 27, 35, 36, 45, 63, 105]) else never

  // Coefficients are few, so that corners often tie.
  terms = List.filled_by(rng.below(2 * order), _ => (rng.below(order), rng.below(3) - 1))
  factor = 1 + rng.below(11)
  finer = order * factor
  var disguised = terms.map(((k, c)) => (k * factor + finer * (rng.below(3) - 1), c))
  for sides in primes_of(finer) {
    for _ in 0..rng.below(4) {
      (start, weight) = (rng.below(finer), rng.below(5) - 2)
      for k in 0..sides { disguised.push((start + k * finer / sides, weight)) }
    }
  }

  rng.shuffle(edit disguised)
  expect reduced(sum_of(finer, disguised)) == checked_form(sum_of(order, terms))
}

test "a large prime order isn't factored or spelled out" {
  prime = (1 << 61) - 1
  expect reduced(sum_of(prime, [(-1, 1), (1, 1)])) == sum_of(prime, [(1, 1), (prime - 1, 1)])
  expect reduced(sum_of(3 * prime, [(3, 1), (3 + prime, 1), (3 + 2 * prime, 1)])) == sum_of(1, [])
}

test "a root keeps its form beside a root of another order" {
  expect reduced(sum_of(28, [(7, 1), (4, 1)])) == sum_of(28, [(4, 1), (7, 1)])
  expect reduced(sum_of(20, [(5, 1), (4, 1)])) == sum_of(20, [(4, 1), (5, 1)])
}

test "the form is the same with many primes, and in a circle too fine for an Int" (seed: u64) {
  var rng = random.new(seed)
  order = rng.choice([1155, 1260, 4095, 15015]) else never
  terms = List.filled_by(rng.below(400), _ => (rng.below(order), rng.below(3) - 1))
  var disguised = copy terms
  for _ in 0..rng.below(100) {
    (sides, start) = (rng.choice(primes_of(order)) else never, rng.below(order))
    for k in 0..sides { disguised.push((start + k * order / sides, 1)) }
  }

  factor = Whole.from_big(big.Integer.from_int(2 + rng.below(20)).pow(64))
  finer = Sum {
    order: factor.mul(:small(order)),
    terms: disguised.map(((k, c)) => SumTerm {
      exponent: factor.mul(:small(k)),
      coefficient: :small(c),
    }),
  }

  form = reduced(sum_of(order, terms))
  expect reduced(finer) == form
  expect model_of(form).equals(Model.new(order, terms))
}

// A regular polygon adds nothing, but it makes the reduction settle on all the smaller ones too.
test "leaving out the polygons that are less than half full doesn't change the form" (seed: u64) {
  var rng = random.new(seed), order = Whole.small(9 * 25)
  primes = [3, 5, 7, 11, 13, 17, 19, 23, 29, 31, 37, 41, 43, 47, 53]
  for prime in primes { order = order.mul(:small(prime)) }
  start = Whole.small(rng.below(3))

  // Each polygon is just under half full, or just over.
  var terms = List<SumTerm>()
  for sides in primes.filter(_ => rng.below(3) == 0) {
    terms.append(corners_of(order, start, sides, sides / 2 + rng.below(2)))
  }

  full = corners_of(order, start, 53, 53)
  expect reduced(Sum { order, terms }) == reduced(Sum { order, terms: terms + full })
}

fn corners_of(order: Whole, start: Whole, sides: Int, count: Size) -> List<SumTerm> {
  step = order.floor_div(:small(sides))
  List.filled_by(count, k => SumTerm { exponent: start.add(step.mul(:small(k))), coefficient: one })
}
