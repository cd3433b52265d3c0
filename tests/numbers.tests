// Random numbers, and numbers of every size, for the tests of arithmetic, division, floats and
// text.
import big
import cyclotomic { Cyclotomic, Fraction, Term, fraction, from_fraction, from_terms, sum, zero }
import random
import ./model { Model }

pub fn number_of(model: Model) -> Cyclotomic {
  var number = zero
  for k, c in model.coefficients {
    if c != 0 {
      number = number.add(fraction(c, model.denominator).rotate(k, model.order()))
    }
  }

  number
}

// The orders all divide one that's small enough for the model.
pub fn random_models(seed: u64, count: Size) -> List<Model> {
  var rng = random.new(seed)
  finest = rng.choice([12, 16, 20, 27, 35, 50, 60, 72, 84, 105, 132]) else never
  List.filled_by(count, _ => {
    order = finest / finest.gcd(1 + rng.below(12))
    terms = List.filled_by(rng.below(9), _ => (rng.below(order), rng.below(7) - 3))
    Model.new(order, terms, 1 + rng.below(6))
  })
}

pub fn random_numbers(seed: u64, count: Size) -> List<Cyclotomic> {
  random_models(seed, count).map(number_of)
}

// Returns numbers whose coefficients, denominators, orders and exponents go from small to far
// beyond an Int.
pub fn numbers_of_every_size() -> List<Cyclotomic> {
  [0, 62, 63, 64, 200].flat_map(bits => {
    (unit, power) = (big.Integer.from_int(1), big.Integer.from_int(1).shl(bits))
    large = Fraction { numerator: power, denominator: unit }
    tiny = Fraction { numerator: unit, denominator: power }
    turned = from_terms([Term { coefficient: large, turn: tiny }])
    [from_fraction(large).neg(), from_fraction(tiny), turned, turned.conjugate()]
  })
}

pub const constants: List<Cyclotomic> = numbers_of_every_size()

// Returns a number with up to a few hundred terms, whose parts may be of any size.
pub fn long_number(seed: u64) -> Cyclotomic {
  var rng = random.new(seed)
  roots = List.filled_by(rng.below(300), _ => {
    fraction(rng.below(41) - 20, 1 + rng.below(12)).rotate(rng.below(1009), 1009)
  })

  sum(roots).mul(rng.choice(constants) else never).add(rng.choice(constants) else never)
}
