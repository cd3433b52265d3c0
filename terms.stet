// A number's stored form as plain data, as text and as a hash.
part of cyclotomic

// A rational number. Those that this package returns are in lowest terms.
pub data Fraction { numerator: big.Integer, denominator: big.Integer } where denominator.sign() > 0

// Stands for `coefficient` times the point that's `turn` of the way around the unit circle.
pub data Term { coefficient: Fraction, turn: Fraction }

Fraction is Shown {
  fn text(self) -> Text {
    if @denominator.to_int() == 1 { "{@numerator}" } else { "{@numerator}/{@denominator}" }
  }
}

// A number prints as in `1 - 2/3*root(1, 5)`.
Cyclotomic is Shown {
  fn text(self) -> Text {
    if @is_zero() { return "0" }
    var text = ""
    for at, term in @terms() {
      if term.coefficient.numerator.negative {
        text.add(if at == 0 { "-" } else { " - " })
      } else if at > 0 {
        text.add(" + ")
      }

      text.add(term.unsigned_text())
    }

    text
  }
}

pub fn from_fraction(value: Fraction) -> Cyclotomic {
  rational(Whole.from_big(copy value.numerator), Whole.from_big(copy value.denominator))
}

// Returns none unless the number is exactly rational.
pub fn Cyclotomic.to_fraction(self) -> Fraction? {
  if not @is_rational() { return none }
  numerator = if @numerator.terms is [term] { term.coefficient } else { whole.zero }
  lowest_terms(numerator, @denominator)
}

// Adds up any terms, which may repeat and needn't be in lowest terms.
pub fn from_terms(terms: [Term]) -> Cyclotomic { sum(terms.map(term => term.number())) }

// Returns the stored form, which equal numbers share. The turns rise from 0 and are below 1, and no
// coefficient is zero.
pub fn Cyclotomic.terms(self) -> List<Term> {
  @numerator.terms.map(term => Term {
    coefficient: lowest_terms(term.coefficient, @denominator),
    turn: lowest_terms(term.exponent, @numerator.order),
  })
}

// Returns a hash that equal numbers share, in every run. A Map or a Set doesn't need it. Anyone can
// find different numbers that have the same hash.
pub fn Cyclotomic.hash(self) -> u64 { fnv.hash_64("{self}".bytes) }

fn Term.number(self) -> Cyclotomic {
  term = sums.Term {
    exponent: Whole.from_big(copy @turn.numerator),
    coefficient: Whole.from_big(copy @coefficient.numerator),
  }

  numerator = Sum { order: Whole.from_big(copy @turn.denominator), terms: [term] }
  quotient(numerator, Whole.from_big(copy @coefficient.denominator))
}

fn Term.unsigned_text(self) -> Text {
  size = "{Fraction { ..@coefficient, numerator: @coefficient.numerator.abs() }}"
  if @turn.numerator.is_zero() { return size }
  point = "root({@turn.numerator}, {@turn.denominator})"
  if size == "1" { point } else { "{size}*{point}" }
}

// The denominator must be positive.
fn lowest_terms(numerator: Whole, denominator: Whole) -> Fraction {
  factor = numerator.gcd(denominator)
  Fraction {
    numerator: numerator.floor_div(factor).to_big(),
    denominator: denominator.floor_div(factor).to_big(),
  }
}
