// A number's stored form as plain data, as text and as a hash.
part of cyclotomic

// A rational number. Those that this package returns are in lowest terms.
pub data Fraction { numerator: big.Integer, denominator: big.Integer } where denominator.sign() > 0

// Stands for `coefficient` times the point that's `turn` of the way around the unit circle.
pub data Term { coefficient: Fraction, turn: Fraction }

spec fn Fraction.value(self) -> Exact { Exact.fraction(@numerator.value(), @denominator.value()) }

spec fn Fraction.is_lowest(self) -> Bool { gcd(@numerator.value(), @denominator.value()) == 1 }

spec fn Term.value(self) -> Exact {
  root = exact.Root { steps: @turn.numerator.value(), coefficient: @coefficient.numerator.value() }
  Exact {
    order: @turn.denominator.value(),
    roots: [root],
    denominator: @coefficient.denominator.value(),
  }
}

Fraction is Shown {
  fn text(self) -> Text {
    if @denominator.to_int() == 1 { "{@numerator}" } else { "{@numerator}/{@denominator}" }
  }
}

// A number prints as in `1 - 2/3*root(1, 5)`.
Cyclotomic is Shown {
  fn text(self) -> Text {
    if @is_zero() { return "0" }
    var text = ""
    for at, term in @terms() {
      if term.coefficient.numerator.negative {
        text.add(if at == 0 { "-" } else { " - " })
      } else if at > 0 {
        text.add(" + ")
      }

      text.add(term.unsigned_text())
    }

    text
  }
}

pub fn from_fraction(value: Fraction) -> Cyclotomic {
  claim result.is_form_of(value.value())

  rational(Whole.from_big(copy value.numerator), Whole.from_big(copy value.denominator))
}

// Returns none unless the number is exactly rational.
pub fn Cyclotomic.to_fraction(self) -> Fraction? {
  claim if @is_canonical() { (result is not none) == @value().is_rational() }
  claim if @is_canonical() and result is some(fraction) { @equals(fraction.value()) }
  claim if result is some(fraction) { fraction.is_lowest() }

  if not @is_rational() { return none }
  proof if @is_canonical() { canonical.order_one_is_a_fraction(@value()) }
  numerator = if @form.numerator.terms is [term] { term.coefficient } else { whole.zero }
  lowest_terms(numerator, @form.denominator)
}

// Adds up any terms, which may repeat and needn't be in lowest terms.
pub fn from_terms(terms: [Term]) -> Cyclotomic {
  claim result.is_form_of(Exact.sum(terms.map(term => term.value())))
  claim every division: Division {
    if every term in terms { divides(term.turn.denominator.value(), division.order) } {
      result.fits(division)
    }
  }

  numbers = terms.map(term => term.number())
  proof exact.sum_respects(numbers.map(number => number.value()), terms.map(term => term.value()))
  sum(numbers)
}

// Returns the stored form, which equal numbers share. The turns rise from 0 and are below 1, and no
// coefficient is zero.
pub fn Cyclotomic.terms(self) -> List<Term> {
  claim Exact.sum(result.map(term => term.value())).equals(@value())
  claim every term in result { term.coefficient.is_lowest() and term.turn.is_lowest() }

  terms = @form.numerator.terms.map(term => @listed(term))
  proof exact.parts_add_up(terms.map(term => term.value()), @value())
  terms
}

fn Cyclotomic.term_count(self) -> Size { @form.numerator.terms.size }

// Returns a hash that equal numbers share, in every run. A Map or a Set doesn't need it. Anyone can
// find different numbers that have the same hash.
pub fn Cyclotomic.hash(self) -> u64 { fnv.hash_64("{self}".bytes) }

// Returns one of the numerator's terms, as callers see it.
fn Cyclotomic.listed(self, term: sums.SumTerm) -> Term {
  spec root = exact.Root { steps: term.exponent.value(), coefficient: term.coefficient.value() }
  claim result.value().equals(@value().with_roots([root]))
  claim result.coefficient.is_lowest() and result.turn.is_lowest()

  listed = Term {
    coefficient: lowest_terms(term.coefficient, @form.denominator),
    turn: lowest_terms(term.exponent, @form.numerator.order),
  }

  proof exact.lone_roots_are_equal(listed.value(), @value().with_roots([root]))
  listed
}

fn Term.number(self) -> Cyclotomic {
  claim result.is_form_of(@value())
  claim every division: Division {
    if divides(@turn.denominator.value(), division.order) { result.fits(division) }
  }

  term = sums.SumTerm {
    exponent: Whole.from_big(copy @turn.numerator),
    coefficient: Whole.from_big(copy @coefficient.numerator),
  }

  numerator = Sum { order: Whole.from_big(copy @turn.denominator), terms: [term] }
  quotient(numerator, Whole.from_big(copy @coefficient.denominator))
}

fn Term.unsigned_text(self) -> Text {
  size = "{Fraction { ..@coefficient, numerator: @coefficient.numerator.abs() }}"
  if @turn.numerator.is_zero() { return size }
  point = "root({@turn.numerator}, {@turn.denominator})"
  if size == "1" { point } else { "{size}*{point}" }
}

// The denominator must be positive.
fn lowest_terms(numerator: Whole, denominator: Whole) -> Fraction {
  claim if denominator.value() > 0 {
    Exact.fraction(numerator.value(), denominator.value()).equals(result.value())
      and numerator.value() * result.denominator.value()
        == result.numerator.value() * denominator.value()
      and result.is_lowest()
  }

  proof if denominator.value() > 0 {
    exact.fraction_cancels(numerator.value(), denominator.value())
  }

  factor = numerator.gcd(denominator)
  Fraction {
    numerator: numerator.floor_div(factor).to_big(),
    denominator: denominator.floor_div(factor).to_big(),
  }
}
