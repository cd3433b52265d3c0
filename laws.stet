// The rules that are about several numbers or several calls.
part of cyclotomic

// Equal numbers have the same stored form, however they were made, and different numbers don't.
pub proof fn equal_means_identical(a: Cyclotomic, b: Cyclotomic) {
  require a.is_canonical(), b.is_canonical()
  claim (a == b) == a.equals(b.value())
  claim if a.equals(b.value()) { identical(a, b) }

  if a.equals(b.value()) {
    canonical.canonical_is_unique(a.value(), b.value())
    sums.roots_tell_terms_apart(a.form.numerator.terms, b.form.numerator.terms)
    a.form.numerator.order.equals_by_value(b.form.numerator.order)
    a.form.denominator.equals_by_value(b.form.denominator)
  }
}

pub proof fn equal_numbers_share_a_hash(a: Cyclotomic, b: Cyclotomic) {
  require a.is_form_of(b.value()), b.is_canonical()
  claim a.hash() == b.hash()

  equal_means_identical(a, b)
}

// If a number is the sum of some terms that lie on a division of the circle, its order divides that
// division.
pub proof fn order_is_the_coarsest(number: Cyclotomic, terms: [Term], division: big.Integer) {
  require number.is_form_of(Exact.sum(terms.map(term => term.value())))
  require every term in terms { divides(term.turn.denominator.value(), division.value()) }
  claim if from_terms(terms) returns _ { divides(number.order().value(), division.value()) }

  if from_terms(terms) returns stored {
    is_the_one_form(number, stored, Exact.sum(terms.map(term => term.value())))
  }
}

proof fn is_the_one_form(number: Cyclotomic, stored: Cyclotomic, value: Exact) {
  require number.is_canonical(), stored.is_form_of(value)
  claim (stored == number) == number.equals(value)

  exact.equals_both_ways(stored.value(), value)
  equal_means_identical(number, stored)
}

pub proof fn sine_and_cosine_make_one(steps: Int, divisions: Denominator) {
  claim if sin(steps, divisions) returns s
      and cos(steps, divisions) returns c
      and s.mul(s) returns s_squared
      and c.mul(c) returns c_squared
      and s_squared.add(c_squared) returns total {
    total == one
  }

  if sin(steps, divisions) returns s
      and cos(steps, divisions) returns c
      and s.mul(s) returns s_squared
      and c.mul(c) returns c_squared
      and s_squared.add(c_squared) returns total {
    (sine, cosine) =
      (Exact.root(steps, divisions).imaginary_part(), Exact.root(steps, divisions).real_part())
    exact.times_respects(s.value(), sine, s.value(), sine)
    exact.plus_respects(
      s_squared.value(),
      sine.times(sine),
      c_squared.value(),
      cosine.times(cosine),
    )
    exact.squares_add_up_to_one(steps, divisions)
    constants_are_right()
    is_the_one_form(total, one, Exact.fraction(1, 1))
  }
}

// The constants are what their names say.
pub proof fn constants_are_right() {
  claim zero.is_form_of(Exact.fraction(0, 1))
  claim one.is_form_of(Exact.fraction(1, 1))
  claim i.is_form_of(Exact.root(1, 4))

  canonical.simplest_forms()
  canonical.zero_has_no_roots(zero.value())
}

// Two points are in the same order whichever is asked about, so a segment is one key.
pub proof fn direction_is_ignored(a: Cyclotomic, b: Cyclotomic) {
  require a.is_canonical(), b.is_canonical()
  claim if a.compare_points(b) returns order and b.compare_points(a) returns reversed {
    reversed == -order
      and if Segment.new(a, b) returns forward and Segment.new(b, a) returns backward {
        forward == backward
      }
  }

  if a.compare_points(b) returns order and b.compare_points(a) returns reversed {
    swapping_reverses_order(order, reversed, a.value(), b.value())
    equal_means_identical(a, b)
  }
}
