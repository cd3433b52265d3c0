// Sums of roots of unity with whole coefficients.
part sums_proofs

import ../theory/circle { Circle }
import ../theory/divisibility { divides, lcm, over }
import ../theory/exact { Exact, Root }
import ./whole { Whole, one, zero }

// Stands for `coefficient` times the point that's `exponent / order` of the way around the circle.
pub data SumTerm { exponent: Whole, coefficient: Whole }

// Until the sum is reduced, its terms may repeat and be in any order.
pub data Sum { order: Whole, terms: List<SumTerm> } where order.is_positive()

// None of these operations reduces its result.

pub fn Sum.scaled(self, factor: Whole) -> Sum {
  claim result.order == @order
  claim are_in_proportion(result.terms, 1, @terms, factor.value())
  claim every heights: Circle { result.height(heights) == factor.value() * @height(heights) }

  terms = @terms.map(term => SumTerm { ..term, coefficient: term.coefficient.mul(factor) })
  proof totals_in_proportion(terms, 1, @terms, factor.value())
  Sum { order: copy @order, terms }
}

// Writes the terms for a finer circle, whose order must be a multiple of this one's.
fn Sum.terms_at(take self, order: Whole) -> List<SumTerm> {
  spec coarse = old self
  claim every heights: Circle {
    if divides(coarse.order.value(), order.value()) and divides(order.value(), heights.order()) {
      height_in(order, result, heights) == coarse.height(heights)
    }
  }

  claim is_stretched(result, coarse.terms, over(order.value(), coarse.order.value()))

  factor = order.floor_div(@order)
  var terms = take @terms
  if factor != one {
    for edit term in terms { term.exponent = term.exponent.mul(factor) }
  }

  proof stretching_keeps_height(terms, order, coarse.terms, coarse.order)
  terms
}

pub fn Sum.add(take self, take other: Sum) -> Sum {
  claim result.order.value() == lcm((old self).order.value(), (old other).order.value())
  claim every heights: Circle {
    if result.fits(heights) {
      result.height(heights) == (old self).height(heights) + (old other).height(heights)
    }
  }

  order = @order.lcm(other.order)
  var terms = @terms_at(order)
  terms.append(other.terms_at(order))
  Sum { order, terms }
}

// Gathers like terms in one circle as they come, so it needs memory only for the different roots.
pub data Tally { order: Whole, totals: Map<Whole, Whole> = Map() } where order.is_positive()

pub spec fn Tally.height(self, heights: Circle) -> Int {
  @totals.entry_list().sum(entry => worth(@order, entry.key, entry.value, heights))
}

inline fn Tally.add_term(edit self, exponent: Whole, coefficient: Whole) {
  claim @order == old @order
  claim every heights: Circle {
    @height(heights) == (old self).height(heights) + worth(@order, exponent, coefficient, heights)
  }

  edit total = @totals.get_or_insert(exponent, zero)
  spec before = total
  total = total.add(coefficient)
  prove every heights: Circle {
    worth(@order, exponent, total, heights)
      == worth(@order, exponent, before, heights) + worth(@order, exponent, coefficient, heights)
  }
}

// The tally's order must be a multiple of the sum's.
pub fn Tally.add(edit self, take sum: Sum) {
  claim @order == old @order
  claim every heights: Circle {
    if divides((old sum).order.value(), @order.value())
        and divides(@order.value(), heights.order()) {
      @height(heights) == (old self).height(heights) + (old sum).height(heights)
    }
  }

  terms = sum.terms_at(@order)
  for at, term in terms {
    invariant every heights: Circle {
      @height(heights) == (old self).height(heights) + height_in(@order, terms[..at], heights)
    }

    @add_term(term.exponent, term.coefficient)
  }
}

pub fn Tally.to_sum(self) -> Sum {
  claim result.order == @order
  claim every heights: Circle { result.height(heights) == @height(heights) }

  Sum {
    order: @order,
    terms: @totals.map((exponent, coefficient) => SumTerm { exponent, coefficient }),
  }
}

pub fn Sum.mul(self, other: Sum) -> Sum {
  claim result.order.value() == lcm(@order.value(), other.order.value())
  claim every heights: Circle {
    if result.fits(heights) {
      result.height(heights) == @height(other.over(1).applied_to(heights))
    }
  }

  order = @order.lcm(other.order)
  others = (copy other).terms_at(order)
  own = (copy self).terms_at(order)

  // There may be far more products than exponents.
  var tally = Tally { order }
  for at, a in own {
    invariant every heights: Circle {
      if divides(order.value(), heights.order()) {
        tally.height(heights) == height_in(order, own[..at], other.over(1).applied_to(heights))
      }
    }

    spec before = tally
    for done, b in others {
      invariant every heights: Circle {
        if divides(order.value(), heights.order()) {
          tally.height(heights)
            == before.height(heights) + height_of_row(order, a, others[..done], heights)
        }
      }

      proof product_wraps(order, a, b)
      tally.add_term(a.exponent.add(b.exponent).floor_mod(order), a.coefficient.mul(b.coefficient))
    }

    proof row_is_applied(order, a, others, other)
  }

  tally.to_sum()
}

// Raises each root to a power. If that shares no factor with the order, this is a symmetry of the
// field, and for -1 it's the complex conjugate.
pub fn Sum.with_roots_raised(self, power: Whole) -> Sum {
  claim result.order == @order
  claim every heights: Circle {
    if power.value() == -1 and @fits(heights) {
      result.height(heights) == @height(heights.view(heights.order(), -1, 0))
    }
  }

  terms =
    @terms.map(term => SumTerm { ..term, exponent: term.exponent.mul(power).floor_mod(@order) })
  proof if power.value() == -1 { mirroring_reflects(terms, @terms, @order) }
  Sum { order: @order, terms }
}

// Returns the numerator and denominator of the fraction that takes each of the other sum's terms to
// this one's, if there is one. Both sums must be reduced, and not zero.
pub fn Sum.ratio_to(self, other: Sum) -> (Whole, Whole)? {
  claim if result is some((top, bottom)) {
    @order == other.order and are_in_proportion(@terms, bottom.value(), other.terms, top.value())
  }

  claim if @is_in_proportion_to(other) { result is not none }

  if @order != other.order or @terms.size != other.terms.size { return none }
  (a, b) = (@terms[0].coefficient, other.terms[0].coefficient)

  // The gcd of two long, unrelated numbers takes far longer than adding them, so this comes first.
  if not may_be_in_proportion(@terms, b, other.terms, a) { return none }

  // Canceling keeps the products below short. A lone term isn't worth the gcd.
  factor = if @terms.size == 1 { one } else { a.gcd(b) }
  var top = a.floor_div(factor), bottom = b.floor_div(factor)
  if not bottom.is_positive() { (top, bottom) = (top.neg(), bottom.neg()) }
  proof if @terms.size > 1 { divisibility.gcd_divides(a.value(), b.value()) }
  proof if @is_in_proportion_to(other) {
    proportion_cancels(
      @terms,
      bottom.value(),
      other.terms,
      top.value(),
      if b.value() > 0 { factor.value() } else { -factor.value() },
    )
  }

  for at, term in @terms {
    invariant are_in_proportion(@terms[..at], bottom.value(), other.terms[..at], top.value())

    (left, right) = (term.coefficient.mul(bottom), other.terms[at].coefficient.mul(top))
    proof left.equals_by_value(right)
    if term.exponent != other.terms[at].exponent or left != right { return none }
  }

  (top, bottom)
}

// Whether `a` times `down` and `b` times `up` have coefficients with the same remainders. That
// rules out nearly all that aren't equal, in one pass over their digits.
fn may_be_in_proportion(a: [SumTerm], down: Whole, b: [SumTerm], up: Whole) -> Bool {
  require a.size == b.size
  claim if are_in_proportion(a, down.value(), b, up.value()) { result }

  // This is the largest prime whose square fits in an Int.
  prime: Whole = :small(3_037_000_493)
  (short_down, short_up) = (down.floor_mod(prime), up.floor_mod(prime))
  for at, term in a {
    left = term.coefficient.mul(short_down).floor_mod(prime)
    right = b[at].coefficient.mul(short_up).floor_mod(prime)
    proof divisibility.remainder_of_product(prime.value(), term.coefficient.value(), down.value())
    proof divisibility.remainder_of_product(prime.value(), b[at].coefficient.value(), up.value())
    if left != right { return false }
  }

  true
}

// The number that this sum stands for, as a numerator.
pub spec fn Sum.over(self, denominator: Int) -> Exact {
  opaque

  require denominator > 0
  claim result.order == @order.value() and result.denominator == denominator
  claim result.roots == roots_of(@terms)
  claim every heights: Circle { result.height(heights, 0) == @height(heights) } by {
    roots_have_same_height(@order, @terms, heights)
  }

  Exact { order: @order.value(), roots: roots_of(@terms), denominator }
}

pub spec fn roots_of(terms: [SumTerm]) -> [Root] {
  terms.map(term => Root { steps: term.exponent.value(), coefficient: term.coefficient.value() })
}

pub spec fn exponents_of(terms: [SumTerm]) -> [Int] { terms.map(term => term.exponent.value()) }

pub spec fn coefficients_of(terms: [SumTerm]) -> [Int] {
  terms.map(term => term.coefficient.value())
}

// Whether the heights cover this sum's points.
pub spec fn Sum.fits(self, heights: Circle) -> Bool { divides(@order.value(), heights.order()) }

pub spec fn Sum.height(self, heights: Circle) -> Int { height_in(@order, @terms, heights) }

pub spec fn height_in(order: Whole, terms: [SumTerm], heights: Circle) -> Int {
  terms.sum(term => worth(order, term.exponent, term.coefficient, heights))
}

pub spec fn worth(order: Whole, exponent: Whole, coefficient: Whole, heights: Circle) -> Int {
  coefficient.value() * heights.at(exponent.value() * over(heights.order(), order.value()))
}
