// A number's stored form. It has a module of its own, so that no other code can make one that isn't
// canonical. Each function here that returns one has to claim that. A claim on the type would be
// simpler, but callers would then have to prove it afresh for each of their constants.
import ../theory/canonical
import ../theory/circle { Circle }
import ../theory/divisibility { divides, gcd_of }
import ../theory/exact { Division, Exact }
import ./reduction { reduced }
import ./sums { Sum, coefficients_of }
import ./whole { Whole }

pub type Form { pub readonly numerator: Sum, pub readonly denominator: Whole }
  claim @denominator.value() > 0

Form is Equal

pub spec fn Form.value(self) -> Exact { @numerator.over(@denominator.value()) }

pub fn Form.of(sum: Sum, denominator: Whole) -> Form {
  // Every program that imports the package would have to prove a `proved require` here again.
  require denominator.is_positive()
  claim canonical.is_canonical(result.value())
  claim result.value().equals(sum.over(denominator.value()))
  claim every division: Division {
    if divides(sum.order.value(), division.order) { divides(result.value().order, division.order) }
  }

  var numerator = reduced(sum), factor = denominator
  spec undivided = numerator
  for at, term in numerator.terms {
    invariant factor.value() == gcd_of(denominator.value(), coefficients_of(numerator.terms)[..at])

    factor = factor.gcd(term.coefficient)
  }

  proof divisibility.gcd_of_divides(denominator.value(), coefficients_of(numerator.terms))
  if factor != whole.one {
    for edit term in numerator.terms { term.coefficient = term.coefficient.floor_div(factor) }
  }

  lowest = denominator.floor_div(factor)
  proof sums.totals_in_proportion(numerator.terms, factor.value(), undivided.terms, 1)
  proof factor_cancels(numerator, lowest.value(), sum, factor.value())
  proof canonical.dividing_makes_canonical(
    numerator.over(lowest.value()),
    undivided.over(denominator.value()),
    factor.value(),
  )
  prove every division: Division {
    if divides(sum.order.value(), division.order) {
      divides(numerator.order.value(), division.order)
    }
  } by {
    divisibility.divides_in_turn(numerator.order.value(), sum.order.value(), division.order)
  }

  Form { numerator, denominator: lowest }
}

pub fn Form.neg(self) -> Form {
  claim result.value().equals(@value().negated())
  claim if canonical.is_canonical(@value()) { canonical.is_canonical(result.value()) }

  numerator = @numerator.scaled(:small(-1))
  proof if canonical.is_canonical(@value()) {
    canonical.negating_stays_canonical(numerator.over(@denominator.value()), @value())
  }

  Form { numerator, denominator: @denominator }
}

proof fn factor_cancels(numerator: Sum, denominator: Int, sum: Sum, factor: Int) {
  require denominator > 0, factor > 0, divides(numerator.order.value(), sum.order.value())
  require every heights: Circle {
    if heights.is_balanced() and sum.fits(heights) {
      numerator.height(heights) * factor == sum.height(heights)
    }
  }

  claim numerator.over(denominator).equals(sum.over(denominator * factor))
}
