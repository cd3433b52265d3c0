// Sums of roots of unity with whole coefficients.
part sums_proofs

import ../theory/circle { Circle }
import ../theory/divisibility { divides, lcm, over }
import ../theory/exact { Division, Exact, Root }
import ./whole { Whole, one, zero }

// Stands for `coefficient` times the point that's `exponent / order` of the way around the circle.
pub data Term { exponent: Whole, coefficient: Whole }

// Until the sum is reduced, its terms may repeat and be in any order.
pub data Sum { order: Whole, terms: List<Term> } where order.is_positive()

// None of these operations reduces its result.

pub fn Sum.scaled(self, factor: Whole) -> Sum {
  claim result.order == @order
  claim are_in_proportion(result.terms, 1, @terms, factor.value())
  claim every heights: Circle { result.height(heights) == factor.value() * @height(heights) }

  terms = @terms.map(term => Term { ..term, coefficient: term.coefficient.mul(factor) })
  proof totals_in_proportion(terms, 1, @terms, factor.value())
  Sum { order: copy @order, terms }
}

// Writes the terms for a finer circle, whose order must be a multiple of this one's.
fn Sum.terms_at(self, order: Whole) -> List<Term> {
  claim every heights: Circle {
    if divides(@order.value(), order.value()) and divides(order.value(), heights.order()) {
      height_in(order, result, heights) == @height(heights)
    }
  }

  claim is_stretched(result, @terms, over(order.value(), @order.value()))

  factor = order.floor_div(@order)
  terms = @terms.map(term => Term { ..term, exponent: term.exponent.mul(factor) })
  proof stretching_keeps_height(terms, order, @terms, @order)
  terms
}

pub fn Sum.total(sums: [Sum]) -> Sum {
  claim every sum in sums { divides(sum.order.value(), result.order.value()) }
  claim every division: Division {
    if every sum in sums { divides(sum.order.value(), division.order) } {
      divides(result.order.value(), division.order)
    }
  }

  claim every heights: Circle {
    if result.fits(heights) {
      result.height(heights) == sums.sum(sum => sum.height(heights))
    }
  }

  var order = one
  for at, sum in sums {
    invariant order.value() > 0
    invariant every division: Division {
      if every each in sums { divides(each.order.value(), division.order) } {
        divides(order.value(), division.order)
      }
    }

    invariant every earlier in sums[..at] { divides(earlier.order.value(), order.value()) }

    prove every earlier in sums[..at] {
      divides(earlier.order.value(), lcm(order.value(), sum.order.value()))
    } by {
      divisibility.divides_in_turn(
        earlier.order.value(),
        order.value(),
        lcm(order.value(), sum.order.value()),
      )
    }

    order = order.lcm(sum.order)
  }

  var terms = List<Term>()
  for at, sum in sums {
    invariant every heights: Circle {
      if divides(order.value(), heights.order()) {
        height_in(order, terms, heights) == sums[..at].sum(earlier => earlier.height(heights))
      }
    }

    terms.append(sum.terms_at(order))
  }

  Sum { order, terms }
}

pub fn Sum.mul(self, other: Sum) -> Sum {
  claim result.order.value() == lcm(@order.value(), other.order.value())
  claim every heights: Circle {
    if result.fits(heights) {
      result.height(heights) == @height(other.over(1).applied_to(heights))
    }
  }

  order = @order.lcm(other.order)
  others = other.terms_at(order)
  own = @terms_at(order)

  // Like terms are gathered as they come, since there may be far more products than exponents.
  var totals = Map<Whole, Whole>()
  for at, a in own {
    invariant every heights: Circle {
      if divides(order.value(), heights.order()) {
        height_of_totals(order, totals, heights)
          == height_in(order, own[..at], other.over(1).applied_to(heights))
      }
    }

    spec before = totals
    for done, b in others {
      invariant every heights: Circle {
        if divides(order.value(), heights.order()) {
          height_of_totals(order, totals, heights)
            == height_of_totals(order, before, heights)
              + height_of_row(order, a, others[..done], heights)
        }
      }

      proof product_wraps(order, a, b)
      gather(
        edit totals,
        a.exponent.add(b.exponent).floor_mod(order),
        a.coefficient.mul(b.coefficient),
      )
    }

    proof row_is_applied(order, a, others, other)
  }

  terms = totals.map((exponent, coefficient) => Term { exponent, coefficient })
  Sum { order, terms }
}

inline fn gather(edit totals: Map<Whole, Whole>, exponent: Whole, coefficient: Whole) {
  claim every order: Whole, heights: Circle {
    height_of_totals(order, totals, heights)
      == height_of_totals(order, old totals, heights) + worth(order, exponent, coefficient, heights)
  }

  edit total = totals.get_or_insert(exponent, zero)
  total = total.add(coefficient)
}

// Raises each root to a power. If that shares no factor with the order, this is a symmetry of the
// field, and for -1 it's the complex conjugate.
pub fn Sum.with_roots_raised(self, power: Whole) -> Sum {
  claim result.order == @order
  claim every heights: Circle {
    if power.value() == -1 and @fits(heights) {
      result.height(heights) == @height(heights.view(heights.order(), -1, 0))
    }
  }

  terms = @terms.map(term => Term { ..term, exponent: term.exponent.mul(power).floor_mod(@order) })
  proof if power.value() == -1 { mirroring_reflects(terms, @terms, @order) }
  Sum { order: @order, terms }
}

// The number that this sum stands for, as a numerator.
pub spec fn Sum.over(self, denominator: Int) -> Exact {
  opaque

  require denominator > 0
  claim result.order == @order.value() and result.denominator == denominator
  claim result.roots == roots_of(@terms)
  claim every heights: Circle { result.height(heights, 0) == @height(heights) } by {
    roots_have_same_height(@order, @terms, heights)
  }

  Exact { order: @order.value(), roots: roots_of(@terms), denominator }
}

pub spec fn roots_of(terms: [Term]) -> [Root] {
  terms.map(term => Root { steps: term.exponent.value(), coefficient: term.coefficient.value() })
}

pub spec fn exponents_of(terms: [Term]) -> [Int] { terms.map(term => term.exponent.value()) }

pub spec fn coefficients_of(terms: [Term]) -> [Int] { terms.map(term => term.coefficient.value()) }

// Whether the heights cover this sum's points.
pub spec fn Sum.fits(self, heights: Circle) -> Bool { divides(@order.value(), heights.order()) }

pub spec fn Sum.height(self, heights: Circle) -> Int { height_in(@order, @terms, heights) }

pub spec fn height_in(order: Whole, terms: [Term], heights: Circle) -> Int {
  terms.sum(term => worth(order, term.exponent, term.coefficient, heights))
}

pub spec fn worth(order: Whole, exponent: Whole, coefficient: Whole, heights: Circle) -> Int {
  coefficient.value() * heights.at(exponent.value() * over(heights.order(), order.value()))
}
