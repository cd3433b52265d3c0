// Sums of roots of unity with whole coefficients.
import ./whole { Whole, one, zero }

// Stands for `coefficient` times the point that's `exponent / order` of the way around the circle.
pub data Term { exponent: Whole, coefficient: Whole }

// The order is positive. Until the sum is reduced, its terms may repeat and be in any order.
pub data Sum { order: Whole, terms: List<Term> }

// None of these operations reduces its result.

pub fn Sum.scaled(self, factor: Whole) -> Sum {
  terms = @terms.map(term => Term { ..term, coefficient: term.coefficient.mul(factor) })
  Sum { order: @order, terms }
}

// Writes the terms for a finer circle, whose order must be a multiple of this one's.
fn Sum.terms_at(self, order: Whole) -> List<Term> {
  factor = order.floor_div(@order)
  @terms.map(term => Term { ..term, exponent: term.exponent.mul(factor) })
}

pub fn Sum.total(sums: [Sum]) -> Sum {
  var order = one
  for sum in sums { order = order.lcm(sum.order) }
  Sum { order, terms: sums.flat_map(sum => sum.terms_at(order)) }
}

pub fn Sum.mul(self, other: Sum) -> Sum {
  order = @order.lcm(other.order)
  others = other.terms_at(order)

  // Like terms are gathered as they come, since there may be far more products than exponents.
  var totals = Map<Whole, Whole>()
  for a in @terms_at(order) {
    for b in others {
      edit total = totals.get_or_insert(a.exponent.add(b.exponent).floor_mod(order), zero)
      total = total.add(a.coefficient.mul(b.coefficient))
    }
  }

  Sum { order, terms: totals.map((exponent, coefficient) => Term { exponent, coefficient }) }
}

// Raises each root to a power. If that shares no factor with the order, this is a symmetry of the
// field, and for -1 it's the complex conjugate.
pub fn Sum.with_roots_raised(self, power: Whole) -> Sum {
  terms = @terms.map(term => Term { ..term, exponent: term.exponent.mul(power).floor_mod(@order) })
  Sum { order: @order, terms }
}
