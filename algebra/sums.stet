// Sums of roots of unity with whole coefficients.
import ./whole { Whole }

// Stands for `coefficient` times the point that's `exponent / order` of the way around the circle.
pub data Term { exponent: Whole, coefficient: Whole }

// The order is positive. Until the sum is reduced, its terms may repeat and be in any order.
pub data Sum { order: Whole, terms: List<Term> }
