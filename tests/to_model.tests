// Reads a stored form into the model, which doesn't know the package's types.
import /algebra/sums { Sum }
import /algebra/whole { Whole }
import ./model { Model }

pub fn int_of(n: Whole) -> Int {
  n.to_big().to_int() else panic("the model only has small numbers")
}

pub fn model_of(numerator: Sum, denominator: Whole = whole.one) -> Model {
  terms = numerator.terms.map(term => (int_of(term.exponent), int_of(term.coefficient)))
  Model.new(int_of(numerator.order), terms, int_of(denominator))
}
