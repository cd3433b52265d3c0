// A slow, plain model of cyclotomic numbers, which shares no code with the package. It has no
// stored form, and decides whether a number is zero by a test on polynomials.

// Stands for the sum of coefficients[k] times the point k / coefficients.size of the way around the
// circle, all over the denominator.
pub data Model { coefficients: List<Int>, denominator: Int = 1 }

// Takes pairs of an exponent and a coefficient.
pub fn Model.new(order: Int, terms: [(Int, Int)], denominator: Int = 1) -> Model {
  var coefficients = List.filled(order, 0)
  for (exponent, coefficient) in terms { coefficients[exponent.floor_mod(order)] += coefficient }
  Model { coefficients, denominator }
}

pub fn Model.order(self) -> Int { @coefficients.size }

// Returns the terms in a circle whose order is a multiple of this one's, times a factor.
fn Model.terms_at(self, order: Int, factor: Int = 1) -> List<(Int, Int)> {
  var terms = List<(Int, Int)>()
  for k, c in @coefficients {
    if c != 0 { terms.push((k * (order / @order()), c * factor)) }
  }

  terms
}

fn common_order(a: Model, b: Model) -> Int { a.order() / a.order().gcd(b.order()) * b.order() }

pub fn Model.add(self, other: Model) -> Model {
  order = common_order(self, other)
  terms = @terms_at(order, other.denominator) + other.terms_at(order, @denominator)
  Model.new(order, terms, @denominator * other.denominator)
}

pub fn Model.neg(self) -> Model { Model { ..self, denominator: -@denominator } }

pub fn Model.mul(self, other: Model) -> Model {
  order = common_order(self, other)
  others = other.terms_at(order)
  terms = @terms_at(order).flat_map(((j, a)) => others.map(((k, b)) => (j + k, a * b)))
  Model.new(order, terms, @denominator * other.denominator)
}

// Raises every root to a power. For -1, that's the complex conjugate.
pub fn Model.with_roots_raised(self, power: Int) -> Model {
  Model.new(@order(), @terms_at(@order()).map(((k, c)) => (k * power, c)), @denominator)
}

// The product of x^(n/p) - 1 over the primes p of n is zero at just the nth roots that aren't
// primitive. A polynomial that's zero at one primitive root is zero at them all, and then
// multiplying it by that product gives a multiple of x^n - 1.
pub fn Model.is_zero(self) -> Bool {
  n = @order()
  var product = @coefficients
  for p in primes_of(n) {
    product = List.filled_by(n, k => product[(k + n / p) % n] - product[k])
  }

  product.all(c => c == 0)
}

pub fn Model.equals(self, other: Model) -> Bool { @add(other.neg()).is_zero() }

// Whether the roots of a divisor of the order are enough to express this number. By Galois theory,
// they are if every symmetry that keeps those roots in place keeps the number too.
pub fn Model.fits_order(self, divisor: Int) -> Bool {
  for power in 1..@order() by divisor {
    if power.gcd(@order()) == 1 and not @with_roots_raised(power).equals(self) { return false }
  }

  true
}

pub fn Model.has_least_order(self) -> Bool {
  not primes_of(@order()).any(p => @fits_order(@order() / p))
}

pub fn primes_of(n: Int) -> List<Int> {
  var primes = List<Int>()
  for p in 2..=n {
    if n % p == 0 and primes.all(smaller => p % smaller != 0) { primes.push(p) }
  }

  primes
}

test "the model knows some sums of roots" {
  expect Model.new(5, [(0, 1), (1, 1), (2, 1), (3, 1), (4, 1)]).is_zero()
  expect not Model.new(5, [(0, 1), (1, 1), (2, 1), (3, 1)]).is_zero()

  // The smallest sum that's zero without being made of whole polygons.
  expect Model.new(30, [(5, 1), (6, 1), (12, 1), (18, 1), (24, 1), (25, 1)]).is_zero()

  root_two = Model.new(8, [(1, 1), (7, 1)])
  expect root_two.mul(root_two).equals(Model.new(1, [(0, 2)]))
  expect root_two.has_least_order() and not root_two.mul(root_two).has_least_order()
}
