// Division and powers.
//
// Raising every root in a number to a power that shares no factor with its order gives an *image*
// of the number. The product of all of a number's images is rational, so multiplying by the other
// images turns a division into one by a fraction.
part of cyclotomic

pub data DivisionByZero {}

// The divisor's spacing is above its limit. A number's *spacing* is the least n for which the turns
// in its `terms` all differ by multiples of 1/n, and its inverse can have nearly that many terms.
pub data TooFineToDivide { spacing: big.Integer, limit: Int }

DivisionByZero is Shown {
  fn text(self) -> LogLine { "can't divide by zero" }
}

TooFineToDivide is Shown {
  fn text(self) -> Text {
    (spacing, limit) = (@spacing.decimal().with_commas(), @limit.with_commas())
    "can't divide by a number whose spacing, {spacing}, is above the limit of {limit}"
  }
}

// A chord has the higher limit, since its inverse is quick to find and has short coefficients.
const max_spacing = 50_000
const max_chord_spacing = 2_000_000

// The claims give the limits afresh, so that a slip in the code can't change both.
spec fn Cyclotomic.spacing_limit(self) -> Int {
  if @value().roots is [a, b] and a.coefficient.abs() == b.coefficient.abs() {
    2_000_000
  } else {
    50_000
  }
}

spec fn Cyclotomic.is_too_fine(self) -> Bool { @value().has_spacing_above(@spacing_limit()) }

spec fn TooFineToDivide.describes(self, divisor: Cyclotomic) -> Bool {
  divisor.value().has_spacing(@spacing.value()) and @limit == divisor.spacing_limit()
}

// Always finds a rational quotient, and quickly. Any other needs the divisor's inverse, and fails
// if that does.
pub fn Cyclotomic.div(self, divisor: Cyclotomic) -> Cyclotomic
    fails DivisionByZero | TooFineToDivide {
  claim (fails DivisionByZero) == divisor.is_zero()
  claim if fails TooFineToDivide(refusal) { divisor.is_too_fine() and refusal.describes(divisor) }
  claim if @is_canonical() and divisor.is_canonical() and divisor.is_too_fine() {
    succeeds == @value().is_rational_multiple_of(divisor.value())
  }

  claim if succeeds and divisor.is_canonical() {
    result.is_canonical() and result.value().times(divisor.value()).equals(@value())
  }

  if divisor.is_zero() { fail DivisionByZero {} }
  if @rational_quotient(divisor) is some(ratio) { return ratio }

  inverse = divisor.inverse()
  ratio = @mul(inverse)
  proof if divisor.is_canonical() {
    exact.quotient_multiplies_back(ratio.value(), @value(), inverse.value(), divisor.value())
  }

  ratio
}

// Returns 1 divided by this number. Its spacing can be up to 50,000, or 2,000,000 if it has two
// terms whose coefficients are equal or opposite. Even inside those limits, it can be slow or
// large.
pub fn Cyclotomic.inverse(self) -> Cyclotomic fails DivisionByZero | TooFineToDivide {
  claim (fails DivisionByZero) == @is_zero()
  claim (fails TooFineToDivide) == @is_too_fine()
  claim if fails TooFineToDivide(refusal) { refusal.describes(self) }
  claim if succeeds and @is_canonical() {
    result.is_canonical() and result.value().times(@value()).is_one()
  }

  if @is_zero() { fail DivisionByZero {} }
  spacing = @spacing()
  limit = if @is_chord() { max_chord_spacing } else { max_spacing }
  if Whole.small(limit).is_less_than(spacing) {
    fail TooFineToDivide { spacing: spacing.to_big(), limit }
  }

  var product = self, cofactors = List<Cyclotomic>()

  // allow(may-not-terminate): Each pass at least halves the number of the product's images.
  while not product.is_rational() {
    invariant product.equals(times_all(@value(), cofactors))
      and (product.is_canonical() or not @is_canonical())

    cofactor = product.cofactor()
    proof exact.times_respects(
      product.value(),
      times_all(@value(), cofactors),
      cofactor.value(),
      cofactor.value(),
    )
    product = product.mul(cofactor)
    cofactors.push(cofactor)
  }

  [term] = product.form.numerator.terms else panic("no image of a nonzero number is zero")
  var inverse = if term.coefficient.is_less_than(whole.zero) {
    rational(product.form.denominator.neg(), term.coefficient.neg())
  } else {
    rational(product.form.denominator, term.coefficient)
  }

  proof if @is_canonical() {
    rational_is_inverted(inverse, product, times_all(@value(), cofactors))
  }

  // The later cofactors tend to have fewer terms, so they're multiplied first.
  for at, cofactor in reverse cofactors {
    invariant if @is_canonical() {
      inverse.value().times(times_all(@value(), cofactors[..at])).is_one()
    }

    spec earlier = inverse.value()
    inverse = inverse.mul(cofactor)
    proof if @is_canonical() {
      cofactor_moves(
        inverse.value(),
        earlier,
        times_all(@value(), cofactors[..at]),
        cofactor.value(),
      )
    }
  }

  inverse
}

// Anything to the power 0 is 1. Unless this is a root of unity, the result's size grows with the
// exponent, so limit one that comes from outside.
pub fn Cyclotomic.pow(self, exponent: Int) -> Cyclotomic fails DivisionByZero | TooFineToDivide {
  claim (fails DivisionByZero) == (exponent < 0 and @is_zero())
  claim (fails TooFineToDivide) == (exponent < 0 and @is_too_fine())
  claim if fails TooFineToDivide(refusal) { refusal.describes(self) }
  claim if succeeds and exponent >= 0 { result.is_form_of(@value().power(exponent)) }
  claim if succeeds and exponent < 0 and @is_canonical() {
    result.is_canonical() and result.value().times(@value().power(-exponent)).is_one()
  }

  var base = if exponent < 0 { @inverse() } else { self }, power = one, rest = exponent
  spec first = base.value()
  spec var done = 0, weight = 1
  proof constants_are_right()
  proof exact.first_power(first)
  while rest != 0 {
    invariant done >= 0 and weight > 0 and done + weight * rest.abs() == exponent.abs()
    invariant power.is_form_of(first.power(done))
      and (rest == 0 or base.equals(first.power(weight)))

    spec (last_power, last_base) = (power.value(), base.value())
    if rest % 2 != 0 {
      power = power.mul(base)
      proof exact.powers_multiply(power.value(), last_power, last_base, first, done, weight)
      spec done += weight
    }

    rest /= 2
    if rest != 0 {
      base = base.mul(base)
      proof exact.powers_multiply(base.value(), last_base, last_base, first, weight, weight)
    }

    spec weight *= 2
  }

  proof if exponent < 0 and @is_canonical() {
    exact.powers_are_inverses(power.value(), first, @value(), done)
  }

  power
}

// Returns the quotient if it's rational, in about the time that adding would take. The divisor
// mustn't be zero.
fn Cyclotomic.rational_quotient(self, divisor: Cyclotomic) -> Cyclotomic? {
  claim if result is some(ratio) {
    ratio.is_canonical() and ratio.value().times(divisor.value()).equals(@value())
  }

  claim if result is some(ratio) { ratio.value().is_rational() }

  claim if @is_canonical() and divisor.is_canonical() {
    (result is not none) == @value().is_rational_multiple_of(divisor.value())
  }

  if @is_zero() {
    proof zero_is_a_multiple(self, divisor.value())
    return zero
  }

  proof if @is_canonical() and divisor.is_canonical() { multiples_are_in_proportion(self, divisor) }
  (top, bottom) = try @form.numerator.ratio_to(divisor.form.numerator)
  ratio = rational(top.mul(divisor.form.denominator), bottom.mul(@form.denominator))
  proof proportion_gives_quotient(ratio.value(), self, divisor, top.value(), bottom.value())
  ratio
}

fn Cyclotomic.spacing(self) -> Whole {
  claim @value().has_spacing(result.value())

  order = @form.numerator.order
  terms = @form.numerator.terms
  var stride = order
  for at, term in terms {
    invariant stride.value() == divisibility.gcd_of(order.value(), @value().offsets()[..at])

    stride = stride.gcd(term.exponent.sub(terms[0].exponent))
  }

  proof exact.spacing_by_gcd(@value())
  order.floor_div(stride)
}

// Whether this has two terms, and their coefficients are equal or opposite.
fn Cyclotomic.is_chord(self) -> Bool {
  claim result == (@value().roots is [a, b] and a.coefficient.abs() == b.coefficient.abs())

  [a, b] = @form.numerator.terms else return false
  opposite = b.coefficient.neg()
  proof a.coefficient.equals_by_value(b.coefficient)
  proof a.coefficient.equals_by_value(opposite)
  a.coefficient == b.coefficient or a.coefficient == opposite
}

// Returns a nonzero number whose product with this irrational one has fewer images.
fn Cyclotomic.cofactor(self) -> Cyclotomic {
  if @is_chord() { return @chord_cofactor() }
  mirror = @conjugate()
  if mirror != self { return mirror }

  // Taking a prime number of images at a time keeps the products in between small.
  powers = @cycle_of_powers()
  count = largest_prime_factor(powers.size)
  @product_of_images(powers[powers.size / count], count - 1)
}

// Sines, cosines and the sides of polygons are multiples of a difference of two roots, u - uw. If w
// has order m, that times (w + 2w^2 + … + (m - 1)w^(m - 1)) / u is -m, which takes time in
// proportion to m and not its square.
fn Cyclotomic.chord_cofactor(self) -> Cyclotomic {
  [a, b] = @form.numerator.terms else panic("a chord has two terms")
  is_sum = a.coefficient == b.coefficient

  // In a circle of twice the order, half a turn makes a sum into a difference.
  half_turn = @form.numerator.order
  order = half_turn.mul(:small(2))
  start = a.exponent.mul(:small(2))
  step = b.exponent.mul(:small(2)).sub(start).add(if is_sum { half_turn } else { whole.zero })
  :small(count) = order.floor_div(order.gcd(step)) else panic("the spacing has a limit")
  terms = List.filled_by(count, k => {
    sums.SumTerm { exponent: step.mul(:small(k)).sub(start), coefficient: :small(k) }
  })

  quotient(Sum { order, terms }, whole.one)
}

// Returns 1, k, k^2 and so on, until they'd give this irrational number again, for the least k
// whose image is different.
fn Cyclotomic.cycle_of_powers(self) -> List<Whole> {
  order = @form.numerator.order
  var k = whole.one

  // allow(may-not-terminate): Only a rational number is its own image for every k below its order.
  while k.gcd(order) != whole.one or @with_roots_raised(k) == self { k = k.add(whole.one) }

  var powers: List<Whole> = [whole.one], power = k

  // allow(may-not-terminate): Some power of k leaves a remainder of 1.
  while @with_roots_raised(power) != self {
    powers.push(power)
    power = power.mul(k).floor_mod(order)
  }

  powers
}

// Returns the product of the images for k, k^2, … k^count, by doubling.
fn Cyclotomic.product_of_images(self, k: Whole, count: Int) -> Cyclotomic {
  order = @form.numerator.order

  // The product has the images up to this power of k.
  var product = one, power = whole.one
  for bit in reverse 0..64 - u64(count).leading_zeros() {
    product = product.mul(product.with_roots_raised(power))
    power = power.mul(power).floor_mod(order)
    if (count >> bit) & 1 == 1 {
      power = power.mul(k).floor_mod(order)
      product = product.mul(@with_roots_raised(power))
    }
  }

  product
}

fn largest_prime_factor(n: Int) -> Int {
  var rest = n, divisor = 2
  while divisor * divisor <= rest {
    if rest % divisor == 0 { rest /= divisor } else { divisor += 1 }
  }

  rest
}
