// A number's terms, its text and its hash.
import big
import cyclotomic {
  Cyclotomic, Denominator, Fraction, Term, cos, fraction, from_fraction, from_terms, i, integer,
  one, root, sin, sum, zero,
}
import ./numbers { long_number, random_numbers }

test "a number prints its stored form" {
  expect "{zero}" == "0" and "{fraction(-6, 4)}" == "-3/2"
  expect "{i}" == "root(1, 4)" and "{i.neg()}" == "-root(1, 4)"
  expect "{cos(72, 360)}" == "1/2*root(1, 5) + 1/2*root(4, 5)"
  expect "{one.sub(fraction(2, 3).rotate(1, 5))}" == "1 - 2/3*root(1, 5)"
  expect "{fraction(1, 2).add(i).add(root(1, 7))}" == "1/2 + root(1, 7) + root(1, 4)"
}

test "what most of a pentagon's corners hold is taken off them all, in the text and the hash" {
  two = one.add(root(1, 5))
  three = two.add(root(2, 5))
  expect "{two}" == "1 + root(1, 5)" and two.hash() == 8_345_694_230_419_340_766
  expect "{three}" == "-root(3, 5) - root(4, 5)" and three.hash() == 8_377_248_690_500_690_878
}

test "a turn can give a number far more terms, and turning back undoes that" {
  number = sum([3, 5, 7].flat_map(p => List.filled_by(p, k => integer(k).rotate(k, p))))
  turned = number.rotate(-1, 3).rotate(-1, 5).rotate(-1, 7)
  expect number.terms().size == 10 and turned.terms().size == 48
  expect turned.rotate(1, 3).rotate(1, 5).rotate(1, 7) == number
}

fn parse_integer(text: Str) -> big.Integer {
  big.Integer.parse_decimal(text) else panic("not an integer: {text}")
}

fn parse_fraction(text: Str, separator: Str) -> Fraction {
  (top, bottom) = text.cut_text(separator)
  Fraction { numerator: parse_integer(top), denominator: parse_integer(bottom else "1") }
}

// Reads a term such as `3`, `-root(1, 4)` or `2/3*root(1, 5)`.
fn parse_term(text: Str) -> Term {
  (size, angle) = text.cut_text("root(")
  coefficient = if size == "" or size == "-" { "{size}1" } else { "{size.trim_suffix("*")}" }
  Term {
    coefficient: parse_fraction(coefficient, "/"),
    turn: parse_fraction((angle else "0").trim_suffix(")"), ", "),
  }
}

fn parse_number(text: Str) -> Cyclotomic {
  from_terms(text.replace(" - ", " + -").split_text(" + ").map(parse_term))
}

test "a number's text reads back as that number" (seed: u64) {
  number = long_number(seed)
  expect parse_number("{number}") == number
}

test "a change to any term changes the hash" (seed: u64, place: u16) {
  number = long_number(seed)
  terms = number.terms()
  if terms.is_empty() { return }
  changed = number.add(from_terms([terms[Int(place) % terms.size]]))
  expect changed.hash() != number.hash()
}

test "a number can be rebuilt from its terms" (seed: u64, steps: Int, n: Denominator) {
  [x, y] = random_numbers(seed, 2) else never
  z = y.mul(fraction(steps, n)).rotate(steps, n)
  expect from_terms(x.terms()) == x and from_terms(z.terms()) == z
  expect from_terms(x.terms() + z.terms() + x.terms()) == x.add(z).add(x)
  expect sum([x, y, z]) == x.add(y).add(z)
}

test "a number's terms rise, are in lowest terms, and have no zeros" (
  seed: u64,
  steps: Int,
  n: Denominator,
) {
  [x, y] = random_numbers(seed, 2) else never
  var last_turn = integer(-1)
  for term in x.add(y.mul(fraction(steps, n)).rotate(steps, n)).terms() {
    turn = from_fraction(term.turn)
    expect turn.compare(last_turn) == 1 and turn.sign() >= 0 and turn.compare(one) == -1
    expect not term.coefficient.numerator.is_zero()
    for part in [term.coefficient, term.turn] {
      expect part.numerator.magnitude.gcd(part.denominator.magnitude).to_u64() == 1
    }

    last_turn = turn
  }
}

fn raw_fraction(numerator: Int, denominator: Int) -> Fraction {
  Fraction {
    numerator: big.Integer.from_int(numerator),
    denominator: big.Integer.from_int(denominator),
  }
}

test "terms and fractions needn't be tidy on the way in" {
  expect from_terms([]) == zero and sum([]) == zero
  expect from_fraction(raw_fraction(-6, 4)) == fraction(-3, 2)

  untidy = Term { coefficient: raw_fraction(2, 4), turn: raw_fraction(-8, 10) }
  nothing = Term { coefficient: raw_fraction(0, 3), turn: raw_fraction(1, 7) }
  tidy = Term { coefficient: raw_fraction(1, 2), turn: raw_fraction(1, 5) }
  expect from_terms([untidy, nothing]).terms() == [tidy]
}

test "equal numbers are one key and have one hash, whichever division they came from" {
  halves = [
    fraction(1, 2),
    cos(1, 6),
    sin(30, 360),
    cos(1, 10).sub(cos(1, 5)),
    cos(1, 14).sub(cos(2, 14)).add(cos(3, 14)),
  ]

  expect Set.of(halves).size == 1

  // This is FNV-1a of "1/2".
  expect halves.all(half => half.hash() == 0x4580_c318_1831_39c1)

  roots = List.filled_by(360, k => root(k, 360))
  expect Set.of(roots).size == 360 and Set.of(roots.map(point => point.hash())).size == 360
}
