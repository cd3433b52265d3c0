# cyclotomic
Exact sines, cosines and rotations by any fraction of a turn, for Stet programs. Patterns close up, and points that coincide compare equal, so they can be keys in a Map.

A `Cyclotomic` is a complex number that's a fractional combination of equally spaced points on the unit circle. It's kept in the coarsest division of the circle that expresses it, and equal numbers have identical stored forms. Neither its coefficients nor its division can overflow.

Add the package with `stet add PATH_TO_THIS_FOLDER me/cyclotomic`, and then:

```stet
import me/cyclotomic { Cyclotomic, cos, integer, one, sin, zero }

fn main() {
  // Walk twice around a pentagon, turning by 72 degrees at each corner.
  var position = zero, heading = one, corners = Set<Cyclotomic>()
  for _ in 0..10 {
    position = position.add(heading)
    heading = heading.rotate(72, 360)
    corners.add(position)
  }

  Console.print("{position == zero} {corners.size}")  // true 5
  Console.print("{sin(1, 7).pow(2).add(cos(1, 7).pow(2))}")  // 1
  Console.print("{cos(72, 360)}")  // 1/2*root(1, 5) + 1/2*root(4, 5)

  golden = cos(36, 360).mul(integer(2))
  Console.print("{one.div(golden) == golden.sub(one)}")  // true

  point = golden.rotate(1, 4).to_point()
  Console.print("{point.x} {point.y}")  // 0 1.618033988749895
}
```

demo/ draws a Penrose tiling, with its vertices in a Map. To see it, run `stet build demo/main.stet -o tmp/demo && tmp/demo > tmp/penrose.svg`.

## Calls
An angle is two Ints, `steps` and `divisions`, and means `steps / divisions` of a turn counterclockwise. Passing a `divisions` or a denominator below 1 is a panic, so check one that comes from outside with `Denominator.of(n)`.

| To | Use |
|-|-|
| Make a number | `zero`, `one`, `i`, `integer(n)`, `fraction(n, d)`, and `root`, `cos` or `sin` of an angle |
| Calculate | `add`, `sub`, `neg`, `mul`, `rotate`, `conjugate`, `real_part`, `imaginary_part`, `abs_squared`, and `sum(numbers)` |
| Divide | `div`, `inverse` and `pow`, which fail with `DivisionByZero` or `TooFineToDivide` |
| Ask, exactly | `==`, `is_zero`, `is_real`, `is_rational`, and `to_fraction`, which is none for an irrational number |
| Compare real numbers, exactly | `sign` and `compare`, which fail with `NotReal` |
| Draw | `to_point`, or `to_float` for a real number. They give the nearest floats, and fail with `TooLargeForFloat` in place of an infinity |
| See the stored form | `order`, `terms`, `hash` and `"{number}"` |
| Build from big integers | `from_fraction` and `from_terms` |

## Division
A number's *spacing* is the least n for which the turns in its `terms` all differ by multiples of 1/n. One term has spacing 1. `2 + root(1, 5)` has spacing 5, and still has after a turn of 1/1,000,000,007.

`div` does the first of these that applies:
1. If the divisor is zero, it fails with `DivisionByZero`.
2. If the quotient is rational, zero included, it gives it, whatever the order or the spacing.
3. If the divisor's spacing is above the limit, it fails with `TooFineToDivide`, which has the `spacing` and the `limit`, as does its message. The limit is 2,000,000 for a divisor of two terms whose coefficients are equal or opposite, as a fine sine or cosine is. For any other it's 50,000.
4. It gives the exact quotient.

The first three take about as long as adding the two numbers would, unless the quotient is itself a very long fraction, which has to be put in lowest terms. `inverse` is one divided by the number. A negative `pow` fails just when `inverse` does, and in the same way. Other powers never fail.

## Costs
Time and memory follow the number of terms in the arguments and in the result, and not the division, so `cos(1, 1_000_000_007)` is as cheap as `cos(1, 7)`. These times are for numbers with as many terms as their order allows, and come from bench/.

| Order | `add` | `mul` | `div` | `to_point` |
|-|-|-|-|-|
| 5 | 0.7 µs | 1.3 µs | 11 µs | 16 µs |
| 360 | 30 µs | 0.2 ms | 5 ms | 0.5 ms |
| 1009 | 0.2 ms | 11 ms | 4 s | 3 ms |

Only division has a limit, so limit the orders and exponents that strangers choose. A number never has more terms than its order, but orders combine by their least common multiple, so it isn't enough to limit each angle. These are the costs to watch:
- **Division, even inside its limits,** can be slow, or large enough to run out of memory. Unless the quotient is rational, `div` works out the divisor's inverse, which can have nearly as many terms as the spacing, with long coefficients. A spacing with a large prime factor is the slowest. The inverse of `2 + root(1, 50_000)` takes 1 s and 250 MB, but that of `2 + root(1, 4999)` takes over a minute. That of `1 + root(1, 1_999_993)` takes 4 s and 850 MB.
- **An order with many small primes.** The stored form isn't always the shortest way to write a number, so even `rotate` or `sum` can give far more terms than it was given. The sum of `k * root(k, p)`, for each k below each odd prime p up to 19, has 62 terms. Turned back by one step of each p, it has 1,658,880.
- **Terms that nearly cancel.** A sign or a float has to work through all the digits that cancel, in time that grows faster than their square. For the golden ratio to the power -100,000, that's 8 s.

## What's proved, and what's tested
These are proved at any order and for coefficients of any size, for calls that return:
- **Arithmetic is exact.** Each call that makes a number, and each under Calculate, gives the number that schoolbook arithmetic does. A quotient times its divisor is what you started with, and a power is repeated multiplication. Sine squared plus cosine squared is `==` to `one` for every angle.
- **Equal numbers have one stored form,** so they're `==` and have the same hash, however they were made. Different numbers are never `==`.
- **The stored division is the coarsest.** If `from_terms` can build a number from points of some division, the number's `order` divides that division.
- **`is_zero`, `is_real` and `is_rational` are true exactly when they should be,** and `to_fraction` gives a rational number's value in lowest terms.
- **A division is refused just when the rule above says.** `div`, `inverse` and a negative `pow` fail with `DivisionByZero` exactly when the divisor is zero. They fail with `TooFineToDivide` exactly when it's over its limit, except that `div` gives every rational quotient. That error has the right spacing and limit.
- **What `terms` lists adds up to the number,** and each of its fractions is in lowest terms.
- **`sign` is right,** and fails exactly when the number isn't real. `compare` gives the sign of the exact difference.
- **A float comes from the exact fraction, or from two bounds that enclose the exact value** and round to the same float.

The proofs stop here:
- They have no real numbers. theory/exact.stet and theory/circle.stet say when two sums of roots are equal, and it's a textbook theorem, not proved here, that this is equality of complex numbers. In the same way, theory/series.stet takes pi and cosines to be the limits of Machin's and Taylor's series, with the cosine's usual symmetries.
- The rules about stored forms, tests and division are for numbers in canonical form. Each call that returns a number is proved to give one, if it's given them. Only algebra/forms.stet can build a stored form, so a new call elsewhere can't break that. A new function in that file has to claim it too.
- They assume the claims of Stet's big and std.

That the reduction only merges terms of the same root is checked on every call.

The rest is only tested:
- That calls return, and don't panic or run forever. That matters most for division, which is tried on every small order, on random numbers with very fine turns, and at both of its limits.
- That a refusal or a rational quotient comes without running out of time or memory.
- That the spacing and the limit, which the proofs take from the stored form, are the ones that you'd work out from `terms`.
- That a fraction is rounded to the nearest float, which big does. It's tried on both sides of the halfway points, across the range of floats.
- That the turns in `terms` rise from 0 to below 1, and that no coefficient is zero.
- That a number's text reads back as that number, and that each of its terms counts in the hash.

The tests also check the proofs' definitions. They compare the arithmetic with a plain model that shares no code with the package, and floats with values that mpmath worked out to 3,000 digits.

The claims are on the calls themselves and in laws.stet. theory/ has the mathematics behind them, and none of it is compiled into a program.
