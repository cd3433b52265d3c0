# What calls cost
Small numbers, such as the vertices of a tiling, take microseconds. Read this page if your numbers have many terms, your drawing is large, or strangers choose your angles. [README.md](README.md#limits) says what a *spacing* is, and when a call is refused.

## Numbers
A number's *size* is its number of terms times their *length*. All its terms are stored in one division and over one denominator, so the length is the digits of its order plus those of a coefficient over that denominator. A fine division has few digits, so `cos(1, 1_000_000_007)` is as cheap as `cos(1, 7)`. But the order and the denominator are least common multiples, so many different divisions or denominators make every term long.

A call's cost follows the sizes of all the numbers that it works out on the way, which can be far larger than its arguments or its result:

| Call | Time grows with | Memory grows with |
|-|-|-|
| `add`, `sub`, `rotate`, `conjugate`, a sign, a float | All the terms of the arguments and the result, however few of them change | Those terms times their length |
| `sum`, `from_terms` | All the arguments' terms, each at the length of their common order and denominator | The arguments, and each different root at that length |
| `mul`, `abs_squared` | One number's terms **times** the other's | The different roots among those products, times their length |
| `pow` | A `mul` for each squaring, so the **square** of the terms of each power on the way. A negative power starts from the inverse | The largest of those |
| `inverse`, and `div` unless the quotient is rational | A chain of `mul`s, of numbers with up to as many terms as the spacing, and about as many digits in each. So allow for the **cube** of the spacing, or more. `div` then multiplies by the inverse | The **square** of the spacing |
| `inverse` of two terms with equal or opposite coefficients | The spacing, since it has up to that many short terms | The spacing |

`div` takes about as long as adding the two numbers would if the divisor is zero, the quotient is rational or the division is refused. The exception is a quotient that's itself a very long fraction, which has to be put in lowest terms.

The time for each term, or pair of terms, grows with their length too, and at worst with its square. These times are for numbers with short coefficients and as many terms as their order allows, and come from bench/.

| Order | `add` | `mul` | `div` | `to_point` |
|-|-|-|-|-|
| 5 | 0.7 µs | 1.3 µs | 11 µs | 16 µs |
| 360 | 30 µs | 0.2 ms | 5 ms | 0.5 ms |
| 1009 | 0.2 ms | 11 ms | 4 s | 3 ms |

### Costs to watch
Only division has a limit, so limit the orders and exponents that strangers choose. A number never has more terms than its order, but orders combine by their least common multiple, so it isn't enough to limit each angle.
- **Division, even inside its limits,** can be slow, or large enough to run out of memory. Some spacings are far quicker than the table allows for, because the numbers on the way stay short, but having only small primes doesn't ensure it. The inverse of `2 + root(1, n)` takes 1 s and 250 MB for n = 50,000, but over a minute for 4,999, 30 s for 15,015 and eight minutes for 45,045. That of `1 + root(1, 1_999_993)` takes 4 s and 850 MB.
- **Multiplying two numbers with many terms,** as an inverse or a crossing often has. `cos(1, 1_296_000).pow(-1)` takes under a second, but has 120,959 terms. So `pow(-2)` works out 15 billion products, which takes a quarter of an hour.
- **Many different denominators.** The sum of 1/k up to 100,000 takes 3 s and 14 MB. Twice as many take twice the memory, and four times the time. If each is on a different root, the memory grows fourfold too.
- **Many different divisions.** The sum of `root(1, k)` up to n has about n terms of n/2 digits, so its size grows with the square of n. One `sum` up to 4,000 takes 0.2 s and 20 MB. Each `add` goes through all of that again, so adding them one at a time takes 2 s up to 1,000 and 11 s up to 2,000, and tends toward the cube of n.
- **A large prime's polygon that's half full.** If the terms use half the corners of a polygon whose number of sides is a prime factor of the order, a call can take a pass over them for each smaller prime factor too. With a term on each corner of a 1,999-gon as well, that `sum` up to 4,000 takes 3 s.
- **An order with many small primes.** The stored form isn't always the shortest way to write a number, so even `rotate` or `sum` can give far more terms than it was given. The sum of `k * root(k, p)`, for each k below each odd prime p up to 19, has 62 terms. Turned back by one step of each p, it has 1,658,880.
- **Terms that nearly cancel.** A sign or a float has to work through all the digits that cancel, in time that grows faster than their square. For the golden ratio to the power -100,000, that's 8 s.

## Geometry
For points of order 5, `compare_points` takes 15 µs, `side_of` 30 µs, and `meet`, `touches` or `shared_with` 80 µs. `area` and `locate` take 10 to 30 µs for each corner. The costs to watch above apply here too. In particular, a crossing that isn't a rational multiple of the way needs an inverse, and points that are very close have terms that nearly cancel.

A cross product is a `mul` of two directions, so its time is the terms of one times those of the other. `side_of` takes one, `area` and `locate` up to one for each side, and two lines or segments take three, of their directions and the way from one to the other. `area` then takes a `sum`. A crossing can have as many terms as an inverse, so a cross product of crossings can take minutes. In these cases, a few passes over the terms take its place:
- Only one of the points has many terms, however often it's used.
- Two segments meet only at an end of both, or not at all, as a cut-up drawing's edges do. That doesn't hold if a turn of about 1e-14 radians would make them overlap or touch elsewhere.

So a cross whose crossing has 120,960 terms is cut up in 2 s, and its edges again in 3 s.

### Cutting up a drawing
`cut_up` only tries two segments if the upright boxes around them touch, and is faster if neighbors keep lying in the same few ways, as in a tiling. Pens add a few percent to its time.

| Drawing | Segments | Vertices | `cut_up` |
|-|-|-|-|
| Rhombuses with their diagonals | 21,600 | 7,321 | 0.7 s |
| Those, times 10 to the power 400 | 21,600 | 7,321 | 3 s |
| Those, times the golden ratio to the power -200 | 21,600 | 7,321 | 5 s |
| Those, with every corner out of place | 21,600 | 7,321 | 6 s |
| All the sides and diagonals of a regular 31-gon | 465 | 31,496 | 17 s |

Its time grows with the square of the number of segments in two cases. If most of their boxes touch, as those of long slanting strokes do, each pair costs up to a `shared_with`, even if they never meet. And each pair whose ranges of x overlap costs a few nanoseconds, so a single column of 20,000 segments takes 1 s, and one of 100,000 takes 30 s.

Its memory grows with the number of pieces before overlaps are merged, since each segment keeps its own copy of every vertex along it. A piece takes about 230 bytes, or more if its vertex has several terms. The segments (0, 0)–(k, 0), for k from 1 to 4,000, give only 4,000 edges, but have 8 million pieces and as many pairs that touch. They take two minutes and 1.8 GB.
