# cyclotomic
Exact sines, cosines and rotations by any fraction of a turn, for Stet programs. Patterns close up, and points that coincide compare equal, so they can be keys in a Map. With numbers as the points, it also does exact plane geometry, and cuts up a drawing where its strokes meet.

A `Cyclotomic` is a complex number that's a fractional combination of equally spaced points on the unit circle. It's kept in the coarsest division of the circle that expresses it, and equal numbers have identical stored forms. Neither its coefficients nor its division can overflow.

Add the package with `stet add PATH_TO_THIS_FOLDER me/cyclotomic`, and then:

```stet
import me/cyclotomic { Cyclotomic, cos, integer, one, sin, zero }

fn main() {
  // Walk twice around a pentagon, turning by 72 degrees at each corner.
  var position = zero, heading = one, corners = Set<Cyclotomic>()
  for _ in 0..10 {
    position = position.add(heading)
    heading = heading.rotate(72, 360)
    corners.add(position)
  }

  Console.print("{position == zero} {corners.size}")  // true 5
  Console.print("{sin(1, 7).pow(2).add(cos(1, 7).pow(2))}")  // 1
  Console.print("{cos(72, 360)}")  // 1/2*root(1, 5) + 1/2*root(4, 5)

  golden = cos(36, 360).mul(integer(2))
  Console.print("{one.div(golden) == golden.sub(one)}")  // true

  point = golden.rotate(1, 4).to_point()
  Console.print("{point.x} {point.y}")  // 0 1.618033988749895
}
```

demo/ draws a Penrose tiling, with its vertices in a Map and a dot on each star of five thick rhombuses. To see it, run `stet build demo/main.stet -o tmp/demo && tmp/demo > tmp/penrose.svg`.

## Calls
An angle is two Ints, `steps` and `divisions`, and means `steps / divisions` of a turn counterclockwise. Passing a `divisions` or a denominator below 1 is a panic, so check one that comes from outside with `Denominator.of(n)`.

| To | Use |
|-|-|
| Make a number | `zero`, `one`, `i`, `integer(n)`, `fraction(n, d)`, and `root`, `cos` or `sin` of an angle |
| Calculate | `add`, `sub`, `neg`, `mul`, `rotate`, `conjugate`, `real_part`, `imaginary_part`, `abs_squared`, and `sum(numbers)` |
| Divide | `div`, `inverse` and `pow`, which fail with `DivisionByZero` or `TooFineToDivide` |
| Ask, exactly | `==`, `is_zero`, `is_real`, `is_rational`, and `to_fraction`, which is none for an irrational number |
| Compare real numbers, exactly | `sign` and `compare`, which fail with `NotReal` |
| Draw | `to_point`, or `to_float` for a real number. They give the nearest floats, and fail with `TooLargeForFloat` in place of an infinity |
| See the stored form | `order`, `terms`, `hash` and `"{number}"` |
| Build from big integers | `from_fraction` and `from_terms` |

## Division
A number's *spacing* is the least n for which the turns in its `terms` all differ by multiples of 1/n. One term has spacing 1. `2 + root(1, 5)` has spacing 5, and still has after a turn of 1/1,000,000,007.

`div` does the first of these that applies:
1. If the divisor is zero, it fails with `DivisionByZero`.
2. If the quotient is rational, zero included, it gives it, whatever the order or the spacing.
3. If the divisor's spacing is above the limit, it fails with `TooFineToDivide`, which has the `spacing` and the `limit`, as does its message. The limit is 2,000,000 for a divisor of two terms whose coefficients are equal or opposite, as a fine sine or cosine is. For any other it's 50,000.
4. It gives the exact quotient.

`inverse` is one divided by the number. A negative `pow` fails just when `inverse` does, and in the same way. Other powers never fail.

[COSTS.md](COSTS.md) says what each call's time and memory grow with.

## Geometry
The number x + iy is the point (x, y). This cuts up a pentagram:

```stet
import me/cyclotomic { Polygon, Segment, cut_up, root, zero }

fn main() {
  sides = List.filled_by(5, k => Segment(root(k, 5), root(k + 2, 5)))
  drawing = cut_up(sides)
  Console.print("{drawing.vertices.size} {drawing.edges.size}")  // 10 15
  for edge in drawing.edges {
    (from, to) = (edge.first.to_point(), edge.second.to_point())
    Console.print("M {from.x} {from.y} L {to.x} {to.y}")
  }

  star = Polygon { corners: [0, 2, 4, 1, 3].map(k => root(k, 5)) }
  Console.print("{star.locate(zero)} {star.locate(drawing.vertices[2])}")  // inside boundary
}
```

| Call | What it gives |
|-|-|
| `a.compare_points(b)` | -1, 0 or 1, by x and then by y. Only equal points tie. To sort, write `points.sort_with((a, b) => a.compare_points(b) < 0)` |
| `Line(from, through)` | A line. It fails with `NoLine` if the two points are equal |
| `line.side_of(point)` | `:left`, `:on` or `:right` |
| `line.meet(other)` | `:same`, whatever their directions, `:parallel` or `:crossing(point)`. `is_same_as` and `is_parallel_to` ask without working out a crossing |
| `Segment(a, b)` | A segment, which includes its ends. They may be equal. `first` is the lesser and `second` the other, so it's one key in a Map whichever you gave first |
| `segment.touches(other)` | Whether they have any point in common. To ask about a point, pass `Segment(point, point)` |
| `segment.shared_with(other)` | `:nothing`, `:point(point)`, or `:segment(segment)` with different ends |
| `Polygon { corners }` | Any list of corners, with the last joined to the first. It may repeat corners or cross itself |
| `polygon.area()` | The signed area, which counts each region as often as the outline winds counterclockwise around it |
| `polygon.locate(point)` | `:boundary` if it's on any side, else `:inside` if the winding isn't zero, else `:outside`. One corner is just that point, and with none, everything is outside |
| `cut_up(segments)` | A `Drawing`, with its `vertices` and `edges` |
| `cut_up_with_pens(drawn)` | A `PenDrawing`, which is the same with a pen on each edge |

A drawing's vertices are all the given ends, and each point that's all that two segments share. Its edges are the pieces of the segments between neighboring vertices, so a segment with equal ends gives a vertex and no edge. Each comes once, however many segments cover it. Vertices are in the order of points, and edges by first end and then second. Reordering, reversing or repeating segments changes nothing.

Cutting up a drawing's edges again never fails, and gives the same edges, in the same order and with the same pens. But a new stroke's crossing with an edge can be too fine where its crossing with the whole segment isn't, so keep the segments if you'll add strokes that cross them.

### Pens
To keep track of which stroke was which, give each segment a pen, which is any Int. This draws a cross with two:

```stet
import me/cyclotomic { Cyclotomic, PenSegment, Segment, cut_up_with_pens, i, integer }

fn at(x: Int, y: Int) -> Cyclotomic { integer(x).add(integer(y).mul(i)) }

fn main() {
  drawing = cut_up_with_pens([
    PenSegment { segment: Segment(at(0, 0), at(4, 0)), pen: 1 },
    PenSegment { segment: Segment(at(2, 1), at(2, -1)), pen: 2 },
  ])

  for edge in drawing.edges {
    (from, to) = (edge.segment.first.to_point(), edge.segment.second.to_point())
    Console.print("pen {edge.pen}: M {from.x} {from.y} L {to.x} {to.y}")
  }
}
```

```
pen 1: M 0 0 L 2 0
pen 2: M 2 -1 L 2 0
pen 2: M 2 0 L 2 1
pen 1: M 2 0 L 4 0
```

Segments are cut wherever they meet, whatever their pens, so you get the vertices and edges that `cut_up` gives, in the same order. Each edge has the pen of the segment that it's a piece of. Vertices have no pen, so that of a segment with equal ends shows nowhere.

**Where segments overlap, an edge gets the lowest of their pens,** whichever was drawn first, and the others don't show on it. So give the lowest number to the pen that should win.

### Crossings that are too fine
Only `meet`, `shared_with`, `cut_up` and `cut_up_with_pens` can fail with `TooFineToDivide`, and only in giving a crossing:
1. A crossing is always given if it's a rational multiple of the way from one given point to the other, on either line or segment, as an end or a midpoint is.
2. Any other fails just when dividing 1 by the cross product of the two directions would, and with that error. A direction is one given point minus the other. Turning a whole drawing doesn't change its cross products, so a fine turn does no harm.
3. Segments that don't touch never fail. A drawing fails just when some two of its segments would.

Apart from `NoLine`, everything else always answers, even for points that are too large for a float or too close for floats to tell apart.

## What's proved, and what's tested
The proofs hold at any order and for coefficients of any size, but only for calls that return. That calls do return, and don't panic, run forever or run out of memory, is only tested. That matters most for division, which is tried on every small order, on random numbers with very fine turns, and at both of its limits. No cost is proved. Scripts in test/ limit the time and memory of large sums and second cuts, and the other costs were only measured.

### Numbers
These are proved, apart from what's called only tested:
- **Arithmetic is exact.** Each call that makes a number, and each under Calculate, gives the number that schoolbook arithmetic does. A quotient times its divisor is what you started with, and a power is repeated multiplication. Sine squared plus cosine squared is `==` to `one` for every angle.
- **Equal numbers have one stored form,** so they're `==` and have the same hash, however they were made. Different numbers are never `==`. That each term counts in the hash is only tested.
- **The stored division is the coarsest.** If `from_terms` can build a number from points of some division, the number's `order` divides that division.
- **`is_zero`, `is_real` and `is_rational` are true exactly when they should be,** and `to_fraction` gives a rational number's value in lowest terms.
- **`div`, `inverse` and `pow` fail just when the rules under Division say,** and `TooFineToDivide` has the divisor's spacing and limit. The proofs take those two from the stored form. That you'd work out the same ones from `terms` is only tested.
- **What `terms` lists adds up to the number,** and each of its fractions is in lowest terms. It's only tested that the turns rise from 0 to below 1, that no coefficient is zero, and that a number's text reads back as that number.
- **`sign` is right,** and fails exactly when the number isn't real. `compare` gives the sign of the exact difference.
- **A float is the exact value, rounded.** It comes from the exact fraction, or from two fractions on either side of the value that round to the same float. That Stet's big package rounds a fraction to the *nearest* float is only tested, on both sides of the halfway points across the range of floats.

### Geometry
**How a drawing is cut up is only tested, with or without pens.** That includes that it covers exactly what you drew, that its vertices are in the right places, and that its edges meet only at their ends and have no vertex within them. It also includes their order, when it fails, that reordering, reversing or repeating segments changes nothing, and that cutting up its edges gives them again.

These are proved, apart from what's called only tested:
- **`compare_points` goes by the exact x, and then the exact y.** Only equal points tie, and swapping two reverses the answer. That the order is transitive is only tested.
- **A segment has its lesser end first, and is `==` whichever way it was drawn.** That's proved of `Segment(a, b)`. For a drawing's edges, and a segment that `shared_with` gives, it's only tested.
- **`side_of` is right,** so a point is called on a line exactly when it is. Lines are called the same or parallel exactly when they are, and `NoLine` comes exactly for equal points.
- **A crossing that `meet` gives lies exactly on both lines.** `meet` fails just when the rules under "Crossings that are too fine" say, and with that error.
- **`shared_with` agrees with `touches`.** It gives `:nothing` just when `touches` is false, and otherwise fails just when `meet` would. That `touches` itself is right is only tested, including its use of rounded directions to tell that segments with many terms are apart.
- **What `shared_with` gives is just what the two segments share.** Two parts of that are proved. Unless all four ends are on one line, a shared point is on the lines through both segments. And a shared segment has different ends. The rest is only tested: that the answer lies between both segments' ends, is all that they share, and is the same whichever you ask about.
- **`area` is exactly what the shoelace formula gives,** which is half the sum of the cross products of each side's ends.
- **`locate` says `:boundary` exactly when the point is on a side,** ends included. Whether any other point is inside or outside is only tested.
- **Pens change no cut.** `cut_up_with_pens` gives just the vertices and edges that `cut_up` does, in the same order, or else the same error.
- **An edge only gets a pen that you drew the whole of it with.** The proved part is that its pen comes from a segment that the edge was cut from. That the edge really lies on that segment is only tested, like the rest of the cutting. That an overlap gets the lowest of its pens, in whatever order you drew them, is only tested too.

### What the proofs rest on
- **Textbook mathematics.** The proofs have no real numbers. theory/exact.stet and theory/circle.stet say when two sums of roots are equal, and it isn't proved here that this is equality of complex numbers. theory/series.stet takes pi and cosines to be the limits of Machin's and Taylor's series, with the cosine's usual symmetries. theory/plane.stet uses cross products to say which side of a line a point is on, and whether two lines cross.
- **Every number being in its one stored form.** Only algebra/forms.stet can build a form, and each function there is proved to keep that rule. A new function in that file has to claim it too.
- **One check at run time.** That only terms of the same root are merged, as a number is put in its stored form, is checked on every call.
- **The claims of Stet's big and std packages.**

The tests also check the proofs' definitions. They compare the arithmetic with a plain model that shares no code with the package, and floats with values that mpmath worked out to 3,000 digits. They compare geometry with a model in whole numbers, on grids that are turned, slanted, huge and tiny.

The claims are on the calls themselves and in laws.stet. theory/ has the mathematics behind them, and none of it is compiled into a program.
