# cyclotomic
This package gives Stet programs exact sines, cosines and rotations by any fraction of a turn. Five turns of 72 degrees end exactly where they began, so patterns close up, and points that coincide compare equal and can be keys in a Map. It also does exact plane geometry with those points, and cuts up a drawing wherever its strokes meet.

Its one kind of number is a `Cyclotomic`. That's a complex number, made by adding fractional multiples of equally spaced points on the unit circle, and x + iy stands for the point (x, y). It never overflows, and is only rounded when you ask for a float.

## Getting started
In your project, run `stet add PATH_TO_THIS_FOLDER me/cyclotomic`. Each example below is a whole program, followed by what it prints.

### Turn and move exactly
This walks twice around a pentagon, and finds that it has visited only five corners.

```stet
import me/cyclotomic { Cyclotomic, cos, one, sin, zero }

fn main() {
  var position = zero, heading = one, corners = Set<Cyclotomic>()
  for _ in 0..10 {
    position = position.add(heading)
    heading = heading.rotate(72, 360)
    corners.add(position)
  }

  Console.print("{position == zero} {corners.size}")
  Console.print("{sin(1, 7).pow(2).add(cos(1, 7).pow(2))}")
  Console.print("{cos(72, 360)} is about {cos(72, 360).to_float()}")
}
```

```
true 5
1
1/2*root(1, 5) + 1/2*root(4, 5) is about 0.30901699437494745
```

An angle is two Ints, and `(72, 360)` means 72/360 of a turn counterclockwise. `root(1, 5)` is the point that's 1/5 of a turn around the unit circle.

### Cut up a drawing
`cut_up` takes segments, and cuts them into edges that meet only at their ends. This cuts up a pentagram, and turns its first edge into floats to draw.

```stet
import me/cyclotomic { Segment, cut_up, root }

fn main() {
  sides = List.filled_by(5, k => Segment(root(k, 5), root(k + 2, 5)))
  drawing = cut_up(sides)
  Console.print("{drawing.vertices.size} vertices and {drawing.edges.size} edges")

  edge = drawing.edges[0]
  (from, to) = (edge.first.to_point(), edge.second.to_point())
  Console.print("from {from.x.to_fixed(3)}, {from.y.to_fixed(3)}")
  Console.print("to {to.x.to_fixed(3)}, {to.y.to_fixed(3)}")
}
```

```
10 vertices and 15 edges
from -0.809, -0.588
to -0.382, 0.000
```

### Keep each stroke's pen
To know which stroke an edge came from, give each segment a pen, which is any Int.

```stet
import me/cyclotomic { Cyclotomic, PenSegment, Segment, cut_up_with_pens, i, integer }

fn at(x: Int, y: Int) -> Cyclotomic { integer(x).add(integer(y).mul(i)) }

fn main() {
  drawing = cut_up_with_pens([
    PenSegment { segment: Segment(at(0, 0), at(4, 0)), pen: 1 },
    PenSegment { segment: Segment(at(2, 1), at(2, -1)), pen: 2 },
  ])

  for edge in drawing.edges {
    (from, to) = (edge.segment.first.to_point(), edge.segment.second.to_point())
    Console.print("pen {edge.pen}: M {from.x} {from.y} L {to.x} {to.y}")
  }
}
```

```
pen 1: M 0 0 L 2 0
pen 2: M 2 -1 L 2 0
pen 2: M 2 0 L 2 1
pen 1: M 2 0 L 4 0
```

Where segments overlap, an edge gets the lowest of their pens, so give the lowest number to the pen that should win.

For a larger example, demo/ draws a Penrose tiling. To see it, run `stet build demo/main.stet -o tmp/demo && tmp/demo > tmp/penrose.svg` in this folder.

A division or a crossing is refused if its angles are very fine, as [Limits](#limits) explains. Some calls are slow on large numbers, and [COSTS.md](COSTS.md) says which.

## What's proved, and what's only tested
In short, the arithmetic is proved, and so is where lines meet. Cutting up a drawing is only tested.

### Proved
These hold for numbers of any size, whenever a call returns.
- Making numbers, adding, multiplying, rotating and conjugating give what schoolbook arithmetic does. A quotient times its divisor is what you started with, a power is repeated multiplication, and sine squared plus cosine squared is one.
- Equal numbers are `==` and have the same hash, however they were made, and different numbers are never `==`. Each is stored in the coarsest division of the circle that can express it.
- `is_zero`, `is_real`, `is_rational`, `sign` and `compare` are right. `to_fraction` gives a rational number's value, what `terms` lists adds up to the number, and their fractions are in lowest terms.
- A float is the exact value, as Stet's big package rounds it. It comes from the exact fraction, or from two fractions on either side of the value that round alike.
- `div`, `inverse`, `pow` and `meet` fail just when [Limits](#limits) says, with the spacing and limit of the divisor's stored form.
- `compare_points` goes by the exact x and then the exact y. `Segment(a, b)` has its lesser end first, and equals `Segment(b, a)`.
- `side_of`, `is_same_as` and `is_parallel_to` are right, only equal points make no line, and a crossing from `meet` lies exactly on both lines.
- `shared_with` gives `:nothing` just when `touches` is false, and otherwise fails just when `meet` would. A shared segment has different ends, and a shared point is on both segments' lines unless all four ends are in line.
- `area` is what the shoelace formula gives, and `locate` says `:boundary` exactly when the point is on a side.
- Pens change no vertex, edge, order or error, and an edge's pen comes from a segment that it was cut from.

### Only tested
- How a drawing is cut up is only tested, with or without pens. That includes the rules under [Drawings](#drawings), when it fails, that edges meet only at their ends, and that an edge really lies on the segment whose pen it has.
- It's only tested that `touches` is right, including its use of rounded directions for ends with many terms. The same goes for whether `shared_with` gives just what lies between both segments' ends, and the same whichever you ask about.
- Whether a point is inside or outside a polygon is only tested. So is that the order of points is transitive, and that an edge or a shared segment has its lesser end first.
- It's only tested that big rounds to the *nearest* float.
- A number's text, and that each term counts in its hash, are only tested. So is that `terms` has no zero coefficient, has turns that rise from 0 to below 1, and shows the same spacing and limit as the stored form.
- It's only tested that calls return, and don't panic, run forever or run out of memory. That matters most for division, which is tried on every small order, on very fine turns and at both of its limits. The costs of large sums and second cuts are tested, and the other costs were only measured.

The tests compare the arithmetic and the geometry with plain models that share no code with the package, and floats with values that mpmath worked out to 3,000 digits.

### What the proofs rest on
- They take some textbook mathematics as given, since they have no real numbers. In theory/, exact.stet and circle.stet say when two sums of roots are equal, series.stet defines pi and cosines by series and the usual symmetries, and plane.stet defines sides and crossings by cross products.
- They assume that every number is in its one stored form. Only algebra/forms.stet can build one, and each function there is proved to keep that rule, so a new function there has to claim it too.
- One rule is checked on every call, and not proved: only terms of the same root are merged.
- They trust the claims of Stet's big and std packages.

## The calls
### Numbers
| To | Use |
|-|-|
| Make a number | `zero`, `one`, `i`, `integer(n)`, `fraction(n, d)`, and `root`, `cos` or `sin` of an angle |
| Calculate | `add`, `sub`, `neg`, `mul`, `rotate`, `conjugate`, `real_part`, `imaginary_part`, `abs_squared`, and `sum(numbers)` |
| Divide | `div`, `inverse` and `pow`, which fail with `DivisionByZero` or `TooFineToDivide` |
| Ask, exactly | `==`, `is_zero`, `is_real`, `is_rational`, and `to_fraction`, which is none for an irrational number |
| Compare real numbers, exactly | `sign` and `compare`, which fail with `NotReal` |
| Draw | `to_point`, or `to_float` for a real number. They give the nearest floats, and fail with `TooLargeForFloat` in place of an infinity |
| See the stored form | `order`, which is how many parts it divides the circle into, `terms`, `hash` and `"{number}"` |
| Build from big integers | `from_fraction` and `from_terms` |

Passing a denominator or an angle's `divisions` below 1 is a panic, so check one that comes from outside with `Denominator.of(n)`.

### Geometry
| Call | What it gives |
|-|-|
| `a.compare_points(b)` | -1, 0 or 1, by x and then by y. Only equal points tie. To sort, write `points.sort_with((a, b) => a.compare_points(b) < 0)` |
| `Line(from, through)` | A line. It fails with `NoLine` if the two points are equal |
| `line.side_of(point)` | `:left`, `:on` or `:right` |
| `line.meet(other)` | `:same`, whatever their directions, `:parallel` or `:crossing(point)`. `is_same_as` and `is_parallel_to` ask without working out a crossing |
| `Segment(a, b)` | A segment, which includes its ends. They may be equal. `first` is the lesser and `second` the other, so it's one key in a Map whichever you gave first |
| `segment.touches(other)` | Whether they have any point in common. To ask about a point, pass `Segment(point, point)` |
| `segment.shared_with(other)` | `:nothing`, `:point(point)`, or `:segment(segment)` with different ends |
| `Polygon { corners }` | Any list of corners, with the last joined to the first. It may repeat corners or cross itself |
| `polygon.area()` | The signed area, which counts each region as often as the outline winds counterclockwise around it |
| `polygon.locate(point)` | `:boundary` if it's on any side, else `:inside` if the winding isn't zero, else `:outside`. One corner is just that point, and with none, everything is outside |
| `cut_up(segments)` | A `Drawing`, with its `vertices` and `edges` |
| `cut_up_with_pens(drawn)` | A `PenDrawing`, which is the same with a pen on each edge |

### Drawings
- A drawing's vertices are all the given ends, and each point that's all that two segments share. Its edges are the pieces of the segments between neighboring vertices, so they cover exactly what you drew, and a segment with equal ends gives a vertex and no edge.
- Each vertex and edge comes once, however many segments cover it. Vertices are in the order of points, and edges by first end and then second. Reordering, reversing or repeating segments changes nothing.
- Cutting up a drawing's edges again never fails, and gives the same edges, in the same order and with the same pens.
- Segments are cut wherever they meet, whatever their pens. An edge has the lowest pen of the segments that it's a piece of, and the others don't show on it. Vertices have no pen, so that of a segment with equal ends shows nowhere.

## Limits
### Division
A number's *spacing* is the least n for which the turns in its `terms` all differ by multiples of 1/n. One term has spacing 1. `2 + root(1, 5)` has spacing 5, and still has after a turn of 1/1,000,000,007.

`div` does the first of these that applies:
1. If the divisor is zero, it fails with `DivisionByZero`.
2. If the quotient is rational, zero included, it gives it, whatever the order or the spacing.
3. If the divisor's spacing is above the limit, it fails with `TooFineToDivide`, which has the `spacing` and the `limit`, as does its message. The limit is 2,000,000 for a divisor of two terms whose coefficients are equal or opposite, as a fine sine or cosine is. For any other it's 50,000.
4. It gives the exact quotient.

`inverse` is one divided by the number. A negative `pow` fails just when `inverse` does, and in the same way. Other powers never fail.

Only division has a limit, and even inside it a call can take minutes. So read [COSTS.md](COSTS.md) before you let strangers choose angles or exponents.

### Crossings
Only `meet`, `shared_with`, `cut_up` and `cut_up_with_pens` can fail with `TooFineToDivide`, and only in giving a crossing:
1. A crossing is always given if it's a rational multiple of the way from one given point to the other, on either line or segment, as an end or a midpoint is.
2. Any other fails just when dividing 1 by the cross product of the two directions would, and with that error. A direction is one given point minus the other. Turning a whole drawing doesn't change its cross products, so a fine turn does no harm.
3. Segments that don't touch never fail. A drawing fails just when some two of its segments would.

A new stroke's crossing with a cut-up edge can be too fine where its crossing with the whole segment isn't, so keep the segments if you'll add strokes that cross them.

Apart from `NoLine`, the rest of geometry always answers, even for points that are too large for a float or too close for floats to tell apart.

## What's where
| Place | What it holds |
|-|-|
| The top folder | The calls on numbers, starting from cyclotomic.stet. Claims are on the calls themselves, and those about several calls are in laws.stet |
| geometry/ | Points, lines, segments, polygons and drawings |
| algebra/ | The private arithmetic: whole numbers, sums of roots, their one stored form, and bounds on their values |
| theory/ | The mathematics behind the claims, none of which is compiled into a program |
| proofs/ | What the prover saved from its longer searches |
| tests/ | The quick tests, by subject, with their models and helpers. Those that need private names are beside their module |
| test/ | The slow scripts. A `large_` one checks the answers for the largest inputs, and a `cost_of_` one limits a job's time and memory |
| demo/ | The Penrose tiling, with a dot on each star of five thick rhombuses |
| bench/ | The benchmark behind the times for numbers in COSTS.md |

A file whose name ends in `_proofs` has only lemmas, so you can skip it when you read the code. `stet test` runs the quick tests. Before a change lands, run `stet prove --thorough` and `stet test --thorough --scripts`, and keep the rules in [NOTES.md](NOTES.md).
