# Reviews

## 2027-01-08, at 7243973
I found no wrong answer and no panic, and one bug of speed and memory. Times are for a built caller, with up to four running at once on four cores.

### What I tried
- 15,000 random drawings with pens, and 61,000 each of segment pairs and polygons, against a separate model in mpmath at 400 digits. They had overlaps, lone points, near ties, very fine turns, huge and tiny scales, and the least and greatest pens. Each drawing was also reordered, reversed and partly repeated.
- 40,000 random quotients, with their text, signs, floats and hashes, including turns and coefficients at and beyond the ends of Int.
- Both sides of both limits on division, the ends of the floats' range, and building a `Segment` or a `Line` that breaks its rule, which doesn't compile.
- The times of stars, string art, spirals, hatching, grids and long sums.

### Bug: adding roots of many different divisions takes minutes, or gigabytes
**Input:** a walk whose step k points 1/k of a turn around.

```stet
var position = zero
for k in 1..=2000 { position = position.add(root(1, k)) }
```

**Right:** a few seconds at most. README.md says that time and memory follow the number of terms "and not the division", and the answer has only 2,039 terms. Its warning about many small primes is about getting far more terms, which doesn't happen here. A walk of 2,000 different roots of order 1,000,000,007 takes 0.2 s. Even with the prime order 2^3217 - 1, which has more digits than this answer's order, it takes 4 s and 9 MB.

**What it did:** it took 244 s and 283 MB. Twice the steps take 8 to 12 times as long. One call of `sum` gives the same answer in under a second, but needs as much memory. For k up to 4,000, `sum` needs 1.9 GB, for an answer of 4,117 terms.

### For the owner to decide
README.md or NOTES.md allows each of these, but each could hurt a user.

1. **An overlap silently loses a pen.** Draw (0, 0)–(4, 0) with pen 1, and a fold line (1, 0)–(3, 0) with pen 2. All three edges get pen 1, and nothing shows that there was a fold. This is the open question in NOTES.md.
2. **A star with a large prime number of points takes minutes.** I stopped `cut_up` of the 997 segments `root(k, 997)`–`root(k + 2, 997)` after 450 s, though its crossings are all turns of one, which `meet` gives in 0.7 s. With 1,000 points it takes 1.3 s.
3. **Slanting hatch lines take minutes, though they never meet.** The segments (k, 0)–(0, k), for k from 1 to 5,000, take 138 s. Turned by an eighth of a turn, they take 0.4 s.
4. **Strokes that retrace a line take minutes and gigabytes.** The segments (0, 0)–(k, 0), for k from 1 to 4,000, take 130 s and 1.8 GB to give 4,000 edges. README.md warns of that time, but not of the memory.
5. **A division inside the limit can seem to hang, even if its answer is short.** With x as `2 + root(1, 10_007)`, I stopped `x.mul(i).div(x)` after 400 s. The answer is `i`.
6. **Two modest divisions are enough to make a whole drawing fail.** The chords `root(1, 359)`–`root(180, 359)` and `root(89, 360)`–`root(271, 360)` are too fine to cross, with spacing 64,620. The error doesn't say which two segments to change.

## 2027-01-08, a second review, at 16ede08
I found no wrong answer and no panic in the package. There's one bug of speed, one of memory, and wrong dots in the demo's picture. Times are for a built caller in another project, with up to four running at once on four cores.

### What I tried
- Answers fed back in: 8,445 inverses of inverses, of sums of roots with many symmetries, and drawings cut up a second time, with and without pens.
- 10,000 sums full of tied coefficients, shuffled, rebuilt from their terms, and turned there and back.
- Known answers: the number of vertices among the diagonals of each regular polygon up to 24 sides, and 8,100 fractions of numbers at or next to powers of two, against Python's.
- A Set of numbers and a `Drawing` as a caller's constants, and a caller's generated test values.
- The demo's picture: its tiles' angles, pairs and total area, and its dots.
- Time and memory, for orders with many small primes, many different denominators, hashes of long numbers, a polar grid, and close points in an awkward order.

### Bug 1: cutting up four edges again takes over nine minutes
**Input:** a cross, with one stroke tilted by a second of arc.

```stet
flat = Segment(integer(-2), integer(2))
tilted = Segment(i.neg(), i.neg().add(integer(2).mul(i).rotate(1, 1_296_000)))
drawing = cut_up([flat, tilted])
again = cut_up(drawing.edges)
```

**Right:** the same 5 vertices and 4 edges, in seconds. The first cut takes 1.4 s, and the second has no new crossing to find. Anyone who adds to a cut-up drawing makes this call. The crossing has 120,960 terms, but README.md says that time follows the number of terms, and none of its costs to watch says that it can grow with their square.

**What it did:** I stopped it after 540 s. I also stopped a lone `drawing.edges[0].touches(drawing.edges[1])` after 300 s, though those two have an end in common. With a tilt of ten seconds of arc, the first cut takes 0.2 s, and the second gives the right answer in 59 s.

### Bug 2: `area` and `sum` need gigabytes for plain fractions
**Input:** a polygon with 30,000 rational corners on a quarter of the unit circle, or a sum of 100,000 small fractions. `at` is README.md's.

```stet
area = Polygon { corners: List.filled_by(30_000, k => at(30_000, k).div(at(30_000, -k))) }.area()
total = sum(List.filled_by(100_000, k => fraction(1, k + 1)))
```

**Right:** tens of megabytes. README.md says that memory follows the terms in the arguments and the result, and these answers print in 281 KB and 87 KB. Python's fractions work out that area in 22 MB. Calling `sum` on 250 fractions at a time, and then on those sums, takes 0.4 s and 22 MB.

**What it did:** the area needed 5.0 GB, and the sum 5.2 GB and 11 s. Twice the input needs four times the memory. This resembles the first review's bug, but here the order is never above 4, so check both after a fix.

### Bug 3: most of the demo's dots aren't on stars
**Input:** build and run demo/main.stet, as README.md says.

**Right:** 56 dots. That file says there's "a dot wherever five thick rhombuses make a star", and the picture has 56 such vertices.

**What it did:** it drew 151. Of the other 95, 35 are where four thick rhombuses meet, as at (-72.95, 0) in the SVG, and 60 are where three do, as at (-236.07, 0). Thin ones fill the rest of the turn. The tiles themselves are right.

### For the owner to decide
README.md or NOTES.md allows each of these, but each could hurt a user.

1. **A drawing that can be cut up at once can fail in two stages.** Draw (-2, 0)–(2, 0), and two upward strokes of length 2: one from (-1, -1) turned by 1/359, and one from (1, -1) turned by 1/360. Cut that up, and add to its edges a third such stroke, from (0, -1) and turned by 1/12. Cutting those up fails as too fine, with spacing 64,620. The four whole strokes give 11 vertices.
2. **A negative power can seem to hang when the inverse is quick.** `cos(1, 1_296_000).pow(-1)` takes 0.4 s. I stopped `pow(-2)` after 540 s.
3. **A spacing with only small primes can take minutes too.** README.md warns of a large prime factor, and gives 1 s for the inverse of `2 + root(1, 50_000)`. I stopped that of `2 + root(1, 45_045)`, whose largest prime is 13, after 300 s.
