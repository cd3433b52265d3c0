# Reviews

## 2027-01-08, at 7243973
I found no wrong answer and no panic, and one bug of speed and memory. Times are for a built caller, with up to four running at once on four cores.

### What I tried
- 15,000 random drawings with pens, and 61,000 each of segment pairs and polygons, against a separate model in mpmath at 400 digits. They had overlaps, lone points, near ties, very fine turns, huge and tiny scales, and the least and greatest pens. Each drawing was also reordered, reversed and partly repeated.
- 40,000 random quotients, with their text, signs, floats and hashes, including turns and coefficients at and beyond the ends of Int.
- Both sides of both limits on division, the ends of the floats' range, and building a `Segment` or a `Line` that breaks its rule, which doesn't compile.
- The times of stars, string art, spirals, hatching, grids and long sums.

### Bug: adding roots of many different divisions takes minutes, or gigabytes
**Input:** a walk whose step k points 1/k of a turn around.

```stet
var position = zero
for k in 1..=2000 { position = position.add(root(1, k)) }
```

**Right:** a few seconds at most. README.md says that time and memory follow the number of terms "and not the division", and the answer has only 2,039 terms. Its warning about many small primes is about getting far more terms, which doesn't happen here. A walk of 2,000 different roots of order 1,000,000,007 takes 0.2 s. Even with the prime order 2^3217 - 1, which has more digits than this answer's order, it takes 4 s and 9 MB.

**What it did:** it took 244 s and 283 MB. Twice the steps take 8 to 12 times as long. One call of `sum` gives the same answer in under a second, but needs as much memory. For k up to 4,000, `sum` needs 1.9 GB, for an answer of 4,117 terms.

### For the owner to decide
README.md or NOTES.md allows each of these, but each could hurt a user.

1. **An overlap silently loses a pen.** Draw (0, 0)–(4, 0) with pen 1, and a fold line (1, 0)–(3, 0) with pen 2. All three edges get pen 1, and nothing shows that there was a fold. This is the open question in NOTES.md.
2. **A star with a large prime number of points takes minutes.** I stopped `cut_up` of the 997 segments `root(k, 997)`–`root(k + 2, 997)` after 450 s, though its crossings are all turns of one, which `meet` gives in 0.7 s. With 1,000 points it takes 1.3 s.
3. **Slanting hatch lines take minutes, though they never meet.** The segments (k, 0)–(0, k), for k from 1 to 5,000, take 138 s. Turned by an eighth of a turn, they take 0.4 s.
4. **Strokes that retrace a line take minutes and gigabytes.** The segments (0, 0)–(k, 0), for k from 1 to 4,000, take 130 s and 1.8 GB to give 4,000 edges. README.md warns of that time, but not of the memory.
5. **A division inside the limit can seem to hang, even if its answer is short.** With x as `2 + root(1, 10_007)`, I stopped `x.mul(i).div(x)` after 400 s. The answer is `i`.
6. **Two modest divisions are enough to make a whole drawing fail.** The chords `root(1, 359)`–`root(180, 359)` and `root(89, 360)`–`root(271, 360)` are too fine to cross, with spacing 64,620. The error doesn't say which two segments to change.
