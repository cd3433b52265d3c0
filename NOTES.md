# Notes

## Open questions about the spec
None.

## Rules that must always hold
1. Arithmetic is exact. Five turns of 72 degrees bring me back to where I started, and sine squared plus cosine squared is exactly one, however large the numbers get.
2. Equal numbers have the same stored form and the same hash, however I made them, so a vertex is never in my map twice. Different numbers never compare equal.
3. A number is stored in the coarsest division of the circle that expresses it.
4. A number is called real or rational exactly when it is, and never because it's close.
5. I can divide by any number but zero, unless the divisor is over its limit and the quotient isn't rational. Just then I get `TooFineToDivide`, and my program goes on. Whenever a division answers, multiplying back gives what I had, and the answer is the same key in a map as any equal number.
6. The float that I draw is the nearest one to the exact value.
7. A point is called on a line, a segment or a boundary exactly when it is. A crossing lies exactly on both, and is the same key in a map as any equal number.
8. A cut-up drawing covers exactly the points that I drew. Its edges meet only at their ends, and no vertex lies within an edge.
9. Reordering, reversing or repeating segments never changes what they share, how they're cut up, which pen an edge gets, or whether that fails.
10. Geometry always answers, however large or close the points are, with two exceptions. Two equal points make no line. And I get `TooFineToDivide` for a crossing just when it's an irrational part of the way along both lines or segments, and I couldn't divide 1 by the cross product of their directions.
11. An edge never comes with a pen that I didn't draw the whole of that edge with.
12. With pens, I get just the vertices and edges that I get without them, in the same order, or else the same error.
13. Where segments overlap, an edge gets the lowest of their pens, so I choose the winner by numbering.
14. Cutting up a cut-up drawing's edges never fails, and gives just those edges again, in the same order and with the same pens.
15. The demo has a dot just where five thick rhombuses make a star.

## Other rules
- "The coarsest division" may use negative coefficients. So -1 has order 1, a sixth of a turn has order 3, and an order is never twice an odd number.
- Zero to the power 0 is 1.
- A real number that's too small for any float converts to a zero with its own sign. One that's halfway between two floats goes to the even one.
- `compare` fails if either number isn't real, even when their difference is.
- A lone root is stored as one term, though it may be as the negative of the opposite root. So `root(1, 6)` prints as `-root(2, 3)`.
- A hash is the same in every run. It's FNV-1a of the number's text, so it isn't safe against someone who wants collisions.
- A line isn't parallel to itself, or to any line that's the same.
- If several pairs in a drawing are too fine, the error is that of one of them, and it's the same one in whatever order the segments come.
