# Notes

## Rules that must always hold
1. Arithmetic is exact. Five turns of 72 degrees bring me back to where I started, and sine squared plus cosine squared is exactly one, however large the numbers get.
2. A number is stored in the coarsest division of the circle that expresses it. Equal numbers have the same stored form and the same hash, however I made them, even as quotients or crossings, so a vertex is never in my map twice. Different numbers never compare equal.
3. A number is called real or rational exactly when it is, and never because it's close.
4. I can divide by any number but zero, unless the divisor is over its limit and the quotient isn't rational. Just then I get `TooFineToDivide`, and my program goes on. Whenever a division answers, multiplying back gives what I had.
5. The float that I draw is the nearest one to the exact value.
6. A point is called on a line, a segment or a boundary exactly when it is, and a crossing lies exactly on both lines or segments.
7. Geometry always answers, however large or close the points are, with two exceptions. Two equal points make no line. And I get `TooFineToDivide` for a crossing just when it's an irrational part of the way along both lines or segments, and I couldn't divide 1 by the cross product of their directions.
8. A cut-up drawing covers exactly the points that I drew. Its edges meet only at their ends, and no vertex lies within an edge. Cutting up those edges never fails, and gives just them again, in the same order and with the same pens.
9. Each edge gets the lowest of the pens that I drew the whole of it with, so I choose the winner by numbering. Pens make no difference to the vertices, the edges, their order or an error.
10. Reordering, reversing or repeating segments never changes what they share, how they're cut up, which pen an edge gets, or whether that fails. If several pairs are too fine, I get the error of one of them, and always of the same one.
11. The demo has a dot just where five thick rhombuses make a star.

## Other rules
- "The coarsest division" may use negative coefficients. So -1 has order 1, a sixth of a turn has order 3, and an order is never twice an odd number.
- A lone root is stored as one term, though it may be as the negative of the opposite root. So `root(1, 6)` prints as `-root(2, 3)`.
- Zero to the power 0 is 1.
- A real number that's too small for any float converts to a zero with its own sign. One that's halfway between two floats goes to the even one.
- `compare` fails if either number isn't real, even when their difference is.
- A hash is the same in every run. It's FNV-1a of the number's text, so it isn't safe against someone who wants collisions.
- A line isn't parallel to itself, or to any line that's the same.
