# Notes

## Open questions about the spec
- It names no limit on how finely the circle is divided, so there is none. Would the owner rather have a limit, for numbers that come from strangers? Dividing by a sum of roots of order n can give nearly n terms, and running out of memory stops the program. With a limit, `div` could fail in a way that a caller can catch.
- Does the stored form have to be short? Today one `rotate` can take 62 terms to 1.7 million, if the order has seven odd primes (see Costs in README.md). The reduction could choose by the length of its result, and not by the commonest corner. That would slow down ordinary sums, and change some numbers' text and hashes.
- "The coarsest division that expresses them" is taken to allow negative coefficients. So -1 has order 1, a sixth of a turn has order 3, and an order is never twice an odd number.

## Rules that must always hold
1. Arithmetic is exact. Five turns of 72 degrees bring me back to where I started, and sine squared plus cosine squared is exactly one, however large the numbers get.
2. Equal numbers have the same stored form and the same hash, however I made them, so a vertex is never in my map twice. Different numbers never compare equal.
3. A number is stored in the coarsest division of the circle that expresses it.
4. A number is called real or rational exactly when it is, and never because it's close.
5. I can divide by any number but zero, if its inverse fits in memory, and multiplying back gives what I had.
6. The float that I draw is the nearest one to the exact value.

## Other rules
- Zero to the power 0 is 1.
- A real number that's too small for any float converts to a zero with its own sign. One that's halfway between two floats goes to the even one.
- `compare` fails if either number isn't real, even when their difference is.
- A lone root is stored as one term, though it may be as the negative of the opposite root. So `root(1, 6)` prints as `-root(2, 3)`.
- A hash is the same in every run. It's FNV-1a of the number's text, so it isn't safe against someone who wants collisions.
