# Notes

## Open questions
1. Should `max_places` give up on a type that has no limit on one side, but doesn't say so? It can't
   tell that from a very large limit, so today it searches forever. Stopping at some size would give
   a wrong answer for a type that's larger.

## Rules that must always hold
1. Equal numbers always print the same expression, and different numbers never do.
2. Adding, subtracting, multiplying and dividing give the exact answer.
3. Any nonzero value times its reciprocal is exactly one.
4. A comparison gives the true order, however close the two values are.
5. A floor is exact, and every decimal digit is correct, of a number or of its square root.
6. An answer that doesn't fit the chosen type is reported as overflow, and one that fits never is.
7. An exact root is never negative, and times itself is exactly the number given.
8. The root of x times x is x without its sign, unless it overflows, or is refused for too many roots
   or as too hard. It's never said not to exist.
9. A root is never too hard if the number given would fit an Int, or is the square of a fraction or
   of a whole number.
10. A distance is the same from either end. The exact one is never negative, and is zero just if the
    points are equal.
11. The exact distance times itself is exactly the sum of the differences' squares.
12. Every digit of a distance is correct.

## Other rules
- A negative number that rounds to zero prints without a sign, as in `0.00`.
- The integer type limits answers, and not the working. So a comparison never overflows.
- `Surd.sqrt` takes an Int, whatever the chosen type.
- A divisor with over 12 independent roots is refused, unless the caller raises `max_roots`. There are
  no exceptions, even for `x.div(x)` or for 0 divided by x.
- A division's terms aren't limited, however long it takes.
- Zero's places aren't limited, and nor are those of its root.
- A number's places are limited by the end of the type that's on its own side of 0, even while its
  digits are all zeros. So -1/1000 has 2 places in a type that starts at 0.
- An exact root's failures come in this order: a negative number, too many roots, no such root, too
  hard, and overflow. So a number that has no exact root is told so, however large it is.
- A root's digits are only refused for a negative number, or else for overflow.
- A root's refusal for too many roots is a failure of its own, `:too_many_nested_roots`, apart from a
  divisor's `:too_many_roots`.
- An exact distance is refused just as the exact root of its square would be, in the same order and
  words. `max_roots` counts that square's roots. There's no exception for points on a level or upright
  line.
- Only a distance has to fit the type, and not its square or the differences.
- A distance's digits are only refused for overflow, when they don't fit the points' type. Zero's
  places aren't limited here either.
