# Notes

## Rules that must always hold
1. Equal numbers always print the same expression, and different numbers never do.
2. Adding, subtracting, multiplying and dividing give the exact answer. So any nonzero value times its
   reciprocal is exactly one.
3. A comparison gives the true order, however close the two values are.
4. A floor is exact, and every decimal digit is correct, of a number, its square root or a distance.
5. An answer that doesn't fit the chosen type is reported as overflow, and one that fits never is.
6. An exact root or distance is never negative. Times itself, a root is exactly the number given, and
   a distance is exactly the sum of the differences' squares.
7. The root of x times x is x without its sign, unless it overflows, or is refused for too many roots
   or as too hard. It's never said not to exist.
8. A root is never too hard if the number given would fit an Int, or is the square of a fraction or
   of a whole number.
9. A distance is the same from either end, and the exact one is zero just if the points are equal.

## Other rules
- A negative number that rounds to zero prints without a sign, as in `0.00`.
- A number's places are limited by the end of the type that's on its own side of 0, even while its
  digits are all zeros. So -1/1000 has 2 places in a type that starts at 0.
- `max_roots` has no exceptions, even for `x.div(x)`, for 0 divided by x, or for the distance between
  points on a level or upright line.
