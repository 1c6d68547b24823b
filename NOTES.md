# Notes

## Open questions
- **Is a root's refusal for too many roots the same failure as a divisor's?** It has to be in words
  that suit a root, while a division keeps its own, and one failure has only one message. So it's a
  case of its own, `:too_many_nested_roots`, with the same count, limit and `max_roots`. The
  alternative is to share `:too_many_roots`, and take "the divisor" out of a division's message.

## Rules that must always hold
1. Equal numbers always print the same expression, and different numbers never do.
2. Adding, subtracting, multiplying and dividing give the exact answer.
3. Any nonzero value times its reciprocal is exactly one.
4. A comparison gives the true order, however close the two values are.
5. A floor is exact, and every decimal digit is correct, of a number or of its square root.
6. An answer that doesn't fit the chosen type is reported as overflow, and one that fits never is.
7. An exact root is never negative, and times itself is exactly the number given.
8. The root of x times x is x without its sign, unless it overflows, or is refused for too many roots
   or as too hard. It's never said not to exist.
9. A root is never too hard if the number given would fit an Int, or is the square of a fraction or
   of a whole number.

## Other rules
- A negative number that rounds to zero prints without a sign, as in `0.00`.
- The integer type limits answers, and not the working. So a comparison never overflows.
- `Surd.sqrt` takes an Int, whatever the chosen type.
- A divisor with over 12 independent roots is refused, unless the caller raises `max_roots`. There are
  no exceptions, even for `x.div(x)` or for 0 divided by x.
- A division's terms aren't limited, however long it takes.
- Zero's places aren't limited, and nor are those of its root.
- An exact root's failures come in this order: a negative number, too many roots, no such root, too
  hard, and overflow. So a number that has no exact root is told so, however large it is.
- A root's digits are only refused for a negative number, or else for overflow.
