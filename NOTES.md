# Notes

## Open questions
- **What does the chosen integer type limit?** It's read here as limiting answers, and not the
  working. So a call reports overflow only if its answer doesn't fit, and a comparison never does.
  Otherwise a value times its own reciprocal could overflow on the way to 1.
- **How large may a number under a root be?** `sqrt` takes an Int whatever the chosen type, since
  nobody knows a quick way to find the square factors of much larger numbers. Products of roots can
  go beyond that.
- **May a division be refused for its cost?** The spec gives no limit, but the reciprocal of a sum of
  20 unrelated roots has half a million huge terms, and would never finish. So a divisor with over 12
  independent roots fails with `:too_many_roots`, unless the caller raises `max_roots`. That refuses
  some easy answers, such as `x.div(x)` and 0 divided by x, and the ratio of two ordinary 100-step
  paths on a small grid.
- **Should a division's terms be limited too?** Only its independent roots are, so one within the
  limit can be slow. The reciprocal of the reciprocal of √1 + √2 + … + √40 takes over two minutes. A
  limit on terms would refuse that at once, along with answers that a caller may be glad to wait for.
- **Should zero's places be limited?** Its digits fit every type, so `decimal` writes as many as it's
  asked for. With 2^50 places it runs out of memory, where any other `Surd<Int>` reports overflow. A
  limit would have to be made up, and would be an exception to rule 6.

## Rules that must always hold
1. Equal numbers always print the same expression, and different numbers never do.
2. Adding, subtracting, multiplying and dividing give the exact answer.
3. Any nonzero value times its reciprocal is exactly one.
4. A comparison gives the true order, however close the two values are.
5. A floor is exact, and every decimal digit is correct.
6. An answer that doesn't fit the chosen type is reported as overflow, and one that fits never is.

## Other rules
- A negative number that rounds to zero prints without a sign, as in `0.00`.
