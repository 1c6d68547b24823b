# Reviews

## 2027-01-07, at 744f1f1

I found no wrong answer and no panic, and one call that takes minutes where seconds would do.

### What I tried
All of it was from a separate program that added the package with `stet add`.
- 48,000 generated calls against an exact model in Python, comparing the printed text or the failure.
  They covered arithmetic, sums, comparisons, Map keys, digits in every rounding, most places, exact
  roots and both kinds of distance. They used the four integer types and an unsigned byte of my own,
  with numbers at the ends of each range, ties, near ties and low values of `max_roots`. All agreed,
  including on which calls are refused for too many roots or as too hard.
- 6,000 roots of squares and near squares whose radicands share many primes. Every call ended, and
  every root squared back to its number.
- README.md's two examples, 2⁵⁶ places, numbers that agree to 100,000 digits, and powers of √2 - 1 and
  its like that nearly cancel.
- The time of long sums, divisions, roots and distances, changing one thing at a time.

### Bug: a long sum of plain fractions takes minutes to report overflow
**Input.** A million terms of the series 1/(1 + n²), in the default type:

```stet
Surd.sum(List.filled_by(1_000_000, i => Surd<Int>.fraction(1, 1 + (i + 1) * (i + 1))))
```

**The right answer** is `:overflow`, within seconds. README.md recommends `sum` for long lists. It gives
2 s for a million roots, and 0.2 s for 100,000 with different denominators that overflow. Seconds are
enough here too: a check in Python took 0.2 s to show that no fraction of Ints is this total.

**What it did.** It gave `:overflow` after 557 s. The time grows with about the square of the list's
length, and README.md doesn't warn of it.

| Terms, for n from 1 | 100,000 | 300,000 | 1,000,000 |
|-|-|-|-|
| 1/(1 + n²) | 5 s | 56 s | 557 s |
| 1/n² | 0.8 s | 6 s | 54 s |
| √n/(1 + n²), for comparison | | | 1.5 s |

### Known gaps, for the owner to decide
README.md names each of these, so I don't count them as bugs.
1. **A distance between whole points can be too hard, though its answer fits.** (0, 0) to
   (4194338000, 27263197) is 2097169√4000169, which fits an Int, but it fails with `:root_too_hard`. Its
   digits are still on offer. Of 200 random points with coordinates up to 10¹⁰, 20 were too hard from
   (0, 0), though all of those would have overflowed anyway. With coordinates up to 2·10⁹, none was.
2. **A division can be slow with far fewer than the "thousands of terms" that README.md warns of.** Add
   up (10¹⁸ + n⁷)√n, for the first 100 square-free n that have no prime above 37. That fits an Int, and
   its reciprocal takes 25 s and 340 MB to overflow. With 300 random terms of that size it took 67 s.
   README.md also said that a division of hundreds of terms that overflows stays within a few megabytes,
   which is only tested for a short divisor.
3. **A distance's digits can take gigabytes, even in an Int.** Let x be the sum of √(1 + n²), for n from
   1 to 3,000. Three places from (0, 0) to (x, 0) take 7 s and 1.5 GB, where x's own take 0.01 s.
   README.md gives that much memory only for a refused exact distance.
4. **Zero's places aren't limited.** In an Int, 100,000,000 places of 0 give 100 MB of text, where any
   other number overflows at once. So a caller that relies on overflow to limit a count from outside
   can run out of memory.
