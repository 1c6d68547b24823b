# Reviews

## 2027-01-07, at 744f1f1

I found no wrong answer and no panic, and one call that takes minutes where seconds would do.

### What I tried
All of it was from a separate program that added the package with `stet add`.
- 48,000 generated calls against an exact model in Python, comparing the printed text or the failure.
  They covered arithmetic, sums, comparisons, Map keys, digits in every rounding, most places, exact
  roots and both kinds of distance. They used the four integer types and an unsigned byte of my own,
  with numbers at the ends of each range, ties, near ties and low values of `max_roots`. All agreed,
  including on which calls are refused for too many roots or as too hard.
- 6,000 roots of squares and near squares whose radicands share many primes. Every call ended, and
  every root squared back to its number.
- README.md's two examples, 2⁵⁶ places, numbers that agree to 100,000 digits, and powers of √2 - 1 and
  its like that nearly cancel.
- The time of long sums, divisions, roots and distances, changing one thing at a time.

### Bug: a long sum of plain fractions takes minutes to report overflow
**Input.** A million terms of the series 1/(1 + n²), in the default type:

```stet
Surd.sum(List.filled_by(1_000_000, i => Surd<Int>.fraction(1, 1 + (i + 1) * (i + 1))))
```

**The right answer** is `:overflow`, within seconds. README.md recommends `sum` for long lists. It gives
2 s for a million roots, and 0.2 s for 100,000 with different denominators that overflow. Seconds are
enough here too: a check in Python took 0.2 s to show that no fraction of Ints is this total.

**What it did.** It gave `:overflow` after 557 s. The time grows with about the square of the list's
length, and README.md doesn't warn of it.

| Terms, for n from 1 | 100,000 | 300,000 | 1,000,000 |
|-|-|-|-|
| 1/(1 + n²) | 5 s | 56 s | 557 s |
| 1/n² | 0.8 s | 6 s | 54 s |
| √n/(1 + n²), for comparison | | | 1.5 s |

### Known gaps, for the owner to decide
README.md names each of these, so I don't count them as bugs.
1. **A distance between whole points can be too hard, though its answer fits.** (0, 0) to
   (4194338000, 27263197) is 2097169√4000169, which fits an Int, but it fails with `:root_too_hard`. Its
   digits are still on offer. Of 200 random points with coordinates up to 10¹⁰, 20 were too hard from
   (0, 0), though all of those would have overflowed anyway. With coordinates up to 2·10⁹, none was.
2. **A division can be slow with far fewer than the "thousands of terms" that README.md warns of.** Add
   up (10¹⁸ + n⁷)√n, for the first 100 square-free n that have no prime above 37. That fits an Int, and
   its reciprocal takes 25 s and 340 MB to overflow. With 300 random terms of that size it took 67 s.
   README.md also said that a division of hundreds of terms that overflows stays within a few megabytes,
   which is only tested for a short divisor.
3. **A distance's digits can take gigabytes, even in an Int.** Let x be the sum of √(1 + n²), for n from
   1 to 3,000. Three places from (0, 0) to (x, 0) take 7 s and 1.5 GB, where x's own take 0.01 s.
   README.md gives that much memory only for a refused exact distance.
4. **Zero's places aren't limited.** In an Int, 100,000,000 places of 0 give 100 MB of text, where any
   other number overflows at once. So a caller that relies on overflow to limit a count from outside
   can run out of memory.

## 2027-01-07, at 01de36e

I looked where the review above didn't. I found no wrong answer and no panic, but there's one kind of
call that doesn't return, and one that takes minutes where seconds would do.

### What I tried
All of it was from separate programs that added the package with `stet add`.
- Long chains of steps in `big.Integer`, timed against Python's `Fraction`: powers, Wallis's product, a
  running total and a continued fraction. The digits agreed wherever the chain finished.
- An integer type of my own that has a lower limit and no upper one.
- 62,000 sets of integers of up to 1,500 limbs, built from runs of zeros, ones and other edge values,
  to reach the checks that panic. Their lowest terms, floors, roots, order and digits agreed with Python.
- 7,776 cases in the four integer types, built as native code, as JavaScript and as WebAssembly. All
  three printed the same.
- A Surd as a constant and in several tasks at once, and equal Points in a Set. All worked.
- Products of thousands of terms, and comparisons of fractions with a million digits.

### Bug 1: with an integer type that has no largest value, over 100 places never come back
**Input.** A caller's own type for 0, 1, 2 and so on, which is the range of `big.Nat`:

```stet
type Natural { value: Integer }

Natural is Whole {
  is_bounded = true
  fn to_big(self) -> Integer { @value }
  fn from_big(n: Integer) -> Natural? { if n.negative { none } else { Natural { value: n } } }
}

fn main() { Console.print(Surd<Natural>.sqrt(2).decimal(101)) }
```

**The right answer** is √2 to 101 places, `1.41421356…64157273`, at once. README.md allows any type
that meets `Whole`, and this one does all that it asks. Its range has no gaps and includes 0 and 1, and
it can't hold every integer, so `is_bounded` is true. The digits fit the type.

**What it did.** It gave 100 places at once. For 101 it was still running when I stopped it after 8
minutes, and its memory had grown to 1.5 GB. I stopped each of these after a minute:
- `Surd<Natural>.whole(1).decimal(101)`
- `root_decimal(101)` of √2, and `distance_decimal` from (0, 0) to (1, 1) with 101 places. Both give 100
  places at once.
- `max_places()` of √2, which should be none, since there's no limit.

With `is_bounded = false`, √2's 101 places and `max_places()` are right and come at once. But `Whole`
says that false is for a type that can hold every integer.

### Bug 2: multiplying or adding a small fraction, step by step, takes minutes
**Input.** A tutor's (1 + 1/n)ⁿ, for n = 10,000. Interest that's compounded 10,000 times is the same loop.

```stet
var total = Surd<Integer>.whole(1)
for _ in 0..10_000 { total = total.mul(Surd.fraction(10_001, 10_000)) }
Console.print(total.decimal(20))
```

**The right answer** is `2.71814592682522486403`, within a second or so. The same loop takes 0.5 s with
Python's `Fraction`, which also keeps lowest terms at each step. This package takes 0.07 s if the
numerators and denominators are multiplied apart, and divided once. The answer has only 40,000 digits
above and below the line, and README.md gives 0.5 s for a million digits of √2.

**What it did.** It gave those digits after 67 s. Twice the steps take seven or eight times as long.
README.md doesn't warn that `mul` can be slow, and there's no call like `sum` for a product or a power.
Other chains are slow too:

| In `big.Integer`, one step at a time | Steps | This package | Python's `Fraction` |
|-|-|-|-|
| (1 + 1/n)ⁿ | 5,000 | 10 s | |
| | 10,000 | 67 s | 0.5 s |
| | 20,000 | stopped after 480 s | 1.9 s |
| Wallis's product for π, 2 · 4/3 · 16/15 · 36/35 … | 30,000 | 210 s | 2.7 s |
| x = 1 + 1/x, from 1 | 30,000 | 35 s | 0.3 s |
| Each running total of 1 + 1/2 + 1/3 … | 30,000 | 24 s | 0.8 s |

### Gaps, for the owner to decide
README.md doesn't name these, but they took seconds at the sizes I tried, so I don't count them as bugs.
1. **A product of long sums can take gigabytes to overflow, even in an i32.** Let x be the sum of √n for
   the 4,000 numbers from 100,000. `x.mul(x)` takes 17 s and 1.2 GB to report overflow, and with 2,000
   terms it takes 2.4 s and 320 MB. README.md warns of this for `div` and distances, but not for `mul`.
2. **Comparing a very long fraction is slow, even with a number that's far from it.** Comparing 5 with a
   fraction near √2 takes 7 s if that has a million digits above and below the line, and 0.09 s if it
   has 100,000.
