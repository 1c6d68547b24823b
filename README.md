# surds

This Stet package calculates exactly with fractions and square roots of whole numbers, such as
(1 + √5)/2. It's for programs like geometry tools and math tutors, which need to know whether one path
is really longer than another, or to show an answer in its simplest form.

You can add, subtract, multiply, divide and compare these numbers, take their square roots, and find
distances between points. The package pulls out square factors, clears roots from denominators, and
gives as many correct decimal digits as your integer type can hold. It never uses floats.

## Getting started

Add the package to your project with `stet add PATH/TO/THIS/FOLDER local/surds`. This program then
prints what its comments show.

```stet
import big
import local/surds { Surd }

fn main() {
  // Which path is longer?
  first = Surd.sum([Surd.sqrt(10), Surd.sqrt(11)])
  second = Surd.sum([Surd.sqrt(5), Surd.sqrt(18)])
  Console.print("{first.compare(second)}")  // 1
  Console.print("{first.sub(second)}")  // √10 + √11 - 3√2 - √5

  golden = Surd.whole(1).add(Surd.sqrt(5)).div(Surd.whole(2))
  Console.print("{golden.reciprocal()}")  // (√5 - 1)/2
  Console.print("{golden.floor()}")  // 1
  Console.print(golden.decimal(18))  // 1.618033988749894848

  // An Int has no room for a 19th place, but a wider type does.
  Console.print(golden.decimal(19) catch e { "{e}" })  // the answer doesn't fit the integer type
  Console.print(golden.convert<big.Integer>().decimal(30))  // 1.618033988749894848204586834365
}
```

demo/main.stet is a longer example, with paths that floats put in the wrong order.

## A distance, both ways

Some distances simplify, and every distance has digits.

```stet
import local/surds { Point, Surd }

fn main() {
  // This is a side of a 12-sided polygon, in a circle of radius 1.
  half = Surd.fraction(1, 2)
  start = Point { x: Surd.whole(1), y: Surd.whole(0) }
  next = Point { x: Surd.sqrt(3).mul(half), y: half }
  Console.print("{start.distance(next)}")  // (√6 - √2)/2
  Console.print(start.distance_decimal(next, 9))  // 0.517638090

  // An octagon's side doesn't simplify.
  corner = Point { x: Surd.sqrt(2).mul(half), y: Surd.sqrt(2).mul(half) }
  label = "{start.distance(corner)}" catch :no_exact_root {
    "about {start.distance_decimal(corner, 4, :half_up)}"
  }

  Console.print(label)  // about 0.7654
}
```

## Calls

| Call | What it gives |
|-|-|
| `Surd.whole(n)`, `Surd.fraction(n, d)`, `Surd.sqrt(n)` | A number, from Ints, whichever integer type you chose |
| `Surd.from_integer(n)` | A whole number, from the chosen integer type |
| `add`, `sub`, `mul`, `div`, `neg`, `reciprocal` | The exact answer |
| `square_root()` | The exact root, if it's a sum of fractions times roots of whole numbers |
| `Surd.sum(values)` | A list's total, much faster than adding one by one |
| `==`, `is_zero()`, `is_rational()` | Exact tests. A Surd can be a Map's key |
| `a.compare(b)`, `sign()` | -1, 0 or 1. These never fail |
| `floor()`, `ceiling()` | An integer |
| `decimal(places)`, `scaled(places)` | Digits as text (`1.732`) or as an integer (`1732`). They're cut off, unless you also pass a rounding such as `:half_even` |
| `max_places()` | The most places that fit, or none if there's no limit |
| `root_floor()`, `root_ceiling()`, `root_decimal(places)`, `root_scaled(places)`, `root_max_places()` | The same for the number's square root, whether or not that's exact or fits |
| `"{x}"` | The expression: positive terms first, then by radicand, over one denominator |
| `terms()`, `denominator()` | Its parts, for writing it another way |
| `convert<U>()` | The same number with another integer type |
| `Point { x, y }` | A point in the plane, from two numbers of the same type |
| `a.distance(b)` | The exact distance between two points, if it simplifies |
| `a.distance_decimal(b, places)` | Its digits as text, whether or not it does. This takes a rounding too |

A call that fails gives a `Problem`: `:overflow`, `:division_by_zero`, `:negative_root` or
`:too_many_roots`. A root's digits only fail with `:negative_root` or `:overflow`. `square_root` fails
with the first of these that applies:

| Problem | When |
|-|-|
| `:negative_root` | The number is negative |
| `:too_many_nested_roots` | It has over 12 independent roots, unless you raise the limit, as in `x.square_root(max_roots: 14)` |
| `:no_exact_root` | Its root doesn't simplify, like that of 1 + √2 |
| `:root_too_hard` | It has an exact root, but its square factors can't be found (see below) |
| `:overflow` | It has an exact root, but that doesn't fit the type |

`distance` fails in the same way, going by the number under its root, which is the sum of the two
differences' squares. It takes `max_roots` too. That number is never negative, and doesn't have to fit
the type. `distance_decimal` only fails with `:overflow`, when its digits don't fit.

## The integer type

A plain `Surd` uses Int. You can also choose `Surd<i32>`, `Surd<i128>` or `Surd<big.Integer>`, or a
type of your own that meets the trait `Whole`. A number's coefficients, radicands and denominator
have to fit in that type, as do floors and digits. So √2 has 9 places in an i32, 18 in an Int and 38
in an i128.

The working is done in integers of any size, so a call reports overflow only if its answer doesn't
fit. With `big.Integer` nothing overflows.

If your own type is limited on one side only, say so with `has_largest = false` or
`has_smallest = false`. Both are the same as `is_bounded` unless you set them.

```stet
import big { Integer }
import local/surds { Surd, Whole }

// This holds the integers from -100 upward.
type Balance { value: Integer }

Balance is Whole {
  is_bounded = true
  has_largest = false
  fn to_big(self) -> Integer { @value }
  fn from_big(n: Integer) -> Balance? {
    if n.add_int(100).negative { none } else { Balance { value: n } }
  }
}

expect Surd<Balance>.sqrt(2).max_places() is none
expect Surd<Balance>.whole(1).sub(Surd.sqrt(2)).max_places() == 2  // It's -0.41…
```

## What it costs

| Job | Rough time |
|-|-|
| One operation on numbers of two terms | 0.2 to 3 µs |
| A small exact root or distance, or its digits to 9 places | 2 to 15 µs |
| Multiplying by a short fraction, 10,000 times over | 0.1 s |
| Dividing by a sum of 12 roots | 0.1 to 0.5 s |
| A million digits of √2 | 0.5 s |
| Adding up a million roots, or a million fractions in an Int, with `sum` | 2 to 4 s |

## Limits and warnings

The package refuses two kinds of call, even where the answer would fit.

- **There are too many roots.** Each independent root can double a quotient's terms, and makes an exact
  root about four times as slow. (√2 + √3 + √6 has two independent roots, since √6 is √2·√3.) So a
  divisor with more than 12 fails with `:too_many_roots`, and a number under an exact root with
  `:too_many_nested_roots`. You can raise the limit, as in `a.div(b, max_roots: 14)`.
- **A root is too hard.** An exact root may have to factor two whole numbers: the denominator, and the
  greatest common divisor of the coefficients. Each loses the primes below 2²¹ (2,097,152), and those
  under the number's own roots. If what's left of either is neither a perfect square nor below 2⁶³,
  the root fails with `:root_too_hard`. That never happens to a number that would fit a `Surd<Int>`,
  nor to the square of a fraction or a whole number. But a distance's square can be beyond an Int
  where its points aren't, so the exact distance from (0, 0) to (10000000000, 19) is too hard. You can
  still have its digits.

Nothing else limits a call's time or memory, and **a small integer type limits the answer, but not
always the work.** So if your input comes from outside, limit its terms, its digits and its places.

- **A product can take over a gigabyte.** Squaring a sum of 4,000 roots takes about 15 s and 1.2 GB to
  overflow, even in an i32.
- **A division can be slow with just 100 terms,** if their coefficients are large. The reciprocal of
  100 terms with 19-digit coefficients and 12 independent roots takes 25 s or more, and over 300 MB, to
  overflow an Int. A divisor with thousands of terms can take minutes, and such a dividend gigabytes.
- **An exact distance squares both differences,** even if it's then refused. With 3,000 terms that
  takes 16 s and 1.5 GB. A distance's digits usually cost about as much as the coordinates' own, but
  they need that squaring too if the distance is on a rounding's boundary, or extremely near one.
- **An exact root can take tens of seconds.** One with 4,096 terms takes 20 s, and refusing a number of
  100,000 digits as too hard takes 30 s.
- **Keeping lowest terms between two long numbers takes the square of their length,** which is 6 s
  for a million digits. So can dividing by a long number that has roots, and a `sum` with a long total
  in a type that has no largest value.
- **Places can use up your memory.** Zero has any number of them in every type, whether it's a number,
  a root or a distance, and so has every number in a `big.Integer`.
- **A type that's limited on one side has to say so** before you call `max_places` or
  `root_max_places`. They can't tell a side with no limit from one with a very large limit, so without
  `has_largest = false` or `has_smallest = false` they search that side forever. No other call needs
  to be told.

## What's proved, and what's tested

These are proved, of every call that returns:
- **Equal numbers print the same.** Two numbers are `==` exactly when they have the same value, and
  then they print the same expression. No radicand has a square factor, no root comes twice, no
  coefficient is 0, and the denominator is positive and in lowest terms.
- **Arithmetic is exact.** That's `whole`, `from_integer`, `fraction`, `sqrt`, `convert`, `neg`,
  `add`, `sub`, `mul`, `div`, `reciprocal` and `sum`.
- **`terms`, `denominator` and `is_rational` describe the number correctly.**
- **A value times its reciprocal is exactly one,** and that product never overflows. The reciprocal
  itself can overflow, or be refused for having too many roots.
- **`compare`, `sign` and `is_zero` are right,** however close the values are. So the order never
  contradicts itself.
- **`floor`, `ceiling` and `scaled` are rounded correctly,** with each of the seven roundings.
  `decimal` is written from the integer that `scaled` gives.
- **An exact root is never negative, and times itself is exactly the number given.**
- **`:no_exact_root` is never said of a number that has one.** A root that overflows or is too hard
  does exist. So the root of x² is x without its sign, unless it overflows, has too many roots or is
  too hard.
- **A root's digits are rounded correctly,** in the same way as a number's own, and agree with the
  exact root's if there is one. They only fail for a negative number, or with overflow.
- **An exact distance is never negative, and times itself is exactly the sum of the differences'
  squares.** It's zero exactly when the points are equal, and then it's never refused.
  `:no_exact_root` is never said of a distance that simplifies.
- **A distance's digits are rounded correctly,** as a root's are, and only fail with overflow.
- **A distance is the same from either end.** So are its digits, and so is any failure.
- **Overflow is reported exactly when the answer doesn't fit,** unless the call was first refused for
  too many roots or as too hard. When `max_places` or `root_max_places` gives a number, that many
  places fit, and no more do. It gives none just for 0, or where the type says that it has no limit
  on the number's side of 0.
- **Dividing by 0 gives `:division_by_zero`, and a negative number's root gives `:negative_root`.**
  Nothing else gives either.

They hold for the four integer types, and for one of your own if it does what `Whole` asks. The rules
are in proved.stet, and beside each call in surds.stet and api/.

The proofs stop here:
- **They don't say that a call ends, how long it takes, or that it doesn't panic.** That's only tested.
- **They rest on definitions,** since the prover has no real numbers. theory/sums.stet, numbers.stet,
  order.stet, roundings.stet, squares.stet and distances.stet say in integers what a sum, a product, a
  sign, a rounding, a square root and a distance are. As a check on those, it's proved that √n is above
  a fraction that isn't negative just if n is above its square.
- They assume the claims of Stet's `big` and standard library, which are proved separately.

These are checked on every call, and a wrong answer would panic: the integer square root that bounds
and roots start from, that dividing by a common factor leaves no remainder, and that no step in
finding a common factor goes below 0.

These are only tested:
- **The text.** An expression and a decimal are read back, to see that they say the right number. So
  it's tested, and not proved, that different numbers never print alike, and that the point is in
  the right place.
- **Which divisors fail with `:too_many_roots`,** against a plain count. So it's also only tested that
  `div` and `reciprocal` accept the rest.
- **Which roots and distances fail with `:too_many_nested_roots` or `:root_too_hard`.** So it's only
  tested that a number that fits an Int, or a fraction's square, is never too hard.
- **Cost.** With an Int or an i128, a sum of thousands of terms stays within a few megabytes. So does
  dividing hundreds of terms by a sum of 8 or 9 roots, where the answer overflows, and so do the
  digits of a distance with thousands of terms. There are limits on the time of those digits, of long
  sums of fractions, of steps with a short fraction, of long comparisons, and of digits in a type
  that's limited on one side. All of those are in tests/costs.tests.

The tests also compare generated calculations, roots, distances and every rounding with a model that
works to 600 places. They try the ends of the integer types, and numbers that agree to 3,000 digits.
The scripts in test/ run large sums, divisions, roots, distances, decimals, chains of steps and
comparisons. The gate doesn't run slow/roots.stet, which has the largest roots and times the small
ones, or slow/sums.stet, which times sums of a million fractions.

## Finding your way around

| Where | What's there |
|-|-|
| surds.stet and api/ | The calls that other programs make, with their claims |
| exact/ | The working, in integers of any size |
| proved.stet | The rules that span several calls |
| theory/ | What the claims mean, and the mathematics behind them. It imports none of the code |
| proofs/ and exact/proofs/ | Lemmas about the code |
| surds.tests and tests/ | The tests, with a file for each subject. They share helpers.stet, overlaps.tests and ranges.tests |
| test/ and slow/ | Scripts that run the largest inputs |
