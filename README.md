# surds

Exact numbers built from fractions and square roots of integers, for Stet programs. It pulls out
square factors, clears roots from denominators, and finds signs, floors and decimal digits without
any floats.

Add it to your project with `stet add PATH/TO/THIS/FOLDER local/surds`, and then:

```stet
import big
import local/surds { Surd }

fn main() {
  // Which path is longer?
  first = Surd.sum([Surd.sqrt(10), Surd.sqrt(11)])
  second = Surd.sum([Surd.sqrt(5), Surd.sqrt(18)])
  Console.print("{first.compare(second)}")  // 1
  Console.print("{first.sub(second)}")  // √10 + √11 - 3√2 - √5

  golden = Surd.whole(1).add(Surd.sqrt(5)).div(Surd.whole(2))
  Console.print("{golden.reciprocal()}")  // (√5 - 1)/2
  Console.print("{golden.floor()}")  // 1
  Console.print(golden.decimal(18))  // 1.618033988749894848

  // An Int has no room for a 19th place, but a wider type does.
  Console.print(golden.decimal(19) catch e { "{e}" })  // the answer doesn't fit the integer type
  Console.print(golden.convert<big.Integer>().decimal(30))  // 1.618033988749894848204586834365
}
```

demo/main.stet is a longer example, with paths that floats put in the wrong order.

## A distance, both ways

Some distances simplify, and every distance has digits.

```stet
import local/surds { Point, Surd }

fn main() {
  // This is a side of a 12-sided polygon, in a circle of radius 1.
  half = Surd.fraction(1, 2)
  start = Point { x: Surd.whole(1), y: Surd.whole(0) }
  next = Point { x: Surd.sqrt(3).mul(half), y: half }
  Console.print("{start.distance(next)}")  // (√6 - √2)/2
  Console.print(start.distance_decimal(next, 9))  // 0.517638090

  // An octagon's side doesn't simplify.
  corner = Point { x: Surd.sqrt(2).mul(half), y: Surd.sqrt(2).mul(half) }
  label = "{start.distance(corner)}" catch :no_exact_root {
    "about {start.distance_decimal(corner, 4, :half_up)}"
  }

  Console.print(label)  // about 0.7654
}
```

## Calls

| Call | What it gives |
|-|-|
| `Surd.whole(n)`, `Surd.fraction(n, d)`, `Surd.sqrt(n)` | A number, from Ints |
| `Surd.from_integer(n)` | A whole number, from the chosen integer type |
| `add`, `sub`, `mul`, `div`, `neg`, `reciprocal` | The exact answer |
| `square_root()` | The exact root, if it's a sum of fractions times roots of whole numbers |
| `Surd.sum(values)` | A list's total, much faster than adding one by one |
| `==`, `is_zero()`, `is_rational()` | Exact tests. A Surd can be a Map's key |
| `a.compare(b)`, `sign()` | -1, 0 or 1. These never fail |
| `floor()`, `ceiling()` | An integer |
| `decimal(places)`, `scaled(places)` | Digits as text (`1.732`) or as an integer (`1732`). They're cut off, unless you also pass a rounding such as `:half_even` |
| `max_places()` | The most places that fit, or none if there's no limit |
| `root_floor()`, `root_ceiling()`, `root_decimal(places)`, `root_scaled(places)`, `root_max_places()` | The same for the number's square root, whether or not that's exact or fits |
| `"{x}"` | The expression: positive terms first, then by radicand, over one denominator |
| `terms()`, `denominator()` | Its parts, for writing it another way |
| `convert<U>()` | The same number with another integer type |
| `Point { x, y }` | A point in the plane, from two numbers of the same type |
| `a.distance(b)` | The exact distance between two points, if it simplifies |
| `a.distance_decimal(b, places)` | Its digits as text, whether or not it does. This takes a rounding too |

A call that fails gives a `Problem`: `:overflow`, `:division_by_zero`, `:negative_root` or
`:too_many_roots`. A root's digits only fail with `:negative_root` or `:overflow`. `square_root` fails
with the first of these that applies:

| Problem | When |
|-|-|
| `:negative_root` | The number is negative |
| `:too_many_nested_roots` | It has over 12 independent roots, unless you raise the limit, as in `x.square_root(max_roots: 14)` |
| `:no_exact_root` | Its root doesn't simplify, like that of 1 + √2 |
| `:root_too_hard` | It has an exact root, but its square factors can't be found (see below) |
| `:overflow` | It has an exact root, but that doesn't fit the type |

`distance` fails in the same way, going by the number under its root, which is the sum of the two
differences' squares. It takes `max_roots` too. That number is never negative, and doesn't have to fit
the type. `distance_decimal` only fails with `:overflow`, when its digits don't fit.

## The integer type

A plain `Surd` uses Int. You can also choose `Surd<i32>`, `Surd<i128>` or `Surd<big.Integer>`, or a
type of your own that meets the trait `Whole`. A number's coefficients, radicands and denominator
have to fit in that type, as do floors and digits. So √2 has 9 places in an i32, 18 in an Int and 38
in an i128.

The working is done in integers of any size, so a call reports overflow only if its answer doesn't
fit. With `big.Integer` nothing overflows, and it's up to you to limit input from outside.

If your own type is limited on one side only, say so with `has_largest = false` or
`has_smallest = false`. Both are the same as `is_bounded` unless you set them.

```stet
import big { Integer }
import local/surds { Surd, Whole }

// This holds the integers from -100 upward.
type Balance { value: Integer }

Balance is Whole {
  is_bounded = true
  has_largest = false
  fn to_big(self) -> Integer { @value }
  fn from_big(n: Integer) -> Balance? {
    if n.add_int(100).negative { none } else { Balance { value: n } }
  }
}

expect Surd<Balance>.sqrt(2).max_places() is none
expect Surd<Balance>.whole(1).sub(Surd.sqrt(2)).max_places() == 2  // It's -0.41…
```

Only `max_places` and `root_max_places` need to be told. The package can't tell a side with no limit
from one with a very large limit, so if you leave that line out, they search that side forever.

## What it costs

A sign is read from rough integer bounds if it can be, and otherwise settled by repeated squaring.
Squaring gets slow beyond six independent roots, so there the bounds are narrowed until they decide.
Both ways are exact. (√2 + √3 + √6 has two independent roots, since √6 is √2·√3.)

Two fractions are compared by multiplying across. Long numbers with roots are estimated first, and
only subtracted if they're extremely near.

Adding, subtracting, multiplying or dividing a long number and a short fraction takes time in
proportion to the length. Keeping lowest terms between two long numbers takes its square, and so can
dividing by a long number that has roots.

With a type that has a largest value, `sum` takes a few seconds for a million fractions, whether the
total fits or overflows. With any other, a total that's long takes the square of its length.

Dividing is the costly operation, since each independent root in the divisor can double the answer's
terms and their length. A divisor with more than 12 fails with `:too_many_roots`, unless you raise
the limit, as in `a.div(b, max_roots: 14)`. Within the limit, a division can still take minutes if
the divisor has thousands of terms, or take gigabytes if the dividend has.

An exact root's work grows about fourfold with each independent root, and also with the length of
the number's coefficients. A root's digits cost about as much as twice as many of the number's own.

An exact distance starts by squaring both differences, even if it's then refused. So its time and
memory grow with the square of the number of terms in the points. A distance's digits cost about as
much as the coordinates' own. But if it's on a rounding's boundary, or extremely near one, they need
that squaring too.

**When a root is too hard.** Two whole numbers may have to be factored: the denominator, and the
greatest common divisor of the coefficients. Each loses the primes below 2²¹ (2,097,152), and those
under the number's own roots. If what's left of either is neither a perfect square nor below 2⁶³,
the root fails with `:root_too_hard`. So that never happens to a number that would fit a `Surd<Int>`,
nor to the square of a fraction or a whole number. A refusal takes about 0.3 ms for each digit.
A distance's square can be beyond an Int where its points aren't, so the exact distance from (0, 0) to
(10000000000, 19) is too hard.

Zero and its root have any number of places in every type, so limit a count of places that comes
from outside. Otherwise `decimal`, `root_decimal` and `distance_decimal` can run out of memory.

| Job | Rough time |
|-|-|
| One operation on numbers of two terms | 0.2 to 3 µs |
| The root of the largest prime Int | 6 ms |
| Adding up √1 to √1000000 | 2 s |
| Comparing that total with a fraction that's within 10⁻⁹ of it | 0.4 s |
| A million digits of √2 | 0.5 s |
| Adding up 100,000 roots with different denominators, to an overflow | 0.2 s |
| Adding up a million plain fractions in an Int, whether they cancel or overflow | 2 to 4 s |
| The same in an i128, with denominators of 38 digits | 8 s |
| Adding up 1/n in a `big.Integer`, for n up to a million | 6 s |
| Multiplying or dividing by 10001/10000, 10,000 times over | 0.1 s |
| 30,000 steps of a running total of 1/n, or of taking x to 1 + 1/x | 0.2 s |
| Taking x to 1 + 1/x 30,000 times, from 1 + √2 | 3 s |
| Dividing one whole number of a million digits by another, in lowest terms | 6 s |
| Comparing that fraction with 5, with another like it, or with a root that matches all its digits | 0.1 ms, 20 ms or 0.3 s |
| Dividing by a sum of 12 small roots, or of 12 roots of 19-digit numbers | 0.1 s, or 0.5 s |
| Dividing 10,000 terms by a sum of 12 roots, to an overflow | 0.5 s |
| Dividing 3,500 terms by a sum of 12 roots, where the answer fits | 9 s and 550 MB |
| Dividing by 4,096 terms that have 12 independent roots | 90 s or more |
| 10,000 exact roots of 2 - √3, or their digits to 9 places | 70 ms, or 20 ms |
| A million digits of the root of 2 - √2 | 1.3 s |
| The exact root of a fraction of two 19-digit primes | 8 ms |
| Refusing a number of 38, 1,000 or 100,000 digits as too hard | 30 ms, 0.3 s or 30 s |
| The exact root of the square of a sum of 13 small roots, or of 13 roots of 19-digit numbers | 2 s, or 6 s |
| The exact root of 4,096 terms that have 12 independent roots, or finding that there's none | 20 s, or 3 s |
| The exact root of 256 terms of 1,900 digits that nearly cancel | 6 s |
| 10,000 exact sides of the 12-sided polygon above, or their digits to 9 places | 150 ms, or 50 ms |
| A distance's digits, from a point with 3,000 or 100,000 terms | 1 ms, or 40 ms |
| Refusing an exact distance for too many roots, with 100, 1,000 or 3,000 terms | 6 ms, 1 s, or 16 s and 1.5 GB |

## What's proved, and what's tested

These are proved, of every call that returns:
- **Equal numbers print the same.** Two numbers are `==` exactly when they have the same value, and
  then they print the same expression. No radicand has a square factor, no root comes twice, no
  coefficient is 0, and the denominator is positive and in lowest terms.
- **Arithmetic is exact.** That's `whole`, `from_integer`, `fraction`, `sqrt`, `convert`, `neg`,
  `add`, `sub`, `mul`, `div`, `reciprocal` and `sum`.
- **`terms`, `denominator` and `is_rational` describe the number correctly.**
- **A value times its reciprocal is exactly one,** and that product never overflows. The reciprocal
  itself can overflow, or be refused for having too many roots.
- **`compare`, `sign` and `is_zero` are right,** however close the values are. So the order never
  contradicts itself.
- **`floor`, `ceiling` and `scaled` are rounded correctly,** with each of the seven roundings.
  `decimal` is written from the integer that `scaled` gives.
- **An exact root is never negative, and times itself is exactly the number given.**
- **`:no_exact_root` is never said of a number that has one.** A root that overflows or is too hard
  does exist. So the root of x² is x without its sign, unless it overflows, has too many roots or is
  too hard.
- **A root's digits are rounded correctly,** in the same way as a number's own, and agree with the
  exact root's if there is one. They only fail for a negative number, or with overflow.
- **An exact distance is never negative, and times itself is exactly the sum of the differences'
  squares.** It's zero exactly when the points are equal, and then it's never refused.
  `:no_exact_root` is never said of a distance that simplifies.
- **A distance's digits are rounded correctly,** as a root's are, and only fail with overflow.
- **A distance is the same from either end.** So are its digits, and so is any failure.
- **Overflow is reported exactly when the answer doesn't fit,** unless the call was first refused for
  too many roots or as too hard. When `max_places` or `root_max_places` gives a number, that many
  places fit, and no more do. It gives none just for 0, or where the type says that it has no limit
  on the number's side of 0.
- **Dividing by 0 gives `:division_by_zero`, and a negative number's root gives `:negative_root`.**
  Nothing else gives either.

They hold for the four integer types, and for one of your own if it does what `Whole` asks. The rules
are in proved.stet, and beside each call in surds.stet.

The proofs stop here:
- **They don't say that a call ends, how long it takes, or that it doesn't panic.** That's only tested.
- **They rest on definitions,** since the prover has no real numbers. theory/sums.stet, numbers.stet,
  order.stet, roundings.stet, squares.stet and distances.stet say in integers what a sum, a product, a
  sign, a rounding, a square root and a distance are. As a check on those, it's proved that √n is above
  a fraction that isn't negative just if n is above its square.
- They assume the claims of Stet's `big` and standard library, which are proved separately.

These are checked on every call, and a wrong answer would panic: the integer square root that bounds
and roots start from, that dividing by a common factor leaves no remainder, and that no step in
finding a common factor goes below 0.

These are only tested:
- **The text.** An expression and a decimal are read back, to see that they say the right number. So
  it's tested, and not proved, that different numbers never print alike, and that the point is in
  the right place.
- **Which divisors fail with `:too_many_roots`,** against a plain count. So it's also only tested that
  `div` and `reciprocal` accept the rest.
- **Which roots and distances fail with `:too_many_nested_roots` or `:root_too_hard`.** So it's only
  tested that a number that fits an Int, or a fraction's square, is never too hard.
- **Cost.** With an Int or an i128, a sum of thousands of terms stays within a few megabytes. So does
  dividing hundreds of terms by a sum of 8 or 9 roots, where the answer overflows, and so do the
  digits of a distance with thousands of terms. There are limits on the time of those digits, of long
  sums of fractions, of steps with a short fraction, of long comparisons, and of digits in a type
  that's limited on one side. But a small integer type doesn't limit all the work: a divisor of 100
  terms can take hundreds of megabytes to overflow, and a product of thousands of terms over a
  gigabyte.

The tests also compare generated calculations, roots, distances and every rounding with a model that
works to 600 places. They try the ends of the integer types, and numbers that agree to 3,000 digits.
The scripts in test/ run large sums, divisions, roots, distances, decimals, chains of steps and
comparisons. The gate doesn't run slow/roots.stet, which has the largest roots and times the small
ones, or slow/sums.stet, which times sums of a million fractions.
