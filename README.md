# surds

Exact numbers built from fractions and square roots of integers, for Stet programs. It pulls out
square factors, clears roots from denominators, and finds signs, floors and decimal digits without
any floats.

Add it to your project with `stet add PATH/TO/THIS/FOLDER local/surds`, and then:

```stet
import big
import local/surds { Surd }

fn main() {
  // Which path is longer?
  first = Surd.sum([Surd.sqrt(10), Surd.sqrt(11)])
  second = Surd.sum([Surd.sqrt(5), Surd.sqrt(18)])
  Console.print("{first.compare(second)}")  // 1
  Console.print("{first.sub(second)}")  // √10 + √11 - 3√2 - √5

  golden = Surd.whole(1).add(Surd.sqrt(5)).div(Surd.whole(2))
  Console.print("{golden.reciprocal()}")  // (√5 - 1)/2
  Console.print("{golden.floor()}")  // 1
  Console.print(golden.decimal(18))  // 1.618033988749894848

  // An Int has no room for a 19th place, but a wider type does.
  Console.print(golden.decimal(19) catch e { "{e}" })  // the answer doesn't fit the integer type
  Console.print(golden.convert<big.Integer>().decimal(30))  // 1.618033988749894848204586834365
}
```

demo/main.stet is a longer example, with paths that floats put in the wrong order.

## Calls

| Call | What it gives |
|-|-|
| `Surd.whole(n)`, `Surd.fraction(n, d)`, `Surd.sqrt(n)` | A number, from Ints |
| `Surd.from_integer(n)` | A whole number, from the chosen integer type |
| `add`, `sub`, `mul`, `div`, `neg`, `reciprocal` | The exact answer |
| `Surd.sum(values)` | A list's total, much faster than adding one by one |
| `==`, `is_zero()`, `is_rational()` | Exact tests. A Surd can be a Map's key |
| `a.compare(b)`, `sign()` | -1, 0 or 1. These never fail |
| `floor()`, `ceiling()` | An integer |
| `decimal(places)`, `scaled(places)` | Digits as text (`1.732`) or as an integer (`1732`). They're cut off, unless you also pass a rounding such as `:half_even` |
| `max_places()` | The most places that fit, or none if there's no limit |
| `"{x}"` | The expression: positive terms first, then by radicand, over one denominator |
| `terms()`, `denominator()` | Its parts, for writing it another way |
| `convert<U>()` | The same number with another integer type |

A call that fails gives a `Problem`: `:overflow`, `:division_by_zero`, `:negative_root` or
`:too_many_roots`.

## The integer type

A plain `Surd` uses Int. You can also choose `Surd<i32>`, `Surd<i128>` or `Surd<big.Integer>`, or a
type of your own that meets the trait `Whole`. A number's coefficients, radicands and denominator
have to fit in that type, as do floors and digits. So √2 has 9 places in an i32, 18 in an Int and 38
in an i128.

The working is done in integers of any size, so a call reports overflow only if its answer doesn't
fit. With `big.Integer` nothing overflows, and it's up to you to limit input from outside.

## What it costs

A sign is read from rough integer bounds if it can be, and otherwise settled by repeated squaring.
Squaring gets slow beyond six independent roots, so there the bounds are narrowed until they decide.
Both ways are exact. (√2 + √3 + √6 has two independent roots, since √6 is √2·√3.)

Dividing is the costly operation, since each independent root in the divisor can double the answer's
terms and their length. A divisor with more than 12 fails with `:too_many_roots`, unless you raise
the limit, as in `a.div(b, max_roots: 14)`.

| Job | Rough time |
|-|-|
| One operation on numbers of two terms | 0.3 to 4 µs |
| The root of the largest prime Int | 6 ms |
| Adding up √1 to √1000000 | 2 s |
| Comparing that total with a fraction that's within 10⁻⁹ of it | 0.4 s |
| A million digits of √2 | 0.5 s |
| Dividing by a sum of 12 small roots, or of 12 roots of 19-digit numbers | 0.3 s, or 17 s |

## What's proved, and what's tested

These are proved:
- Pulling the square factors out of an Int keeps its value, and leaves none under the root.
- A number's terms are in order, with no root twice and no zero coefficient, and its denominator is
  positive.
- Whenever `add` or `sub` returns an answer, it's exact.
- The bounds that signs and digits are read from do enclose the sum of roots. That rests on an integer
  square root, which is checked on every call.

The rest is only tested: multiplying, dividing, `sum`, lowest terms, printing, when overflow is
reported, squaring, and getting from the bounds to an order, a floor or digits. So it's tested, and
not proved, that equal numbers print the same, that a value times its reciprocal is one, and that a
comparison gives the true order. The tests compare generated calculations with a model that works
to 600 places, and try the ends of the integer types, and sums that agree to over 70 digits.
