// Exact square roots, and each way that one can fail.

import big { Integer }
import surds { Surd, Whole }
import ./overlaps { Terms, independent_roots, sum_of }
import ./helpers { Exact, primes, sqrt, sum_of_roots }

// Adds up coefficient·√radicand for each pair.
fn number<T: Whole>(terms: [(Int, Int)]) -> Surd<T> {
  Surd.sum(terms.map(((coefficient, radicand)) => {
    Surd<T>.whole(coefficient).mul(Surd.sqrt(radicand))
  }))
}

fn root_of(terms: [(Int, Int)]) -> Text { "{number<Int>(terms).square_root()}" }

fn root_of_fraction(numerator: Int, denominator: Int) -> Text {
  "{Surd<Int>.fraction(numerator, denominator).square_root()}"
}

test root_of_fraction {
  3, 4  => "√3/2"
  8, 27 => "2√6/9"
  12, 1 => "2√3"
  0, 1  => "0"
}

test "a nested root is written without nesting" {
  expect root_of([(3, 1), (2, 2)]) == "1 + √2"
  expect root_of([(3, 1), (-2, 2)]) == "√2 - 1"
  expect root_of([(2, 1), (-1, 3)]) == "(√6 - √2)/2"
  expect root_of([(4, 1), (1, 15)]) == "(√6 + √10)/2"
  expect root_of([(10, 1), (2, 6), (-2, 10), (-2, 15)]) == "√2 + √3 - √5"
  expect root_of([(12, 1), (-4, 2), (-2, 3)]) == "1 + √2 + √3 - √6"
  expect root_of([(1_000_000_000_000_000_002, 1), (2_000_000_000, 2)]) == "1000000000 + √2"
}

test "a nested root can have a fraction under it" {
  expect "{Surd<Int>.fraction(7, 4).add(sqrt(3)).square_root()}" == "(2 + √3)/2"
}

test "a root that doesn't simplify says so" {
  expect root_of([(1, 2)]) fails :no_exact_root
  expect root_of([(1, 1), (1, 2)]) fails :no_exact_root
  expect root_of([(3, 1), (1, 2)]) fails :no_exact_root
  expect root_of([(2, 1), (each(-1, 1), 2)]) fails :no_exact_root

  // Here a² - b² has an exact root, but its primes are the sum's own, or some of a radicand's.
  expect root_of([(5, 1), (1, 5)]) fails :no_exact_root
  expect root_of([(5, 1), (1, 15)]) fails :no_exact_root
}

test "a negative number fails before anything else, however near 0 it is" {
  expect root_of([(3, 2), (1, 5), (-1, 10), (-1, 11)]) fails :negative_root
  expect root_of([(Int.min_value(), 1)]) fails :negative_root
  expect sum_of_roots<Int>(primes[..13]).neg().square_root() fails :negative_root
}

test "too many independent roots are refused, unless the caller allows them" {
  expect sum_of_roots<Int>(primes[..13]).square_root() fails :too_many_nested_roots(12)
  expect sum_of_roots<Int>(primes[..13]).square_root(max_roots: 13) fails :no_exact_root
  expect sum_of_roots<Int>(primes[..12]).square_root() fails :no_exact_root

  // It's the number's roots that count, and not its root's.
  root = sum_of_roots<Int>(primes[..4])
  expect root.mul(root).square_root(max_roots: 2) fails :too_many_nested_roots(2)
  expect root.mul(root).square_root(max_roots: 3) == root
  expect Surd<Int>.whole(2).square_root(max_roots: 0) == Surd.sqrt(2)
}

test "a root overflows only if it exists and doesn't fit" {
  fraction = Surd<i32>.fraction(46_349, 46_351)
  expect fraction.square_root() fails :overflow
  expect root_of_fraction(46_349, 46_351) == "√2148322499/46351"
  expect fraction.mul(number([(3, 1), (1, 2)])).square_root() fails :no_exact_root
}

// The two largest primes in an Int.
const large = [Int.max_value() - 24, Int.max_value() - 164]

test "a number that would fit an Int is never too hard" {
  fraction = Surd<Int>.fraction(large[0], large[1])
  expect fraction.square_root() fails :overflow
  expect "{fraction.convert<i128>().square_root()}" == "√{i128(large[0]) * large[1]}/{large[1]}"

  // This is (1 + √p)², over another large prime.
  root = number<Integer>([(1, 1), (1, large[0])]).div(Surd.sqrt(large[1]))
  expect root.mul(root).convert<Int>().square_root() fails :overflow
  expect root.mul(root).square_root() == root
}

test "any square times any fraction has a root, if it would fit an Int" (
  terms: [(i8, u8)],
  numerator: u32,
  denominator: Int,
) {
  if denominator == 0 { return }
  base = number<Integer>(terms.first_items(4).map(term => (Int(term.0), Int(term.1))))
  fraction = Exact.fraction(Int(numerator) * denominator.sign(), denominator)
  square = base.mul(base).mul(fraction)
  small = square.convert<Int>() catch :overflow { return }

  root = square.square_root()
  expect root.mul(root) == square and root.sign() >= 0
  expect ("{small.square_root()}" catch e { "{e}" }) == ("{root.convert<Int>()}" catch e { "{e}" })
}

test "the square of a fraction of any size is never too hard" {
  root = Surd.from_integer(Integer.from_int(10).pow(25).add_int(7)).div(Surd.whole(3))
  expect "{root.mul(root).square_root()}" == "10000000000000000000000007/3"

  longer = Surd.from_integer(Integer.from_int(large[0]).pow(41).add_int(2)).div(root)
  expect longer.mul(longer).square_root() == longer
}

test "a root that needs a huge number's factors is too hard, but only if it exists" {
  product = Surd<i128>.whole(large[0]).mul(Surd.whole(large[1]))
  expect product.square_root() fails :root_too_hard
  expect product.reciprocal().square_root() fails :root_too_hard
  expect product.neg().square_root() fails :negative_root
  expect product.mul(number([(2, 1), (1, 3)])).square_root() fails :root_too_hard
  expect product.mul(number([(2, 1), (1, 2)])).square_root() fails :no_exact_root
  expect product.root_floor() == 9_223_372_036_854_775_712
}

test "a root is refused just if it has more independent roots than the limit" (terms: Terms) {
  (value, count) = (sum_of(terms), independent_roots(terms))
  positive = value.mul(Surd.whole(value.sign()))
  root = positive.square_root(max_roots: count) catch :no_exact_root { Exact.whole(0) }
  expect root.is_zero() or root.mul(root) == positive
  if count > 0 {
    expect positive.square_root(max_roots: count - 1) fails :too_many_nested_roots(count - 1)
  }
}

// Squaring hides the primes that are under every root. The two large ones together are beyond the
// limit that README.md gives, and only they are.
test "the root of x times x is x without its sign" (terms: Terms, denominator: u16) {
  value = sum_of(terms).mul(Surd.fraction(1, Int(denominator) + 1))
  both = Integer.from_int(overlaps.factors[3]).mul_int(overlaps.factors[4])
  hides_both =
    value.terms().all(term => term.radicand.magnitude.gcd(both.magnitude) == both.magnitude)
  if hides_both and not value.is_zero() {
    expect value.mul(value).square_root() fails :root_too_hard
  } else {
    expect value.mul(value).square_root() == value.mul(Surd.whole(value.sign()))
  }
}

// None of these has an exact root: √2, 1 + √2, 2 + √2, 3 + √2, 5 + √5, 5 + √15 and 1 + √2 + √3.
const inexact: List<(Int, List<Int>)> = [
  (0, [2]),
  (1, [2]),
  (2, [2]),
  (3, [2]),
  (5, [5]),
  (5, [15]),
  (1, [2, 3]),
]

test "a square times a number with no exact root has none" (terms: Terms, pick: u8) {
  (whole, radicands) = inexact[Int(pick) % inexact.size]
  factor = Surd.sum(radicands.map(n => Exact.sqrt(n))).add(Surd.whole(whole))
  value = sum_of(terms)
  if not value.is_zero() {
    expect value.mul(value).mul(factor).square_root() fails :no_exact_root
  }
}

// This is the schoolbook rule.
test "a + b√r has an exact root just if a² - b²r is a square" {
  r = each(2, 3, 5, 6, 15, 30)
  for a in 1..=40 {
    for b in -12..=12 {
      value = Exact.whole(a).add(Exact.sqrt(r).mul(Surd.whole(b)))
      gap = a * a - b * b * r
      if gap >= 0 and gap.isqrt() * gap.isqrt() == gap {
        expect value.square_root().mul(value.square_root()) == value
      } else if gap < 0 and b < 0 {
        expect value.square_root() fails :negative_root
      } else {
        expect value.square_root() fails :no_exact_root
      }
    }
  }
}
