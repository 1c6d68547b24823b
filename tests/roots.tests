// The proofs don't say that dividing, squaring and taking a root come to an end, or which numbers
// are refused. Those depend on how radicands overlap, so these tests vary that.

import big { Integer }
import surds { Surd }
import ./helpers { Exact }

// Each bit says whether one of these is under a root. All five together are beyond 64 bits.
const primes = [2, 3, 251, 4_294_967_291, 1_000_000_000_039]

type Bits = Int where 0 <= it < 32
type Terms = List<(i8, Bits)> where it.size <= 8

fn root(bits: Bits) -> Exact {
  var root = Exact.whole(1)
  for i, prime in primes {
    if (bits >> i) & 1 == 1 { root = root.mul(Surd.sqrt(prime)) }
  }

  root
}

fn sum_of(terms: Terms) -> Exact {
  Surd.sum(terms.map(((coefficient, bits)) => root(bits).mul(Surd.whole(coefficient))))
}

// Multiplying k independent roots in every way makes 2^k different ones.
fn independent_roots(terms: Terms) -> Size {
  var products = Set.of([0])
  for (_, bits) in terms {
    is_canceled = terms.sum(term => if term.1 == bits { Int(term.0) } else { 0 }) == 0
    if not is_canceled {
      products.extend(products.keys().map(product => product ^ bits))
    }
  }

  products.size.trailing_zeros()
}

test "a divisor is refused just if it has more independent roots than the limit" (terms: Terms) {
  (value, count) = (sum_of(terms), independent_roots(terms))
  if value.is_zero() { return }
  expect value.reciprocal(max_roots: count).mul(value) == Surd.whole(1)
  if count > 0 {
    expect value.reciprocal(max_roots: count - 1) fails :too_many_roots(count - 1)
  }
}

test "squaring settles a number against its own first 50 places" (terms: Terms) {
  value = sum_of(terms)
  scale = Surd.from_integer(Integer.from_int(10).pow(50))
  below = Surd.from_integer(value.scaled(50, :floor)).div(scale)
  expect value.compare(below) == if value.is_rational() { 0 } else { 1 }
  expect value.compare(below.add(scale.reciprocal())) == -1
}

test "a root is refused just if it has more independent roots than the limit" (terms: Terms) {
  (value, count) = (sum_of(terms), independent_roots(terms))
  positive = value.mul(Surd.whole(value.sign()))
  root = positive.square_root(max_roots: count) catch :no_exact_root { Exact.whole(0) }
  expect root.is_zero() or root.mul(root) == positive
  if count > 0 {
    expect positive.square_root(max_roots: count - 1) fails :too_many_nested_roots(count - 1)
  }
}

// Squaring hides the primes that are under every root. The two large ones together are beyond the
// limit that README.md gives, and only they are.
test "the root of x times x is x without its sign" (terms: Terms, denominator: u16) {
  value = sum_of(terms).mul(Surd.fraction(1, Int(denominator) + 1))
  both = Integer.from_int(primes[3]).mul_int(primes[4])
  hides_both =
    value.terms().all(term => term.radicand.magnitude.gcd(both.magnitude) == both.magnitude)
  if hides_both and not value.is_zero() {
    expect value.mul(value).square_root() fails :root_too_hard
  } else {
    expect value.mul(value).square_root() == value.mul(Surd.whole(value.sign()))
  }
}

// None of these has an exact root: √2, 1 + √2, 2 + √2, 3 + √2, 5 + √5, 5 + √15 and 1 + √2 + √3.
const inexact: List<(Int, List<Int>)> = [
  (0, [2]),
  (1, [2]),
  (2, [2]),
  (3, [2]),
  (5, [5]),
  (5, [15]),
  (1, [2, 3]),
]

test "a square times a number with no exact root has none" (terms: Terms, pick: u8) {
  (whole, radicands) = inexact[Int(pick) % inexact.size]
  factor = Surd.sum(radicands.map(n => Exact.sqrt(n))).add(Surd.whole(whole))
  value = sum_of(terms)
  if not value.is_zero() {
    expect value.mul(value).mul(factor).square_root() fails :no_exact_root
  }
}

// This is the schoolbook rule.
test "a + b√r has an exact root just if a² - b²r is a square" {
  r = each(2, 3, 5, 6, 15, 30)
  for a in 1..=40 {
    for b in -12..=12 {
      value = Exact.whole(a).add(Exact.sqrt(r).mul(Surd.whole(b)))
      gap = a * a - b * b * r
      if gap >= 0 and gap.isqrt() * gap.isqrt() == gap {
        expect value.square_root().mul(value.square_root()) == value
      } else if gap < 0 and b < 0 {
        expect value.square_root() fails :negative_root
      } else {
        expect value.square_root() fails :no_exact_root
      }
    }
  }
}
