// The proofs don't say that dividing and squaring come to an end, or which divisors are refused for
// having too many roots. Both depend on how radicands overlap, so these tests vary that.

import big { Integer }
import surds { Surd }

type Exact = Surd<Integer>

// Each bit says whether one of these is under a root. All five together are beyond 64 bits.
const primes = [2, 3, 251, 4_294_967_291, 1_000_000_000_039]

type Bits = Int where 0 <= it < 32
type Terms = List<(i8, Bits)> where it.size <= 8

fn root(bits: Bits) -> Exact {
  var root = Exact.whole(1)
  for i, prime in primes {
    if (bits >> i) & 1 == 1 { root = root.mul(Surd.sqrt(prime)) }
  }

  root
}

fn sum_of(terms: Terms) -> Exact {
  Surd.sum(terms.map(((coefficient, bits)) => root(bits).mul(Surd.whole(coefficient))))
}

// Multiplying k independent roots in every way makes 2^k different ones.
fn independent_roots(terms: Terms) -> Size {
  var products = Set.of([0])
  for (_, bits) in terms {
    is_canceled = terms.sum(term => if term.1 == bits { Int(term.0) } else { 0 }) == 0
    if not is_canceled {
      products.extend(products.keys().map(product => product ^ bits))
    }
  }

  products.size.trailing_zeros()
}

test "a divisor is refused just if it has more independent roots than the limit" (terms: Terms) {
  (value, count) = (sum_of(terms), independent_roots(terms))
  if value.is_zero() { return }
  expect value.reciprocal(max_roots: count).mul(value) == Surd.whole(1)
  if count > 0 {
    expect value.reciprocal(max_roots: count - 1) fails :too_many_roots(count - 1)
  }
}

test "squaring settles a number against its own first 50 places" (terms: Terms) {
  value = sum_of(terms)
  scale = Surd.from_integer(Integer.from_int(10).pow(50))
  below = Surd.from_integer(value.scaled(50, :floor)).div(scale)
  expect value.compare(below) == if value.is_rational() { 0 } else { 1 }
  expect value.compare(below.add(scale.reciprocal())) == -1
}
