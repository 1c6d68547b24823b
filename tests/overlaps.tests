// Makes sums whose radicands share primes in every way, for the tests of dividing, comparing and
// exact roots. The proofs don't say that those calls come to an end, or which numbers are refused,
// and both depend on how radicands overlap.

import surds { Surd }
import ./helpers { Exact }

// Each bit says whether one of these is under a root. All five together are beyond 64 bits.
pub const factors = [2, 3, 251, 4_294_967_291, 1_000_000_000_039]

pub type Bits = Int where 0 <= it < 32
pub type Terms = List<(i8, Bits)> where it.size <= 8

fn root(bits: Bits) -> Exact {
  var root = Exact.whole(1)
  for i, prime in factors {
    if (bits >> i) & 1 == 1 { root = root.mul(Surd.sqrt(prime)) }
  }

  root
}

pub fn sum_of(terms: Terms) -> Exact {
  Surd.sum(terms.map(((coefficient, bits)) => root(bits).mul(Surd.whole(coefficient))))
}

// Multiplying k independent roots in every way makes 2^k different ones.
pub fn independent_roots(terms: Terms) -> Size {
  var products = Set.of([0])
  for (_, bits) in terms {
    is_canceled = terms.sum(term => if term.1 == bits { Int(term.0) } else { 0 }) == 0
    if not is_canceled {
      products.extend(products.keys().map(product => product ^ bits))
    }
  }

  products.size.trailing_zeros()
}
