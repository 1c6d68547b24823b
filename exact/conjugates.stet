// Gets rid of one root at a time, which is how both dividing and finding a sign work.
//
// For a prime p, a sum is a + b, where b has the terms whose radicand is a multiple of p. Its
// conjugate is a - b, and their product a² - b² has no p under any root.

part proofs/conjugates

import big { Nat }
import ../theory/denesting { are_split }
import ../theory/divisibility { divides, greatest_common }
import ../theory/flips { is_under_all, lacks }
import ../theory/patterns { Prime }
import ../theory/products
import ../theory/sums { Root, multiple, product, same }
import ./common_factors { gcd }
import ./integers { one }
import ./root_sums { RootSum, Term }

// A sum, written as the a + b above.
pub data Binomial { without_root: RootSum, with_root: RootSum }

// a + b
pub spec fn Binomial.total(self) -> [Root] { @without_root.value() + @with_root.value() }

// a - b
pub spec fn Binomial.difference(self) -> [Root] {
  multiple(@with_root.value(), -1) + @without_root.value()
}

// Splits a sum by one of the primes under its roots. Returns none if it has no roots.
pub fn as_binomial(sum: RootSum) -> Binomial? {
  claim if result is some(found) { same(found.total(), sum.value()) }
  claim if result is some(found) {
    are_split(found.without_root.value(), found.with_root.value())
  }

  claim (result is none) == every term in sum.terms { term.radicand == one }

  factor = try splitting_factor(sum.terms)
  (with_root, without_root) = sum.partition(term => has_under_root(term, factor))
  proof any_of_its_primes_splits(without_root, with_root, factor.value())
  Binomial { without_root, with_root }
}

pub fn Binomial.conjugate(self) -> RootSum {
  claim same(result.value(), @difference())

  @without_root.add(@with_root.neg())
}

// Returns the sum times its conjugate.
pub fn Binomial.difference_of_squares(self) -> RootSum {
  claim same(result.value(), product(@total(), @difference()))

  proof products.difference_of_squares(@without_root.value(), @with_root.value())
  @without_root.mul(@without_root).add(@with_root.mul(@with_root).neg())
}

// Returns true if it takes more than `limit` roots to build all of the sum's roots by multiplying.
// So √2 + √3 + √6 has two independent roots, and √2 + √3 + √5 has three.
pub fn has_more_independent_roots(sum: RootSum, limit: Size) -> Bool {
  // This is Gaussian elimination, on whether each prime divides a radicand.
  var terms = sum.terms.map(term => term.root()), count = 0
  while splitting_factor(terms) is some(factor) {
    count += 1
    if count > limit { return true }
    pivot =
      terms.first_where(term => has_under_root(term, factor)) else panic("a term gave the factor")
    terms = terms.map(term => {
      if has_under_root(term, factor) { term.mul(pivot).root() } else { term }
    })
  }

  false
}

// Returns a factor of some radicand, such that every radicand has either all of its primes or none
// of them. That serves as well as a prime would, and can be found without factoring.
fn splitting_factor(terms: [Term]) -> Nat? {
  claim if result is some(factor) { splits(factor.value(), terms) }

  var factor = (try terms.last_where(term => term.radicand != one)).radicand
  proof factor.equals_by_value(one)
  for at, term in terms {
    common = gcd(factor, term.radicand)
    proof {
      common.equals_by_value(one)
      common_splits(factor.value(), terms, at)
    }

    if common != one { factor = common }
  }

  factor
}

// This is only for a factor that `splitting_factor` chose.
fn has_under_root(term: Term, factor: Nat) -> Bool {
  claim result == (greatest_common(term.radicand.value(), factor.value()) != 1)

  common = gcd(term.radicand, factor)
  proof common.equals_by_value(one)
  common != one
}
