// Gets rid of one root at a time, which is how both dividing and finding a sign work.
//
// For a prime p, a sum is a + b, where b has the terms whose radicand is a multiple of p. Its
// conjugate is a - b, and their product a² - b² has no p under any root.

import big { Nat }
import ./integers { one }
import ./root_sums { RootSum, Term }

pub data Halves { without_root: RootSum, with_root: RootSum }

// Splits a sum by one of the primes under its roots. Returns none if it has no roots.
pub fn halves(sum: RootSum) -> Halves? {
  factor = try splitting_factor(sum.terms)
  Halves {
    without_root: sum.filter(term => not has_factor(term, factor)),
    with_root: sum.filter(term => has_factor(term, factor)),
  }
}

pub fn Halves.conjugate(self) -> RootSum { @without_root.add(@with_root.neg()) }

// Returns the sum times its conjugate.
pub fn Halves.difference_of_squares(self) -> RootSum {
  @without_root.mul(@without_root).add(@with_root.mul(@with_root).neg())
}

// Returns true if it takes more than `limit` roots to build all of the sum's roots by multiplying.
// So √2 + √3 + √6 has two independent roots, and √2 + √3 + √5 has three.
pub fn has_more_independent_roots(sum: RootSum, limit: Size) -> Bool {
  // This is Gaussian elimination, on whether each prime divides a radicand.
  var terms = sum.terms.map(term => term.root()), count = 0
  while splitting_factor(terms) is some(factor) {
    count += 1
    if count > limit { return true }
    pivot = terms.first_where(term => has_factor(term, factor)) else panic("a term gave the factor")
    terms = terms.map(term => {
      if has_factor(term, factor) { term.mul(pivot).root() } else { term }
    })
  }

  false
}

// Returns a factor of some radicand, such that every radicand has either all of its primes or none
// of them. That serves as well as a prime would, and can be found without factoring.
fn splitting_factor(terms: [Term]) -> Nat? {
  var factor = (try terms.last_where(term => term.radicand != one)).radicand
  for term in terms {
    common = factor.gcd(term.radicand)
    if common != one { factor = common }
  }

  factor
}

// This is only for a factor that `splitting_factor` chose.
fn has_factor(term: Term, factor: Nat) -> Bool { term.radicand.gcd(factor) != one }
