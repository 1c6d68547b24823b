// Takes exact square roots, as in √(3 + 2√2) = 1 + √2.
//
// Split a root by a prime, as u + v. Its square splits as a + b, where a is u² + v² and b is 2uv.
// Then u² - v² is the root of a² - b², and with a it gives u² and v². So a root comes from three
// simpler ones, and doesn't exist unless they all do.

import big { Nat }
import ./conjugates
import ./integers { one }
import ./quotients { Quotient }
import ./root_sums { RootSum, Term }
import ./signs
import ./whole_roots

pub type Outcome = exact(Quotient) | inexact | too_hard

// The value can't be negative.
pub fn square_root(value: Quotient) -> Outcome {
  if value.numerator.is_zero() { return :exact(Quotient.zero()) }

  // Without a common factor, a sum's root has no primes under it but 2 and the sum's own. So
  // whether there's a root is settled before anything has to be factored.
  common = value.numerator.common_factor(Nat.zero())
  sum = value.numerator.without_factor(common)
  primes = primes_under(sum, Term.sqrt(2))
  root = with_primes(sum, primes) else return :inexact

  // These are factored apart, since each may fit in an Int where their product doesn't.
  top = whole_roots.by_search(common, primes) else return :too_hard
  bottom = whole_roots.by_search(value.denominator, primes) else return :too_hard
  :exact(root.mul(Quotient(RootSum.of(top.mul(bottom)), value.denominator)))
}

// Returns √sum, or none unless it has an exact root with just these primes under it.
fn with_primes(sum: RootSum, primes: Term) -> Quotient? {
  if signs.sign(sum) < 0 { return none }
  halves = conjugates.halves(sum) else {
    whole = try whole_roots.with_primes(sum.terms[0].coefficient.magnitude, primes)
    return Quotient(RootSum.of(whole), one)
  }

  // If the gap could have other primes, √(2 + √2) would ask for its own root again, forever.
  (a, b) = (halves.without_root, halves.with_root)
  squares = halves.difference_of_squares()

  // allow(may-not-terminate): each of these three sums has fewer primes under it than `sum`.
  gap = try with_primes(squares, primes_under(squares, primes_under(a, Term.sqrt(1))))

  // u² and v² are (a ± gap)/2. Multiplying by scale² leaves them no denominator.
  scale = gap.denominator.mul(Nat.from_u64(2))
  middle = a.times(gap.denominator)
  larger = try with_primes(middle.add(gap.numerator).times(scale), primes)
  smaller = try with_primes(middle.add(gap.numerator.neg()).times(scale), primes)
  total = if signs.sign(b) > 0 { larger.add(smaller) } else { larger.sub(smaller) }
  Quotient(total.numerator, total.denominator.mul(scale))
}

// Returns the primes under any of a sum's roots, along with some others.
fn primes_under(sum: RootSum, others: Term) -> Term {
  var primes = others
  for term in sum.terms {
    // A product loses the primes that both of its factors have, so those are put back.
    primes = primes.mul(term.root()).mul(primes.common_root(term.radicand)).root()
  }

  primes
}
