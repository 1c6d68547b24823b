// Takes exact square roots, as in √(3 + 2√2) = 1 + √2.
//
// Split a root by a prime, as u + v. Its square splits as a + b, where a is u² + v² and b is 2uv.
// Then u² - v² is the root of a² - b², and with a it gives u² and v². So a root comes from three
// simpler ones, and doesn't exist unless they all do.

part proofs/square_roots

import big { Nat }
import ../theory/denesting { has_root_with }
import ../theory/divisibility { divides, greatest_common }
import ../theory/flips { has_only, lacks }
import ../theory/laws
import ../theory/numbers { Number }
import ../theory/order { true_sign }
import ../theory/patterns { Prime, has_primes_among }
import ../theory/primitives { has_common_factor }
import ../theory/products
import ../theory/sign_laws
import ../theory/squares { has_square_root, is_square_root, squares_to, whole_root }
import ../theory/sums { Radicand, Root, coefficient, multiple, same }
import ./conjugates
import ./integers { one }
import ./proofs/forms
import ./quotients { Quotient }
import ./root_sums { Factor, RootSum, Term, divides_all, is_multiple }
import ./signs
import ./whole_roots

pub type Outcome = exact(Quotient) | inexact | too_hard

// A negative value is :inexact, like any other that has no exact root.
pub fn square_root(value: Quotient) -> Outcome {
  claim if result is :exact(root) { is_square_root(root.value(), value.value()) }
  claim (result is :inexact) == not has_square_root(value.value())

  if value.numerator.is_zero() { return :exact(Quotient.zero()) }

  // Without a common factor, a sum's root has no primes under it but 2 and the sum's own. So
  // whether there's a root is settled before anything has to be factored.
  common = value.numerator.common_factor(Nat.zero())
  sum = value.numerator.without_factor(common)
  primes = primes_under(sum, Term.sqrt(2))
  spec (number, content) = (value.value(), common.value())
  proof is_primitive(value.numerator, content, sum)
  proof root_needs_no_other_primes(number, sum.value(), content, primes.radicand.value())
  root = with_primes(sum, primes) else return :inexact
  proof root_exists(number, sum.value(), content, root.value())

  // These are factored apart, since each may fit in an Int where their product doesn't.
  top = whole_roots.by_search(common, primes) else return :too_hard
  bottom = whole_roots.by_search(value.denominator, primes) else return :too_hard
  scale = Quotient(RootSum.of(top.mul(bottom)), value.denominator)
  answer = root.mul(scale)
  proof {
    (factor, found) = (top.value().times(bottom.value()), answer.value())
    squares.roots_multiply(top.value(), content, bottom.value(), number.denominator)
    factors_give_root(number, sum.value(), content, root.value(), factor, scale.value(), found)
  }

  :exact(answer)
}

// Returns √sum, or none unless it has an exact root with just these primes under it.
fn with_primes(sum: RootSum, primes: Term) -> Quotient? {
  spec x = sum.value()
  spec allowed = primes.radicand.value()

  claim if result is some(root) { squares_to(root.value(), x) and root.value().sign() >= 0 }
  claim if result is none { not has_root_with(x, allowed) }

  proof negative_has_no_root(x, allowed)
  if signs.sign(sum) < 0 { return none }
  binomial = conjugates.as_binomial(sum) else {
    proof is_whole(sum)
    whole = try whole_roots.with_primes(sum.terms[0].coefficient.magnitude, primes)
    spec exact = whole.value()
    answer = Quotient(RootSum.of(whole), one)
    proof whole_gives_root(x, exact, answer.value())
    return answer
  }

  // The gap is u² - v². If it could have other primes, √(2 + √2) would ask for itself forever.
  spec (a, b) = (binomial.without_root.value(), binomial.with_root.value())
  norm = binomial.difference_of_squares()
  fewer = primes_under(norm, primes_under(binomial.without_root, Term.sqrt(1)))
  proof denesting.root_gives_gap(x, a, b, norm.value(), allowed, fewer.radicand.value())

  // allow(may-not-terminate): `norm`, `upper` and `lower` have fewer primes under them than `sum`.
  gap = try with_primes(norm, fewer)

  // u² and v² are (a ± gap)/2. Multiplying by scale² leaves them no denominator.
  scale = gap.denominator.mul(Nat.from_u64(2))
  middle = binomial.without_root.times(gap.denominator)
  upper = middle.add(gap.numerator).times(scale)
  lower = middle.add(gap.numerator.neg()).times(scale)
  proof denesting.root_gives_half(x, a, b, gap.value(), upper.value(), 1, allowed)
  proof denesting.root_gives_half(x, a, b, gap.value(), lower.value(), -1, allowed)
  larger = try with_primes(upper, primes)
  smaller = try with_primes(lower, primes)

  // Since b is 2uv, its sign says whether u and v pull the same way.
  is_sum = signs.sign(binomial.with_root) > 0
  total = if is_sum { larger.add(smaller) } else { larger.sub(smaller) }
  spec scaled = total.value()
  answer = Quotient(total.numerator, total.denominator.mul(scale))
  proof {
    (u, v, side) = (larger.value(), smaller.value(), if is_sum { 1 } else { -1 })
    denesting.halves_give_root(a, b, gap.value(), upper.value(), lower.value(), u, v, side)
    exact = if is_sum { u.plus(v) } else { u.minus(v) }
    scale_comes_out(exact, scaled, answer.value(), x, scale.value())
  }

  answer
}

// Returns the primes under any of a sum's roots, along with some others.
fn primes_under(sum: RootSum, others: Term) -> Term {
  claim has_only(sum.value(), result.radicand.value())
  claim has_primes_among(others.radicand.value(), result.radicand.value())

  var primes = others
  for at, term in sum.terms {
    invariant every done in sum.terms[..at] {
      has_primes_among(done.radicand.value(), primes.radicand.value())
    }

    // A product loses the primes that both of its factors have, so those are put back.
    (root, shared) = (term.root(), primes.common_root(term.radicand))
    proof keeps_both(primes.value(), root.value(), shared.value())
    primes = primes.mul(root).mul(shared).root()
  }

  primes
}
