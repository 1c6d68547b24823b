// Takes exact square roots, as in √(3 + 2√2) = 1 + √2.
//
// Split a root by a prime, as u + v. Its square splits as a + b, where a is u² + v² and b is 2uv.
// Then u² - v² is the root of a² - b², and with a it gives u² and v². So a root comes from three
// simpler ones, and doesn't exist unless they all do.

part proofs/square_roots

import big { Nat }
import ../theory/denesting
import ../theory/laws
import ../theory/numbers { Number }
import ../theory/order { true_sign }
import ../theory/products
import ../theory/sign_laws
import ../theory/squares { is_square_root, squares_to }
import ../theory/sums { Root, multiple, same }
import ./conjugates
import ./integers { one }
import ./quotients { Quotient }
import ./root_sums { RootSum, Term }
import ./signs
import ./whole_roots

pub type Outcome = exact(Quotient) | inexact | too_hard

// The value can't be negative.
pub fn square_root(value: Quotient) -> Outcome {
  claim if result is :exact(root) { is_square_root(root.value(), value.value()) }

  if value.numerator.is_zero() {
    proof sign_laws.of_whole([], 0)
    return :exact(Quotient.zero())
  }

  // Without a common factor, a sum's root has no primes under it but 2 and the sum's own. So
  // whether there's a root is settled before anything has to be factored.
  common = value.numerator.common_factor(Nat.zero())
  sum = value.numerator.without_factor(common)
  primes = primes_under(sum, Term.sqrt(2))
  root = with_primes(sum, primes) else return :inexact

  // These are factored apart, since each may fit in an Int where their product doesn't.
  top = whole_roots.by_search(common, primes) else return :too_hard
  bottom = whole_roots.by_search(value.denominator, primes) else return :too_hard
  scale = Quotient(RootSum.of(top.mul(bottom)), value.denominator)
  answer = root.mul(scale)
  proof {
    factor = top.value().times(bottom.value())
    squares.roots_multiply(top.value(), common.value(), bottom.value(), value.denominator.value())
    factors_give_root(
      value.value(),
      sum.value(),
      common.value(),
      root.value(),
      factor,
      scale.value(),
      answer.value(),
    )
  }

  :exact(answer)
}

// Returns √sum, or none unless it has an exact root with just these primes under it.
fn with_primes(sum: RootSum, primes: Term) -> Quotient? {
  claim if result is some(root) {
    squares_to(root.value(), sum.value()) and root.value().sign() >= 0
  }

  if signs.sign(sum) < 0 { return none }
  halves = conjugates.halves(sum) else {
    whole = try whole_roots.with_primes(sum.terms[0].coefficient.magnitude, primes)
    spec exact = whole.value()
    answer = Quotient(RootSum.of(whole), one)
    proof {
      prove sum.terms[0].radicand == sum.terms[sum.terms.size - 1].radicand
      whole_gives_root(sum.value(), exact, answer.value())
    }

    return answer
  }

  // If the gap could have other primes, √(2 + √2) would ask for its own root again, forever.
  (a, b) = (halves.without_root, halves.with_root)
  norm = halves.difference_of_squares()

  // allow(may-not-terminate): each of these three sums has fewer primes under it than `sum`.
  gap = try with_primes(norm, primes_under(norm, primes_under(a, Term.sqrt(1))))

  // u² and v² are (a ± gap)/2. Multiplying by scale² leaves them no denominator.
  scale = gap.denominator.mul(Nat.from_u64(2))
  middle = a.times(gap.denominator)
  upper = middle.add(gap.numerator).times(scale)
  lower = middle.add(gap.numerator.neg()).times(scale)
  larger = try with_primes(upper, primes)
  smaller = try with_primes(lower, primes)
  is_sum = signs.sign(b) > 0
  total = if is_sum { larger.add(smaller) } else { larger.sub(smaller) }
  spec scaled = total.value()
  answer = Quotient(total.numerator, total.denominator.mul(scale))
  proof {
    (u, v) = (larger.value(), smaller.value())
    side = if is_sum { 1 } else { -1 }
    denesting.halves_give_root(
      a.value(),
      b.value(),
      gap.value(),
      upper.value(),
      lower.value(),
      u,
      v,
      side,
    )
    exact = if is_sum { u.plus(v) } else { u.minus(v) }
    scale_comes_out(exact, scaled, answer.value(), sum.value(), scale.value())
  }

  answer
}

// Returns the primes under any of a sum's roots, along with some others.
fn primes_under(sum: RootSum, others: Term) -> Term {
  var primes = others
  for term in sum.terms {
    // A product loses the primes that both of its factors have, so those are put back.
    primes = primes.mul(term.root()).mul(primes.common_root(term.radicand)).root()
  }

  primes
}
