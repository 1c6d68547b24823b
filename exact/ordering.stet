// Compares two numbers, without working out their difference if that would be long.

import big { Integer, Nat }
import ../theory/comparisons
import ../theory/estimates
import ../theory/order
import ./integers { floor_of_root, times }
import ./quotients { Quotient }
import ./root_sums { RootSum }
import ./signs

// Returns -1, 0 or 1, as a is less than, equal to or greater than b.
pub fn compare(a: Quotient, b: Quotient) -> Int {
  claim result == a.value().compare(b.value())

  if a == b {
    proof comparisons.is_antisymmetric(a.value(), b.value())
    return 0
  }

  if a.numerator.to_integer() is some(m) and b.numerator.to_integer() is some(n) {
    proof comparisons.of_fractions(a.value(), m.value(), b.value(), n.value())
    return times(m, b.denominator).compare(times(n, a.denominator))
  }

  // An estimate is only worth trying while it's much shorter than the difference's terms would be.
  length = length_of_difference(a, b)
  var bits = 128
  while bits <= length / 8 {
    if by_estimates(a, b, bits) is some(found) { return found }
    bits *= 4
  }

  difference = a.sub(b)
  proof comparisons.equal_signs(difference.value(), a.value().minus(b.value()))
  signs.sign(difference.numerator)
}

// Returns roughly how many bits a coefficient of a - b has. One of them has to have a term.
fn length_of_difference(a: Quotient, b: Quotient) -> Int {
  (left, right) = (a.numerator.terms, b.numerator.terms)
  total = left.sum(term => term.coefficient.magnitude.bit_length())
    + right.sum(term => term.coefficient.magnitude.bit_length())

  total / (left.size + right.size) + a.denominator.bit_length() + b.denominator.bit_length()
}

// Like `compare`, with each root taken to that many bits. Returns none if that's too few to tell.
fn by_estimates(a: Quotient, b: Quotient, bits: Size) -> Int? {
  claim if result is some(found) { found == a.value().compare(b.value()) }

  (left, right) = (Estimate.of(a.numerator, bits), Estimate.of(b.numerator, bits))
  gap = times(left.value, b.denominator).sub(times(right.value, a.denominator))
  slack = left.slack.mul(b.denominator).add(right.slack.mul(a.denominator))
  proof comparisons.by_estimates(a.value(), b.value(), big.power(2, bits))
  if gap.magnitude.compare(slack) > 0 { gap.sign() } else { none }
}

// A sum times 2^bits is within `slack` of `value`.
type Estimate { value: Integer, slack: Nat }

// Unlike `bounds.enclose`, this takes no root of anything as long as a coefficient.
fn Estimate.of(sum: RootSum, bits: Size) -> Estimate {
  spec scale = big.power(2, bits)

  claim result.value.value() == order.estimate(sum.value(), scale)
  claim result.slack.value() == order.slack(sum.value())

  var value = Integer.from_int(0), slack = Nat.zero()
  for at, term in sum.terms {
    invariant value.value() == order.estimate(sum.value()[..at], scale)
    invariant slack.value() == order.slack(sum.value()[..at])

    root = floor_of_root(term.radicand.shl(bits).shl(bits))
    proof estimates.one_more_term(sum.value(), at, scale, root.value())
    value = value.add(times(term.coefficient, root))
    slack = slack.add(term.coefficient.magnitude.mul(term.radicand))
  }

  Estimate { value, slack }
}
