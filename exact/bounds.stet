// Traps a sum of roots between two integers.

part proofs/bounds

import big { Integer }
import ../theory/comparisons { versus }
import ../theory/divisibility
import ../theory/order { true_sign }
import ../theory/sign_laws { signed_square }
import ../theory/sums { Root }
import ./integers { floor_of_root }
import ./root_sums { RootSum, Term }

// Both ends are included.
pub data Bounds { low: Integer, high: Integer }

// Whether low <= sum · unit <= high. The low end is only reached by a sum that has no roots.
pub spec fn is_between(sum: [Root], low: Int, high: Int, unit: Int) -> Bool {
  versus(sum, low, unit) >= 0
    and versus(sum, high, unit) <= 0
    and (versus(sum, low, unit) > 0 or every root in sum { root.radicand == 1 })
}

pub spec fn Bounds.hold(self, sum: RootSum, bits: Int) -> Bool {
  is_between(sum.value(), @low.value(), @high.value(), big.power(2, bits))
}

// Returns bounds on sum · 2^bits. They're one apart for each term, whatever `bits` is, so more bits
// say more about the sum.
pub fn enclose(sum: RootSum, bits: Size) -> Bounds {
  spec unit = big.power(2, bits)

  claim result.hold(sum, bits)
  claim result.high.value() == result.low.value() + sum.terms.size

  var low = Integer.from_int(0)
  for at, term in sum.terms {
    // The terms so far are bounded, with a gap of 1 for each.
    invariant is_between(sum.value()[..at], low.value(), low.value() + at, unit)

    below = lower_bound(term, bits)
    proof one_more_term(sum.value(), at, low.value(), below.value(), unit)
    low = low.add(below)
  }

  Bounds { low, high: low.add_int(sum.terms.size) }
}

// Whether n <= root · unit <= n + 1.
spec fn is_just_below(n: Int, root: Root, unit: Int) -> Bool {
  square = signed_square(root.coefficient * unit) * root.radicand
  signed_square(n) <= square <= signed_square(n + 1)
}

// Returns an integer that's at most 1 below term · 2^bits, and not above it.
fn lower_bound(term: Term, bits: Size) -> Integer {
  claim is_just_below(result.value(), term.value(), big.power(2, bits))

  scaled = term.coefficient.magnitude.shl(bits)
  root = floor_of_root(scaled.mul(scaled).mul(term.radicand)).to_integer()
  if term.coefficient.negative { root.add_int(1).neg() } else { root }
}

// Returns the sign of every number within the bounds, or none if they include 0.
pub fn Bounds.sign(self) -> Int? {
  claim if result is some(sign) {
    (sign == 1 and @low.value() > 0) or (sign == -1 and @high.value() < 0)
  }

  claim (result is none) == (@low.value() <= 0 <= @high.value())

  if @low.sign() > 0 { 1 } else if @high.sign() < 0 { -1 } else { none }
}

// Bounds that are on one side of 0 show the sum's sign.
pub proof fn Bounds.show_sign(self, sum: RootSum, bits: Int) {
  require @hold(sum, bits)
  claim if @low.value() > 0 { true_sign(sum.value()) == 1 }
  claim if @high.value() < 0 { true_sign(sum.value()) == -1 }

  comparisons.with_zero(sum.value())
  comparisons.with_other_fraction(sum.value(), @low.value(), big.power(2, bits), 0, 1)
  comparisons.with_other_fraction(sum.value(), @high.value(), big.power(2, bits), 0, 1)
}

// Tries more and more bits until `decide` has an answer. It has to have one for bounds that are
// close enough.
pub fn narrow_until<R: Owned>(sum: RootSum, decide: fn(Bounds, Size) -> R?) -> R {
  var bits = 32
  loop {
    if decide(enclose(sum, bits), bits) is some(answer) { return answer }
    bits *= 2
  }
}
