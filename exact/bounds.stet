// Traps a sum of roots between two integers.

import big { Integer }
import ./root_sums { RootSum, Term }

// Both ends are included.
pub data Bounds { low: Integer, high: Integer }

// Returns bounds on sum · 2^bits. They're one apart for each term, whatever `bits` is, so more bits
// say more about the sum.
pub fn enclose(sum: RootSum, bits: Size) -> Bounds {
  var low = Integer.from_int(0)
  for term in sum.terms { low = low.add(lower_bound(term, bits)) }
  Bounds { low, high: low.add_int(sum.terms.size) }
}

// Returns an integer that's at most 1 below term · 2^bits, and not above it.
fn lower_bound(term: Term, bits: Size) -> Integer {
  scaled = term.coefficient.magnitude.shl(bits)
  root = scaled.mul(scaled).mul(term.radicand).sqrt().to_integer()
  if term.coefficient.negative { root.add_int(1).neg() } else { root }
}

// Returns the sign of every number within the bounds, or none if they include 0.
pub fn Bounds.sign(self) -> Int? {
  if @low.sign() > 0 { 1 } else if @high.sign() < 0 { -1 } else { none }
}

// Tries more and more bits until `decide` has an answer. It has to have one for bounds that are
// close enough.
pub fn narrow_until<R: Owned>(sum: RootSum, decide: fn(Bounds, Size) -> R?) -> R {
  var bits = 32
  loop {
    if decide(enclose(sum, bits), bits) is some(answer) { return answer }
    bits *= 2
  }
}
