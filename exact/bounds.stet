// Traps a sum of roots between two integers.

import big { Integer }
import ./integers { floor_of_root }
import ./root_sums { RootSum, Term }

// Both ends are included.
pub data Bounds { low: Integer, high: Integer }

// x·|x| rises with x, so comparing these compares the numbers, and needs no roots.
spec fn signed_square(x: Int) -> Int {
  if x < 0 { -(x * x) } else { x * x }
}

// Whether n <= term · 2^bits <= n + 1.
spec fn is_just_below(n: Int, term: Term, bits: Int) -> Bool {
  square = signed_square(term.coefficient.value() * big.power(2, bits)) * term.radicand.value()
  signed_square(n) <= square <= signed_square(n + 1)
}

// An `any` over a plain list would only cover numbers of 64 bits.
spec data Lows { items: List<Int> }

// Whether each term · 2^bits is between its item of `lows` and the next integer, and the bounds are
// the totals of those.
spec fn Bounds.add_up(self, lows: [Int], terms: [Term], bits: Int) -> Bool {
  lows.size == terms.size
    and (every i in 0..terms.size { is_just_below(lows[i], terms[i], bits) })
    and @low.value() == lows.sum()
    and @high.value() == lows.sum() + lows.size
}

// Returns bounds on sum · 2^bits. They're one apart for each term, whatever `bits` is, so more bits
// say more about the sum.
pub fn enclose(sum: RootSum, bits: Size) -> Bounds {
  claim any lows: Lows { result.add_up(lows.items, sum.terms, bits) }

  var low = Integer.from_int(0)
  spec var lows: [Int] = []
  for at, term in sum.terms {
    invariant lows.size == at and low.value() == lows.sum()

    // Each term so far is within 1 of what was added for it.
    invariant every i in 0..at { is_just_below(lows[i], sum.terms[i], bits) }

    below = lower_bound(term, bits)
    low = low.add(below)
    spec lows = lows + [below.value()]
  }

  Bounds { low, high: low.add_int(sum.terms.size) }
}

// Returns an integer that's at most 1 below term · 2^bits, and not above it.
fn lower_bound(term: Term, bits: Size) -> Integer {
  claim is_just_below(result.value(), term, bits)

  scaled = term.coefficient.magnitude.shl(bits)
  root = floor_of_root(scaled.mul(scaled).mul(term.radicand)).to_integer()
  if term.coefficient.negative { root.add_int(1).neg() } else { root }
}

// Returns the sign of every number within the bounds, or none if they include 0.
pub fn Bounds.sign(self) -> Int? {
  claim if result is some(sign) {
    (sign == 1 and @low.value() > 0) or (sign == -1 and @high.value() < 0)
  }

  claim (result is none) == (@low.value() <= 0 <= @high.value())

  if @low.sign() > 0 { 1 } else if @high.sign() < 0 { -1 } else { none }
}

// Tries more and more bits until `decide` has an answer. It has to have one for bounds that are
// close enough.
pub fn narrow_until<R: Owned>(sum: RootSum, decide: fn(Bounds, Size) -> R?) -> R {
  var bits = 32
  loop {
    if decide(enclose(sum, bits), bits) is some(answer) { return answer }
    bits *= 2
  }
}
