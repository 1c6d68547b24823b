// Finds the sign of a sum of roots, with integers alone.

part proofs/signs

import ../theory/order { true_sign }
import ../theory/sign_laws
import ../theory/sums { product, same }
import ./bounds
import ./conjugates { Binomial }
import ./root_sums { RootSum }

// Each independent root makes squaring about four times as slow, so a sum with more than this many
// has its bounds narrowed instead. Both ways are exact.
const max_squared_roots = 6

// Returns -1, 0 or 1.
pub fn sign(sum: RootSum) -> Int {
  claim result == true_sign(sum.value())

  if sum.to_integer() is some(n) {
    proof sign_laws.of_whole(sum.value(), n.value())
    return n.sign()
  }

  // Most sums are far enough from 0 for rough bounds to tell.
  rough = bounds.enclose(sum, 32)
  proof rough.show_sign(sum, 32)
  if rough.sign() is some(found) { return found }
  if conjugates.has_more_independent_roots(sum, max_squared_roots) {
    sign_by_narrowing(sum)
  } else {
    // allow(may-not-terminate): each level has one root fewer, from at most max_squared_roots.
    sign_by_squaring(sum)
  }
}

// If a and b pull opposite ways, a + b has the sign of the one with the larger square. Each sum
// whose sign this asks for has fewer independent roots than a + b, so it comes to an end.
fn sign_by_squaring(sum: RootSum) -> Int {
  claim result == true_sign(sum.value())

  binomial = conjugates.as_binomial(sum) else return sign(sum)
  a = sign(binomial.without_root)

  // Multiplying b by one of its own roots keeps its sign, and removes the prime that its terms
  // share.
  root = RootSum.of(binomial.with_root.terms[0].root())
  simpler = binomial.with_root.mul(root)
  b = sign(simpler)
  proof signs_of_binomial(sum, binomial, root, simpler)
  if a == 0 or a == b { return b }
  squares = binomial.difference_of_squares()
  proof sign_of_squares(binomial, squares)
  a * sign(squares)
}

// A sum that has any terms isn't 0, so bounds that are close enough leave 0 out.
fn sign_by_narrowing(sum: RootSum) -> Int {
  require not sum.is_zero()
  claim result == true_sign(sum.value())

  bounds.narrow_until(sum, (found, bits) => {
    proof found.show_sign(sum, bits)
    found.sign()
  })
}
