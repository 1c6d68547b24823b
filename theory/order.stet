// What the claims mean by the sign of a sum of roots.
//
// The prover has no real numbers, so a sum is estimated in integers, at any scale. The estimate is
// never further than a fixed slack from scale · sum. So a sum is positive just if some estimate is
// above the slack, as any positive number's is at a large enough scale.

import ./sums { Root }

// An `any` over Int would only cover scales of 64 bits.
pub spec data Scale { value: Int } where value >= 1

// √n, rounded down.
pub spec fn floor_root(n: Int) -> Int {
  opaque

  decreases n
  claim result >= 0 and (n < 0 or result * result <= n < (result + 1) * (result + 1))

  if n <= 0 { return 0 }
  root = floor_root(n - 1)
  if (root + 1) * (root + 1) <= n { root + 1 } else { root }
}

// This is scale · sum, with each scale · √radicand rounded down.
pub spec fn estimate(sum: [Root], scale: Int) -> Int {
  sum.sum(root => root.coefficient * floor_root(root.radicand * scale * scale))
}

// The coefficients alone would do. With the radicands, it's also a limit on the sum's own size.
pub spec fn slack(sum: [Root]) -> Int {
  claim result >= 0

  sum.sum(root => root.coefficient.abs() * root.radicand)
}

// Whether the sum is above 0 (if `side` is 1), or below it (if that's -1).
pub spec fn is_on_side(sum: [Root], side: Int) -> Bool {
  any scale: Scale { side * estimate(sum, scale.value) > slack(sum) }
}

pub spec fn true_sign(sum: [Root]) -> Int {
  opaque

  claim -1 <= result <= 1

  if is_on_side(sum, 1) { 1 } else if is_on_side(sum, -1) { -1 } else { 0 }
}
