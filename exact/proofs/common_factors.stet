// Lemmas for the claims in common_factors.stet.

part of common_factors

// Whether the first `done` limbs, with the carry above them, are those of a·x - b·y.
spec fn is_difference(
  limbs: [u64],
  carry: Int,
  done: Int,
  a: Int,
  x: [u64],
  b: Int,
  y: [u64],
) -> Bool {
  0 <= done <= limbs.size
    and limbs.size == x.size
    and x.size == y.size
    and limbs_value(limbs[..done]) + carry * place_value(2 * done)
      == a * limbs_value(x[..done]) - b * limbs_value(y[..done])
}

proof fn difference_grows(
  limbs: [u64],
  carry: Int,
  at: Int,
  a: Int,
  x: [u64],
  b: Int,
  y: [u64],
  limb: u64,
  next_carry: Int,
) {
  require is_difference(limbs, carry, at, a, x, b, y), at < limbs.size
  require limb + (next_carry << 64) == a * x[at] - b * y[at] + carry
  claim is_difference(limbs.with_item_at(at, limb), next_carry, at + 1, a, x, b, y)

  big.prefix_value_step(x, at)
  big.prefix_value_step(limbs.with_item_at(at, limb), at)
  big.limb_and_carry_value(at, limb, next_carry, a * x[at] - b * y[at] + carry)
}
