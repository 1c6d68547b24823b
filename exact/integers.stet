// Small helpers for big integers.

import big { Integer, Nat }

pub const one = Nat.from_u64(1)

// Divides by a number that's known to be a factor.
pub fn without_factor(n: Nat, factor: Nat) -> Nat {
  claim factor.value() > 0 and result.value() * factor.value() == n.value()

  if factor == one { return n }
  division = n.div_rem(factor) else panic("a factor is never 0")
  if not division.remainder.is_zero() { panic("a factor leaves no remainder") }
  division.quotient
}

pub fn times(n: Integer, factor: Nat) -> Integer {
  claim result.value() == n.value() * factor.value()

  Integer.from_sign_and_magnitude(n.negative, n.magnitude.mul(factor))
}

// Returns √n, rounded down. Nat.sqrt isn't proved, and every sign and digit rests on it, so its
// answer is checked.
pub fn floor_of_root(n: Nat) -> Nat {
  claim result.value() * result.value() <= n.value() < (result.value() + 1) * (result.value() + 1)

  root = n.sqrt()
  excess = n.checked_sub(root.mul(root)) else panic("Nat.sqrt rounds down")
  if excess.compare(root.add(root)) > 0 { panic("Nat.sqrt is less than 1 below the root") }
  root
}
