// Finds greatest common divisors. Lowest terms and tidy products both rest on them, and Nat.gcd
// isn't proved, so this stands in for it.

part proofs/common_factors

import big { Nat, limbs_value, place_value }
import ../theory/divisibility { greatest_common, lowest_multiple }
import ./integers { one, without_factor }

// Returns the greatest common divisor. If one number is 0, that's the other.
pub fn gcd(a: Nat, b: Nat) -> Nat {
  claim result.value() == greatest_common(a.value(), b.value())

  if short_gcd(a, b) is some(common) { return common }
  (common, _) = shrink_below(a, b, Nat.zero())
  common
}

// Returns the lowest common multiple of two positive numbers.
pub fn lcm(a: Nat, b: Nat) -> Nat {
  proved require a.value() > 0 and b.value() > 0
  claim result.value() == lowest_multiple(a.value(), b.value())

  a.mul(without_factor(b, gcd(a, b)))
}

// Returns two positive numbers without their greatest common divisor. If a divides b, that takes
// just one division.
pub fn cancel(a: Nat, b: Nat) -> (Nat, Nat) {
  spec greatest = greatest_common(a.value(), b.value())

  proved require a.value() > 0 and b.value() > 0
  claim result.0.value() * greatest == a.value() and result.1.value() * greatest == b.value()

  proof divisibility.order_keeps_common(a.value(), b.value())
  division = b.div_rem(a) else panic("a isn't 0")
  if division.remainder.is_zero() { return (one, division.quotient) }
  common = gcd(a, division.remainder)
  (without_factor(a, common), without_factor(b, common))
}

// Returns none unless both numbers fit in a u64.
fn short_gcd(a: Nat, b: Nat) -> Nat? {
  claim if result is some(common) { common.value() == greatest_common(a.value(), b.value()) }

  var x = try a.to_u64(), y = try b.to_u64()
  while y != 0 { (x, y) = (y, x % y) }

  Nat.from_u64(x)
}

// Takes Euclid's steps until the smaller number is 0 or below `limit`, and returns the larger and
// the smaller. They have the same greatest common divisor as a and b, so if the smaller is 0,
// that's the larger. It takes few steps if the limit is nearly as long as the numbers are.
//
// This is Lehmer's algorithm, which takes many steps at once where it can.
pub fn shrink_below(a: Nat, b: Nat, limit: Nat) -> (Nat, Nat) {
  spec greatest = greatest_common(a.value(), b.value())

  claim if result.1.is_zero() { result.0.value() == greatest } else { greatest < limit.value() }

  var x = copy a, y = copy b
  loop {
    invariant greatest_common(x.value(), y.value()) == greatest

    proof divisibility.order_keeps_common(x.value(), y.value())
    if x.compare(y) < 0 { swap(edit x, edit y) }
    if y.is_zero() { return (x, y) }
    if y.compare(limit) < 0 {
      proof divisibility.common_factor(greatest, x.value(), y.value())
      return (x, y)
    }

    if short_gcd(x, y) is some(common) { return (common, Nat.zero()) }
    if leading_steps(x, y) is some(steps) {
      spec (x_before, y_before) = (x.value(), y.value())
      steps.apply(edit x, edit y)
      proof divisibility.steps_keep_common(x_before, y_before, steps.a, steps.b, steps.c, steps.d)
    } else {
      x = (x.div_rem(y) else panic("y isn't 0")).remainder
    }
  }
}

// Takes (x, y) to (a·x - b·y, d·y - c·x). The claim says that this can be undone in whole numbers,
// so it keeps the common factors, however it was chosen.
type Steps { a: u32, b: u32, c: u32, d: u32 }
  claim @a * @d - @b * @c == 1

// Returns as many of Euclid's steps as can be read from the top 64 bits, or none if there aren't
// any. A step is only taken if the bits that were dropped can't make its remainder negative.
fn leading_steps(large: Nat, small: Nat) -> Steps? {
  dropped = max(large.bit_length() - 64, 0)
  var x = bits_from(large, dropped), y = bits_from(small, dropped)
  var steps = Steps { a: 1, b: 0, c: 0, d: 1 }
  while y > 0 {
    a = u32.of(steps.a + i128(x / y) * steps.c) else break
    b = u32.of(steps.b + i128(x / y) * steps.d) else break
    x %= y
    if x < b or x == 0 { break }
    steps = Steps { ..steps, a, b }

    c = u32.of(steps.c + i128(y / x) * a) else break
    d = u32.of(steps.d + i128(y / x) * b) else break
    y %= x
    if y < c { break }
    steps = Steps { a, b, c, d }
  }

  if steps.b == 0 { none } else { steps }
}

// Returns the 64 bits of n that start at `from`, without allocating. Limbs beyond its top are 0.
fn bits_from(n: Nat, from: Size) -> u64 {
  (low, high) = (n.limbs.get(from / 64) else 0, n.limbs.get(from / 64 + 1) else 0)
  if from % 64 == 0 { low } else { (low >> (from % 64)) | (high <<% (64 - from % 64)) }
}

// This makes one pass over both numbers, and allocates nothing.
fn Steps.apply(self, edit x: Nat, edit y: Nat) {
  claim x.value() == @a * (old x).value() - @b * (old y).value()
  claim y.value() == @d * (old y).value() - @c * (old x).value()

  var xs = replace(edit x, Nat.zero()).limbs, ys = replace(edit y, Nat.zero()).limbs
  while ys.size < xs.size {
    invariant limbs_value(ys) == (old y).value()

    proof big.value_after_push(ys, 0)
    ys.push(0)
  }

  if ys.size > xs.size { panic("x is the larger") }
  spec (old_xs, old_ys) = (xs, ys)
  var x_carry = 0, y_carry = 0
  for i in 0..xs.size {
    invariant xs[i..] == old_xs[i..] and ys[i..] == old_ys[i..]

    // The limbs so far are right, given their carries.
    invariant is_difference(xs, x_carry, i, @a, old_xs, @b, old_ys)
      and is_difference(ys, y_carry, i, @d, old_ys, @c, old_xs)

    x_total = i128(@a) * xs[i] - i128(@b) * ys[i] + x_carry
    y_total = i128(@d) * ys[i] - i128(@c) * xs[i] + y_carry
    proof {
      difference_grows(xs, x_carry, i, @a, old_xs, @b, old_ys, u64.wrap(x_total), x_total >> 64)
      difference_grows(ys, y_carry, i, @d, old_ys, @c, old_xs, u64.wrap(y_total), y_total >> 64)
    }

    (xs[i], x_carry) = (u64.wrap(x_total), Int(x_total >> 64))
    (ys[i], y_carry) = (u64.wrap(y_total), Int(y_total >> 64))
  }

  if x_carry != 0 or y_carry != 0 { panic("a remainder is never negative, and never grows") }
  (x, y) = (trimmed(xs), trimmed(ys))
}

fn trimmed(take limbs: List<u64>) -> Nat {
  claim result.value() == limbs_value(old limbs)

  while limbs.last() == 0 {
    proof big.prefix_value_step(limbs, limbs.size - 1)
    _ = limbs.pop()
  }

  Nat { limbs }
}
