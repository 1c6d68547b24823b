// Rounds a number exactly, to an integer or to some decimal places.

import big { Integer, Nat }
import ./bounds
import ./quotients { Quotient }
import ./root_sums { RootSum }

// Returns value · 10^places, rounded to an integer.
pub fn scaled(value: Quotient, places: Size, rounding: Round) -> Integer {
  if value.numerator.is_zero() { return Integer.from_int(0) }
  numerator = value.numerator.times(Nat.from_u64(10).pow(places))
  if numerator.to_integer() is some(n) { return divide(n, value.denominator, rounding) }

  // An irrational number is strictly between two multiples of 1/2, and everything between those
  // rounds the same way. So it rounds as their midpoint does.
  halves = floor_of_irrational(numerator.times(Nat.from_u64(2)), value.denominator)
  divide(halves.mul_int(2).add_int(1), Nat.from_u64(4), rounding)
}

// The quotient isn't whole, so bounds that are close enough have the same floor.
fn floor_of_irrational(numerator: RootSum, denominator: Nat) -> Integer {
  bounds.narrow_until(numerator, (found, bits) => {
    unit = denominator.shl(bits)
    floor = divide(found.low, unit, :floor)
    if floor == divide(found.high, unit, :floor) { floor } else { none }
  })
}

fn divide(n: Integer, denominator: Nat, rounding: Round) -> Integer {
  n.div_rounded(denominator.to_integer(), rounding) else panic("a denominator is never 0")
}
