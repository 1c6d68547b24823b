// Rounds a number or its square root exactly, to an integer or to some decimal places.

part proofs/rounding

import big { Integer, Nat, is_rounded_quotient }
import ../theory/comparisons { versus }
import ../theory/numbers { Number }
import ../theory/roundings { Halves, is_rounded, versus_halves }
import ../theory/sign_laws
import ../theory/sums { Root, multiple, same }
import ./bounds { Bounds }
import ./integers { floor_of_root, times }
import ./quotients { Quotient }
import ./root_sums { RootSum }

// Returns value · 10^places, rounded to an integer.
pub fn scaled(value: Quotient, places: Size, rounding: Round) -> Integer {
  spec scale = big.power(10, places)

  claim is_rounded(result.value(), value.value(), scale, rounding, :itself)

  if value.numerator.is_zero() {
    proof rational_is_rounded(0, value.value(), scale, 0, rounding)
    return Integer.from_int(0)
  }

  numerator = value.numerator.times(Nat.from_u64(10).pow(places))
  if numerator.to_integer() is some(n) {
    rounded = divide(n, value.denominator, rounding)
    proof rational_is_rounded(rounded.value(), value.value(), scale, n.value(), rounding)
    return rounded
  }

  // An irrational number is strictly between two multiples of 1/2, and everything between those
  // rounds the same way. So it rounds as their midpoint does.
  doubled = numerator.times(Nat.from_u64(2))
  halves = floor_of_irrational(doubled, value.denominator)
  rounded = divide(halves.mul_int(2).add_int(1), Nat.from_u64(4), rounding)
  proof irrational_is_rounded(
    rounded.value(),
    value.value(),
    scale,
    doubled.value(),
    halves.value(),
    rounding,
  )
  rounded
}

// Returns √value · 10^places, rounded to an integer.
pub fn scaled_root(value: Quotient, places: Size, rounding: Round) -> Integer {
  spec scale = big.power(10, places)

  proved require value.value().sign() >= 0
  claim is_rounded(result.value(), value.value(), scale, rounding, :root)

  if value.numerator.is_zero() {
    proof root_of_zero_is_rounded(value.value(), scale, rounding)
    return Integer.from_int(0)
  }

  // Twice the answer is the root of `square`, and a root's floor only depends on its square's
  // floor.
  unit = Nat.from_u64(10).pow(places).mul(Nat.from_u64(2))
  square = value.numerator.times(unit.mul(unit))
  (floor, is_whole) = floor_of(square, value.denominator)
  halves = floor_of_root(floor.magnitude)
  proof root_is_located(
    value.value(),
    scale,
    square.value(),
    floor.value(),
    is_whole,
    halves.value(),
  )

  // Unless it's exactly that many halves, it rounds as the midpoint to the next one does.
  is_exact = is_whole and halves.mul(halves).compare(floor.magnitude) == 0
  quarters = halves.to_integer().mul_int(2).add_int(if is_exact { 0 } else { 1 })
  rounded = divide(quarters, Nat.from_u64(4), rounding)
  proof root_is_rounded(rounded.value(), value.value(), scale, quarters.value(), rounding)
  rounded
}

// Returns the floor of a quotient, and whether that's all of it.
fn floor_of(numerator: RootSum, denominator: Nat) -> (Integer, Bool) {
  proved require denominator.value() > 0
  claim is_floor(numerator.value(), denominator.value(), result.0.value(), result.1)

  n = numerator.to_integer() else return (floor_of_irrational(numerator, denominator), false)
  floor = divide(n, denominator, :floor)
  proof {
    comparisons.of_whole(numerator.value(), n.value(), floor.value() * denominator.value(), 1)
    comparisons.of_whole(numerator.value(), n.value(), (floor.value() + 1) * denominator.value(), 1)
  }

  (floor, times(floor, denominator).compare(n) == 0)
}

// Whether n <= sum / denominator < n + 1, and `is_whole` says if it's n.
spec fn is_floor(sum: [Root], denominator: Int, n: Int, is_whole: Bool) -> Bool {
  versus(sum, n * denominator, 1) == (if is_whole { 0 } else { 1 })
    and versus(sum, (n + 1) * denominator, 1) < 0
}

// The quotient isn't whole, so bounds that are close enough have the same floor.
fn floor_of_irrational(numerator: RootSum, denominator: Nat) -> Integer {
  proved require numerator.has_root() and denominator.value() > 0
  claim is_just_above(numerator.value(), denominator.value(), result.value())

  bounds.narrow_until(numerator, (found, bits) => {
    unit = denominator.shl(bits)
    floor = divide(found.low, unit, :floor)
    if floor != divide(found.high, unit, :floor) { return none }
    proof bounds_show_floor(found, numerator, bits, denominator.value(), floor.value())
    floor
  })
}

// Whether n < sum / denominator < n + 1.
spec fn is_just_above(sum: [Root], denominator: Int, n: Int) -> Bool {
  versus(sum, n * denominator, 1) > 0 and versus(sum, (n + 1) * denominator, 1) < 0
}

pub fn divide(n: Integer, denominator: Nat, rounding: Round) -> Integer {
  claim denominator.value() > 0
    and is_rounded_quotient(result.value(), n.value(), denominator.value(), rounding)

  n.div_rounded(denominator.to_integer(), rounding) else panic("a denominator is never 0")
}
