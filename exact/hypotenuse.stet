// Works out √(x² + y²), which is a distance if x and y are the differences between two points.

part proofs/hypotenuse

import big { Integer, Nat, is_rounded_quotient }
import ../theory/comparisons { versus }
import ../theory/distances { have_one_size, sum_of_squares }
import ../theory/numbers { Number }
import ../theory/roundings { Halves, is_rounded, versus_halves }
import ../theory/sign_laws
import ../theory/squares
import ../theory/sums { Radicand, Root, coefficient, multiple, same }
import ./bounds { Bounds }
import ./integers { floor_of_root }
import ./proofs/forms
import ./quotients { Quotient }
import ./root_sums { RootSum }
import ./rounding { divide, scaled_root }

// Sides with fewer terms than this between them are quicker to square than to bound.
const min_terms_for_bounds = 8

// Squaring takes a product for each pair of terms, so the more terms there are, the more bits it's
// worth narrowing the bounds to. No answer depends on this number, or on the one above.
const bits_per_term = 4

// Returns a - b or b - a, whichever has a positive first term. The sign doesn't matter to a square,
// and this way a distance takes the very same steps from either end.
pub fn side(a: Quotient, b: Quotient) -> Quotient {
  claim have_one_size(result.value(), a.value().minus(b.value())) and starts_positive(result)

  difference = a.sub(b)
  if difference.numerator.terms.first() is some(term) and term.coefficient.negative {
    opposite = difference.neg()
    proof distances.size_is_transitive(
      opposite.value(),
      difference.value(),
      a.value().minus(b.value()),
    )
    return opposite
  }

  difference
}

// Returns x² + y². It can have a term for each pair of x's terms, and each pair of y's.
pub fn square(x: Quotient, y: Quotient) -> Quotient {
  claim result.value().equals(sum_of_squares(x.value(), y.value())) and result.value().sign() >= 0

  (xx, yy) = (x.mul(x), y.mul(y))
  total = xx.add(yy)
  proof distances.follows_its_steps(x.value(), y.value(), xx.value(), yy.value(), total.value())
  total
}

// Returns √(x² + y²) · 10^places, rounded to an integer.
pub fn scaled(x: Quotient, y: Quotient, places: Size, rounding: Round) -> Integer {
  spec exact = sum_of_squares(x.value(), y.value())
  spec scale = big.power(10, places)

  claim is_rounded(result.value(), exact, scale, rounding, :root)

  // Squaring costs little beside a great many places, so then it's done first. If it leaves no more
  // terms than the sides have, bounds on the sides would save nothing.
  terms = x.numerator.terms.size + y.numerator.terms.size
  early_square: Quotient? = if places > terms * terms { square(x, y) } else { none }
  is_square_short = early_square is some(made) and made.numerator.terms.size <= terms
  if not is_square_short {
    // Bounds never settle an answer that's right on a rounding's boundary, so they're only narrowed
    // while that costs less than squaring would.
    var bits = min_terms_for_bounds * bits_per_term
    while bits <= terms * bits_per_term {
      if by_bounds(x, y, places, rounding, bits) is some(digits) { return digits }
      bits *= 2
    }
  }

  total = early_square else square(x, y)
  proof roundings.equals_round_alike(total.value(), exact, scale, rounding, :root)
  scaled_root(total, places, rounding)
}

// Like `scaled`, from bounds on x and y that go `bits` beyond the last place. Returns none if they
// aren't close enough to tell.
fn by_bounds(x: Quotient, y: Quotient, places: Size, rounding: Round, bits: Size) -> Integer? {
  spec exact = sum_of_squares(x.value(), y.value())
  spec scale = big.power(10, places)

  claim if result is some(digits) { is_rounded(digits.value(), exact, scale, rounding, :root) }

  // These are the sides times 10^places, over the product of their denominators.
  shift = Nat.from_u64(10).pow(places)
  across = x.numerator.times(y.denominator.mul(shift))
  up = y.numerator.times(x.denominator.mul(shift))
  (a, b) = (enclose_square(across, bits), enclose_square(up, bits))
  low = floor_of_root(a.low.add(b.low).magnitude).to_integer()
  high = floor_of_root(a.high.add(b.high).magnitude).to_integer().add_int(1)

  denominator = x.denominator.mul(y.denominator).shl(bits)
  digits = divide(low, denominator, rounding)
  if digits != divide(high, denominator, rounding) { return none }
  proof {
    (unit, total) =
      (big.power(2, bits), squares.square(across.value()) + squares.square(up.value()))
    sides_scale(x.value(), y.value(), scale, across.value(), up.value())
    roots_enclose(across.value(), a, up.value(), b, low.value(), high.value(), unit)
    root_is_between(
      exact,
      scale,
      total,
      low.value(),
      high.value(),
      x.denominator.value() * y.denominator.value(),
      unit,
    )
    rounds_as_both_ends(
      digits.value(),
      exact,
      scale,
      low.value(),
      high.value(),
      denominator.value(),
      rounding,
    )
  }

  digits
}

// Returns bounds on the square of sum · 2^bits.
fn enclose_square(sum: RootSum, bits: Size) -> Bounds {
  claim hold_square(result, sum.value(), big.power(2, bits))

  found = bounds.enclose(sum, bits)
  (near, far) = if found.low.magnitude.compare(found.high.magnitude) < 0 {
    (found.low, found.high)
  } else {
    (found.high, found.low)
  }

  least = if found.sign() is none { Integer.from_int(0) } else { near }
  proof square_is_between(
    sum.value(),
    found.low.value(),
    found.high.value(),
    big.power(2, bits),
    least.magnitude.value(),
    far.magnitude.value(),
  )
  Bounds { low: least.mul(least), high: far.mul(far) }
}
