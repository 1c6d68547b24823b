// What the claims mean by rounding a number.

import ./comparisons
import ./numbers { Number }

// Whether n is number · scale, rounded to an integer.
pub spec fn is_rounded(n: Int, number: Number, scale: Int, rounding: Round) -> Bool {
  require scale >= 1

  is_floor =
    versus_halves(number, scale, 2 * n) >= 0 and versus_halves(number, scale, 2 * n + 2) < 0
  is_ceiling =
    versus_halves(number, scale, 2 * n) <= 0 and versus_halves(number, scale, 2 * n - 2) > 0

  // These say how it stands to the ties on each side of n.
  (below, above) =
    (versus_halves(number, scale, 2 * n - 1), versus_halves(number, scale, 2 * n + 1))
  (ties_go_up, ties_go_down) = (below >= 0 and above < 0, below > 0 and above <= 0)
  is_negative = versus_halves(number, scale, 0) < 0
  match rounding {
    :floor => is_floor
    :ceiling => is_ceiling
    :down => if is_negative { is_ceiling } else { is_floor }
    :up => if is_negative { is_floor } else { is_ceiling }
    :half_up => if is_negative { ties_go_down } else { ties_go_up }
    :half_down => if is_negative { ties_go_up } else { ties_go_down }
    :half_even => if n % 2 == 0 { below >= 0 and above <= 0 } else { below > 0 and above < 0 }
  }
}

// Compares number · scale with halves / 2.
pub spec fn versus_halves(number: Number, scale: Int, halves: Int) -> Int {
  require scale >= 1

  number.compare(Number.fraction(halves, 2 * scale))
}

// An `every` over Int would only cover numbers of 64 bits.
pub spec data Halves { count: Int }

// More places never give a smaller integer, on either side of 0.
pub proof fn grows_with_scale(
  number: Number,
  rounding: Round,
  n: Int,
  scale: Int,
  m: Int,
  larger: Int,
) {
  require 1 <= scale <= larger,
    is_rounded(n, number, scale, rounding),
    is_rounded(m, number, larger, rounding)
  claim (n <= 0 or m >= n) and (n >= 0 or m <= n)

  moves_outward(number, scale, 0, larger, 0)
  if n > 0 and m < n {
    moves_outward(number, scale, 2 * n - 2, larger, 2 * m)
    moves_outward(number, scale, 2 * n - 1, larger, 2 * m + 1)
    moves_outward(number, scale, 2 * n, larger, 2 * m + 2)
  }

  if n < 0 and m > n {
    moves_outward(number, scale, 2 * n + 2, larger, 2 * m)
    moves_outward(number, scale, 2 * n + 1, larger, 2 * m - 1)
    moves_outward(number, scale, 2 * n, larger, 2 * m - 2)
  }
}

// What's beyond some multiple of 1/2 is still beyond it, and any nearer one, at a larger scale.
proof fn moves_outward(number: Number, scale: Int, halves: Int, larger: Int, nearer: Int) {
  require 1 <= scale <= larger

  spec (before, after) =
    (versus_halves(number, scale, halves), versus_halves(number, larger, nearer))

  claim if 0 <= halves and nearer <= halves and before >= 0 {
    after >= before and (nearer == halves or after > 0)
  }

  claim if halves <= 0 and halves <= nearer and before <= 0 {
    after <= before and (nearer == halves or after < 0)
  }

  comparisons.with_other_fraction(
    number.sum,
    halves * number.denominator,
    2 * scale,
    nearer * number.denominator,
    2 * larger,
  )
}

// The definition leaves no choice.
pub proof fn is_unique(number: Number, rounding: Round, scale: Int, n: Int, m: Int) {
  require scale >= 1, is_rounded(n, number, scale, rounding), is_rounded(m, number, scale, rounding)
  claim n == m

  grows_with_scale(number, rounding, n, scale, m, scale)
  grows_with_scale(number, rounding, m, scale, n, scale)
}
