// What the claims mean by rounding a number, or its square root.

import ./comparisons
import ./numbers { Number }
import ./squares { is_square_root }

// What's rounded: a number itself, or its square root.
pub type Subject = itself | root

// Whether n is number · scale, or √number · scale, rounded to an integer.
pub spec fn is_rounded(n: Int, number: Number, scale: Int, rounding: Round, of: Subject) -> Bool {
  require scale >= 1

  is_floor =
    versus_halves(number, scale, 2 * n, of) >= 0 and versus_halves(number, scale, 2 * n + 2, of) < 0
  is_ceiling =
    versus_halves(number, scale, 2 * n, of) <= 0 and versus_halves(number, scale, 2 * n - 2, of) > 0

  // These say how it stands to the ties on each side of n.
  (below, above) =
    (versus_halves(number, scale, 2 * n - 1, of), versus_halves(number, scale, 2 * n + 1, of))
  (ties_go_up, ties_go_down) = (below >= 0 and above < 0, below > 0 and above <= 0)
  is_negative = versus_halves(number, scale, 0, of) < 0
  match rounding {
    :floor => is_floor
    :ceiling => is_ceiling
    :down => if is_negative { is_ceiling } else { is_floor }
    :up => if is_negative { is_floor } else { is_ceiling }
    :half_up => if is_negative { ties_go_down } else { ties_go_up }
    :half_down => if is_negative { ties_go_up } else { ties_go_down }
    :half_even => if n % 2 == 0 { below >= 0 and above <= 0 } else { below > 0 and above < 0 }
  }
}

// Compares number · scale, or √number · scale, with halves / 2. A root is above every negative
// fraction, and stands to any other as their squares do.
pub spec fn versus_halves(number: Number, scale: Int, halves: Int, of: Subject) -> Int {
  require scale >= 1

  match of {
    :itself => number.compare(Number.fraction(halves, 2 * scale))
    :root if halves < 0 => 1
    :root => number.compare(Number.fraction(halves * halves, 4 * scale * scale))
  }
}

// An `every` over Int would only cover numbers of 64 bits.
pub spec data Halves { count: Int }

// More places never give a smaller integer, on either side of 0.
pub proof fn grows_with_scale(
  number: Number,
  rounding: Round,
  n: Int,
  scale: Int,
  m: Int,
  larger: Int,
  of: Subject,
) {
  require 1 <= scale <= larger,
    is_rounded(n, number, scale, rounding, of),
    is_rounded(m, number, larger, rounding, of)
  claim (n <= 0 or m >= n) and (n >= 0 or m <= n)

  moves_outward(number, scale, 0, larger, 0, of)
  if n > 0 and m < n {
    moves_outward(number, scale, 2 * n - 2, larger, 2 * m, of)
    moves_outward(number, scale, 2 * n - 1, larger, 2 * m + 1, of)
    moves_outward(number, scale, 2 * n, larger, 2 * m + 2, of)
  }

  if n < 0 and m > n {
    moves_outward(number, scale, 2 * n + 2, larger, 2 * m, of)
    moves_outward(number, scale, 2 * n + 1, larger, 2 * m - 1, of)
    moves_outward(number, scale, 2 * n, larger, 2 * m - 2, of)
  }
}

// What's beyond some multiple of 1/2 is still beyond it, and any nearer one, at a larger scale.
proof fn moves_outward(
  number: Number,
  scale: Int,
  halves: Int,
  larger: Int,
  nearer: Int,
  of: Subject,
) {
  require 1 <= scale <= larger

  spec (before, after) =
    (versus_halves(number, scale, halves, of), versus_halves(number, larger, nearer, of))

  claim if 0 <= halves and nearer <= halves and before >= 0 {
    after >= before and (nearer == halves or after > 0)
  }

  claim if halves <= 0 and halves <= nearer and before <= 0 {
    after <= before and (nearer == halves or after < 0)
  }

  (sum, d) = (number.sum, number.denominator)
  if of is :itself {
    comparisons.with_other_fraction(sum, halves * d, 2 * scale, nearer * d, 2 * larger)
  } else {
    (from, to) = (4 * scale * scale, 4 * larger * larger)
    comparisons.of_fraction(number, halves * halves, from)
    products_keep_order(nearer * nearer, halves * halves, d, from, to)
    comparisons.with_other_fraction(sum, halves * halves * d, from, nearer * nearer * d, to)
  }
}

proof fn products_keep_order(a: Int, b: Int, factor: Int, small: Int, large: Int) {
  require a >= 0, factor >= 1, 1 <= small <= large
  claim if a <= b { a * factor * small <= b * factor * large }
  claim if a < b { a * factor * small < b * factor * large }
}

// The definition leaves no choice.
pub proof fn is_unique(number: Number, rounding: Round, scale: Int, n: Int, m: Int, of: Subject) {
  require scale >= 1,
    is_rounded(n, number, scale, rounding, of),
    is_rounded(m, number, scale, rounding, of)
  claim n == m

  grows_with_scale(number, rounding, n, scale, m, scale, of)
  grows_with_scale(number, rounding, m, scale, n, scale, of)
}

pub proof fn of_exact_root(n: Int, number: Number, root: Number, scale: Int, rounding: Round) {
  require scale >= 1, is_square_root(root, number)
  claim is_rounded(n, number, scale, rounding, :root)
    == is_rounded(n, root, scale, rounding, :itself)

  prove every halves: Halves {
    versus_halves(number, scale, halves.count, :root)
      == versus_halves(root, scale, halves.count, :itself)
  } by {
    squares.root_keeps_order(root, number, halves.count, 2 * scale)
  }
}

// An `every` over Int would only cover numbers of 64 bits.
pub spec data Rounded { value: Int }

pub proof fn equals_round_alike(a: Number, b: Number, scale: Int, rounding: Round, of: Subject) {
  require scale >= 1, a.equals(b)
  claim every n: Rounded {
    is_rounded(n.value, a, scale, rounding, of) == is_rounded(n.value, b, scale, rounding, of)
  }

  prove every halves: Halves {
    versus_halves(a, scale, halves.count, of) == versus_halves(b, scale, halves.count, of)
  } by {
    comparisons.equals_compare_alike(a, b, Number.fraction(halves.count, 2 * scale))

    // A root is compared by its square.
    comparisons.equals_compare_alike(
      a,
      b,
      Number.fraction(halves.count * halves.count, 4 * scale * scale),
    )
  }
}
