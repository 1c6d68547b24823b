// Lemmas for the claims in rounding.stet.

part of rounding

proof fn rational_is_rounded(n: Int, number: Number, scale: Int, whole: Int, rounding: Round) {
  require scale >= 1, same(multiple(number.sum, scale), Number.whole(whole).sum)
  require is_rounded_quotient(n, whole, number.denominator, rounding)
  claim is_rounded(n, number, scale, rounding, :itself)

  doubled = Number.whole(2 * whole).sum
  prove every halves: Halves {
    versus_halves(number, scale, halves.count, :itself)
      == (2 * whole - halves.count * number.denominator).sign()
  } by {
    comparisons.of_number(number, doubled, 2 * scale, halves.count)
    comparisons.of_whole(doubled, 2 * whole, halves.count * number.denominator, 1)
  }
}

proof fn irrational_is_rounded(
  n: Int,
  number: Number,
  scale: Int,
  doubled: [Root],
  floor: Int,
  rounding: Round,
) {
  require scale >= 1, same(doubled, multiple(number.sum, 2 * scale))
  require is_just_above(doubled, number.denominator, floor)
  require is_rounded_quotient(n, 2 * floor + 1, 4, rounding)
  claim is_rounded(n, number, scale, rounding, :itself)

  prove every halves: Halves {
    versus_halves(number, scale, halves.count, :itself)
      == (2 * (2 * floor + 1) - halves.count * 4).sign()
  } by {
    nearest = if halves.count <= floor { floor } else { floor + 1 }
    comparisons.of_number(number, doubled, 2 * scale, halves.count)
    comparisons.with_other_fraction(
      doubled,
      nearest * number.denominator,
      1,
      halves.count * number.denominator,
      1,
    )
  }
}

proof fn bounds_show_floor(found: Bounds, sum: RootSum, bits: Int, denominator: Int, floor: Int) {
  spec unit = big.power(2, bits)

  require found.hold(sum, bits), sum.has_root()
  require floor * (denominator * unit) <= found.low.value(),
    found.high.value() < (floor + 1) * (denominator * unit)

  claim is_just_above(sum.value(), denominator, floor)

  comparisons.with_other_fraction(sum.value(), found.low.value(), unit, floor * denominator, 1)
  comparisons.with_other_fraction(
    sum.value(),
    found.high.value(),
    unit,
    (floor + 1) * denominator,
    1,
  )
}

// Whether √number · scale stands to each multiple of 1/2 as quarters / 4 does.
spec fn root_is_like(number: Number, scale: Int, quarters: Int) -> Bool {
  require scale >= 1

  every halves: Halves {
    versus_halves(number, scale, halves.count, :root) == (2 * quarters - halves.count * 4).sign()
  }
}

proof fn root_is_rounded(n: Int, number: Number, scale: Int, quarters: Int, rounding: Round) {
  require scale >= 1, root_is_like(number, scale, quarters)
  require is_rounded_quotient(n, quarters, 4, rounding)
  claim is_rounded(n, number, scale, rounding, :root)
}

proof fn root_is_located(
  number: Number,
  scale: Int,
  square: [Root],
  floor: Int,
  is_whole: Bool,
  root: Int,
) {
  require scale >= 1, number.sign() >= 0, same(square, multiple(number.sum, 4 * scale * scale))
  require is_floor(square, number.denominator, floor, is_whole)
  require root >= 0, root * root <= floor.abs() < (root + 1) * (root + 1)

  spec quarters = 2 * root + if is_whole and root * root == floor { 0 } else { 1 }

  claim floor >= 0 and root_is_like(number, scale, quarters)

  d = number.denominator
  sign_laws.of_multiple(number.sum, square, 4 * scale * scale)
  comparisons.with_zero(square)
  comparisons.with_other_fraction(square, (floor + 1) * d, 1, 0, 1)
  prove floor >= 0
  prove every halves: Halves {
    versus_halves(number, scale, halves.count, :root) == (2 * quarters - halves.count * 4).sign()
  } by {
    k = halves.count
    comparisons.of_number(number, square, 4 * scale * scale, k * k)
    if 0 <= k <= root {
      comparisons.with_other_fraction(square, floor * d, 1, k * k * d, 1)
    }

    if k > root {
      comparisons.with_other_fraction(square, (floor + 1) * d, 1, k * k * d, 1)
    }
  }
}

proof fn root_of_zero_is_rounded(number: Number, scale: Int, rounding: Round) {
  require scale >= 1, number.sum.is_empty(), number.sign() >= 0
  claim is_rounded(0, number, scale, rounding, :root)

  comparisons.of_whole([], 0, 0, 1)
  root_is_located(number, scale, [], 0, true, 0)
}
