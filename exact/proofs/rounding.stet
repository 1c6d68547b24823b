// Lemmas for the claims in rounding.stet.

part of rounding

proof fn rational_is_rounded(n: Int, number: Number, scale: Int, whole: Int, rounding: Round) {
  require scale >= 1, same(multiple(number.sum, scale), Number.whole(whole).sum)
  require is_rounded_quotient(n, whole, number.denominator, rounding)
  claim is_rounded(n, number, scale, rounding, :itself)

  doubled = Number.whole(2 * whole).sum
  prove every halves: Halves {
    versus_halves(number, scale, halves.count, :itself)
      == (2 * whole - halves.count * number.denominator).sign()
  } by {
    comparisons.of_number(number, doubled, 2 * scale, halves.count)
    comparisons.of_whole(doubled, 2 * whole, halves.count * number.denominator, 1)
  }
}

proof fn irrational_is_rounded(
  n: Int,
  number: Number,
  scale: Int,
  doubled: [Root],
  floor: Int,
  rounding: Round,
) {
  require scale >= 1, same(doubled, multiple(number.sum, 2 * scale))
  require is_just_above(doubled, number.denominator, floor)
  require is_rounded_quotient(n, 2 * floor + 1, 4, rounding)
  claim is_rounded(n, number, scale, rounding, :itself)

  prove every halves: Halves {
    versus_halves(number, scale, halves.count, :itself)
      == (2 * (2 * floor + 1) - halves.count * 4).sign()
  } by {
    nearest = if halves.count <= floor { floor } else { floor + 1 }
    comparisons.of_number(number, doubled, 2 * scale, halves.count)
    comparisons.with_other_fraction(
      doubled,
      nearest * number.denominator,
      1,
      halves.count * number.denominator,
      1,
    )
  }
}

proof fn bounds_show_floor(found: Bounds, sum: RootSum, bits: Int, denominator: Int, floor: Int) {
  spec unit = big.power(2, bits)

  require found.hold(sum, bits), sum.has_root()
  require floor * (denominator * unit) <= found.low.value(),
    found.high.value() < (floor + 1) * (denominator * unit)

  claim is_just_above(sum.value(), denominator, floor)

  comparisons.with_other_fraction(sum.value(), found.low.value(), unit, floor * denominator, 1)
  comparisons.with_other_fraction(
    sum.value(),
    found.high.value(),
    unit,
    (floor + 1) * denominator,
    1,
  )
}
