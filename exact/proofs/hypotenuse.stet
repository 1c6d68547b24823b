// Lemmas for the claims in hypotenuse.stet.

part of hypotenuse

pub spec fn starts_positive(value: Quotient) -> Bool {
  value.numerator.terms.size == 0 or value.numerator.terms[0].coefficient.value() > 0
}

pub proof fn has_one_side(a: Quotient, b: Quotient) {
  claim if side(a, b) returns there {
    if side(b, a) returns back { identical(there, back) }
  }

  if side(a, b) returns there {
    if side(b, a) returns back {
      distances.order_keeps_size(a.value(), b.value(), there.value(), back.value())
      size_has_one_form(there, back)
    }
  }
}

proof fn size_has_one_form(a: Quotient, b: Quotient) {
  require have_one_size(a.value(), b.value()), starts_positive(a), starts_positive(b)
  claim a == b

  if a.value().equals(b.value().negated()) {
    first_term_is_later(a, b)
    first_term_is_later(b, a)
  }

  forms.is_unique(a, b)
}

// If a is -b, its first term is negative in b, so it can't be b's first.
proof fn first_term_is_later(a: Quotient, b: Quotient) {
  spec (mine, theirs) = (a.numerator.terms, b.numerator.terms)

  require a.value().equals(b.value().negated()), starts_positive(a), starts_positive(b)

  claim mine.size == 0
    or (theirs.size > 0 and theirs[0].radicand.value() < mine[0].radicand.value())

  if mine.size > 0 {
    r = Radicand { value: mine[0].radicand.value() }
    forms.coefficient_at(mine, 0)
    prove coefficient(b.value().sum, r.value) < 0
  }
}

// Whether low <= sum · unit <= high.
spec fn is_enclosed(sum: [Root], low: Int, high: Int, unit: Int) -> Bool {
  versus(sum, low, unit) >= 0 and versus(sum, high, unit) <= 0
}

spec fn hold_square(found: Bounds, sum: [Root], unit: Int) -> Bool {
  found.low.value() >= 0
    and found.high.value() >= 0
    and is_enclosed(squares.square(sum), found.low.value(), found.high.value(), unit * unit)
}

proof fn square_is_between(sum: [Root], low: Int, high: Int, unit: Int, least: Int, most: Int) {
  require unit >= 1, low <= high, is_enclosed(sum, low, high, unit)
  require least == max(max(low, -high), 0), most == max(high, -low)
  claim is_enclosed(squares.square(sum), least * least, most * most, unit * unit)

  number = Number.of(sum)
  (size, squared) =
    (if number.sign() < 0 { number.negated() } else { number }, number.times(number))
  squares.size_is_root(number, size, squared)

  // The sum without its sign is between `least` and `most`.
  comparisons.of_negation(sum, low, unit)
  comparisons.of_negation(sum, high, unit)
  (from, to) = if number.sign() < 0 { (-high, -low) } else { (low, high) }
  comparisons.with_zero(size.sum)
  comparisons.with_other_fraction(size.sum, to, unit, 0, 1)
  comparisons.with_other_fraction(size.sum, 0, 1, least, unit)
  comparisons.with_other_fraction(size.sum, to, unit, most, unit)
  prove to >= 0 and is_enclosed(size.sum, least, most, unit)

  squares.root_keeps_order(size, squared, least, unit)
  squares.root_keeps_order(size, squared, most, unit)
  comparisons.of_fraction(size, least, unit)
  comparisons.of_fraction(size, most, unit)
  comparisons.of_fraction(squared, least * least, unit * unit)
  comparisons.of_fraction(squared, most * most, unit * unit)
}

proof fn sides_scale(x: Number, y: Number, scale: Int, across: [Root], up: [Root]) {
  require same(across, multiple(x.sum, y.denominator * scale))
  require same(up, multiple(y.sum, x.denominator * scale))
  claim same(
    squares.square(across) + squares.square(up),
    multiple(sum_of_squares(x, y).sum, scale * scale),
  )

  squares.of_multiple(x.sum, across, y.denominator * scale)
  squares.of_multiple(y.sum, up, x.denominator * scale)
  prove every r: Radicand {
    coefficient(squares.square(across) + squares.square(up), r.value)
      == coefficient(sum_of_squares(x, y).sum, r.value) * (scale * scale)
  } by {
    (a, b) =
      (coefficient(squares.square(x.sum), r.value), coefficient(squares.square(y.sum), r.value))
    prove coefficient(sum_of_squares(x, y).sum, r.value)
      == a * (y.denominator * y.denominator) + b * (x.denominator * x.denominator)
    prove coefficient(squares.square(across), r.value)
      == a * (y.denominator * scale) * (y.denominator * scale)
    prove coefficient(squares.square(up), r.value)
      == b * (x.denominator * scale) * (x.denominator * scale)
  }
}

proof fn roots_enclose(
  across: [Root],
  a: Bounds,
  up: [Root],
  b: Bounds,
  low: Int,
  high: Int,
  unit: Int,
) {
  spec (least, most) = (a.low.value() + b.low.value(), a.high.value() + b.high.value())
  spec (first, second) = (squares.square(across), squares.square(up))

  require unit >= 1, hold_square(a, across, unit), hold_square(b, up, unit)
  require low * low <= least, most <= high * high

  claim is_enclosed(first + second, low * low, high * high, unit * unit)

  comparisons.of_sum(first, a.low.value(), second, b.low.value(), unit * unit)
  comparisons.of_sum(first, a.high.value(), second, b.high.value(), unit * unit)
  comparisons.with_other_fraction(first + second, least, unit * unit, low * low, unit * unit)
  comparisons.with_other_fraction(first + second, most, unit * unit, high * high, unit * unit)
}

// Whether √number · scale stands to each multiple of 1/2 as something from low / denominator to
// high / denominator does.
spec fn root_is_within(number: Number, scale: Int, low: Int, high: Int, denominator: Int) -> Bool {
  require scale >= 1

  every halves: Halves {
    (2 * low - halves.count * denominator).sign()
      <= versus_halves(number, scale, halves.count, :root)
      <= (2 * high - halves.count * denominator).sign()
  }
}

proof fn root_is_between(
  number: Number,
  scale: Int,
  total: [Root],
  low: Int,
  high: Int,
  d: Int,
  unit: Int,
) {
  require scale >= 1, unit >= 1, d >= 1, low >= 0, high >= 0, number.denominator == d * d
  require same(total, multiple(number.sum, scale * scale))
  require is_enclosed(total, low * low, high * high, unit * unit)
  claim root_is_within(number, scale, low, high, d * unit)

  prove every halves: Halves {
    (2 * low - halves.count * (d * unit)).sign()
      <= versus_halves(number, scale, halves.count, :root)
      <= (2 * high - halves.count * (d * unit)).sign()
  } by {
    if halves.count >= 0 {
      end_shows_side(number, scale, total, low, d, unit, halves.count)
      end_shows_side(number, scale, total, high, d, unit, halves.count)
    }
  }
}

proof fn end_shows_side(
  number: Number,
  scale: Int,
  total: [Root],
  end: Int,
  d: Int,
  unit: Int,
  k: Int,
) {
  require scale >= 1, unit >= 1, d >= 1, end >= 0, k >= 0, number.denominator == d * d
  require same(total, multiple(number.sum, scale * scale))

  spec (known, step) = (versus(total, end * end, unit * unit), (2 * end - k * (d * unit)).sign())
  spec side = versus_halves(number, scale, k, :root)

  claim (known < 0 or side >= step) and (known > 0 or side <= step)

  comparisons.of_fraction(number, k * k, 4 * scale * scale)
  comparisons.of_multiple(number.sum, total, scale * scale, k * k * (d * d), 4)
  squares_keep_order(2 * end, k * (d * unit))
  comparisons.with_other_fraction(total, end * end, unit * unit, k * k * (d * d), 4)
}

proof fn squares_keep_order(a: Int, b: Int) {
  require a >= 0, b >= 0
  claim (a * a - b * b).sign() == (a - b).sign()
}

proof fn rounds_as_both_ends(
  n: Int,
  number: Number,
  scale: Int,
  low: Int,
  high: Int,
  denominator: Int,
  rounding: Round,
) {
  require scale >= 1,
    denominator >= 1,
    low >= 0,
    high >= 0,
    root_is_within(number, scale, low, high, denominator)
  require is_rounded_quotient(n, low, denominator, rounding),
    is_rounded_quotient(n, high, denominator, rounding)
  claim is_rounded(n, number, scale, rounding, :root)
}
