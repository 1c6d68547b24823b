// Shows that numbers follow the usual laws of arithmetic.

import ./numbers { Number, is_only_quotient, total }
import ./products
import ./sums { Radicand, Root, coefficient, multiple, product, same }

pub proof fn equals_is_transitive(a: Number, b: Number, c: Number) {
  require a.equals(b), b.equals(c)
  claim a.equals(c)

  prove every r: Radicand {
    coefficient(a.sum, r.value) * c.denominator == coefficient(c.sum, r.value) * a.denominator
  } by {
    (x, y, z) =
      (coefficient(a.sum, r.value), coefficient(b.sum, r.value), coefficient(c.sum, r.value))
    prove x * b.denominator == y * a.denominator and y * c.denominator == z * b.denominator
  }
}

pub proof fn times_commutes(a: Number, b: Number) {
  claim a.times(b).equals(b.times(a))

  products.product_commutes(a.sum, b.sum)
}

pub proof fn factors_trade_places(both: Number, a: Number, b: Number) {
  require both.equals(a.times(b))
  claim both.equals(b.times(a))

  times_commutes(a, b)
  equals_is_transitive(both, a.times(b), b.times(a))
}

pub proof fn times_associates(a: Number, b: Number, c: Number) {
  claim a.times(b).times(c) == a.times(b.times(c))

  products.product_associates(a.sum, b.sum, c.sum)
}

pub proof fn times_fraction(a: Number, numerator: Int, denominator: Int) {
  require denominator >= 1
  claim same(a.times(Number.fraction(numerator, denominator)).sum, multiple(a.sum, numerator))

  products.product_commutes(a.sum, Number.fraction(numerator, denominator).sum)
  products.product_with_whole(numerator, a.sum)
}

// In x · n/d, each numerator can be canceled with the other's denominator first.
pub proof fn cancels_across(
  x: Number,
  n: Int,
  d: Int,
  top: [Root],
  factor: Int,
  left: Int,
  right: Int,
  down: Int,
  across: Int,
  answer: Number,
) {
  require d >= 1, same(x.sum, multiple(top, down)), d == right * down
  require n == factor * across, x.denominator == left * across
  require same(answer.sum, multiple(top, factor)), answer.denominator == left * right
  claim answer.equals(x.times(Number.fraction(n, d)))

  exact = x.times(Number.fraction(n, d))
  times_fraction(x, n, d)
  prove every r: Radicand {
    coefficient(answer.sum, r.value) * exact.denominator
      == coefficient(exact.sum, r.value) * answer.denominator
  }
}

// Multiplying equal numbers by the same number, from either side, gives equal numbers.
pub proof fn times_keeps_equal(a: Number, b: Number, factor: Number) {
  require a.equals(b)
  claim factor.times(a).equals(factor.times(b)) and a.times(factor).equals(b.times(factor))

  common = multiple(a.sum, b.denominator)
  products.product_scales(factor.sum, common, a.sum, b.denominator)
  products.product_scales(factor.sum, common, b.sum, a.denominator)
  prove same(
    multiple(product(factor.sum, a.sum), b.denominator),
    multiple(product(factor.sum, b.sum), a.denominator),
  )
  products.product_commutes(factor.sum, a.sum)
  products.product_commutes(factor.sum, b.sum)
}

// If x·a is y, then x·(a·b) is y·b. This follows a product that's built one factor at a time.
pub proof fn one_more_factor(x: Number, a: Number, y: Number, b: Number, ab: Number, yb: Number) {
  require x.times(a).equals(y), ab.equals(a.times(b)), y.times(b).equals(yb)
  claim x.times(ab).equals(yb)

  times_keeps_equal(ab, a.times(b), x)
  times_associates(x, a, b)
  times_keeps_equal(x.times(a), y, b)
  equals_is_transitive(x.times(ab), x.times(a).times(b), y.times(b))
}

// Multiplying by a reciprocal is dividing.
pub proof fn reciprocal_divides(
  dividend: Number,
  divisor: Number,
  reciprocal: Number,
  quotient: Number,
) {
  require divisor.times(reciprocal).equals(Number.whole(1)),
    quotient.equals(dividend.times(reciprocal))
  claim is_only_quotient(quotient, dividend, divisor)

  times_commutes(dividend, reciprocal)
  products.product_with_whole(1, dividend.sum)
  one_more_factor(divisor, reciprocal, Number.whole(1), dividend, quotient, dividend)
  prove every other: Number {
    if divisor.times(other).equals(dividend) { quotient.equals(other) }
  } by {
    equals_is_transitive(divisor.times(quotient), dividend, divisor.times(other))
    divisor_cancels(divisor, reciprocal, quotient, other)
  }
}

proof fn divisor_cancels(divisor: Number, reciprocal: Number, a: Number, b: Number) {
  require divisor.times(reciprocal).equals(Number.whole(1))
  claim if divisor.times(a).equals(divisor.times(b)) { a.equals(b) }

  if divisor.times(a).equals(divisor.times(b)) {
    times_commutes(reciprocal, divisor)
    products.product_with_whole(1, a.sum)
    products.product_with_whole(1, b.sum)
    one_more_factor(reciprocal, divisor, Number.whole(1), a, divisor.times(b), a)
    one_more_factor(reciprocal, divisor, Number.whole(1), b, divisor.times(b), b)
    equals_is_transitive(a, reciprocal.times(divisor.times(b)), b)
  }
}

pub proof fn plus_keeps_equal(a: Number, b: Number, other_a: Number, other_b: Number) {
  require a.equals(other_a), b.equals(other_b)
  claim a.plus(b).equals(other_a.plus(other_b))

  (sum, other) = (a.plus(b), other_a.plus(other_b))
  prove every r: Radicand {
    coefficient(sum.sum, r.value) * other.denominator
      == coefficient(other.sum, r.value) * sum.denominator
  }
}

pub proof fn plus_associates(a: Number, b: Number, c: Number) {
  claim a.plus(b.plus(c)).equals(a.plus(b).plus(c))

  prove same(a.plus(b.plus(c)).sum, a.plus(b).plus(c).sum)
}

// Putting the sum of two neighbors in their place doesn't change a total.
pub proof fn total_with_pair(sums: [Number], sum: Number, items: [Number], a: Number, b: Number) {
  require total(sums).equals(total(items)), sum.equals(a.plus(b))
  claim total(sums + [sum]).equals(total(items + [a] + [b]))

  plus_keeps_equal(total(sums), sum, total(items), a.plus(b))
  plus_associates(total(items), a, b)
  equals_is_transitive(
    total(sums).plus(sum),
    total(items).plus(a.plus(b)),
    total(items).plus(a).plus(b),
  )
}

pub proof fn totals_add_up(a: [Number], b: [Number]) {
  decreases b.size
  claim total(a).plus(total(b)).equals(total(a + b))

  if b.last() is some(last) {
    rest = b[..b.size - 1]
    totals_add_up(a, rest)
    prove a + b == (a + rest) + [last]
    plus_associates(total(a), total(rest), last)
    plus_keeps_equal(total(a).plus(total(rest)), last, total(a + rest), last)
    equals_is_transitive(
      total(a).plus(total(b)),
      total(a).plus(total(rest)).plus(last),
      total(a + b),
    )
  }
}

pub proof fn plus_over_one_denominator(a: Number, b: Number) {
  require a.denominator == b.denominator
  claim a.plus(b).equals(Number { ..a, sum: a.sum + b.sum })

  prove every r: Radicand {
    coefficient(a.plus(b).sum, r.value) == coefficient(a.sum + b.sum, r.value) * a.denominator
  }
}
