// Lemmas for the claims in quotients.stet.

part of quotients

// If k still divided everything, k · common would have been a larger common factor.
proof fn nothing_else_is_common(
  numerator: RootSum,
  denominator: Nat,
  common: Nat,
  top: RootSum,
  bottom: Nat,
) {
  require common.value() >= 1, bottom.value() * common.value() == denominator.value()
  require is_multiple(numerator.terms, top.terms, common.value())
  require has_all_common(common.value(), numerator.terms, denominator.value())

  claim is_in_lowest_terms(top.terms, bottom.value())

  prove every k in 2..=bottom.value() {
    not (divides(k, bottom.value()) and divides_all(k, top.terms))
  } by {
    larger = Factor { value: k * common.value() }
    prove every i in 0..top.terms.size {
      divides(larger.value, numerator.terms[i].coefficient.magnitude.value())
    } by {
      divisibility.divides_scales(k, top.terms[i].coefficient.magnitude.value(), common.value())
    }

    prove divides(larger.value, common.value())
  }
}

// A quotient's coefficients and denominator share nothing. So what divides n times each of them
// divides n.
proof fn divides_multiplier(k: Int, n: Int, value: Quotient) {
  require n >= 1, divides(k, n * value.denominator.value())
  require every term in value.numerator.terms { divides(k, n * term.coefficient.magnitude.value()) }
  claim divides(k, n)

  extra = k / greatest_common(k, n)
  divisibility.cofactors(k, n)
  divisibility.rest_divides_other_factor(k, n, value.denominator.value())
  prove every term in value.numerator.terms { divides(extra, term.coefficient.magnitude.value()) }

  prove divides_all(extra, value.numerator.terms) and extra == 1
}

proof fn divides_each_coefficient(k: Int, terms: [Term], radicand: Int) {
  require k >= 1, divides_all(k, terms)
  decreases terms.size
  claim divides(k, coefficient_of(terms, radicand))

  if terms.last() is some(last) {
    rest = terms[..terms.size - 1]
    divides_each_coefficient(k, rest, radicand)
  }
}

// Whether this is the numerator of x + y, over the product of their denominators.
spec fn is_numerator_of_sum(numerator: RootSum, x: Quotient, y: Quotient) -> Bool {
  every r: Radicand {
    coefficient_of(numerator.terms, r.value)
      == coefficient_of(x.numerator.terms, r.value) * y.denominator.value()
        + coefficient_of(y.numerator.terms, r.value) * x.denominator.value()
  }
}

proof fn sum_only_cancels_shared(x: Quotient, y: Quotient, numerator: RootSum) {
  spec (b, d) = (x.denominator.value(), y.denominator.value())
  spec shared = greatest_common(b, d)

  require is_numerator_of_sum(numerator, x, y)

  claim has_all_common(shared * shared, numerator.terms, b * d)

  prove every k: Factor {
    if divides(k.value, b * d) and divides_all(k.value, numerator.terms) {
      divides(k.value, shared * shared)
    }
  } by {
    if divides(k.value, b * d) and divides_all(k.value, numerator.terms) {
      // k divides both b² and d².
      sum_only_cancels_square(x, y, numerator, k.value)
      sum_only_cancels_square(y, x, numerator, k.value)

      // So k divides b · shared and d · shared.
      divisibility.divides_common_multiple(k.value, b, b, d)
      divisibility.divides_common_multiple(k.value, d, b, d)

      // And so it divides shared².
      divisibility.divides_common_multiple(k.value, shared, b, d)
    }
  }
}

// In a/b + c/d, what divides both a·d + c·b and b·d also divides a·d², and so d².
proof fn sum_only_cancels_square(x: Quotient, y: Quotient, numerator: RootSum, k: Int) {
  spec (b, d) = (x.denominator.value(), y.denominator.value())

  require is_numerator_of_sum(numerator, x, y), divides(k, b * d), divides_all(k, numerator.terms)

  claim divides(k, d * d)

  terms = x.numerator.terms
  prove every i in 0..terms.size { divides(k, d * d * terms[i].coefficient.magnitude.value()) } by {
    r = Radicand { value: terms[i].radicand.value() }
    forms.coefficient_at(terms, i)
    divides_each_coefficient(k, numerator.terms, r.value)
    (both, c) =
      (coefficient_of(numerator.terms, r.value), coefficient_of(y.numerator.terms, r.value))
    prove both == terms[i].coefficient.value() * d + c * b
  }

  divides_multiplier(k, d * d, x)
}

// x · fraction is own_top · their_top / (own_bottom · their_bottom), once each numerator is
// canceled with the other's denominator.
proof fn nothing_else_cancels(
  x: Quotient,
  fraction: Quotient,
  own_top: RootSum,
  their_top: Nat,
  own_bottom: Nat,
  their_bottom: Nat,
  scaled: RootSum,
  common: Int,
) {
  require fraction.numerator.terms.size == 1

  spec (n, b, d) = (
    fraction.numerator.terms[0].coefficient.magnitude.value(),
    x.denominator.value(),
    fraction.denominator.value(),
  )
  spec across = greatest_common(n, b)

  require common >= 1,
    their_top.value() * across == n,
    own_bottom.value() * across == b,
    their_bottom.value() * common == d
  require is_multiple(x.numerator.terms, own_top.terms, common),
    scaled.terms.size == own_top.terms.size
  require every i in 0..own_top.terms.size {
    scaled.terms[i].coefficient.magnitude.value()
      == own_top.terms[i].coefficient.magnitude.value() * their_top.value()
  }

  require is_in_lowest_terms(own_top.terms, their_bottom.value())

  claim is_in_lowest_terms(scaled.terms, own_bottom.value() * their_bottom.value())

  (m, p, q) = (their_top.value(), own_bottom.value(), their_bottom.value())
  divisibility.cofactors(n, b)
  prove m >= 1 and p >= 1 and q >= 1 and greatest_common(m, p) == 1
  prove every k in 2..=p * q { not (divides(k, p * q) and divides_all(k, scaled.terms)) } by {
    if divides(k, p * q) and divides_all(k, scaled.terms) {
      // Since x is in lowest terms, k divides `their_bottom`.
      prove every i in 0..own_top.terms.size {
        divides(k, q * m * x.numerator.terms[i].coefficient.magnitude.value())
      } by {
        prove x.numerator.terms[i].coefficient.magnitude.value()
          == own_top.terms[i].coefficient.magnitude.value() * common
      }

      divides_multiplier(k, q * m, x)
      divisibility.divides_common_multiple(k, q, m, p)
      prove divides(k, q)

      // Since the fraction is too, k divides all of `own_top`.
      prove every i in 0..own_top.terms.size {
        divides(k, own_top.terms[i].coefficient.magnitude.value())
      } by {
        a = own_top.terms[i].coefficient.magnitude.value()
        divides_multiplier(k, a, fraction)
      }

      prove divides_all(k, own_top.terms) and k <= q
    }
  }
}

proof fn factor_is_not_in_denominator(value: Quotient, factor: Int) {
  require divides_all(factor, value.numerator.terms), factor >= 1
  claim every k in 2..=factor {
    not (divides(k, factor) and divides(k, value.denominator.value()))
  }
}

proof fn scale_leaves_sum(value: Quotient, common: Int, sum: RootSum, scale: Number) {
  require common >= 1, same(value.numerator.value(), multiple(sum.value(), common))
  require scale.equals(Number.fraction(value.denominator.value(), common))
  claim value.value().times(scale).equals(Number.of(sum.value()))

  exact = Number.fraction(value.denominator.value(), common)
  laws.times_keeps_equal(scale, exact, value.value())
  laws.times_fraction(value.value(), value.denominator.value(), common)
  laws.equals_is_transitive(
    value.value().times(scale),
    value.value().times(exact),
    Number.of(sum.value()),
  )
}

// A whole number is its own largest factor, so without that it's 1 or -1.
proof fn only_a_sign_is_left(numerator: RootSum, common: Int, sum: RootSum) {
  require numerator.terms.size > 0, common >= 1, is_multiple(numerator.terms, sum.terms, common)
  require every term in sum.terms { term.radicand == one }
  require every k: Factor {
    if divides_all(k.value, numerator.terms) { divides(k.value, common) }
  }

  claim Number.of(sum.value()).times(Number.of(sum.value())).equals(Number.whole(1))

  prove sum.terms.size == 1 by {
    prove sum.terms[0].radicand == sum.terms[sum.terms.size - 1].radicand
  }

  size = Factor { value: numerator.terms[0].coefficient.magnitude.value() }
  prove divides(size.value, common)
  prove sum.value() == Number.whole(1).sum or sum.value() == Number.whole(-1).sum
  products.product_with_whole(sum.value()[0].coefficient, sum.value())
}

proof fn conjugate_gives_simpler(
  sum: RootSum,
  binomial: conjugates.Binomial,
  conjugate: Quotient,
  simpler: Quotient,
) {
  require same(binomial.total(), sum.value())
  require conjugate.denominator == one, same(conjugate.value().sum, binomial.difference())
  require simpler.denominator == one,
    same(simpler.value().sum, product(binomial.total(), binomial.difference()))
  claim Number.of(sum.value()).times(conjugate.value()).equals(simpler.value())

  products.product_keeps_same(
    sum.value(),
    conjugate.value().sum,
    binomial.total(),
    binomial.difference(),
  )
}

proof fn pair_keeps_total(done: [Quotient], sum: Quotient, items: [Quotient], at: Int) {
  require 0 <= at < items.size - 1, total(values_of(done)).equals(total(values_of(items[..at])))
  require sum.value().equals(items[at].value().plus(items[at + 1].value()))
  claim total(values_of(done + [sum])).equals(total(values_of(items[..at + 2])))

  (a, b) = (items[at].value(), items[at + 1].value())
  laws.total_with_pair(values_of(done), sum.value(), values_of(items[..at]), a, b)
  prove values_of(items[..at + 2]) == values_of(items[..at]) + [a] + [b]
  prove values_of(done + [sum]) == values_of(done) + [sum.value()]
}

proof fn odd_one_keeps_total(done: [Quotient], items: [Quotient]) {
  require items.size > 0

  spec (rest, last) = (items[..items.size - 1], items[items.size - 1])

  require total(values_of(done)).equals(total(values_of(rest)))

  claim total(values_of(done + [last])).equals(total(values_of(items)))

  laws.plus_keeps_equal(total(values_of(done)), last.value(), total(values_of(rest)), last.value())
  prove values_of(done + [last]) == values_of(done) + [last.value()]
}
