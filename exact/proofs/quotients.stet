// Lemmas for the claims in quotients.stet.

part of quotients

// If k still divided everything, k · common would have been a larger common factor.
proof fn nothing_else_is_common(
  numerator: RootSum,
  denominator: Nat,
  common: Nat,
  top: RootSum,
  bottom: Nat,
) {
  require common.value() >= 1, bottom.value() * common.value() == denominator.value()
  require is_multiple(numerator.terms, top.terms, common.value())
  require every k: Factor {
    if divides(k.value, denominator.value()) and divides_all(k.value, numerator.terms) {
      divides(k.value, common.value())
    }
  }

  claim is_in_lowest_terms(top.terms, bottom.value())

  prove every k in 2..=bottom.value() {
    not (divides(k, bottom.value()) and divides_all(k, top.terms))
  } by {
    larger = Factor { value: k * common.value() }
    prove every i in 0..top.terms.size {
      divides(larger.value, numerator.terms[i].coefficient.magnitude.value())
    } by {
      divisibility.divides_scales(k, top.terms[i].coefficient.magnitude.value(), common.value())
    }

    prove divides(larger.value, common.value())
  }
}

proof fn scale_leaves_sum(value: Quotient, common: Int, sum: RootSum, scale: Number) {
  require common >= 1, same(value.numerator.value(), multiple(sum.value(), common))
  require scale.equals(Number.fraction(value.denominator.value(), common))
  claim value.value().times(scale).equals(Number.of(sum.value()))

  exact = Number.fraction(value.denominator.value(), common)
  laws.times_keeps_equal(scale, exact, value.value())
  laws.times_fraction(value.value(), value.denominator.value(), common)
  laws.equals_is_transitive(
    value.value().times(scale),
    value.value().times(exact),
    Number.of(sum.value()),
  )
}

// A whole number is its own largest factor, so without that it's 1 or -1.
proof fn only_a_sign_is_left(numerator: RootSum, common: Int, sum: RootSum) {
  require numerator.terms.size > 0, common >= 1, is_multiple(numerator.terms, sum.terms, common)
  require every term in sum.terms { term.radicand == one }
  require every k: Factor {
    if divides_all(k.value, numerator.terms) { divides(k.value, common) }
  }

  claim Number.of(sum.value()).times(Number.of(sum.value())).equals(Number.whole(1))

  prove sum.terms.size == 1 by {
    prove sum.terms[0].radicand == sum.terms[sum.terms.size - 1].radicand
  }

  size = Factor { value: numerator.terms[0].coefficient.magnitude.value() }
  prove divides(size.value, common)
  prove sum.value() == Number.whole(1).sum or sum.value() == Number.whole(-1).sum
  products.product_with_whole(sum.value()[0].coefficient, sum.value())
}

proof fn partial_gives_simpler(
  value: Quotient,
  sum: RootSum,
  scale: Quotient,
  halves: conjugates.Halves,
  conjugate: Quotient,
  partial: Quotient,
  simpler: Quotient,
) {
  require value.value().times(scale.value()).equals(Number.of(sum.value())),
    same(halves.total(), sum.value())
  require conjugate.denominator == one, same(conjugate.value().sum, halves.difference())
  require simpler.denominator == one,
    same(simpler.value().sum, product(halves.total(), halves.difference()))
  require partial.value().equals(scale.value().times(conjugate.value()))
  claim value.value().times(partial.value()).equals(simpler.value())

  products.product_keeps_same(
    sum.value(),
    conjugate.value().sum,
    halves.total(),
    halves.difference(),
  )
  laws.one_more_factor(
    value.value(),
    scale.value(),
    Number.of(sum.value()),
    conjugate.value(),
    partial.value(),
    simpler.value(),
  )
}

proof fn rest_gives_one(
  value: Quotient,
  partial: Quotient,
  simpler: Quotient,
  rest: Quotient,
  answer: Quotient,
) {
  require value.value().times(partial.value()).equals(simpler.value())
  require simpler.value().times(rest.value()).equals(Number.whole(1))
  require answer.value().equals(partial.value().times(rest.value()))
  claim value.value().times(answer.value()).equals(Number.whole(1))

  laws.one_more_factor(
    value.value(),
    partial.value(),
    simpler.value(),
    rest.value(),
    answer.value(),
    Number.whole(1),
  )
}

proof fn pair_keeps_total(done: [Quotient], sum: Quotient, items: [Quotient], at: Int) {
  require 0 <= at < items.size - 1, total(values_of(done)).equals(total(values_of(items[..at])))
  require sum.value().equals(items[at].value().plus(items[at + 1].value()))
  claim total(values_of(done + [sum])).equals(total(values_of(items[..at + 2])))

  (a, b) = (items[at].value(), items[at + 1].value())
  laws.total_with_pair(values_of(done), sum.value(), values_of(items[..at]), a, b)
  prove values_of(items[..at + 2]) == values_of(items[..at]) + [a] + [b]
  prove values_of(done + [sum]) == values_of(done) + [sum.value()]
}

proof fn odd_one_keeps_total(done: [Quotient], items: [Quotient]) {
  require items.size > 0

  spec (rest, last) = (items[..items.size - 1], items[items.size - 1])

  require total(values_of(done)).equals(total(values_of(rest)))

  claim total(values_of(done + [last])).equals(total(values_of(items)))

  laws.plus_keeps_equal(total(values_of(done)), last.value(), total(values_of(rest)), last.value())
  prove values_of(done + [last]) == values_of(done) + [last.value()]
}
