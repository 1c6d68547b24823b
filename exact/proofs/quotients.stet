// Lemmas for the claims in quotients.stet.

part of quotients

// If k still divided everything, k · common would have been a larger common factor.
proof fn nothing_else_is_common(
  numerator: RootSum,
  denominator: Nat,
  common: Nat,
  top: RootSum,
  bottom: Nat,
) {
  require common.value() >= 1, bottom.value() * common.value() == denominator.value()
  require is_multiple(numerator.terms, top.terms, common.value())
  require every k: Factor {
    if divides(k.value, denominator.value()) and divides_all(k.value, numerator.terms) {
      divides(k.value, common.value())
    }
  }

  claim is_in_lowest_terms(top.terms, bottom.value())

  prove every k in 2..=bottom.value() {
    not (divides(k, bottom.value()) and divides_all(k, top.terms))
  } by {
    larger = Factor { value: k * common.value() }
    prove every i in 0..top.terms.size {
      divides(larger.value, numerator.terms[i].coefficient.magnitude.value())
    } by {
      divisibility.divides_scales(k, top.terms[i].coefficient.magnitude.value(), common.value())
    }

    prove divides(larger.value, common.value())
  }
}

proof fn scale_leaves_sum(value: Quotient, common: Int, sum: RootSum, scale: Number) {
  require common >= 1, same(value.numerator.value(), multiple(sum.value(), common))
  require scale.equals(Number.fraction(value.denominator.value(), common))
  claim value.value().times(scale).equals(Number.of(sum.value()))

  exact = Number.fraction(value.denominator.value(), common)
  laws.times_keeps_equal(scale, exact, value.value())
  laws.times_fraction(value.value(), value.denominator.value(), common)
  laws.equals_is_transitive(
    value.value().times(scale),
    value.value().times(exact),
    Number.of(sum.value()),
  )
}

// A whole number is its own largest factor, so without that it's 1 or -1.
proof fn only_a_sign_is_left(numerator: RootSum, common: Int, sum: RootSum) {
  require numerator.terms.size > 0, common >= 1, is_multiple(numerator.terms, sum.terms, common)
  require every term in sum.terms { term.radicand == one }
  require every k: Factor {
    if divides_all(k.value, numerator.terms) { divides(k.value, common) }
  }

  claim Number.of(sum.value()).times(Number.of(sum.value())).equals(Number.whole(1))

  prove sum.terms.size == 1 by {
    prove sum.terms[0].radicand == sum.terms[sum.terms.size - 1].radicand
  }

  size = Factor { value: numerator.terms[0].coefficient.magnitude.value() }
  prove divides(size.value, common)
  prove sum.value() == Number.whole(1).sum or sum.value() == Number.whole(-1).sum
  products.product_with_whole(sum.value()[0].coefficient, sum.value())
}
