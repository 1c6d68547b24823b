// Lemmas for the claims in conjugates.stet.

part of conjugates

// Whether each radicand has all of the factor's primes, or none of them.
spec fn splits(factor: Int, terms: [Term]) -> Bool {
  factor >= 2 and every term in terms { has_all_or_none(term.radicand.value(), factor) }
}

spec fn has_all_or_none(radicand: Int, factor: Int) -> Bool {
  radicand >= 1
    and factor >= 1
    and (divides(factor, radicand) or greatest_common(radicand, factor) == 1)
}

proof fn common_splits(factor: Int, terms: [Term], at: Int) {
  require 0 <= at < terms.size, splits(factor, terms[..at])

  spec common = greatest_common(factor, terms[at].radicand.value())

  claim splits(if common == 1 { factor } else { common }, terms[..at + 1])

  divisibility.common_factor(common, factor, terms[at].radicand.value())
  prove every i in 0..at { has_all_or_none(terms[i].radicand.value(), common) } by {
    factor_has_all_or_none(terms[i].radicand.value(), factor, common)
  }
}

proof fn factor_has_all_or_none(radicand: Int, factor: Int, smaller: Int) {
  require has_all_or_none(radicand, factor), divides(smaller, factor)
  claim if divides(factor, radicand) {
    divides(smaller, radicand)
  } else {
    greatest_common(radicand, smaller) == 1
  }

  common = greatest_common(radicand, smaller)
  divisibility.divides_is_transitive(common, smaller, factor)
  divisibility.common_factor(common, radicand, factor)
}

proof fn any_of_its_primes_splits(without_root: RootSum, with_root: RootSum, factor: Int) {
  require factor >= 2
  require every term in without_root.terms { greatest_common(term.radicand.value(), factor) == 1 }
  require every term in with_root.terms { divides(factor, term.radicand.value()) }
  claim are_split(without_root.value(), with_root.value())

  p = Prime { value: divisibility.first_factor(factor, 2) }
  prove every term in without_root.terms { not divides(p.value, term.radicand.value()) } by {
    divisibility.common_factor(p.value, term.radicand.value(), factor)
  }

  prove every term in with_root.terms { divides(p.value, term.radicand.value()) }
}
