// Shows that each number has just one form. None of this is compiled.

import ../../theory/divisibility { divides, greatest_common }
import ../../theory/numbers { Number }
import ../../theory/parts { is_part }
import ../../theory/sums { Radicand }
import ../quotients { Quotient }
import ../root_sums { Term, are_tidy, coefficient_of, divides_all }

pub proof fn is_unique(a: Quotient, b: Quotient) {
  claim a.value().equals(b.value()) == (a == b)

  if a.value().equals(b.value()) {
    denominator_divides(a, b)
    denominator_divides(b, a)
    a.denominator.equals_by_value(b.denominator)
    terms_are_unique(a.numerator.terms, b.numerator.terms)
  }
}

pub proof fn is_zero_only_without_terms(a: Quotient) {
  claim a.value().equals(Number.whole(0)) == a.numerator.terms.is_empty()

  if a.numerator.terms.first() is some(term) {
    coefficient_at(a.numerator.terms, 0)
    r = Radicand { value: term.radicand.value() }
    prove sums.coefficient(a.value().sum, r.value) != 0
  }
}

// Any factor that's only in a's denominator would have to divide all of a's coefficients.
pub proof fn denominator_divides(a: Quotient, b: Quotient) {
  require is_part(a.value(), b.value())
  claim divides(a.denominator.value(), b.denominator.value())

  (terms, common) =
    (a.numerator.terms, greatest_common(a.denominator.value(), b.denominator.value()))
  (extra, other) = (a.denominator.value() / common, b.denominator.value() / common)
  divisibility.cofactors(a.denominator.value(), b.denominator.value())
  prove every i in 0..terms.size { divides(extra, terms[i].coefficient.magnitude.value()) } by {
    r = Radicand { value: terms[i].radicand.value() }
    coefficient_at(terms, i)
    theirs = coefficient_of(b.numerator.terms, r.value)
    prove terms[i].coefficient.value() * other == theirs * extra
    divisibility.divides_other_factor(extra, other, terms[i].coefficient.magnitude.value())
  }

  // And a is in lowest terms.
  prove divides_all(extra, terms) and extra == 1
}

proof fn terms_are_unique(a: [Term], b: [Term]) {
  require are_tidy(a), are_tidy(b)
  require every r: Radicand { coefficient_of(a, r.value) == coefficient_of(b, r.value) }
  decreases a.size
  claim a == b

  last_is_in_both(a, b)
  last_is_in_both(b, a)
  if a.last() is some(x) and b.last() is some(y) {
    x.radicand.equals_by_value(y.radicand)
    x.coefficient.equals_by_value(y.coefficient)
    terms_are_unique(a[..a.size - 1], b[..b.size - 1])
  }
}

proof fn last_is_in_both(a: [Term], b: [Term]) {
  require are_tidy(a), are_tidy(b)
  require every r: Radicand { coefficient_of(a, r.value) == coefficient_of(b, r.value) }
  claim if a.last() is some(x) {
    coefficient_of(b, x.radicand.value()) == x.coefficient.value()
      and b.last() is some(y)
      and y.radicand.value() >= x.radicand.value()
  }

  if a.last() is some(x) {
    r = Radicand { value: x.radicand.value() }
    coefficient_at(a, a.size - 1)
    prove coefficient_of(b, r.value) != 0
  }
}

pub proof fn coefficient_at(terms: [Term], at: Int) {
  require are_tidy(terms), 0 <= at < terms.size
  claim coefficient_of(terms, terms[at].radicand.value()) == terms[at].coefficient.value()
}
