// A sum of roots over a whole denominator, with no limit on the size of its numbers.

import big { Integer, Nat }
import ./conjugates
import ../theory/divisibility { divides }
import ../theory/numbers { Number }
import ./integers { one, without_factor }
import ./root_sums { Factor, RootSum, Term, divides_all, is_multiple }

// Always in lowest terms, so each number has just one form. Zero is 0/1.
pub type Quotient { pub readonly numerator: RootSum, pub readonly denominator: Nat }
  claim @denominator.value() > 0
  claim is_in_lowest_terms(@numerator.terms, @denominator.value())

pub spec fn is_in_lowest_terms(terms: [Term], denominator: Int) -> Bool {
  every k in 2..=denominator { not (divides(k, denominator) and divides_all(k, terms)) }
}

// The number, as claims see it.
pub spec fn Quotient.value(self) -> Number {
  Number { sum: @numerator.value(), denominator: @denominator.value() }
}

pub fn Quotient.new(take numerator: RootSum, take denominator: Nat) -> Quotient {
  require not denominator.is_zero()
  claim result.value().equals(Number { sum: numerator.value(), denominator: denominator.value() })

  common = numerator.common_factor(denominator)
  if common == one {
    proof nothing_else_is_common(numerator, denominator, common, numerator, denominator)
    return Quotient { numerator, denominator }
  }

  (top, bottom) = (numerator.without_factor(common), without_factor(denominator, common))
  proof nothing_else_is_common(numerator, denominator, common, top, bottom)
  Quotient { numerator: top, denominator: bottom }
}

// If k still divided everything, k · common would have been a larger common factor.
proof fn nothing_else_is_common(
  numerator: RootSum,
  denominator: Nat,
  common: Nat,
  top: RootSum,
  bottom: Nat,
) {
  require common.value() >= 1, bottom.value() * common.value() == denominator.value()
  require is_multiple(numerator.terms, top.terms, common.value())
  require every k: Factor {
    if divides(k.value, denominator.value()) and divides_all(k.value, numerator.terms) {
      divides(k.value, common.value())
    }
  }

  claim is_in_lowest_terms(top.terms, bottom.value())

  prove every k in 2..=bottom.value() {
    not (divides(k, bottom.value()) and divides_all(k, top.terms))
  } by {
    larger = Factor { value: k * common.value() }
    divisibility.divides_scales(k, bottom.value(), common.value())
    prove every i in 0..top.terms.size {
      divides(larger.value, numerator.terms[i].coefficient.magnitude.value())
    } by {
      divisibility.divides_scales(k, top.terms[i].coefficient.magnitude.value(), common.value())
    }

    prove divides(larger.value, common.value())
  }
}

pub fn Quotient.zero() -> Quotient { Quotient { numerator: RootSum.zero(), denominator: one } }

pub fn Quotient.whole(take n: Integer) -> Quotient {
  Quotient { numerator: RootSum.of(Term.whole(n)), denominator: one }
}

pub fn Quotient.fraction(numerator: Integer, denominator: Integer) -> Quotient {
  require not denominator.is_zero()

  coefficient = if denominator.negative { numerator.neg() } else { numerator }
  Quotient(RootSum.of(Term.whole(coefficient)), denominator.magnitude)
}

pub fn Quotient.sqrt(n: Int) -> Quotient {
  require n >= 0

  if n == 0 { return Quotient.zero() }
  Quotient { numerator: RootSum.of(Term.sqrt(n)), denominator: one }
}

pub fn Quotient.neg(self) -> Quotient {
  claim result.value().equals(@value().negated())

  Quotient { ..self, numerator: @numerator.neg() }
}

pub fn Quotient.add(self, other: Quotient) -> Quotient {
  claim result.value().equals(@value().plus(other.value()))

  numerator = @numerator.times(other.denominator).add(other.numerator.times(@denominator))
  Quotient(numerator, @denominator.mul(other.denominator))
}

pub fn Quotient.sub(self, other: Quotient) -> Quotient {
  claim result.value().equals(@value().minus(other.value()))

  @add(other.neg())
}

pub fn Quotient.mul(self, other: Quotient) -> Quotient {
  claim result.value().equals(@value().times(other.value()))

  Quotient(@numerator.mul(other.numerator), @denominator.mul(other.denominator))
}

// Clears the roots from the denominator of 1/self. Each independent root can double both the number
// of terms and their length.
pub fn Quotient.reciprocal(self) -> Quotient {
  require not @numerator.is_zero()

  // A common factor is set aside, or it would be squared again for each root.
  common = @numerator.common_factor(Nat.zero())
  sum = @numerator.without_factor(common)
  scale = Quotient.fraction(@denominator.to_integer(), common.to_integer())

  // With no roots left, the sum is 1 or -1, which is its own reciprocal.
  halves = conjugates.halves(sum) else return scale.mul(Quotient(sum, one))
  simpler = Quotient(halves.difference_of_squares(), one)

  // allow(may-not-terminate): `simpler` has fewer independent roots than `sum`.
  scale.mul(Quotient(halves.conjugate(), one)).mul(simpler.reciprocal())
}
