// Sums of square roots with whole coefficients, such as 1 + 3√2 - √6.
//
// Every radicand here is free of square factors. Such roots are linearly independent over the
// fractions, so two sums are the same number only if they have the same terms.

import big { Integer, Nat }
import ./integers { one, times, without_factor }

// Stands for coefficient·√radicand. A whole number has the radicand 1.
pub data Term { coefficient: Integer, radicand: Nat }

pub fn Term.root(radicand: Nat) -> Term { Term { coefficient: Integer.from_int(1), radicand } }

// √a·√b is g·√(a/g · b/g), where g is their greatest common divisor. That has no square factor
// either, so a product never has to be factored.
pub fn Term.mul(self, other: Term) -> Term {
  common = @radicand.gcd(other.radicand)
  Term {
    coefficient: times(@coefficient.mul(other.coefficient), common),
    radicand: without_factor(@radicand, common).mul(without_factor(other.radicand, common)),
  }
}

// The terms are in rising order of radicand, and none is 0. So zero has no terms.
pub type RootSum { pub readonly terms: List<Term> }

pub fn RootSum.zero() -> RootSum { RootSum { terms: [] } }

pub fn RootSum.of(take term: Term) -> RootSum {
  if term.coefficient.is_zero() { RootSum.zero() } else { RootSum { terms: [term] } }
}

pub fn RootSum.is_zero(self) -> Bool { @terms.is_empty() }

// Returns the value if it has no roots.
pub fn RootSum.to_integer(self) -> Integer? {
  match @terms {
    [] => Integer.from_int(0)
    [only] if only.radicand == one => only.coefficient
    else => none
  }
}

pub fn RootSum.filter(self, keep: pure fn(Term) -> Bool) -> RootSum {
  RootSum { terms: @terms.filter(keep) }
}

pub fn RootSum.neg(self) -> RootSum {
  RootSum { terms: @terms.map(term => Term { ..term, coefficient: term.coefficient.neg() }) }
}

// Multiplies by a positive whole number.
pub fn RootSum.times(self, factor: Nat) -> RootSum {
  require not factor.is_zero()

  RootSum {
    terms: @terms.map(term => Term { ..term, coefficient: times(term.coefficient, factor) }),
  }
}

// Returns the largest factor of n that divides every coefficient.
pub fn RootSum.common_factor(self, n: Nat) -> Nat {
  var common = n
  for term in @terms {
    if common == one { break }
    common = common.gcd(term.coefficient.magnitude)
  }

  common
}

// Divides by a number that's known to be a factor of every coefficient.
pub fn RootSum.without_factor(self, factor: Nat) -> RootSum {
  RootSum {
    terms: @terms.map(term => {
      magnitude = without_factor(term.coefficient.magnitude, factor)
      coefficient = Integer.from_sign_and_magnitude(term.coefficient.negative, magnitude)
      Term { ..term, coefficient }
    }),
  }
}

pub fn RootSum.add(self, other: RootSum) -> RootSum {
  var terms = List<Term>(), i = 0, j = 0
  while i < @terms.size and j < other.terms.size {
    left = @terms[i]
    right = other.terms[j]
    order = left.radicand.compare(right.radicand)
    if order < 0 {
      terms.push(left)
      i += 1
    } else if order > 0 {
      terms.push(right)
      j += 1
    } else {
      coefficient = left.coefficient.add(right.coefficient)
      if not coefficient.is_zero() { terms.push(Term { ..left, coefficient }) }
      i += 1
      j += 1
    }
  }

  terms.extend(@terms[i..])
  terms.extend(other.terms[j..])
  RootSum { terms }
}

pub fn RootSum.mul(self, other: RootSum) -> RootSum {
  var coefficients = Map<Nat, Integer>()
  for left in @terms {
    for right in other.terms {
      product = left.mul(right)
      edit total = coefficients.get_or_insert(product.radicand, Integer.from_int(0))
      total = total.add(product.coefficient)
    }
  }

  var terms = coefficients.filter_map((radicand, coefficient) => {
    if coefficient.is_zero() { none } else { Term { coefficient, radicand } }
  })

  terms.sort_with((a, b) => a.radicand.compare(b.radicand) < 0)
  RootSum { terms }
}
