// Sums of square roots with whole coefficients, such as 1 + 3√2 - √6.
//
// Every radicand here is free of square factors. Such roots are linearly independent over the
// fractions, so two sums are the same number only if they have the same terms.

import big { Integer, Nat }
import ../theory/divisibility { divides, greatest_common, is_square_free }
import ../theory/sums { Radicand, Root, multiple, product, same }
import ./common_factors { gcd }
import ./integers { one, times, without_factor }
import ./square_factors

// Stands for coefficient·√radicand. A whole number has the radicand 1.
pub type Term { pub readonly coefficient: Integer, pub readonly radicand: Nat }
  claim is_square_free(@radicand.value())

pub spec fn Term.value(self) -> Root {
  Root { coefficient: @coefficient.value(), radicand: @radicand.value() }
}

pub fn Term.whole(take n: Integer) -> Term { Term { coefficient: n, radicand: one } }

pub fn Term.sqrt(n: Int) -> Term {
  require n >= 1

  split = square_factors.split(n)
  Term { coefficient: Integer.from_int(split.outside), radicand: Nat.from_u64(u64(split.inside)) }
}

// Returns another multiple of the same root.
fn Term.with_coefficient(self, take coefficient: Integer) -> Term {
  Term { coefficient, radicand: @radicand }
}

// Returns the root without its coefficient.
pub fn Term.root(self) -> Term { @with_coefficient(Integer.from_int(1)) }

// Returns the root of those primes under this root that divide n.
pub fn Term.common_root(self, n: Nat) -> Term {
  claim result.coefficient.value() == 1
  claim result.radicand.value() == greatest_common(@radicand.value(), n.value())

  proof divisibility.common_is_square_free(@radicand.value(), n.value())
  Term { coefficient: Integer.from_int(1), radicand: gcd(@radicand, n) }
}

// √a·√b is g·√(a/g · b/g), where g is their greatest common divisor. That has no square factor
// either, so a product never has to be factored.
pub fn Term.mul(self, other: Term) -> Term {
  claim result.value() == @value().times(other.value())

  common = gcd(@radicand, other.radicand)
  proof divisibility.cofactors_are_square_free(@radicand.value(), other.radicand.value())
  Term {
    coefficient: times(@coefficient.mul(other.coefficient), common),
    radicand: without_factor(@radicand, common).mul(without_factor(other.radicand, common)),
  }
}

// The terms are in rising order of radicand, and none is 0. So zero has no terms.
pub type RootSum { pub readonly terms: List<Term> }
  claim are_tidy(@terms)

pub spec fn are_tidy(terms: [Term]) -> Bool {
  (every term in terms { term.coefficient.value() != 0 }) and every j in 0..terms.size {
    every i in 0..j { terms[i].radicand.value() < terms[j].radicand.value() }
  }
}

// The coefficient of √radicand in a list of terms.
pub spec fn coefficient_of(terms: [Term], radicand: Int) -> Int {
  terms.sum(term => if term.radicand.value() == radicand { term.coefficient.value() } else { 0 })
}

pub spec fn values(terms: [Term]) -> [Root] {
  claim every r: Radicand {
    sums.coefficient(result, r.value) == coefficient_of(terms, r.value)
  }

  terms.map(term => term.value())
}

// The sum, as claims see it.
pub spec fn RootSum.value(self) -> [Root] { values(@terms) }

// Whether `scaled` is `terms`, with each coefficient multiplied by `factor`.
pub spec fn is_multiple(scaled: [Term], terms: [Term], factor: Int) -> Bool {
  scaled.size == terms.size and every i in 0..terms.size {
    scaled[i].radicand == terms[i].radicand
      and scaled[i].coefficient.value() == terms[i].coefficient.value() * factor
  }
}

proof fn coefficients_scale(terms: [Term], scaled: [Term], factor: Int, radicand: Int) {
  require is_multiple(scaled, terms, factor)
  decreases terms.size
  claim coefficient_of(scaled, radicand) == coefficient_of(terms, radicand) * factor

  if terms.size > 0 {
    coefficients_scale(terms[..terms.size - 1], scaled[..terms.size - 1], factor, radicand)
  }
}

pub fn RootSum.zero() -> RootSum { RootSum { terms: [] } }

pub fn RootSum.of(take term: Term) -> RootSum {
  if term.coefficient.is_zero() { RootSum.zero() } else { RootSum { terms: [term] } }
}

pub fn RootSum.is_zero(self) -> Bool { @terms.is_empty() }

pub spec fn RootSum.has_root(self) -> Bool {
  any term in @terms { term.radicand.value() != 1 }
}

// Returns the value if it has no roots.
pub fn RootSum.to_integer(self) -> Integer? {
  claim (result is none) == @has_root()
  claim if result is some(n) {
    same(@value(), [Root { coefficient: n.value(), radicand: 1 }])
  }

  proof if @terms.last() is some(last) { last.radicand.equals_by_value(one) }
  match @terms {
    [] => Integer.from_int(0)
    [only] if only.radicand == one => only.coefficient
    else => none
  }
}

// Returns the terms that pass a test, and then the rest.
pub fn RootSum.partition(self, test: pure fn(Term) -> Bool) -> (RootSum, RootSum) {
  claim same(result.0.value() + result.1.value(), @value())
  claim every term in result.0.terms { @terms.has(term) and test(term) }
  claim every term in result.1.terms { @terms.has(term) and not test(term) }

  var passed = List<Term>(), rest = List<Term>()
  for at, term in @terms {
    invariant every r: Radicand {
      coefficient_of(passed, r.value) + coefficient_of(rest, r.value)
        == coefficient_of(@terms[..at], r.value)
    }

    invariant at == @terms.size
      or every done in passed { done.radicand.value() < @terms[at].radicand.value() }
    invariant at == @terms.size
      or every done in rest { done.radicand.value() < @terms[at].radicand.value() }

    if test(term) { passed.push(term) } else { rest.push(term) }
  }

  (RootSum { terms: passed }, RootSum { terms: rest })
}

pub fn RootSum.neg(self) -> RootSum {
  claim every r: Radicand {
    coefficient_of(result.terms, r.value) == -coefficient_of(@terms, r.value)
  }

  RootSum { terms: @terms.map(term => term.with_coefficient(term.coefficient.neg())) }
}

// Multiplies by a positive whole number.
pub fn RootSum.times(self, factor: Nat) -> RootSum {
  require not factor.is_zero()
  claim is_multiple(result.terms, @terms, factor.value())
  claim every r: Radicand {
    coefficient_of(result.terms, r.value) == coefficient_of(@terms, r.value) * factor.value()
  } by {
    coefficients_scale(@terms, result.terms, factor.value(), r.value)
  }

  RootSum { terms: @terms.map(term => term.with_coefficient(times(term.coefficient, factor))) }
}

pub spec fn divides_all(factor: Int, terms: [Term]) -> Bool {
  every term in terms { divides(factor, term.coefficient.magnitude.value()) }
}

// An `every` over Int would only cover numbers of 64 bits.
pub spec data Factor { value: Int }

// Returns the largest factor of n that divides every coefficient.
pub fn RootSum.common_factor(self, n: Nat) -> Nat {
  claim every k: Factor {
    divides(k.value, result.value())
      == (divides(k.value, n.value()) and divides_all(k.value, @terms))
  }

  var common = @short_start(n)
  spec start = common
  for at, term in @terms {
    invariant every k: Factor {
      divides(k.value, common.value())
        == (divides(k.value, start.value()) and divides_all(k.value, @terms[..at]))
    }

    if common == one { break }
    spec (a, b) = (common.value(), term.coefficient.magnitude.value())
    common = gcd(common, term.coefficient.magnitude)
    prove every k: Factor {
      divides(k.value, common.value()) == (divides(k.value, a) and divides(k.value, b))
    } by {
      divisibility.common_factor(k.value, a, b)
    }
  }

  common
}

// Returns a number that has the same factors in common with the sum as n has. If any coefficient is
// short, so is this, and then no two long numbers have to be searched.
fn RootSum.short_start(self, n: Nat) -> Nat {
  claim every k: Factor {
    if divides(k.value, result.value()) { divides(k.value, n.value()) }
  }

  claim every k: Factor {
    if divides(k.value, n.value()) and divides_all(k.value, @terms) {
      divides(k.value, result.value())
    }
  }

  if n.limbs.size <= 1 { return n }
  short = @terms.first_where(term => term.coefficient.magnitude.limbs.size == 1) else return n
  common = gcd(n, short.coefficient.magnitude)
  spec (a, b) = (n.value(), short.coefficient.magnitude.value())
  prove every k: Factor {
    divides(k.value, common.value()) == (divides(k.value, a) and divides(k.value, b))
  } by {
    divisibility.common_factor(k.value, a, b)
  }

  common
}

// Divides by a number that's known to be a factor of every coefficient.
pub fn RootSum.without_factor(self, factor: Nat) -> RootSum {
  claim is_multiple(@terms, result.terms, factor.value())
  claim every r: Radicand {
    coefficient_of(result.terms, r.value) * factor.value() == coefficient_of(@terms, r.value)
  } by {
    coefficients_scale(result.terms, @terms, factor.value(), r.value)
  }

  RootSum {
    terms: @terms.map(term => {
      magnitude = without_factor(term.coefficient.magnitude, factor)
      coefficient = Integer.from_sign_and_magnitude(term.coefficient.negative, magnitude)
      term.with_coefficient(coefficient)
    }),
  }
}

pub fn RootSum.add(self, other: RootSum) -> RootSum {
  claim every r: Radicand {
    coefficient_of(result.terms, r.value)
      == coefficient_of(@terms, r.value) + coefficient_of(other.terms, r.value)
  }

  var terms = List<Term>(), i = 0, j = 0
  while i < @terms.size and j < other.terms.size {
    invariant every r: Radicand {
      coefficient_of(terms, r.value)
        == coefficient_of(@terms[..i], r.value) + coefficient_of(other.terms[..j], r.value)
    }

    invariant i == @terms.size
      or every term in terms { term.radicand.value() < @terms[i].radicand.value() }
    invariant j == other.terms.size
      or every term in terms { term.radicand.value() < other.terms[j].radicand.value() }

    left = @terms[i]
    right = other.terms[j]
    order = left.radicand.compare(right.radicand)
    if order < 0 {
      terms.push(left)
      i += 1
    } else if order > 0 {
      terms.push(right)
      j += 1
    } else {
      coefficient = left.coefficient.add(right.coefficient)
      if not coefficient.is_zero() { terms.push(left.with_coefficient(coefficient)) }
      i += 1
      j += 1
    }
  }

  terms.extend(@terms[i..])
  terms.extend(other.terms[j..])
  RootSum { terms }
}

pub fn RootSum.mul(self, other: RootSum) -> RootSum {
  claim same(result.value(), product(@value(), other.value()))

  var coefficients = Map<Nat, Integer>()
  for i, left in @terms {
    invariant gathers(coefficients, product(@value()[..i], other.value()))

    spec done = product(@value()[..i], other.value())
    for j, right in other.terms {
      invariant gathers(coefficients, done + left.value().times_each(other.value()[..j]))

      term = left.mul(right)
      edit total = coefficients.get_or_insert(term.radicand, Integer.from_int(0))
      total = total.add(term.coefficient)
    }
  }

  RootSum.of_coefficients(coefficients)
}

// Whether a Map from radicands to coefficients adds up to this sum.
spec fn gathers(coefficients: Map<Nat, Integer>, sum: [Root]) -> Bool {
  (every radicand, _ in coefficients { is_square_free(radicand.value()) }) and every r: Radicand {
    gathered(coefficients, r.value) == sums.coefficient(sum, r.value)
  }
}

spec fn gathered(coefficients: Map<Nat, Integer>, radicand: Int) -> Int {
  coefficients.entry_list()
    .sum(entry => if entry.key.value() == radicand { entry.value.value() } else { 0 })
}

fn RootSum.of_coefficients(take coefficients: Map<Nat, Integer>) -> RootSum {
  proved require every radicand, _ in coefficients { is_square_free(radicand.value()) }
  claim every r: Radicand {
    coefficient_of(result.terms, r.value) == gathered(coefficients, r.value)
  }

  var entries = coefficients.into_list()
  entries.sort_with((a, b) => a.0.compare(b.0) < 0)
  prove every j in 0..entries.size {
    every i in 0..j { entries[i].0.value() < entries[j].0.value() }
  } by {
    entries[i].0.equals_by_value(entries[j].0)
  }

  var terms = List<Term>()
  for at, (radicand, coefficient) in entries {
    invariant at == entries.size
      or every term in terms { term.radicand.value() < entries[at].0.value() }
    invariant every r: Radicand {
      coefficient_of(terms, r.value)
        == entries[..at].sum(entry => if entry.0.value() == r.value { entry.1.value() } else { 0 })
    }

    if not coefficient.is_zero() { terms.push(Term { coefficient, radicand }) }
  }

  RootSum { terms }
}
