// Exact numbers built from fractions and square roots of integers.
//
//     golden = Surd<Int>.sqrt(5).add(Surd.whole(1)).mul(Surd.fraction(1, 2))
//     text = "{golden}"  // (1 + √5)/2
//
// The working is done in integers of any size. So a call fails with :overflow only if its answer
// doesn't fit the integer type that you chose.
//
// This file makes numbers, reads them and compares them. The other calls are in its parts, in api/.

pub module

part api/integer_types
part api/arithmetic
part api/sum
part api/early_overflow
part api/exact_roots
part api/digits
part api/points
part proofs/surds

import big { Integer, Nat }
import ./exact/common_factors { lcm }
import ./exact/conjugates
import ./exact/hypotenuse
import ./exact/like_terms
import ./exact/long_sums
import ./exact/notation
import ./exact/ordering
import ./exact/proofs/forms
import ./exact/quotients { Quotient, values_of }
import ./exact/rounding { scaled, scaled_root }
import ./exact/samples
import ./exact/signs
import ./exact/square_roots
import ./theory/comparisons
import ./theory/distances { Position, squared_distance, sum_of_squares }
import ./theory/divisibility { divides, lowest_multiple }
import ./theory/independence
import ./theory/laws
import ./theory/numbers { Number, total }
import ./theory/parts { is_part, is_share }
import ./theory/roundings { Subject, is_rounded }
import ./theory/squares { has_square_root, is_square_root }

// How many independent roots a divisor, or a number whose exact root is taken, may have, unless the
// caller says otherwise.
pub const default_max_roots = 12

// :too_many_roots holds the limit that a divisor was over, and :too_many_nested_roots the one that
// a number under a root was.
pub type Problem =
  | overflow
  | division_by_zero
  | negative_root
  | too_many_roots(Size)
  | too_many_nested_roots(Size)
  | no_exact_root
  | root_too_hard

Problem is Shown {
  fn text(self) -> Text {
    match self {
      :overflow => "the answer doesn't fit the integer type"
      :division_by_zero => "can't divide by zero"
      :negative_root => "can't take the square root of a negative number"
      :too_many_roots(limit) =>
        "the divisor has more independent roots than max_roots, which is {limit}"
      :too_many_nested_roots(limit) =>
        "the number under the root has more independent roots than max_roots, which is {limit}"
      :no_exact_root => "the square root isn't a sum of fractions times roots of whole numbers"
      :root_too_hard => "the number is too large to find its square factors"
    }
  }
}

// A number such as (1 + √5)/2, in which each coefficient, each radicand and the denominator fit in
// a T. A number has only one form, so == compares values, and a Surd can be a Map's key.
pub type Surd<T: Whole = Int> { value: Quotient }

// The number, as claims see it.
internal spec fn Surd.number(self) -> Number { @value.value() }

Surd is Equal

Surd<T: Whole> is Shown {
  fn text(self) -> Text { notation.expression(@value) }
}

// Stands for coefficient·√radicand. The radicand is positive, and has no square factor.
pub data Term<T: Whole = Int> { coefficient: T, radicand: T }

// Every answer comes through here.
fn Surd.checked(take value: Quotient) -> Surd<T> fails Problem {
  claim if succeeds { result.value == value } else { fails :overflow }
  claim every number: Number {
    if value.value().equals(number) { succeeds == fits<T>(number) }
  } by {
    fits_by_its_form<T>(value, number)
  }

  is_in_range = T.from_big(value.denominator.to_integer()) is not none
    and value.numerator.terms.all(term => {
      T.from_big(term.coefficient) is not none
        and T.from_big(term.radicand.to_integer()) is not none
    })

  if not is_in_range { fail :overflow }
  Surd { value }
}

pub fn Surd.whole(n: Int) -> Surd<T> fails Problem {
  spec exact = Number.whole(n)

  claim succeeds == fits<T>(exact)
  claim if succeeds { result.number().equals(exact) } else { fails :overflow }

  Surd.checked(Quotient.whole(Integer.from_int(n)))
}

// Like `whole`, for a number that may not fit in an Int.
pub fn Surd.from_integer(n: T) -> Surd<T> {
  claim result.number().equals(Number.whole(n.to_big().value()))

  Surd { value: Quotient.whole(n.to_big()) }
}

pub fn Surd.fraction(numerator: Int, denominator: Int) -> Surd<T> fails Problem {
  spec exact = Number.fraction(numerator * denominator.sign(), max(denominator.abs(), 1))

  claim (fails :division_by_zero) == (denominator == 0)
  claim succeeds == (denominator != 0 and fits<T>(exact))
  claim if fails { denominator == 0 or fails :overflow }
  claim if succeeds { result.number().equals(exact) }

  if denominator == 0 { fail :division_by_zero }
  Surd.checked(Quotient.fraction(Integer.from_int(numerator), Integer.from_int(denominator)))
}

// Returns √n, with its square factors pulled out.
pub fn Surd.sqrt(n: Int) -> Surd<T> fails Problem {
  claim (fails :negative_root) == (n < 0)
  claim succeeds == (n >= 0 and fits<T>(Quotient.sqrt(n).value()))
  claim if fails { n < 0 or fails :overflow }
  claim if succeeds {
    result.number().times(result.number()).equals(Number.whole(n)) and result.number().sign() >= 0
  }

  if n < 0 { fail :negative_root }
  Surd.checked(Quotient.sqrt(n))
}

// Returns the same number with another integer type.
pub fn Surd.convert<T: Whole, U: Whole>(self) -> Surd<U> fails Problem {
  claim succeeds == fits<U>(@number())
  claim if succeeds { result.number() == @number() } else { fails :overflow }

  Surd<U>.checked(@value)
}

// Returns the terms of the numerator, in rising order of radicand. Zero has none.
pub fn Surd.terms(self) -> List<Term<T>> {
  claim result.size == @number().sum.size
  claim if is_proper<T>() {
    every i in 0..result.size {
      result[i].coefficient.to_big().value() == @number().sum[i].coefficient
        and result[i].radicand.to_big().value() == @number().sum[i].radicand
    }
  }

  @value.numerator.terms.map(term => Term {
    coefficient: stored<T>(term.coefficient),
    radicand: stored<T>(term.radicand.to_integer()),
  })
}

// Returns the denominator that the terms share, which is positive and as small as it can be.
pub fn Surd.denominator(self) -> T {
  claim if is_proper<T>() { result.to_big().value() == @number().denominator }

  stored<T>(@value.denominator.to_integer())
}

fn stored<T: Whole>(n: Integer) -> T { T.from_big(n) else panic("a Surd's numbers fit its type") }

pub fn Surd.is_zero(self) -> Bool {
  claim result == @number().equals(Number.whole(0))

  proof forms.is_zero_only_without_terms(@value)
  @value.numerator.is_zero()
}

// Returns true if the number is whole or a fraction.
pub fn Surd.is_rational(self) -> Bool {
  claim result == every root in @number().sum { root.radicand == 1 }

  @value.numerator.to_integer() is not none
}

// Returns -1 if the number is negative, 0 if it's zero, and 1 if it's positive.
pub fn Surd.sign(self) -> Int {
  claim result == @number().sign()

  signs.sign(@value.numerator)
}

// Returns -1, 0 or 1, as this number is less than, equal to or greater than the other. It can't
// overflow, however close or large they are.
pub fn Surd.compare(self, other: Surd<T>) -> Int {
  claim result == @number().compare(other.number())

  ordering.compare(@value, other.value)
}
