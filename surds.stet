// Exact numbers built from fractions and square roots of integers.
//
//     golden = Surd<Int>.sqrt(5).add(Surd.whole(1)).mul(Surd.fraction(1, 2))
//     text = "{golden}"  // (1 + √5)/2
//
// The working is done in integers of any size. So a call fails with :overflow only if its answer
// doesn't fit the integer type that you chose.

pub module

part api/integer_types
part api/arithmetic
part api/sum
part api/early_overflow
part proofs/surds

import big { Integer, Nat }
import ./exact/common_factors { lcm }
import ./exact/conjugates
import ./exact/forms
import ./exact/hypotenuse
import ./exact/like_terms
import ./exact/long_sums
import ./exact/notation
import ./exact/ordering
import ./exact/quotients { Quotient }
import ./exact/rounding { scaled, scaled_root }
import ./exact/samples
import ./exact/signs
import ./exact/square_roots
import ./theory/comparisons
import ./theory/distances { Position, squared_distance, sum_of_squares }
import ./theory/divisibility { divides, lowest_multiple }
import ./theory/independence
import ./theory/laws
import ./theory/numbers { Number, total }
import ./theory/parts { is_part }
import ./theory/roundings { Subject, is_rounded }
import ./theory/squares { has_square_root, is_square_root }

// How many independent roots a divisor, or a number whose exact root is taken, may have, unless the
// caller says otherwise.
pub const default_max_roots = 12

// :too_many_roots holds the limit that a divisor was over, and :too_many_nested_roots the one that
// a number under a root was.
pub type Problem =
  | overflow
  | division_by_zero
  | negative_root
  | too_many_roots(Size)
  | too_many_nested_roots(Size)
  | no_exact_root
  | root_too_hard

Problem is Shown {
  fn text(self) -> Text {
    match self {
      :overflow => "the answer doesn't fit the integer type"
      :division_by_zero => "can't divide by zero"
      :negative_root => "can't take the square root of a negative number"
      :too_many_roots(limit) =>
        "the divisor has more independent roots than max_roots, which is {limit}"
      :too_many_nested_roots(limit) =>
        "the number under the root has more independent roots than max_roots, which is {limit}"
      :no_exact_root => "the square root isn't a sum of fractions times roots of whole numbers"
      :root_too_hard => "the number is too large to find its square factors"
    }
  }
}

// A number such as (1 + √5)/2, in which each coefficient, each radicand and the denominator fit in
// a T. A number has only one form, so == compares values, and a Surd can be a Map's key.
pub type Surd<T: Whole = Int> { value: Quotient }

// The number, as claims see it.
internal spec fn Surd.number(self) -> Number { @value.value() }

Surd is Equal

Surd<T: Whole> is Shown {
  fn text(self) -> Text { notation.expression(@value) }
}

// Stands for coefficient·√radicand. The radicand is positive, and has no square factor.
pub data Term<T: Whole = Int> { coefficient: T, radicand: T }

// Whether some T is number · 10^places, or √number · 10^places, rounded.
spec fn digits_fit<T: Whole>(number: Number, places: Int, rounding: Round, of: Subject) -> Bool {
  any digits: T {
    is_rounded(digits.to_big().value(), number, big.power(10, places), rounding, of)
  }
}

spec fn no_digits_fit_from<T: Whole>(
  number: Number,
  first: Int,
  rounding: Round,
  of: Subject,
) -> Bool {
  every places: Size {
    places < first or not digits_fit<T>(number, places, rounding, of)
  }
}

// Whether more and more places of a number, or of its root, are headed for an end of T's range.
spec fn has_most_places<T: Whole>(number: Number) -> Bool {
  not number.equals(Number.whole(0))
    and if number.sign() < 0 { T.has_smallest } else { T.has_largest }
}

// Every answer comes through here.
fn Surd.checked(take value: Quotient) -> Surd<T> fails Problem {
  claim if succeeds { result.value == value } else { fails :overflow }
  claim every number: Number {
    if value.value().equals(number) { succeeds == fits<T>(number) }
  } by {
    fits_by_its_form<T>(value, number)
  }

  is_in_range = T.from_big(value.denominator.to_integer()) is not none
    and value.numerator.terms.all(term => {
      T.from_big(term.coefficient) is not none
        and T.from_big(term.radicand.to_integer()) is not none
    })

  if not is_in_range { fail :overflow }
  Surd { value }
}

pub fn Surd.whole(n: Int) -> Surd<T> fails Problem {
  spec exact = Number.whole(n)

  claim succeeds == fits<T>(exact)
  claim if succeeds { result.number().equals(exact) } else { fails :overflow }

  Surd.checked(Quotient.whole(Integer.from_int(n)))
}

// Like `whole`, for a number that may not fit in an Int.
pub fn Surd.from_integer(n: T) -> Surd<T> {
  claim result.number().equals(Number.whole(n.to_big().value()))

  Surd { value: Quotient.whole(n.to_big()) }
}

pub fn Surd.fraction(numerator: Int, denominator: Int) -> Surd<T> fails Problem {
  spec exact = Number.fraction(numerator * denominator.sign(), max(denominator.abs(), 1))

  claim (fails :division_by_zero) == (denominator == 0)
  claim succeeds == (denominator != 0 and fits<T>(exact))
  claim if fails { denominator == 0 or fails :overflow }
  claim if succeeds { result.number().equals(exact) }

  if denominator == 0 { fail :division_by_zero }
  Surd.checked(Quotient.fraction(Integer.from_int(numerator), Integer.from_int(denominator)))
}

// Returns √n, with its square factors pulled out.
pub fn Surd.sqrt(n: Int) -> Surd<T> fails Problem {
  claim (fails :negative_root) == (n < 0)
  claim succeeds == (n >= 0 and fits<T>(Quotient.sqrt(n).value()))
  claim if fails { n < 0 or fails :overflow }
  claim if succeeds {
    result.number().times(result.number()).equals(Number.whole(n)) and result.number().sign() >= 0
  }

  if n < 0 { fail :negative_root }
  Surd.checked(Quotient.sqrt(n))
}

// Returns the same number with another integer type.
pub fn Surd.convert<T: Whole, U: Whole>(self) -> Surd<U> fails Problem {
  claim succeeds == fits<U>(@number())
  claim if succeeds { result.number() == @number() } else { fails :overflow }

  Surd<U>.checked(@value)
}

// Returns the terms of the numerator, in rising order of radicand. Zero has none.
pub fn Surd.terms(self) -> List<Term<T>> {
  claim result.size == @number().sum.size
  claim if is_proper<T>() {
    every i in 0..result.size {
      result[i].coefficient.to_big().value() == @number().sum[i].coefficient
        and result[i].radicand.to_big().value() == @number().sum[i].radicand
    }
  }

  @value.numerator.terms.map(term => Term {
    coefficient: stored<T>(term.coefficient),
    radicand: stored<T>(term.radicand.to_integer()),
  })
}

// Returns the denominator that the terms share, which is positive and as small as it can be.
pub fn Surd.denominator(self) -> T {
  claim if is_proper<T>() { result.to_big().value() == @number().denominator }

  stored<T>(@value.denominator.to_integer())
}

fn stored<T: Whole>(n: Integer) -> T { T.from_big(n) else panic("a Surd's numbers fit its type") }

pub fn Surd.is_zero(self) -> Bool {
  claim result == @number().equals(Number.whole(0))

  proof forms.is_zero_only_without_terms(@value)
  @value.numerator.is_zero()
}

// Returns true if the number is whole or a fraction.
pub fn Surd.is_rational(self) -> Bool {
  claim result == every root in @number().sum { root.radicand == 1 }

  @value.numerator.to_integer() is not none
}

// Returns the square root, if that's a sum of fractions times roots of whole numbers. Otherwise it
// fails with :no_exact_root, and `root_decimal` can still give the root's digits.
//
// Each independent root can triple the work, so `max_roots` limits them as it does for `div`. A
// number that's beyond an Int may fail with :root_too_hard, and README.md says when.
pub fn Surd.square_root(self, max_roots: Size = default_max_roots) -> Surd<T> fails Problem {
  claim (fails :negative_root) == (@number().sign() < 0)
  claim if succeeds {
    is_square_root(result.number(), @number()) and fits<T>(result.number())
  }

  claim if fails :no_exact_root { not has_square_root(@number()) }
  claim if fails :overflow or fails :root_too_hard { has_square_root(@number()) }
  claim never fails :division_by_zero
  claim never fails :too_many_roots(_)
  claim every root: Number {
    if is_square_root(root, @number()) and fits<T>(root) { never (fails :overflow) }
  }

  if @sign() < 0 { fail :negative_root }
  checked_root<T>(@value, max_roots)
}

// Only the root has to fit in a T, and not the value.
fn checked_root<T: Whole>(value: Quotient, max_roots: Size) -> Surd<T> fails Problem {
  proved require value.value().sign() >= 0
  claim if succeeds {
    is_square_root(result.number(), value.value()) and fits<T>(result.number())
  }

  claim if fails {
    fails :too_many_nested_roots(_)
      or fails :no_exact_root
      or fails :root_too_hard
      or fails :overflow
  }

  claim if fails :no_exact_root { not has_square_root(value.value()) }
  claim if fails :overflow or fails :root_too_hard { has_square_root(value.value()) }
  claim every root: Number {
    if is_square_root(root, value.value()) and fits<T>(root) { never (fails :overflow) }
  }

  claim if is_proper<T>() and value.numerator.is_zero() { succeeds }

  // So the same value is always refused in the same way.
  claim if conjugates.has_more_independent_roots(value.numerator, max_roots) {
    fails :too_many_nested_roots(limit) and limit == max_roots
  } else {
    (never (fails :too_many_nested_roots(_)))
      and (fails :root_too_hard) == (square_roots.square_root(value) is :too_hard)
  }

  if conjugates.has_more_independent_roots(value.numerator, max_roots) {
    fail :too_many_nested_roots(max_roots)
  }

  match square_roots.square_root(value) {
    :exact(root) => {
      proof squares.root_is_unique(root.value(), value.value())
      Surd.checked(root)
    }
    :inexact => fail :no_exact_root
    :too_hard => fail :root_too_hard
  }
}

// Returns -1 if the number is negative, 0 if it's zero, and 1 if it's positive.
pub fn Surd.sign(self) -> Int {
  claim result == @number().sign()

  signs.sign(@value.numerator)
}

// Returns -1, 0 or 1, as this number is less than, equal to or greater than the other. It can't
// overflow, however close or large they are.
pub fn Surd.compare(self, other: Surd<T>) -> Int {
  claim result == @number().compare(other.number())

  ordering.compare(@value, other.value)
}

// Returns the largest integer that isn't above the number.
pub fn Surd.floor(self) -> T fails Problem {
  claim if is_proper<T>() { succeeds == digits_fit<T>(@number(), 0, :floor, :itself) }
  claim if fails { fails :overflow }
  claim if is_proper<T>() and succeeds {
    is_rounded(result.to_big().value(), @number(), 1, :floor, :itself)
  }

  @scaled(0, :floor)
}

// Returns the smallest integer that isn't below the number.
pub fn Surd.ceiling(self) -> T fails Problem {
  claim if is_proper<T>() { succeeds == digits_fit<T>(@number(), 0, :ceiling, :itself) }
  claim if fails { fails :overflow }
  claim if is_proper<T>() and succeeds {
    is_rounded(result.to_big().value(), @number(), 1, :ceiling, :itself)
  }

  @scaled(0, :ceiling)
}

// Returns the number times 10^places, as an integer. By default the digits after those are dropped,
// so √3 to three places is 1732.
pub fn Surd.scaled(self, places: Size, rounding: Round = :down) -> T fails Problem {
  claim if is_proper<T>() {
    succeeds == digits_fit<T>(@number(), places, rounding, :itself)
  }

  claim if fails { fails :overflow }
  claim if is_proper<T>() and succeeds {
    is_rounded(result.to_big().value(), @number(), big.power(10, places), rounding, :itself)
  }

  checked_digits<T>(@value, places, rounding, :itself)
}

// Writes the number with that many decimal places. Its digits are those of `scaled`, so they have
// to fit in a T.
pub fn Surd.decimal(self, places: Size, rounding: Round = :down) -> Text fails Problem {
  claim if is_proper<T>() {
    succeeds == digits_fit<T>(@number(), places, rounding, :itself)
  }

  claim if fails { fails :overflow }
  claim if is_proper<T>() and succeeds {
    any digits: Integer {
      is_rounded(digits.value(), @number(), big.power(10, places), rounding, :itself)
        and result == notation.decimal(digits, places)
    }
  }

  notation.decimal(@scaled(places, rounding).to_big(), places)
}

// Returns the most places that `scaled` and `decimal` can give. That's none if there's no limit,
// because the number is 0 or T has no end on the number's side of 0. It fails if even the whole
// part doesn't fit.
pub fn Surd.max_places(self, rounding: Round = :down) -> Size? fails Problem {
  claim if fails { fails :overflow }
  claim if succeeds { (result is not none) == has_most_places<T>(@number()) }
  claim if is_proper<T>() and fails { no_digits_fit_from<T>(@number(), 0, rounding, :itself) }
  claim if is_proper<T>() and succeeds and result is some(most) {
    digits_fit<T>(@number(), most, rounding, :itself)
      and no_digits_fit_from<T>(@number(), most + 1, rounding, :itself)
  }

  most_places<T>(@value, rounding, :itself)
}

// Returns the floor of the number's square root. This and the next four calls don't need the root
// to be exact, and fail with :negative_root if the number is negative.
pub fn Surd.root_floor(self) -> T fails Problem {
  claim (fails :negative_root) == (@number().sign() < 0)
  claim if fails { fails :negative_root or fails :overflow }
  claim if is_proper<T>() and @number().sign() >= 0 {
    succeeds == digits_fit<T>(@number(), 0, :floor, :root)
  }

  claim if is_proper<T>() and succeeds {
    is_rounded(result.to_big().value(), @number(), 1, :floor, :root)
  }

  @root_scaled(0, :floor)
}

// Returns the ceiling of the number's square root.
pub fn Surd.root_ceiling(self) -> T fails Problem {
  claim (fails :negative_root) == (@number().sign() < 0)
  claim if fails { fails :negative_root or fails :overflow }
  claim if is_proper<T>() and @number().sign() >= 0 {
    succeeds == digits_fit<T>(@number(), 0, :ceiling, :root)
  }

  claim if is_proper<T>() and succeeds {
    is_rounded(result.to_big().value(), @number(), 1, :ceiling, :root)
  }

  @root_scaled(0, :ceiling)
}

// Like `scaled`, for the number's square root.
pub fn Surd.root_scaled(self, places: Size, rounding: Round = :down) -> T fails Problem {
  claim (fails :negative_root) == (@number().sign() < 0)
  claim if fails { fails :negative_root or fails :overflow }
  claim if is_proper<T>() and @number().sign() >= 0 {
    succeeds == digits_fit<T>(@number(), places, rounding, :root)
  }

  claim if is_proper<T>() and succeeds {
    is_rounded(result.to_big().value(), @number(), big.power(10, places), rounding, :root)
  }

  if @sign() < 0 { fail :negative_root }
  checked_digits<T>(@value, places, rounding, :root)
}

// Like `decimal`, for the number's square root.
pub fn Surd.root_decimal(self, places: Size, rounding: Round = :down) -> Text fails Problem {
  claim (fails :negative_root) == (@number().sign() < 0)
  claim if fails { fails :negative_root or fails :overflow }
  claim if is_proper<T>() and @number().sign() >= 0 {
    succeeds == digits_fit<T>(@number(), places, rounding, :root)
  }

  claim if is_proper<T>() and succeeds {
    any digits: Integer {
      is_rounded(digits.value(), @number(), big.power(10, places), rounding, :root)
        and result == notation.decimal(digits, places)
    }
  }

  notation.decimal(@root_scaled(places, rounding).to_big(), places)
}

// Like `max_places`, for the number's square root.
pub fn Surd.root_max_places(self, rounding: Round = :down) -> Size? fails Problem {
  claim (fails :negative_root) == (@number().sign() < 0)
  claim if fails { fails :negative_root or fails :overflow }
  claim if succeeds { (result is not none) == has_most_places<T>(@number()) }
  claim if is_proper<T>() and fails :overflow {
    no_digits_fit_from<T>(@number(), 0, rounding, :root)
  }

  claim if is_proper<T>() and succeeds and result is some(most) {
    digits_fit<T>(@number(), most, rounding, :root)
      and no_digits_fit_from<T>(@number(), most + 1, rounding, :root)
  }

  if @sign() < 0 { fail :negative_root }
  most_places<T>(@value, rounding, :root)
}

// A point in the plane.
pub data Point<T: Whole = Int> { x: Surd<T>, y: Surd<T> }

// The point, as claims see it.
internal spec fn Point.position(self) -> Position { Position { x: @x.number(), y: @y.number() } }

// Returns the straight distance to another point. It fails as `square_root` would on the distance's
// square, whose independent roots are the ones that `max_roots` limits. But that square is never
// negative, and doesn't have to fit in a T.
pub fn Point.distance(self, other: Point<T>, max_roots: Size = default_max_roots) -> Surd<T>
    fails Problem {
  spec exact = squared_distance(@position(), other.position())

  claim if succeeds {
    is_square_root(result.number(), exact) and fits<T>(result.number())
  }

  claim if fails {
    fails :too_many_nested_roots(_)
      or fails :no_exact_root
      or fails :root_too_hard
      or fails :overflow
  }

  claim if fails :no_exact_root { not has_square_root(exact) }
  claim if fails :overflow or fails :root_too_hard { has_square_root(exact) }
  claim every root: Number {
    if is_square_root(root, exact) and fits<T>(root) { never (fails :overflow) }
  }

  claim if is_proper<T>() and exact.sign() == 0 { succeeds }

  square = @square_of_distance(other)
  proof {
    squares.equals_have_the_same_roots(square.value(), exact)
    comparisons.equal_signs(square.value(), exact)
    independence.zero_has_no_terms(square.value().sum)
    forms.is_zero_only_without_terms(square)
  }

  checked_root<T>(square, max_roots)
}

// Writes the distance as `root_decimal` would, so it doesn't have to simplify. Only its digits have
// to fit in a T.
pub fn Point.distance_decimal(self, other: Point<T>, places: Size, rounding: Round = :down) -> Text
    fails Problem {
  spec exact = squared_distance(@position(), other.position())

  claim if is_proper<T>() { succeeds == digits_fit<T>(exact, places, rounding, :root) }
  claim if fails { fails :overflow }
  claim if is_proper<T>() and succeeds {
    any digits: Integer {
      is_rounded(digits.value(), exact, big.power(10, places), rounding, :root)
        and result == notation.decimal(digits, places)
    }
  }

  (dx, dy) = @sides(other)
  proof roundings.equals_round_alike(
    sum_of_squares(dx.value(), dy.value()),
    exact,
    big.power(10, places),
    rounding,
    :root,
  )
  notation.decimal(distance_digits<T>(dx, dy, places, rounding).to_big(), places)
}

fn Point.square_of_distance(self, other: Point<T>) -> Quotient {
  spec exact = squared_distance(@position(), other.position())

  claim result.value().equals(exact) and result.value().sign() >= 0

  (dx, dy) = @sides(other)
  square = hypotenuse.square(dx, dy)
  proof laws.equals_is_transitive(square.value(), sum_of_squares(dx.value(), dy.value()), exact)
  square
}

// Returns how far it is across and up, with either sign.
fn Point.sides(self, other: Point<T>) -> (Quotient, Quotient) {
  claim sum_of_squares(result.0.value(), result.1.value())
    .equals(squared_distance(@position(), other.position()))

  (dx, dy) = (hypotenuse.side(@x.value, other.x.value), hypotenuse.side(@y.value, other.y.value))
  proof distances.goes_by_sizes(@position(), other.position(), dx.value(), dy.value())
  (dx, dy)
}

fn distance_digits<T: Whole>(dx: Quotient, dy: Quotient, places: Size, rounding: Round) -> T
    fails Problem {
  spec square = sum_of_squares(dx.value(), dy.value())

  claim if fails { fails :overflow }
  claim if is_proper<T>() { succeeds == digits_fit<T>(square, places, rounding, :root) }
  claim if is_proper<T>() and succeeds {
    is_rounded(result.to_big().value(), square, big.power(10, places), rounding, :root)
  }

  looking_ahead<T>(places, count => {
    digits = hypotenuse.scaled(dx, dy, count, rounding)
    proof more_places_need_more_room<T>(square, count, rounding, digits, :root)
    T.from_big(digits)
  })
}

// Only the digits have to fit in a T, and not the value.
fn checked_digits<T: Whole>(value: Quotient, places: Size, rounding: Round, of: Subject) -> T
    fails Problem {
  proved require of is :itself or value.value().sign() >= 0

  looking_ahead<T>(places, count => fitting_digits<T>(value, count, rounding, of))
}

// Returns the digits to that many places, unless `fitting` gives none for those or for fewer.
//
// To save working out a huge number of digits only to refuse them, an eighth as many are tried
// first, and an eighth of those before that. It's no use looking for the most that fit, since there
// may be no end to them.
fn looking_ahead<T: Whole>(places: Size, fitting: fn(Size) -> T?) -> T fails Problem {
  var share = 1
  while T.is_bounded and places / share > 100 { share *= 8 }
  while share > 1 {
    if fitting(places / share) is none { fail :overflow }
    share /= 8
  }

  fitting(places) else fail :overflow
}

fn most_places<T: Whole>(value: Quotient, rounding: Round, of: Subject) -> Size? fails Problem {
  proved require of is :itself or value.value().sign() >= 0
  claim if fails { fails :overflow }
  claim if succeeds { (result is not none) == has_most_places<T>(value.value()) }
  claim if is_proper<T>() and fails { no_digits_fit_from<T>(value.value(), 0, rounding, of) }
  claim if is_proper<T>() and succeeds and result is some(most) {
    digits_fit<T>(value.value(), most, rounding, of)
      and no_digits_fit_from<T>(value.value(), most + 1, rounding, of)
  }

  proof forms.is_zero_only_without_terms(value)
  is_limited = if T.has_smallest != T.has_largest and signs.sign(value.numerator) < 0 {
    T.has_smallest
  } else {
    T.has_largest
  }

  if value.numerator.is_zero() or not is_limited { return none }
  if not has_room<T>(value, 0, rounding, of) { fail :overflow }

  var most = 0, too_many = 1
  while has_room<T>(value, too_many, rounding, of) {
    invariant not is_proper<T>() or digits_fit<T>(value.value(), most, rounding, of)

    (most, too_many) = (too_many, too_many * 2)
  }

  while too_many - most > 1 {
    invariant not is_proper<T>() or no_digits_fit_from<T>(value.value(), too_many, rounding, of)

    middle = (most + too_many) / 2
    if has_room<T>(value, middle, rounding, of) { most = middle } else { too_many = middle }
  }

  most
}

fn has_room<T: Whole>(value: Quotient, places: Size, rounding: Round, of: Subject) -> Bool {
  proved require of is :itself or value.value().sign() >= 0

  fitting_digits<T>(value, places, rounding, of) is not none
}

// Returns none if they don't fit.
fn fitting_digits<T: Whole>(value: Quotient, places: Size, rounding: Round, of: Subject) -> T? {
  proved require of is :itself or value.value().sign() >= 0
  claim if is_proper<T>() and result is some(digits) {
    is_rounded(digits.to_big().value(), value.value(), big.power(10, places), rounding, of)
      and digits_fit<T>(value.value(), places, rounding, of)
  }

  claim if is_proper<T>() and result is none {
    no_digits_fit_from<T>(value.value(), places, rounding, of)
  }

  digits = match of {
    :itself => scaled(value, places, rounding)
    :root => scaled_root(value, places, rounding)
  }

  proof more_places_need_more_room<T>(value.value(), places, rounding, digits, of)
  T.from_big(digits)
}
