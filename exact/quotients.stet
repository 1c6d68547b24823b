// A sum of roots over a whole denominator, with no limit on the size of its numbers.

part proofs/quotients

import big { Integer, Nat }
import ../theory/divisibility { divides, greatest_common }
import ../theory/laws
import ../theory/numbers { Number, total }
import ../theory/products
import ../theory/sign_laws
import ../theory/sums { Radicand, multiple, product, same }
import ./common_factors { cancel, gcd }
import ./conjugates
import ./integers { one, without_factor }
import ./proofs/forms
import ./root_sums { Factor, RootSum, Term, coefficient_of, divides_all, is_multiple }

// Always in lowest terms, so each number has just one form. Zero is 0/1.
pub type Quotient { pub readonly numerator: RootSum, pub readonly denominator: Nat }
  claim @denominator.value() > 0
  claim is_in_lowest_terms(@numerator.terms, @denominator.value())

pub spec fn is_in_lowest_terms(terms: [Term], denominator: Int) -> Bool {
  every k in 2..=denominator { not (divides(k, denominator) and divides_all(k, terms)) }
}

// Whether n is a multiple of each factor that the denominator shares with all the coefficients.
spec fn has_all_common(n: Int, terms: [Term], denominator: Int) -> Bool {
  every k: Factor {
    if divides(k.value, denominator) and divides_all(k.value, terms) { divides(k.value, n) }
  }
}

// The number, as claims see it.
pub spec fn Quotient.value(self) -> Number {
  Number { sum: @numerator.value(), denominator: @denominator.value() }
}

pub fn Quotient.new(take numerator: RootSum, take denominator: Nat) -> Quotient {
  require not denominator.is_zero()
  claim result.value().equals(Number { sum: numerator.value(), denominator: denominator.value() })

  if denominator == one { return Quotient { numerator, denominator } }
  common = numerator.common_factor(denominator)
  Quotient.reduced(numerator, denominator, common)
}

// Divides out the greatest factor that the denominator shares with all the coefficients.
fn Quotient.reduced(take numerator: RootSum, take denominator: Nat, common: Nat) -> Quotient {
  proved require denominator.value() > 0
    and has_all_common(common.value(), numerator.terms, denominator.value())
  claim result.value().equals(Number { sum: numerator.value(), denominator: denominator.value() })

  if common == one { return Quotient { numerator, denominator } }

  (top, bottom) = (numerator.without_factor(common), without_factor(denominator, common))
  proof nothing_else_is_common(numerator, denominator, common, top, bottom)
  Quotient { numerator: top, denominator: bottom }
}

fn Quotient.of(take sum: RootSum) -> Quotient { Quotient { numerator: sum, denominator: one } }

pub fn Quotient.zero() -> Quotient { Quotient.of(RootSum.zero()) }

pub fn Quotient.whole(take n: Integer) -> Quotient {
  claim result.value().equals(Number.whole(n.value()))

  Quotient.of(RootSum.of(Term.whole(n)))
}

pub fn Quotient.fraction(numerator: Integer, denominator: Integer) -> Quotient {
  require not denominator.is_zero()
  claim result.value()
    .equals(Number.fraction(numerator.value() * denominator.sign(), denominator.magnitude.value()))

  coefficient = if denominator.negative { numerator.neg() } else { numerator }
  Quotient(RootSum.of(Term.whole(coefficient)), denominator.magnitude)
}

pub fn Quotient.sqrt(n: Int) -> Quotient {
  require n >= 0
  claim result.value().times(result.value()).equals(Number.whole(n))
  claim result.value().sign() >= 0 by {
    if result.numerator.terms is [term] { sign_laws.of_root(term.value()) }
  }

  if n == 0 { return Quotient.zero() }
  root = Term.sqrt(n)
  proof products.root_squared(root.value())
  Quotient.of(RootSum.of(root))
}

pub fn Quotient.neg(self) -> Quotient {
  claim result.value().equals(@value().negated())

  Quotient { ..self, numerator: @numerator.neg() }
}

pub fn Quotient.add(self, other: Quotient) -> Quotient {
  claim result.value().equals(@value().plus(other.value()))

  numerator = @numerator.times(other.denominator).add(other.numerator.times(@denominator))
  denominator = @denominator.mul(other.denominator)

  // A denominator of one limb fits in 64 bits. Searching all of that for a common factor is quicker
  // than the two searches below.
  if denominator.limbs.size == 1 { return Quotient(numerator, denominator) }

  // Searching two long numbers for a common factor takes the square of their length. But all that
  // can cancel is in the square of what the denominators share, which is short if either one is.
  shared = gcd(@denominator, other.denominator)
  common = numerator.common_factor(shared.mul(shared))
  proof sum_only_cancels_shared(self, other, numerator)
  Quotient.reduced(numerator, denominator, common)
}

pub fn Quotient.sub(self, other: Quotient) -> Quotient {
  claim result.value().equals(@value().minus(other.value()))

  @add(other.neg())
}

// Adding in pairs copies each term about log n times, where a running total would copy it n times.
pub fn Quotient.sum(take items: List<Quotient>) -> Quotient {
  claim result.value().equals(total(values_of(old items)))

  add_pairs_while(edit items, _ => true)
  spec last = total(values_of(items))
  answer = items.pop() else Quotient.zero()
  proof laws.equals_is_transitive(answer.value(), last, total(values_of(old items)))
  answer
}

pub spec fn values_of(items: [Quotient]) -> [Number] { items.map(item => item.value()) }

// Halves the list again and again, until just one item is left or `should_go_on` returns false.
pub fn add_pairs_while(edit items: List<Quotient>, should_go_on: fn([Quotient]) -> Bool) {
  spec exact = total(values_of(old items))

  claim total(values_of(items)).equals(exact)

  while items.size > 1 and should_go_on(items) {
    // Adding in pairs keeps the total.
    invariant total(values_of(items)).equals(exact)

    spec before = total(values_of(items))
    items = add_pairs(items)
    proof laws.equals_is_transitive(total(values_of(items)), before, exact)
  }
}

// Adds each item to its neighbor, which halves the list.
fn add_pairs(items: [Quotient]) -> List<Quotient> {
  claim total(values_of(result)).equals(total(values_of(items)))

  var sums = List<Quotient>()
  for pair in 0..items.size / 2 {
    // The sums so far have the same total as the items that they came from.
    invariant total(values_of(sums)).equals(total(values_of(items[..2 * pair])))

    sum = items[2 * pair].add(items[2 * pair + 1])
    proof pair_keeps_total(sums, sum, items, 2 * pair)
    sums.push(sum)
  }

  if items.size % 2 == 1 {
    proof odd_one_keeps_total(sums, items)
    sums.push(items[items.size - 1])
  }

  sums
}

pub fn Quotient.mul(self, other: Quotient) -> Quotient {
  claim result.value().equals(@value().times(other.value()))

  if other.is_fraction() { return @times_fraction(other) }
  if @is_fraction() {
    answer = other.times_fraction(self)
    proof laws.factors_trade_places(answer.value(), other.value(), @value())
    return answer
  }

  Quotient(@numerator.mul(other.numerator), @denominator.mul(other.denominator))
}

// Whether it has no roots, and isn't 0.
fn Quotient.is_fraction(self) -> Bool { @numerator.terms is [only] and only.radicand == one }

// Each numerator can only cancel with the other's denominator. So as in `add`, a short fraction
// never has two long numbers searched for a common factor.
fn Quotient.times_fraction(self, fraction: Quotient) -> Quotient {
  proved require fraction.is_fraction()
  claim result.value().equals(@value().times(fraction.value()))

  n = fraction.numerator.terms[0].coefficient
  prove fraction.value() == Number.fraction(n.value(), fraction.denominator.value())

  // A top or a bottom is what's left of a numerator or a denominator once it's canceled.
  (their_top, own_bottom) = cancel(n.magnitude, @denominator)
  common = @numerator.common_factor(fraction.denominator)
  (own_top, their_bottom) =
    (@numerator.without_factor(common), without_factor(fraction.denominator, common))
  numerator = if n.negative { own_top.neg().times(their_top) } else { own_top.times(their_top) }
  proof {
    nothing_else_is_common(@numerator, fraction.denominator, common, own_top, their_bottom)
    nothing_else_cancels(
      self,
      fraction,
      own_top,
      their_top,
      own_bottom,
      their_bottom,
      numerator,
      common.value(),
    )
  }

  answer = Quotient { numerator, denominator: own_bottom.mul(their_bottom) }
  proof laws.cancels_across(
    @value(),
    n.value(),
    fraction.denominator.value(),
    own_top.value(),
    their_top.value() * n.sign(),
    own_bottom.value(),
    their_bottom.value(),
    common.value(),
    greatest_common(n.magnitude.value(), @denominator.value()),
    answer.value(),
  )
  answer
}

// Clears the roots from the denominator of 1/self. Each independent root can double both the number
// of terms and their length.
pub fn Quotient.reciprocal(self) -> Quotient {
  require not @numerator.is_zero()
  claim @value().times(result.value()).equals(Number.whole(1))

  // A common factor is set aside, or it would be squared again for each root.
  common = @numerator.common_factor(Nat.zero())
  spec factor = common.value()
  sum = @numerator.without_factor(common)
  proof factor_is_not_in_denominator(self, factor)
  scale = Quotient {
    numerator: RootSum.of(Term.whole(@denominator.to_integer())),
    denominator: common,
  }

  proof scale_leaves_sum(self, factor, sum, scale.value())

  // With no roots left, the sum is 1 or -1, which is its own reciprocal.
  binomial = conjugates.as_binomial(sum) else {
    proof only_a_sign_is_left(@numerator, factor, sum)
    spec sign = Number.of(sum.value())
    answer = scale.mul(Quotient.of(sum))
    proof laws.one_more_factor(@value(), scale.value(), sign, sign, answer.value(), Number.whole(1))
    return answer
  }

  // sum · conjugate is `simpler`, so sum · conjugate · rest is 1.
  simpler = Quotient.of(binomial.difference_of_squares())
  conjugate = Quotient.of(binomial.conjugate())

  // allow(may-not-terminate): `simpler` has fewer independent roots than `sum`.
  rest = simpler.reciprocal()

  // The scale goes in last, where it only has to be canceled with a denominator.
  of_sum = conjugate.mul(rest)
  answer = scale.mul(of_sum)
  proof {
    (whole, unit) = (Number.of(sum.value()), Number.whole(1))
    conjugate_gives_simpler(sum, binomial, conjugate, simpler)
    laws.one_more_factor(
      whole,
      conjugate.value(),
      simpler.value(),
      rest.value(),
      of_sum.value(),
      unit,
    )
    laws.one_more_factor(@value(), scale.value(), whole, of_sum.value(), answer.value(), unit)
  }

  answer
}
