// Adds up a long list whose total is only wanted if its denominator is short.
//
// Putting a long partial total in lowest terms takes the square of its length, which is far more
// than multiplying does. So those are left as they are, and only the whole total is reduced. If its
// denominator is short, that takes few steps, and if not, a few steps show it.

part proofs/long_sums

import big { Nat }
import ../theory/divisibility { greatest_common }
import ../theory/laws
import ../theory/numbers { Number, total }
import ../theory/parts { is_part }
import ../theory/sums { Radicand }
import ./common_factors { shrink_below }
import ./proofs/forms
import ./quotients { Quotient, add_pairs_while, values_of }
import ./root_sums { RootSum, coefficient_of }

// Up to about this length, lowest terms cost little, and often keep the totals short. No answer
// depends on this number.
const short_bits = 4096

// Whether each number that has this one as a part has a denominator that's over the limit.
pub spec fn needs_denominator_over(part: Number, limit: Int) -> Bool {
  every form: Quotient {
    if is_part(part, form.value()) { form.denominator.value() > limit }
  }
}

// Returns the total, or none if it finds that its denominator is over the limit.
pub fn total_within(take items: List<Quotient>, limit: Nat) -> Quotient? {
  spec exact = total(values_of(old items))

  claim if result is some(sum) {
    sum.value().equals(exact)
  } else {
    needs_denominator_over(exact, limit.value())
  }

  add_pairs_while(edit items, totals => denominator_bits(totals) / totals.size < short_bits)
  sum = Unreduced.sum(items)
  spec value = sum.value()
  proof laws.equals_is_transitive(value, total(values_of(items)), exact)
  if sum.stays_over(limit) {
    proof equals_needs_as_much(value, exact, limit.value())
    return none
  }

  Quotient(sum.numerator, sum.denominator)
}

// Returns the length of all the denominators together.
pub fn denominator_bits(items: [Quotient]) -> Int {
  items.sum(item => item.denominator.bit_length())
}

// A quotient that needn't be in lowest terms.
type Unreduced { numerator: RootSum, denominator: Nat }
  claim @denominator.value() > 0

spec fn Unreduced.value(self) -> Number {
  Number { sum: @numerator.value(), denominator: @denominator.value() }
}

fn Unreduced.sum(items: [Quotient]) -> Unreduced {
  decreases items.size
  claim result.value().equals(total(values_of(items)))

  if items.size <= 1 {
    only = items.first() else Quotient.zero()
    return Unreduced { numerator: only.numerator, denominator: only.denominator }
  }

  middle = items.size / 2
  (left, right) = (Unreduced.sum(items[..middle]), Unreduced.sum(items[middle..]))
  sum = left.add(right)
  proof sublists_add_up(items, middle, left.value(), right.value(), sum.value())
  sum
}

fn Unreduced.add(self, other: Unreduced) -> Unreduced {
  claim result.value().equals(@value().plus(other.value()))

  Unreduced {
    numerator: @numerator.times(other.denominator).add(other.numerator.times(@denominator)),
    denominator: @denominator.mul(other.denominator),
  }
}

// Returns true if too little cancels from the first term to bring its denominator within the limit.
fn Unreduced.stays_over(self, limit: Nat) -> Bool {
  claim if result { needs_denominator_over(@value(), limit.value()) }

  term = @numerator.terms.first() else return false
  least = (@denominator.div_rem(limit) else return false).quotient

  // What cancels is a factor of `rest`, so it's below `least` too, unless `rest` is 0.
  (_, rest) = shrink_below(@denominator, term.coefficient.magnitude, least)
  if rest.is_zero() { return false }
  proof first_term_needs_more(self, limit.value())
  true
}
