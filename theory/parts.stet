// What the claims mean by a part of a number, such as √5/2 in (1 + √5)/2.

import ./numbers { Number, total }
import ./sums { Radicand, coefficient }

// Whether `part` has all of the whole's share of some roots, and none of the others.
pub spec fn is_part(part: Number, whole: Number) -> Bool {
  every r: Radicand {
    coefficient(part.sum, r.value) == 0 or agree_on(part, whole, r.value)
  }
}

// Whether two numbers have the same amount of √radicand.
pub spec fn agree_on(a: Number, b: Number, radicand: Int) -> Bool {
  coefficient(a.sum, radicand) * b.denominator == coefficient(b.sum, radicand) * a.denominator
}

// Whether `part` is all of the whole's share of √radicand, and nothing else.
pub spec fn is_share(part: Number, whole: Number, radicand: Int) -> Bool {
  agree_on(part, whole, radicand)
    and every r: Radicand { r.value == radicand or coefficient(part.sum, r.value) == 0 }
}

pub proof fn agreement_is_transitive(a: Number, b: Number, c: Number, radicand: Int) {
  claim if agree_on(a, b, radicand) and agree_on(b, c, radicand) { agree_on(a, c, radicand) }
}

// Only the values of a share and of its whole matter, and not how they're written.
pub proof fn equals_keeps_share(
  part: Number,
  whole: Number,
  other_part: Number,
  other_whole: Number,
  radicand: Int,
) {
  require is_share(part, whole, radicand), other_part.equals(part), whole.equals(other_whole)
  claim is_share(other_part, other_whole, radicand)

  r = Radicand { value: radicand }
  prove agree_on(other_part, part, r.value) and agree_on(whole, other_whole, r.value)
}

pub proof fn equals_keeps_part(part: Number, whole: Number, other: Number) {
  require is_part(part, whole), whole.equals(other)
  claim is_part(part, other)
}

// A new term goes to its own root's share.
pub proof fn share_gains_term(part: Number, whole: Number, term: Number, radicand: Int) {
  require is_share(part, whole, radicand), is_share(term, term, radicand)
  claim is_share(part.plus(term), whole.plus(term), radicand)
}

// And it leaves each other share alone.
pub proof fn share_ignores_term(part: Number, whole: Number, term: Number, radicand: Int) {
  require is_share(part, whole, radicand), coefficient(term.sum, radicand) == 0
  claim is_share(part, whole.plus(term), radicand)
}

// Shares of different roots add up to all that the whole has of those roots.
pub proof fn shares_add_up(shares: [Number], radicands: [Int], whole: Number, r: Radicand) {
  require shares.size == radicands.size
  require every i in 0..shares.size { is_share(shares[i], whole, radicands[i]) }
  require every j in 0..radicands.size {
    every i in 0..j { radicands[i] != radicands[j] }
  }

  decreases shares.size
  claim if radicands.has(r.value) {
    agree_on(total(shares), whole, r.value)
  } else {
    coefficient(total(shares).sum, r.value) == 0
  }

  if shares.last() is some(last) {
    rest = shares[..shares.size - 1]
    shares_add_up(rest, radicands[..rest.size], whole, r)
    if radicands[rest.size] == r.value {
      prove agree_on(total(shares), last, r.value)
      agreement_is_transitive(total(shares), last, whole, r.value)
    } else {
      prove coefficient(last.sum, r.value) == 0
      prove agree_on(total(shares), total(rest), r.value)
      agreement_is_transitive(total(shares), total(rest), whole, r.value)
    }
  }
}
