// Lemmas for the claims in like_terms.stet.

part of like_terms

spec fn first_terms(item: Quotient, count: Int) -> Number {
  require 0 <= count <= item.numerator.terms.size

  Number { ..item.value(), sum: item.value().sum[..count] }
}

proof fn is_next_term(before: Number, item: Quotient, at: Int, piece: Number) {
  require 0 <= at < item.numerator.terms.size
  require piece.equals(Number { ..item.value(), sum: [item.numerator.terms[at].value()] })
  claim is_share(piece, piece, item.numerator.terms[at].radicand.value())
  claim before
    .plus(first_terms(item, at))
    .plus(piece)
    .equals(before.plus(first_terms(item, at + 1)))

  (done, next) = (first_terms(item, at), first_terms(item, at + 1))
  term = Number { ..item.value(), sum: [item.numerator.terms[at].value()] }
  prove next.sum == done.sum + term.sum
  laws.plus_over_one_denominator(done, term)
  radicand = item.numerator.terms[at].radicand.value()
  parts.equals_keeps_share(term, term, piece, piece, radicand)
  laws.plus_keeps_equal(done, piece, done, term)
  laws.plus_keeps_equal(before, done.plus(piece), before, next)
  laws.plus_associates(before, done, piece)
  laws.equals_is_transitive(
    before.plus(done).plus(piece),
    before.plus(done.plus(piece)),
    before.plus(next),
  )
}

proof fn equals_keeps_groups(groups: Groups, whole: Number, other: Number) {
  require are_groups_of(groups, whole), whole.equals(other)
  claim are_groups_of(groups, other)

  prove every radicand, like in groups {
    is_share(total(values_of(like)), other, radicand.value())
  } by {
    parts.equals_keeps_share(
      total(values_of(like)),
      whole,
      total(values_of(like)),
      other,
      radicand.value(),
    )
  }
}

proof fn groups_gain_term(before: Groups, after: Groups, whole: Number, key: Nat, piece: Quotient) {
  require are_groups_of(before, whole), is_share(piece.value(), piece.value(), key.value())
  require after.get(key) is some(like) and like == (before.get(key) else []) + [piece]
  require every other: Nat { other == key or after.get(other) == before.get(other) }
  claim are_groups_of(after, whole.plus(piece.value()))

  prove every radicand, like in after {
    is_share(total(values_of(like)), whole.plus(piece.value()), radicand.value())
  } by {
    radicand.equals_by_value(key)
    r = Radicand { value: radicand.value() }
    if radicand == key {
      earlier = before.get(key) else []
      prove every other, _ in before { other.value() != r.value or other == key } by {
        other.equals_by_value(key)
      }

      prove values_of(like) == values_of(earlier) + [piece.value()]
      parts.share_gains_term(total(values_of(earlier)), whole, piece.value(), r.value)
    } else {
      parts.share_ignores_term(total(values_of(like)), whole, piece.value(), r.value)
    }
  }
}

pub proof fn shares_are_everything(shares: [Quotient], keys: [Nat], whole: Number) {
  require shares.size == keys.size
  require every i in 0..shares.size { is_share(shares[i].value(), whole, keys[i].value()) }
  require every j in 0..keys.size {
    every i in 0..j { keys[i] != keys[j] }
  }

  require every r: Radicand {
    coefficient(whole.sum, r.value) == 0 or any key in keys { key.value() == r.value }
  }

  claim total(values_of(shares)).equals(whole)

  radicands = keys.map(key => key.value())
  prove every j in 0..keys.size {
    every i in 0..j { radicands[i] != radicands[j] }
  } by {
    keys[i].equals_by_value(keys[j])
  }

  prove every r: Radicand { parts.agree_on(total(values_of(shares)), whole, r.value) } by {
    parts.shares_add_up(values_of(shares), radicands, whole, r)
  }
}
