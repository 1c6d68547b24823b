// Works out a few terms of a product, for much less than the whole of it would cost.

part proofs/samples

import ../theory/numbers { Number }
import ../theory/parts { is_part }
import ../theory/products
import ../theory/sums { Radicand, Root, coefficient, product }
import ./quotients { Quotient }
import ./root_sums { RootSum, Term }

// A quotient that overflows nearly always shows it in any one term. The others are for a dividend
// that partly divides exactly. No answer depends on this number.
const sample_count = 8

// Returns some terms of a·b, which come from all along a. Each is in its own lowest terms.
pub fn of_product(a: Quotient, b: Quotient) -> List<Quotient> {
  claim every part in result { is_part(part.value(), a.value().times(b.value())) }

  right = b.numerator.terms.first() else return []
  terms = a.numerator.terms
  count = min(terms.size, sample_count)
  List.filled_by(count, i => term_of_product(a, b, terms[i * terms.size / count].mul(right).root()))
}

// Returns the term of a·b that has this root, or 0 if it has none.
fn term_of_product(a: Quotient, b: Quotient, root: Term) -> Quotient {
  claim is_part(result.value(), a.value().times(b.value()))

  var sum = RootSum.zero()
  for at, left in a.numerator.terms {
    invariant has_just(sum.value(), product(a.value().sum[..at], b.value().sum), root.value())

    sum = sum.add(contribution(left, b.numerator, root))
  }

  spec unreduced = Number { sum: sum.value(), denominator: a.value().times(b.value()).denominator }
  term = Quotient(sum, a.denominator.mul(b.denominator))
  proof {
    whole = a.value().times(b.value())
    parts.equals_keeps_share(unreduced, whole, term.value(), whole, root.radicand.value())
  }

  term
}

// Returns the term of left·sum that has this root. Only one of the sum's terms can give it.
fn contribution(left: Term, sum: RootSum, root: Term) -> RootSum {
  claim has_just(result.value(), left.value().times_each(sum.value()), root.value())

  partner = left.mul(root).radicand
  proof {
    only_partner_counts(left, sum.terms, root)
    prove every term in sum.terms {
      (term.radicand == partner) == (term.radicand.value() == partner.value())
    } by {
      term.radicand.equals_by_value(partner)
    }
  }

  right = sum.terms.first_where(term => term.radicand == partner) else return RootSum.zero()
  proof products.roots_trade_places(left.value(), right.value(), root.value())
  RootSum.of(left.mul(right))
}

// Whether `part` is all that the sum has of this root, and nothing else.
spec fn has_just(part: [Root], sum: [Root], root: Root) -> Bool {
  every r: Radicand {
    coefficient(part, r.value)
      == if r.value == root.radicand { coefficient(sum, r.value) } else { 0 }
  }
}
