// Adds up each root's terms by themselves, so that only their own denominators are multiplied.

part proofs/like_terms

import big { Nat }
import ../theory/laws
import ../theory/numbers { Number, total }
import ../theory/parts { is_part, is_share }
import ../theory/sums { Radicand, coefficient }
import ./long_sums { needs_denominator_over }
import ./quotients { Quotient, values_of }
import ./root_sums { RootSum, Term }

// The terms that each radicand has.
type Groups = Map<Nat, List<Quotient>>

// Whether each group adds up to its root's share of the whole, and no root lacks a group.
spec fn are_groups_of(groups: Groups, whole: Number) -> Bool {
  (every radicand, like in groups { is_share(total(values_of(like)), whole, radicand.value()) })
    and every r: Radicand {
      coefficient(whole.sum, r.value) == 0
        or any radicand, _ in groups { radicand.value() == r.value }
    }
}

// Returns a list with the same total, which has one item for each root. So nothing in it cancels.
// If there's a limit, it may find that the total's denominator is over that, and return none.
pub fn gather(items: [Quotient], limit: Nat?) -> List<Quotient>? {
  spec whole = total(values_of(items))

  claim if result is some(found) { total(values_of(found)).equals(whole) }
  claim if result is some(found) {
    every part in found { is_part(part.value(), whole) }
  }

  claim if result is none {
    limit is some(most) and needs_denominator_over(whole, most.value())
  }

  groups = group(items)
  entries = groups.into_list()
  var shares = List<Quotient>()
  for at, (radicand, like) in entries {
    invariant shares.size == at
    invariant every i in 0..at { is_share(shares[i].value(), whole, entries[i].0.value()) }

    share = if limit is some(most) {
      long_sums.total_within(like, most) else {
        proof long_sums.whole_needs_as_much(total(values_of(like)), whole, most.value())
        return none
      }
    } else {
      Quotient.sum(like)
    }

    proof parts.equals_keeps_share(
      total(values_of(like)),
      whole,
      share.value(),
      whole,
      radicand.value(),
    )
    shares.push(share)
  }

  proof shares_are_everything(shares, entries.map(entry => entry.0), whole)
  shares
}

fn group(items: [Quotient]) -> Groups {
  claim are_groups_of(result, total(values_of(items)))

  var groups = Groups()
  for i, item in items {
    invariant are_groups_of(groups, total(values_of(items[..i])))

    spec before = total(values_of(items[..i]))
    proof equals_keeps_groups(groups, before, before.plus(first_terms(item, 0)))
    for j, term in item.numerator.terms {
      invariant are_groups_of(groups, before.plus(first_terms(item, j)))

      // A term that's alone is in lowest terms already.
      is_alone = item.numerator.terms.size == 1
      piece = if is_alone { item } else { Quotient(RootSum.of(term), copy item.denominator) }
      spec (done, old_groups, added) = (before.plus(first_terms(item, j)), groups, piece)
      groups.get_or_insert(term.radicand, []).push(piece)
      proof {
        is_next_term(before, item, j, added.value())
        groups_gain_term(old_groups, groups, done, term.radicand, added)
        equals_keeps_groups(groups, done.plus(added.value()), before.plus(first_terms(item, j + 1)))
      }
    }

    prove values_of(items[..i + 1]) == values_of(items[..i]) + [item.value()]
  }

  groups
}
