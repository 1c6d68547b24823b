// Gathers the terms of a list that have the same root, so that they can be added up by themselves.

part proofs/like_terms

import big { Nat }
import ../theory/laws
import ../theory/numbers { Number, total }
import ../theory/parts { is_share }
import ../theory/sums { Radicand, coefficient }
import ./quotients { Quotient, values_of }
import ./root_sums { RootSum, Term }

// The terms that each radicand has.
pub type Groups = Map<Nat, List<Quotient>>

// Whether each group adds up to its root's share of the whole, and no root lacks a group.
pub spec fn are_groups_of(groups: Groups, whole: Number) -> Bool {
  (every radicand, like in groups { is_share(total(values_of(like)), whole, radicand.value()) })
    and every r: Radicand {
      coefficient(whole.sum, r.value) == 0
        or any radicand, _ in groups { radicand.value() == r.value }
    }
}

// Takes the items apart into terms, each in its own lowest terms, and sorts those by their roots.
pub fn gather(items: [Quotient]) -> Groups {
  claim are_groups_of(result, total(values_of(items)))

  var groups = Groups()
  for i, item in items {
    invariant are_groups_of(groups, total(values_of(items[..i])))

    spec before = total(values_of(items[..i]))
    proof equals_keeps_groups(groups, before, before.plus(first_terms(item, 0)))
    for j, term in item.numerator.terms {
      invariant are_groups_of(groups, before.plus(first_terms(item, j)))

      // A term that's alone is in lowest terms already.
      is_alone = item.numerator.terms.size == 1
      piece = if is_alone { item } else { Quotient(RootSum.of(term), copy item.denominator) }
      spec (done, old_groups, added) = (before.plus(first_terms(item, j)), groups, piece)
      groups.get_or_insert(term.radicand, []).push(piece)
      proof {
        is_next_term(before, item, j, added.value())
        groups_gain_term(old_groups, groups, done, term.radicand, added)
        equals_keeps_groups(groups, done.plus(added.value()), before.plus(first_terms(item, j + 1)))
      }
    }

    prove values_of(items[..i + 1]) == values_of(items[..i]) + [item.value()]
  }

  groups
}
