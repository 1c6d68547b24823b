// Adds up a list, by one of three routes. They all give the same answer, and only differ in cost.
//
// 1. One or two items, or any number of them with a short common denominator, are just added in
//    pairs.
// 2. In any other list, a long common denominator would make every term long too. So each root's
//    terms are first added up by themselves, and those totals are only combined if their
//    denominators allow an answer that fits.
// 3. This is route 2 where T has a largest value, and the denominators together are far longer than
//    that. Each root's terms then go to `long_sums`, which leaves long partial totals unreduced,
//    and gives up on a total whose denominator can't fit.

part of surds

// Route 3 only saves time if its limit on a denominator is much shorter than a total could be. So
// the list's denominators together have to be this many times as long as the limit. No answer
// depends on this number.
const min_length_ratio = 64

// Adds up a list. On a long one that's much faster than calling `add` for each item, and only the
// total has to fit.
pub fn Surd.sum(values: [Surd<T>]) -> Surd<T> fails Problem {
  spec exact = total(values.map(each => each.number()))

  claim if succeeds { fits<T>(exact) } else { not (is_proper<T>() and fits<T>(exact)) }
  claim if succeeds { result.number().equals(exact) } else { fails :overflow }

  var items = values.map(each => each.value)
  prove values_of(items) == values.map(each => each.number())
  if items.size > 2 and not share_a_short_denominator(items) {
    items = total_of_each_root<T>(items) else fail :overflow
    if not share_a_denominator<T>(items) { fail :overflow }
  }

  spec gathered = total(values_of(items))
  sum = Quotient.sum(items)
  proof laws.equals_is_transitive(sum.value(), gathered, exact)
  Surd.checked(sum)
}

// This is about cost and not about range, so it goes by an Int whatever T is. A long denominator is
// just as slow in a type that can hold it.
fn share_a_short_denominator(items: [Quotient]) -> Bool { share_a_denominator<Int>(items) }

// Returns a list with the same total, which has one item for each root, so nothing in it cancels.
// Returns none if route 3 finds that the total doesn't fit.
fn total_of_each_root<T: Whole>(items: [Quotient]) -> List<Quotient>? {
  spec whole = total(values_of(items))

  claim if result is some(found) { total(values_of(found)).equals(whole) }
  claim if result is some(found) {
    every part in found { is_part(part.value(), whole) }
  }

  claim if is_proper<T>() and result is none { not fits<T>(whole) }

  limit = beyond_range<T>(long_sums.denominator_bits(items) / min_length_ratio)
  groups = like_terms.gather(items).into_list()
  var shares = List<Quotient>()
  for at, (radicand, like) in groups {
    invariant shares.size == at
    invariant every i in 0..at { is_share(shares[i].value(), whole, groups[i].0.value()) }

    spec exact = total(values_of(like))
    share = if limit is some(most) {
      long_sums.total_within(like, most) else {
        proof long_denominator_overflows<T>(exact, whole, most)
        return none
      }
    } else {
      Quotient.sum(like)
    }

    proof parts.equals_keeps_share(exact, whole, share.value(), whole, radicand.value())
    shares.push(share)
  }

  proof like_terms.shares_are_everything(shares, groups.map(group => group.0), whole)
  shares
}
