// Adds up a list.

part of surds

// Adds up a list. On a long one that's much faster than calling `add` for each item, and only the
// total has to fit.
pub fn Surd.sum(values: [Surd<T>]) -> Surd<T> fails Problem {
  spec exact = total(values.map(each => each.number()))

  claim if succeeds { fits<T>(exact) } else { not (is_proper<T>() and fits<T>(exact)) }
  claim if succeeds { result.number().equals(exact) } else { fails :overflow }

  var items = values.map(each => each.value)
  prove quotients.values_of(items) == values.map(each => each.number())

  // Over a long common denominator, every term is long too. So first see whether it cancels,
  // unless there's only one addition to do.
  if items.size > 2 and not share_a_denominator<Int>(items) {
    // A limit only saves time if it's much shorter than the denominators are together.
    limit = beyond_range<T>(long_sums.denominator_bits(items) / 64)
    items = like_terms.gather(items, limit) else {
      proof if limit is some(most) { long_denominator_overflows<T>(exact, most) }
      fail :overflow
    }

    if not share_a_denominator<T>(items) { fail :overflow }
  }

  spec gathered = total(quotients.values_of(items))
  sum = Quotient.sum(items)
  proof laws.equals_is_transitive(sum.value(), gathered, exact)
  Surd.checked(sum)
}
