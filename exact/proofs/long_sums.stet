// Lemmas for the claims in long_sums.stet.

part of long_sums

proof fn sublists_add_up(items: [Quotient], middle: Int, left: Number, right: Number, sum: Number) {
  require 0 <= middle <= items.size

  spec (first, second) = (values_of(items[..middle]), values_of(items[middle..]))

  require left.equals(total(first)), right.equals(total(second)), sum.equals(left.plus(right))

  claim sum.equals(total(values_of(items)))

  prove values_of(items) == first + second
  laws.totals_add_up(first, second)
  laws.plus_keeps_equal(left, right, total(first), total(second))
  laws.equals_is_transitive(sum, left.plus(right), total(first).plus(total(second)))
}

// What doesn't cancel from a term's denominator has to be in the denominator of any number that has
// that term.
proof fn first_term_needs_more(sum: Unreduced, limit: Int) {
  require sum.numerator.terms.size > 0, limit >= 1

  spec (term, d) = (sum.numerator.terms[0], sum.denominator.value())
  spec size = term.coefficient.magnitude.value()

  require greatest_common(d, size) < d / limit

  claim needs_denominator_over(sum.value(), limit)

  common = greatest_common(d, size)
  divisibility.cofactors(d, size)
  prove d / common > limit
  r = Radicand { value: term.radicand.value() }
  forms.coefficient_at(sum.numerator.terms, 0)
  prove every form: Quotient {
    if is_part(sum.value(), form.value()) { form.denominator.value() > limit }
  } by {
    if is_part(sum.value(), form.value()) {
      theirs = coefficient_of(form.numerator.terms, r.value)
      prove term.coefficient.value() * form.denominator.value() == theirs * d
      divisibility.rest_divides_other_factor(d, size, form.denominator.value())
    }
  }
}

proof fn equals_needs_as_much(a: Number, b: Number, limit: Int) {
  require needs_denominator_over(a, limit), a.equals(b)
  claim needs_denominator_over(b, limit)

  prove is_part(a, b)
}

pub proof fn whole_needs_as_much(part: Number, whole: Number, limit: Int) {
  require needs_denominator_over(part, limit), is_part(part, whole)
  claim needs_denominator_over(whole, limit)
}
