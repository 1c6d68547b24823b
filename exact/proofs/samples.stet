// Lemmas for the claims in samples.stet.

part of samples

proof fn only_partner_counts(left: Term, terms: [Term], root: Term) {
  require root_sums.are_tidy(terms)
  decreases terms.size

  spec partner = left.value().times(root.value()).radicand
  spec amount = coefficient(left.value().times_each(root_sums.values(terms)), root.radicand.value())

  claim every term in terms {
    if term.radicand.value() == partner { amount == left.value().times(term.value()).coefficient }
  }

  claim amount == 0 or any term in terms { term.radicand.value() == partner }

  if terms.last() is some(last) {
    rest = terms[..terms.size - 1]
    only_partner_counts(left, rest, root)
    products.roots_trade_places(left.value(), last.value(), root.value())
  }
}
