// Lemmas for the claims in signs.stet.

part of signs

proof fn signs_of_binomial(sum: RootSum, binomial: Binomial, root: RootSum, simpler: RootSum) {
  spec (left, right) = (binomial.without_root.value(), binomial.with_root.value())
  spec (a, b) = (true_sign(left), true_sign(right))

  require same(binomial.total(), sum.value()), same(simpler.value(), product(right, root.value()))
  require root.terms.size == 1, root.terms[0].coefficient.value() == 1

  claim true_sign(simpler.value()) == b and true_sign(sum.value()) == true_sign(binomial.total())
  claim if a == 0 or a == b { true_sign(sum.value()) == b }

  sign_laws.of_root(root.value()[0])
  sign_laws.of_product(right, root.value())
  sign_laws.of_same(simpler.value(), product(right, root.value()))
  sign_laws.of_sum(left, right)
}

proof fn sign_of_squares(binomial: Binomial, squares: RootSum) {
  spec (left, right) = (binomial.without_root.value(), binomial.with_root.value())

  require true_sign(left) != 0, true_sign(right) != true_sign(left)
  require same(squares.value(), product(binomial.total(), binomial.difference()))

  claim true_sign(binomial.total()) == true_sign(left) * true_sign(squares.value())

  sign_laws.of_opposed_sum(left, right)
  sign_laws.of_same(squares.value(), product(binomial.total(), binomial.difference()))
}
