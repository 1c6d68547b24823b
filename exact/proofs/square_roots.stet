// Lemmas for the claims in square_roots.stet.

part of square_roots

// The root of sum · common / denominator is √sum · √common · √denominator / denominator.
proof fn factors_give_root(
  value: Number,
  sum: [Root],
  common: Int,
  root: Number,
  factor: Root,
  scale: Number,
  answer: Number,
) {
  require common >= 1,
    same(value.sum, multiple(sum, common)),
    squares_to(root, sum),
    root.sign() >= 0
  require factor.is_root_of(common * value.denominator)
  require scale.equals(Number { sum: [factor], denominator: value.denominator })
  require answer.equals(root.times(scale))
  claim is_square_root(answer, value)

  exact = Number { sum: [factor], denominator: value.denominator }
  squares.times_root(root, sum, factor)
  prove is_square_root(root.times(exact), value)
  laws.times_keeps_equal(scale, exact, root)
  laws.equals_is_transitive(answer, root.times(scale), root.times(exact))
  squares.equals_keeps_root(root.times(exact), answer, value)
}

// Dividing a root by `scale` divides its square by scale².
proof fn scale_comes_out(exact: Number, total: Number, answer: Number, sum: [Root], scale: Int) {
  require scale >= 1, squares_to(exact, multiple(sum, scale * scale)), exact.sign() >= 0
  require total.equals(exact),
    answer.equals(Number { ..total, denominator: total.denominator * scale })
  claim squares_to(answer, sum) and answer.sign() >= 0

  squares.equals_keeps_root(exact, total, Number.of(multiple(sum, scale * scale)))
  squares.equals_keeps_root(
    Number { ..total, denominator: total.denominator * scale },
    answer,
    Number.of(sum),
  )
}

proof fn whole_gives_root(sum: [Root], root: Root, answer: Number) {
  require sum.size == 1, sum[0].radicand == 1, true_sign(sum) >= 0
  require root.is_root_of(sum[0].coefficient.abs()), answer.equals(Number.of([root]))
  claim squares_to(answer, sum) and answer.sign() >= 0

  prove sum == [sum[0]]

  sign_laws.of_root(sum[0])
  sign_laws.of_root(root)
  products.root_squared(root)
  squares.equals_keeps_root(Number.of([root]), answer, Number.of(sum))
}
