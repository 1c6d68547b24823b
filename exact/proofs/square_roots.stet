// Lemmas for the claims in square_roots.stet.

part of square_roots

// The root of sum · common / denominator is √sum · √common · √denominator / denominator.
proof fn factors_give_root(
  value: Number,
  sum: [Root],
  common: Int,
  root: Number,
  factor: Root,
  scale: Number,
  answer: Number,
) {
  require common >= 1,
    same(value.sum, multiple(sum, common)),
    squares_to(root, sum),
    root.sign() >= 0
  require factor.is_root_of(common * value.denominator)
  require scale.equals(Number { sum: [factor], denominator: value.denominator })
  require answer.equals(root.times(scale))
  claim is_square_root(answer, value)

  exact = Number { sum: [factor], denominator: value.denominator }
  squares.times_root(root, sum, factor)
  prove is_square_root(root.times(exact), value)
  laws.times_keeps_equal(scale, exact, root)
  laws.equals_is_transitive(answer, root.times(scale), root.times(exact))
  squares.equals_keeps_root(root.times(exact), answer, value)
}

// Dividing a root by `scale` divides its square by scale².
proof fn scale_comes_out(exact: Number, total: Number, answer: Number, sum: [Root], scale: Int) {
  require scale >= 1, squares_to(exact, multiple(sum, scale * scale)), exact.sign() >= 0
  require total.equals(exact),
    answer.equals(Number { ..total, denominator: total.denominator * scale })
  claim squares_to(answer, sum) and answer.sign() >= 0

  squares.equals_keeps_root(exact, total, Number.of(multiple(sum, scale * scale)))
  squares.equals_keeps_root(
    Number { ..total, denominator: total.denominator * scale },
    answer,
    Number.of(sum),
  )
}

proof fn whole_gives_root(sum: [Root], root: Root, answer: Number) {
  require sum.size == 1, sum[0].radicand == 1, true_sign(sum) >= 0
  require root.is_root_of(sum[0].coefficient.abs()), answer.equals(Number.of([root]))
  claim squares_to(answer, sum) and answer.sign() >= 0

  sign_laws.of_root(sum[0])
  sign_laws.of_root(root)
  products.root_squared(root)
  squares.equals_keeps_root(Number.of([root]), answer, Number.of(sum))
}

proof fn root_exists(value: Number, sum: [Root], common: Int, root: Number) {
  require common >= 1,
    same(value.sum, multiple(sum, common)),
    squares_to(root, sum),
    root.sign() >= 0
  claim has_square_root(value)

  factor = whole_root(common * value.denominator)
  scale = Number { sum: [factor], denominator: value.denominator }
  factors_give_root(value, sum, common, root, factor, scale, root.times(scale))
}

// No prime divides all of the coefficients, or the common factor would have been larger.
proof fn is_primitive(numerator: RootSum, common: Int, sum: RootSum) {
  require numerator.terms.size > 0, common >= 1, is_multiple(numerator.terms, sum.terms, common)
  require every k: Factor {
    if divides_all(k.value, numerator.terms) { divides(k.value, common) }
  }

  claim every q: Prime { not has_common_factor(sum.value(), q.value) } by {
    if has_common_factor(sum.value(), q.value) {
      larger = Factor { value: q.value * common }
      prove every i in 0..sum.terms.size {
        divides(larger.value, numerator.terms[i].coefficient.magnitude.value())
      } by {
        forms.coefficient_at(sum.terms, i)
      }
    }
  }
}

// A root of the value, times √(denominator / common), is a root of the sum.
proof fn root_needs_no_other_primes(value: Number, sum: [Root], common: Int, primes: Int) {
  require common >= 1,
    same(value.sum, multiple(sum, common)),
    has_only(sum, primes),
    has_primes_among(2, primes)
  require every q: Prime { not has_common_factor(sum, q.value) }
  claim if has_square_root(value) { has_root_with(sum, primes) }

  prove every root: Number {
    if is_square_root(root, value) { has_root_with(sum, primes) }
  } by {
    found = without_factors(root, value, common)
    scaled_is_root(root, value, sum, common)
    prove every q: Prime { divides(q.value, primes) or lacks(found.sum, q.value) } by {
      if not divides(q.value, primes) { primitives.root_lacks(found, sum, q.value) }
    }
  }
}

spec fn without_factors(root: Number, value: Number, common: Int) -> Number {
  require common >= 1

  root.times(Number { sum: [whole_root(common * value.denominator)], denominator: common })
}

proof fn scaled_is_root(root: Number, value: Number, sum: [Root], common: Int) {
  require common >= 1, same(value.sum, multiple(sum, common)), is_square_root(root, value)
  claim squares_to(without_factors(root, value, common), sum)

  (factor, square) = (whole_root(common * value.denominator), squares.square(root.sum))
  squares.times_root(Number.of(root.sum), square, factor)
  prove every r: Radicand {
    coefficient(square, r.value) * (common * value.denominator)
      == coefficient(sum, r.value) * ((root.denominator * common) * (root.denominator * common))
  } by {
    prove coefficient(square, r.value) * value.denominator
      == coefficient(sum, r.value) * common * (root.denominator * root.denominator)
  }
}

proof fn negative_has_no_root(sum: [Root], primes: Int) {
  claim if has_root_with(sum, primes) { true_sign(sum) >= 0 }

  prove every root: Number {
    if squares_to(root, sum) { true_sign(sum) >= 0 }
  } by {
    squares.are_never_negative(root, Number.of(sum))
  }
}

proof fn is_whole(sum: RootSum) {
  require true_sign(sum.value()) >= 0, every term in sum.terms { term.radicand == one }
  claim if sum.terms.first() is some(term) {
    sum.value() == Number.whole(term.coefficient.magnitude.value()).sum
  }

  if sum.terms.first() is some(term) {
    prove term.radicand == sum.terms[sum.terms.size - 1].radicand
    sign_laws.of_root(term.value())
  }
}

proof fn keeps_both(a: Root, b: Root, shared: Root) {
  require shared.radicand == greatest_common(a.radicand, b.radicand)
  claim every p: Prime {
    divides(p.value, a.times(b).times(shared).radicand)
      == (divides(p.value, a.radicand) or divides(p.value, b.radicand))
  } by {
    patterns.primes_cancel(a, b, p.value)
    divisibility.common_factor(p.value, a.radicand, b.radicand)
  }
}
