// Shows how sums and numbers compare with fractions, and with each other.

import ./estimates
import ./laws
import ./numbers { Number }
import ./order { estimate, slack, true_sign }
import ./products
import ./sign_laws
import ./sums { Radicand, Root, coefficient, multiple, product, same }

// The sign of sum - numerator / denominator.
pub spec fn versus(sum: [Root], numerator: Int, denominator: Int) -> Int {
  true_sign(gap(sum, numerator, denominator))
}

spec fn gap(sum: [Root], numerator: Int, denominator: Int) -> [Root] {
  claim every r: Radicand {
    coefficient(result, r.value)
      == coefficient(sum, r.value) * denominator - if r.value == 1 { numerator } else { 0 }
  }

  multiple(sum, denominator) + [Root { coefficient: -numerator, radicand: 1 }]
}

pub proof fn with_zero(sum: [Root]) {
  claim versus(sum, 0, 1) == true_sign(sum)

  sign_laws.of_same(gap(sum, 0, 1), sum)
}

pub proof fn of_whole(sum: [Root], whole: Int, numerator: Int, denominator: Int) {
  require same(sum, [Root { coefficient: whole, radicand: 1 }])
  claim versus(sum, numerator, denominator) == (whole * denominator - numerator).sign()

  sign_laws.of_whole(gap(sum, numerator, denominator), whole * denominator - numerator)
}

pub proof fn of_root(root: Root, numerator: Int, denominator: Int) {
  claim versus([root], numerator, denominator)
    == (
      sign_laws.signed_square(root.coefficient * denominator) * root.radicand
        - sign_laws.signed_square(numerator)
    ).sign()

  scaled = Root { ..root, coefficient: root.coefficient * denominator }
  sign_laws.of_root_minus_whole(scaled, numerator)
}

pub proof fn of_negation(sum: [Root], numerator: Int, denominator: Int) {
  claim versus(multiple(sum, -1), -numerator, denominator) == -versus(sum, numerator, denominator)

  sign_laws.of_negation(gap(sum, numerator, denominator))
  sign_laws.of_same(
    gap(multiple(sum, -1), -numerator, denominator),
    multiple(gap(sum, numerator, denominator), -1),
  )
}

pub proof fn of_multiple(
  sum: [Root],
  scaled: [Root],
  factor: Int,
  numerator: Int,
  denominator: Int,
) {
  require same(scaled, multiple(sum, factor))
  claim versus(scaled, numerator, denominator) == versus(sum, numerator, denominator * factor)

  sign_laws.of_same(gap(scaled, numerator, denominator), gap(sum, numerator, denominator * factor))
}

// Inequalities that go the same way can be added.
pub proof fn of_sum(a: [Root], m: Int, b: [Root], n: Int, denominator: Int) {
  spec (first, second) = (versus(a, m, denominator), versus(b, n, denominator))

  claim if first * second >= 0 { versus(a + b, m + n, denominator) == (first + second).sign() }

  sign_laws.of_sum(gap(a, m, denominator), gap(b, n, denominator))
  sign_laws.of_same(gap(a + b, m + n, denominator), gap(a, m, denominator) + gap(b, n, denominator))
}

// What's above one fraction is above any smaller one, and what's below one is below any larger one.
pub proof fn with_other_fraction(sum: [Root], m: Int, c: Int, n: Int, d: Int) {
  require c >= 1, d >= 1

  spec (known, step) = (versus(sum, m, c), (m * d - n * c).sign())

  claim if known * step >= 0 { versus(sum, n, d) == (known + step).sign() }

  (scaled, between) =
    (multiple(gap(sum, m, c), d), Root { coefficient: m * d - n * c, radicand: 1 })
  sign_laws.of_multiple(gap(sum, m, c), scaled, d)
  sign_laws.of_root(between)
  sign_laws.of_sum(scaled, [between])
  prove every r: Radicand {
    coefficient(scaled + [between], r.value) == coefficient(gap(sum, n, d), r.value) * c
  }

  sign_laws.of_multiple(gap(sum, n, d), scaled + [between], c)
}

pub proof fn equal_signs(a: Number, b: Number) {
  require a.equals(b)
  claim a.sign() == b.sign()

  sign_laws.of_multiple(a.sum, multiple(a.sum, b.denominator), b.denominator)
}

pub proof fn equals_compare_alike(a: Number, b: Number, other: Number) {
  require a.equals(b)
  claim a.compare(other) == b.compare(other)

  laws.plus_keeps_equal(a, other.negated(), b, other.negated())
  equal_signs(a.minus(other), b.minus(other))
}

// This turns a question about a number into one about a multiple of its numerator.
pub proof fn of_number(number: Number, scaled: [Root], factor: Int, numerator: Int) {
  require factor >= 1, same(scaled, multiple(number.sum, factor))
  claim number.compare(Number.fraction(numerator, factor))
    == versus(scaled, numerator * number.denominator, 1)

  sign_laws.of_same(
    number.minus(Number.fraction(numerator, factor)).sum,
    gap(scaled, numerator * number.denominator, 1),
  )
}

pub proof fn of_fraction(number: Number, numerator: Int, denominator: Int) {
  require denominator >= 1
  claim number.compare(Number.fraction(numerator, denominator))
    == versus(number.sum, numerator * number.denominator, denominator)
}

pub proof fn of_fractions(a: Number, m: Int, b: Number, n: Int) {
  require same(a.sum, Number.whole(m).sum), same(b.sum, Number.whole(n).sum)
  claim a.compare(b) == (m * b.denominator - n * a.denominator).sign()

  sign_laws.of_whole(a.minus(b).sum, m * b.denominator - n * a.denominator)
}

// Two numbers can be estimated apart, and multiplied across afterward.
pub proof fn by_estimates(a: Number, b: Number, scale: Int) {
  require scale >= 1

  spec apart = estimate(a.sum, scale) * b.denominator - estimate(b.sum, scale) * a.denominator

  claim if apart.abs() > slack(a.sum) * b.denominator + slack(b.sum) * a.denominator {
    a.compare(b) == apart.sign()
  }

  estimates.of_multiple(a.sum, b.denominator, scale)
  estimates.of_multiple(b.sum, -1, scale)
  estimates.of_multiple(b.negated().sum, a.denominator, scale)
  estimates.slack_of_multiple(a.sum, b.denominator)
  estimates.slack_of_multiple(b.sum, -1)
  estimates.slack_of_multiple(b.negated().sum, a.denominator)
  sign_laws.of_estimate(a.minus(b).sum, scale)
}

pub proof fn is_antisymmetric(a: Number, b: Number) {
  claim b.compare(a) == -a.compare(b)

  sign_laws.of_negation(a.minus(b).sum)
  sign_laws.of_same(b.minus(a).sum, multiple(a.minus(b).sum, -1))
}

pub proof fn is_transitive(a: Number, b: Number, c: Number) {
  claim if a.compare(b) * b.compare(c) >= 0 { a.compare(c) == (a.compare(b) + b.compare(c)).sign() }

  (first, second) =
    (multiple(a.minus(b).sum, c.denominator), multiple(b.minus(c).sum, a.denominator))
  sign_laws.of_multiple(a.minus(b).sum, first, c.denominator)
  sign_laws.of_multiple(b.minus(c).sum, second, a.denominator)
  sign_laws.of_sum(first, second)
  prove every r: Radicand {
    coefficient(first + second, r.value) == coefficient(a.minus(c).sum, r.value) * b.denominator
  } by {
    (x, y, z) =
      (coefficient(a.sum, r.value), coefficient(b.sum, r.value), coefficient(c.sum, r.value))
    prove coefficient(first, r.value) == (x * b.denominator - y * a.denominator) * c.denominator
    prove coefficient(second, r.value) == (y * c.denominator - z * b.denominator) * a.denominator
    prove coefficient(a.minus(c).sum, r.value) == x * c.denominator - z * a.denominator
  }

  sign_laws.of_multiple(a.minus(c).sum, first + second, b.denominator)
}

// √n is above a fraction just if n is above the fraction's square.
pub proof fn of_square_root(
  root: Number,
  n: Int,
  fraction: Number,
  numerator: Int,
  denominator: Int,
) {
  require root.times(root).equals(Number.whole(n)),
    root.sign() >= 0,
    numerator >= 0,
    denominator >= 1
  require fraction.equals(Number.fraction(numerator, denominator))
  claim root.compare(fraction) == (n * denominator * denominator - numerator * numerator).sign()

  exact = Number.fraction(numerator, denominator)
  sign_laws.of_whole(fraction.minus(exact).sum, 0)
  is_transitive(root, exact, fraction)
  is_antisymmetric(fraction, exact)
  of_fraction(root, numerator, denominator)

  (a, whole) = (
    multiple(root.sum, denominator),
    Root { coefficient: -(numerator * root.denominator), radicand: 1 },
  )
  sign_laws.of_multiple(root.sum, a, denominator)
  sign_laws.of_root(whole)
  sign_laws.of_sum(a, [whole])

  square = n * denominator * denominator * root.denominator * root.denominator
  products.product_scales(a, a, root.sum, denominator)
  products.product_commutes(a, root.sum)
  products.product_scales(root.sum, a, root.sum, denominator)
  prove same(product(a, a), [Root { coefficient: square, radicand: 1 }])
  sign_laws.of_whole(product(a, a), square)
  sign_laws.of_product(a, a)
  if true_sign(a) != 0 {
    sign_laws.of_opposed_sum(a, [whole])
    products.difference_of_squares(a, [whole])
    products.root_squared(whole)
    sign_laws.of_whole(
      product(a + [whole], multiple([whole], -1) + a),
      square - whole.coefficient * whole.coefficient,
    )
  }
}
