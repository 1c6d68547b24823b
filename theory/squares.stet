// What the claims mean by a square root, and some laws about squares.

import ./comparisons
import ./divisibility { greatest_common }
import ./independence
import ./laws
import ./numbers { Number }
import ./order { true_sign }
import ./products
import ./sign_laws
import ./sums { Radicand, Root, coefficient, multiple, product, same }

pub spec fn is_square_root(root: Number, number: Number) -> Bool {
  root.times(root).equals(number) and root.sign() >= 0
}

pub spec fn has_square_root(number: Number) -> Bool {
  any root: Number { is_square_root(root, number) }
}

pub spec fn square(sum: [Root]) -> [Root] { product(sum, sum) }

// Whether a number's square is this sum. The number may be negative.
pub spec fn squares_to(root: Number, sum: [Root]) -> Bool {
  same(square(root.sum), multiple(sum, root.denominator * root.denominator))
}

// √n, with its square factors pulled out.
pub spec fn whole_root(n: Int) -> Root {
  opaque

  require n >= 1
  claim result.is_root_of(n)

  outside = divisibility.largest_square(n, n)
  divisibility.rest_is_square_free(n, outside)
  Root { coefficient: outside, radicand: n / (outside * outside) }
}

pub proof fn roots_multiply(a: Root, m: Int, b: Root, n: Int) {
  require a.is_root_of(m), b.is_root_of(n)
  claim a.times(b).is_root_of(m * n)

  (common, ab) = (greatest_common(a.radicand, b.radicand), a.times(b))
  products.square_comes_out(a, b)
  worths_multiply(a.coefficient, a.radicand, b.coefficient, b.radicand, common, ab.radicand)
}

proof fn worths_multiply(x: Int, a: Int, y: Int, b: Int, common: Int, rest: Int) {
  require common * common * rest == a * b
  claim (x * y * common) * (x * y * common) * rest == (x * x * a) * (y * y * b)
}

pub proof fn of_multiple(sum: [Root], scaled: [Root], factor: Int) {
  require same(scaled, multiple(sum, factor))
  claim same(square(scaled), multiple(square(sum), factor * factor))

  products.product_of_multiples(scaled, sum, factor, scaled, sum, factor)
}

pub proof fn of_product(a: [Root], b: [Root]) {
  claim same(square(product(a, b)), product(square(a), square(b)))

  products.product_commutes(b, a)
  products.product_associates(a, b, b)
  products.product_keeps_same(a, product(b, product(a, b)), a, product(a, square(b)))
  products.product_associates(a, a, square(b))
}

pub proof fn over_larger_denominator(root: Number, sum: [Root], scaled: [Root], factor: Int) {
  require factor >= 1, squares_to(root, sum), same(scaled, multiple(root.sum, factor))
  claim squares_to(Number { sum: scaled, denominator: root.denominator * factor }, sum)
  claim true_sign(scaled) == root.sign()

  of_multiple(root.sum, scaled, factor)
  sign_laws.of_multiple(root.sum, scaled, factor)
}

// Multiplying by √n multiplies the square by n.
pub proof fn times_root(root: Number, sum: [Root], factor: Root) {
  spec n = factor.coefficient * factor.coefficient * factor.radicand
  spec scaled = Number { ..root, sum: product(root.sum, [factor]) }

  require squares_to(root, sum), factor.coefficient >= 1

  claim squares_to(scaled, multiple(sum, n)) and scaled.sign() == root.sign()

  of_product(root.sum, [factor])
  products.root_squared(factor)
  products.product_commutes(square(root.sum), square([factor]))
  products.product_with_whole(n, square(root.sum))
  sign_laws.of_root(factor)
  sign_laws.of_product(root.sum, [factor])
}

// This is (a + b)² if `side` is 1, and (a - b)² if it's -1.
pub proof fn of_sum(total: [Root], a: [Root], b: [Root], side: Int) {
  require side == 1 or side == -1, same(total, a + multiple(b, side))
  claim same(square(total), square(a) + multiple(product(a, b), 2 * side) + square(b))

  signed = multiple(b, side)
  products.product_keeps_same(total, total, a + signed, a + signed)
  products.square_of_sum(a, signed)
  products.product_scales(a, signed, b, side)
  of_multiple(b, signed, side)
}

// Sums with the same square are the same, but for their signs.
pub proof fn have_two_roots(a: [Root], b: [Root]) {
  require same(square(a), square(b))
  claim same(a, b) or same(a, multiple(b, -1))
  claim if true_sign(a) * true_sign(b) >= 0 { same(a, b) }

  products.difference_of_squares(a, b)
  sign_laws.of_product(a + b, multiple(b, -1) + a)
  independence.zero_has_no_terms(product(a + b, multiple(b, -1) + a))
  independence.zero_has_no_terms(a + b)
  independence.zero_has_no_terms(multiple(b, -1) + a)
  independence.zero_has_no_terms(a)
}

pub proof fn are_equal_or_opposite(a: Number, b: Number, sum: [Root]) {
  require squares_to(a, sum), squares_to(b, sum)
  claim a.equals(b) or a.equals(b.negated())

  (x, y) = (multiple(a.sum, b.denominator), multiple(b.sum, a.denominator))
  over_larger_denominator(a, sum, x, b.denominator)
  over_larger_denominator(b, sum, y, a.denominator)
  have_two_roots(x, y)
}

// Sums that aren't negative are in the same order as their squares.
pub proof fn keep_order(a: [Root], b: [Root]) {
  require true_sign(a) >= 0, true_sign(b) >= 0
  claim true_sign(multiple(b, -1) + a) == true_sign(square(a) + multiple(square(b), -1))

  products.difference_of_squares(a, b)
  sign_laws.of_product(a + b, multiple(b, -1) + a)
  sign_laws.of_same(product(a + b, multiple(b, -1) + a), square(a) + multiple(square(b), -1))
  sign_laws.of_sum(a, b)
  sign_laws.of_negation(b)
}

pub proof fn are_never_negative(root: Number, number: Number) {
  claim if root.times(root).equals(number) { number.sign() >= 0 }

  sign_laws.of_product(root.sum, root.sum)
  if root.times(root).equals(number) { comparisons.equal_signs(root.times(root), number) }
}

pub proof fn root_has_the_same_sign(root: Number, number: Number) {
  require is_square_root(root, number)
  claim root.sign() == number.sign()

  sign_laws.of_product(root.sum, root.sum)
  comparisons.equal_signs(root.times(root), number)
}

pub proof fn equals_keeps_square(a: Number, b: Number, squared: Number) {
  require a.equals(b), squared.equals(a.times(a))
  claim squared.equals(b.times(b))

  laws.times_keeps_equal(a, b, a)
  laws.times_keeps_equal(a, b, b)
  laws.equals_is_transitive(squared, a.times(a), a.times(b))
}

pub proof fn equals_have_the_same_roots(a: Number, b: Number) {
  require a.equals(b)
  claim every root: Number { is_square_root(root, a) == is_square_root(root, b) } by {
    // A root of either is a root of the other.
    if is_square_root(root, a) { laws.equals_is_transitive(root.times(root), a, b) }
    if is_square_root(root, b) { laws.equals_is_transitive(root.times(root), b, a) }
  }

  claim has_square_root(a) == has_square_root(b)
}

pub proof fn equals_keeps_root(root: Number, other: Number, number: Number) {
  require is_square_root(root, number), other.equals(root)
  claim is_square_root(other, number)

  comparisons.equal_signs(other, root)
  laws.times_keeps_equal(other, root, other)
  laws.times_keeps_equal(other, root, root)
  laws.equals_is_transitive(other.times(other), other.times(root), root.times(root))
}

pub proof fn root_is_unique(a: Number, number: Number) {
  require is_square_root(a, number)
  claim every b: Number {
    if is_square_root(b, number) { a.equals(b) }
  } by {
    (x, y) = (multiple(a.sum, b.denominator), multiple(b.sum, a.denominator))
    laws.equals_is_transitive(a.times(a), number, b.times(b))
    of_multiple(a.sum, x, b.denominator)
    of_multiple(b.sum, y, a.denominator)
    sign_laws.of_multiple(a.sum, x, b.denominator)
    have_two_roots(x, y)
  }
}

// A number without its sign is the root of its square.
pub proof fn size_is_root(number: Number, size: Number, squared: Number) {
  spec exact = if number.sign() < 0 { number.negated() } else { number }

  require size.equals(exact), squared.equals(number.times(number))

  claim is_square_root(size, squared)

  sign_laws.of_negation(number.sum)
  of_multiple(number.sum, multiple(number.sum, -1), -1)
  equals_keeps_root(exact, size, squared)
}

// A root stands to a fraction as their squares do.
pub proof fn root_keeps_order(root: Number, number: Number, numerator: Int, denominator: Int) {
  require is_square_root(root, number), denominator >= 1
  claim root.compare(Number.fraction(numerator, denominator))
    == if numerator < 0 {
      1
    } else {
      number.compare(Number.fraction(numerator * numerator, denominator * denominator))
    }

  a = multiple(root.sum, denominator)
  b = Root { coefficient: numerator * root.denominator, radicand: 1 }
  sign_laws.of_multiple(root.sum, a, denominator)
  sign_laws.of_root(b)
  sign_laws.of_same(root.minus(Number.fraction(numerator, denominator)).sum, multiple([b], -1) + a)
  if numerator < 0 {
    sign_laws.of_negation([b])
    sign_laws.of_sum(multiple([b], -1), a)
  } else {
    squared = Number.fraction(numerator * numerator, denominator * denominator)
    keep_order(a, [b])
    of_multiple(root.sum, a, denominator)
    products.root_squared(b)
    sign_laws.of_same(root.times(root).minus(squared).sum, square(a) + multiple(square([b]), -1))
    laws.plus_keeps_equal(root.times(root), squared.negated(), number, squared.negated())
    comparisons.equal_signs(root.times(root).minus(squared), number.minus(squared))
  }
}
