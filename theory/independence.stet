// Shows that roots with no square factors are linearly independent: a sum of them is 0 only if each
// root's coefficient is. That's why numbers that are equal have the same terms.
//
// The proof takes the primes one at a time, from the largest down.

import ./divisibility { divides, is_prime }
import ./numbers { Number }
import ./order { true_sign }
import ./patterns { Prime, combine_to, half, half_pattern, includes, matches, root_matches }
import ./products
import ./sign_laws
import ./sums { Root, coefficient, multiple, product, same }

pub proof fn zero_has_no_terms(sum: [Root]) {
  claim (true_sign(sum) == 0) == same(sum, [])

  if true_sign(sum) == 0 {
    beyond = sum.sum(root => root.radicand) + 2
    matching_zero_has_no_terms(sum, [], beyond)
  }
}

proof fn matching_zero_has_no_terms(sum: [Root], pattern: [Int], from: Int) {
  require from >= 2, matches(sum, pattern, from), true_sign(sum) == 0
  decreases from
  claim same(sum, [])

  q = from - 1
  if from == 2 {
    if sum.first() is some(first) { sign_of_like_terms(sum, pattern, first) }
  } else {
    if is_prime(q) {
      (a, m) = (half(sum, q, false), half_pattern(pattern, q, false))
      (b, n) = (half(sum, q, true), half_pattern(pattern, q, true))

      // Each half has a pattern of its own, down to q.
      patterns.halves_match(sum, pattern, q)
      sign_laws.of_same(sum, a + b)
      cannot_cancel(a, m, b, n, q, Prime { value: q })
      matching_zero_has_no_terms(a, m, q)
      matching_zero_has_no_terms(b, n, q)
    } else {
      matching_zero_has_no_terms(sum, pattern, q)
    }
  }
}

proof fn sign_of_like_terms(sum: [Root], pattern: [Int], first: Root) {
  require matches(sum, pattern, 2), root_matches(first, pattern, 2)

  spec total = Root { ..first, coefficient: coefficient(sum, first.radicand) }

  claim same(sum, [total]) and true_sign(sum) == total.coefficient.sign()

  patterns.is_one_root(sum, pattern, first)
  sign_laws.of_same(sum, [total])
  sign_laws.of_root(total)
}

// Two sums whose patterns differ at a prime only add up to 0 if both are 0.
proof fn cannot_cancel(a: [Root], m: [Int], b: [Root], n: [Int], from: Int, p: Prime) {
  require 2 <= from <= p.value, matches(a, m, from), matches(b, n, from)
  require includes(m, p.value) != includes(n, p.value), true_sign(a + b) == 0
  decreases (from, 0)
  claim true_sign(a) == 0 and true_sign(b) == 0

  sign_laws.of_sum(a, b)
  q = from - 1
  if from == 2 {
    two_roots_cannot_cancel(a, m, b, n, p)
  } else {
    if is_prime(q) {
      (w, wp, x, xp) =
        (half(a, q, false), half_pattern(m, q, false), half(a, q, true), half_pattern(m, q, true))
      (y, yp, z, zp) =
        (half(b, q, false), half_pattern(n, q, false), half(b, q, true), half_pattern(n, q, true))
      patterns.halves_match(a, m, q)
      patterns.halves_match(b, n, q)
      sign_laws.of_same(a + b, (w + x) + (y + z))
      four_cannot_cancel(w, wp, x, xp, y, yp, z, zp, Prime { value: q }, p)
      sign_laws.of_sum(w, x)
      sign_laws.of_same(a, w + x)
    } else {
      cannot_cancel(a, m, b, n, q, p)
    }
  }
}

// If c√r = -d√s then c²r = d²s, and a number splits into a square and the rest in only one way.
proof fn two_roots_cannot_cancel(a: [Root], m: [Int], b: [Root], n: [Int], p: Prime) {
  require matches(a, m, 2),
    matches(b, n, 2),
    includes(m, p.value) != includes(n, p.value),
    true_sign(a + b) == 0
  claim true_sign(a) == 0 or true_sign(b) == 0

  sign_laws.of_whole([], 0)
  if true_sign(a) != 0 and true_sign(b) != 0 {
    x = Root { ..a[0], coefficient: coefficient(a, a[0].radicand) }
    y = Root { ..b[0], coefficient: coefficient(b, b[0].radicand) }
    sign_of_like_terms(a, m, a[0])
    sign_of_like_terms(b, n, b[0])
    sign_laws.of_same(a + b, [x] + [y])
    squares_are_equal([x], [y])
    products.root_squared(x)
    sign_laws.of_whole(
      square_gap([x], [y]),
      x.coefficient * x.coefficient * x.radicand - y.coefficient * y.coefficient * y.radicand,
    )
    divisibility.split_is_unique(x.coefficient.abs(), x.radicand, y.coefficient.abs(), y.radicand)
  }
}

// a² - b²
spec fn square_gap(a: [Root], b: [Root]) -> [Root] { product(a, a) + multiple(product(b, b), -1) }

proof fn squares_are_equal(a: [Root], b: [Root]) {
  claim (true_sign(square_gap(a, b)) == 0)
    == (true_sign(a + b) == 0 or true_sign(multiple(b, -1) + a) == 0)

  products.difference_of_squares(a, b)
  sign_laws.of_product(a + b, multiple(b, -1) + a)
  sign_laws.of_same(product(a + b, multiple(b, -1) + a), square_gap(a, b))
}

// Pairing the four parts in two ways gives w² + x² = y² + z², and w² + y² = x² + z². So w = ±z, and
// as their patterns differ, both are 0. That leaves x + y = 0.
proof fn four_cannot_cancel(
  w: [Root],
  wp: [Int],
  x: [Root],
  xp: [Int],
  y: [Root],
  yp: [Int],
  z: [Root],
  zp: [Int],
  q: Prime,
  p: Prime,
) {
  spec from = q.value

  require from < p.value, true_sign((w + x) + (y + z)) == 0
  require matches(w, wp, from), matches(x, xp, from), matches(y, yp, from), matches(z, zp, from)
  require combine_to(yp, zp, wp + xp, from), combine_to(xp, zp, wp + yp, from)
  require includes(wp, q.value) != includes(xp, q.value)
  require includes(wp, p.value) == includes(xp, p.value),
    includes(wp, p.value) != includes(yp, p.value)
  decreases (from, 2)

  claim true_sign(w) == 0 and true_sign(x) == 0

  sign_laws.of_same((w + x) + (y + z), (w + y) + (x + z))
  squares_balance(w, wp, x, xp, y, yp, z, zp, from, q)
  squares_balance(w, wp, y, yp, x, xp, z, zp, from, p)
  (first, second) = (square_gap(w, z) + square_gap(x, y), square_gap(w, z) + square_gap(y, x))
  sign_laws.of_sum(first, second)
  sign_laws.of_multiple(square_gap(w, z), first + second, 2)
  squares_are_equal(w, z)
  sign_laws.of_negation(z)
  if true_sign(w + z) == 0 {
    cannot_cancel(w, wp, z, zp, from, p)
  } else {
    patterns.multiple_matches(z, -1, zp, from)
    cannot_cancel(multiple(z, -1), zp, w, wp, from, p)
  }

  sign_laws.of_sum(w, z)
  sign_laws.of_sum(w + z, x + y)
  sign_laws.of_same((w + x) + (y + z), (w + z) + (x + y))
  cannot_cancel(x, xp, y, yp, from, p)
}

// (w + x)² = (y + z)², in which the squares can't cancel the products wx and yz.
proof fn squares_balance(
  w: [Root],
  wp: [Int],
  x: [Root],
  xp: [Int],
  y: [Root],
  yp: [Int],
  z: [Root],
  zp: [Int],
  from: Int,
  p: Prime,
) {
  require 2 <= from <= p.value, true_sign((w + x) + (y + z)) == 0
  require matches(w, wp, from), matches(x, xp, from), matches(y, yp, from), matches(z, zp, from)
  require combine_to(yp, zp, wp + xp, from), includes(wp, p.value) != includes(xp, p.value)
  decreases (from, 1)
  claim true_sign(square_gap(w, z) + square_gap(x, y)) == 0

  squares = square_gap(w, z) + square_gap(x, y)
  square_gap_matches(w, wp, z, zp, from)
  square_gap_matches(x, xp, y, yp, from)

  crossed = multiple(product(w, x), 2) + multiple(product(y, z), -2)
  patterns.product_matches(w, wp, x, xp, wp + xp, from)
  patterns.product_matches(y, yp, z, zp, wp + xp, from)
  patterns.multiple_matches(product(w, x), 2, wp + xp, from)
  patterns.multiple_matches(product(y, z), -2, wp + xp, from)

  squares_are_equal(w + x, y + z)
  products.square_of_sum(w, x)
  products.square_of_sum(y, z)
  sign_laws.of_same(square_gap(w + x, y + z), squares + crossed)
  cannot_cancel(squares, [], crossed, wp + xp, from, p)
}

proof fn square_gap_matches(a: [Root], m: [Int], b: [Root], n: [Int], from: Int) {
  require matches(a, m, from), matches(b, n, from)
  claim matches(square_gap(a, b), [], from)

  patterns.product_matches(a, m, a, m, [], from)
  patterns.product_matches(b, n, b, n, [], from)
}

// So comparing two numbers root by root is the same as comparing their sizes.
pub proof fn equal_sizes_are_equal(a: Number, b: Number) {
  claim (a.compare(b) == 0) == a.equals(b)

  zero_has_no_terms(a.minus(b).sum)
}
