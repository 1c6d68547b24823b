// Shows that products of sums of roots follow the usual laws.

import ./divisibility { greatest_common }
import ./sums { Radicand, Root, coefficient, multiple, product, same }

// Adds up a sum as if √r were worth `weight(r)`.
pub spec fn weighted(sum: [Root], weight: fn(Int) -> Int) -> Int {
  sum.sum(root => root.coefficient * weight(root.radicand))
}

// Gathering like terms doesn't change a sum, whatever each root is worth.
pub proof fn same_weighted(a: [Root], b: [Root], weight: fn(Int) -> Int) {
  require same(a, b)
  decreases a.size + b.size
  claim weighted(a, weight) == weighted(b, weight)

  if a.size + b.size > 0 {
    radicand = if a.size > 0 { a[0].radicand } else { b[0].radicand }
    weighted_without(a, radicand, weight)
    weighted_without(b, radicand, weight)
    same_weighted(without(a, radicand), without(b, radicand), weight)
  }
}

pub spec fn without(sum: [Root], radicand: Int) -> [Root] {
  claim result.size <= sum.size
    and (sum.size == 0 or sum[0].radicand != radicand or result.size < sum.size)
  claim every r: Radicand {
    coefficient(result, r.value) == if r.value == radicand { 0 } else { coefficient(sum, r.value) }
  }

  sum.filter(root => root.radicand != radicand)
}

proof fn weighted_without(sum: [Root], radicand: Int, weight: fn(Int) -> Int) {
  decreases sum.size
  claim weighted(sum, weight)
    == weighted(without(sum, radicand), weight) + coefficient(sum, radicand) * weight(radicand)

  if sum.size > 0 { weighted_without(sum[..sum.size - 1], radicand, weight) }
}

pub proof fn weighted_multiple(sum: [Root], factor: Int, weight: fn(Int) -> Int) {
  decreases sum.size
  claim weighted(multiple(sum, factor), weight) == weighted(sum, weight) * factor

  if sum.size > 0 {
    prove multiple(sum, factor)[..sum.size - 1] == multiple(sum[..sum.size - 1], factor)
    weighted_multiple(sum[..sum.size - 1], factor, weight)
  }
}

// The coefficient of √radicand in √a·√b.
spec fn share(a: Int, b: Int, radicand: Int) -> Int {
  opaque
  if a < 1 or b < 1 { return 0 }
  common = greatest_common(a, b)
  if (a / common) * (b / common) == radicand { common } else { 0 }
}

proof fn times_each_coefficient(root: Root, sum: [Root], radicand: Int) {
  decreases sum.size
  claim coefficient(root.times_each(sum), radicand)
    == root.coefficient * weighted(sum, r => share(root.radicand, r, radicand))

  if sum.size > 0 {
    prove root.times_each(sum)
      == root.times_each(sum[..sum.size - 1]) + [root.times(sum[sum.size - 1])]
    unfold share(root.radicand, sum[sum.size - 1].radicand, radicand)
    times_each_coefficient(root, sum[..sum.size - 1], radicand)
  }
}

// A product's coefficients are linear in its second factor.
proof fn product_of_combination(
  a: [Root],
  b: [Root],
  c: [Root],
  factor: Int,
  rest: [Root],
  radicand: Int,
) {
  require same(b, multiple(c, factor) + rest)
  decreases a.size
  claim coefficient(product(a, b), radicand)
    == coefficient(product(a, c), radicand) * factor + coefficient(product(a, rest), radicand)

  if a.last() is some(root) {
    product_of_combination(a[..a.size - 1], b, c, factor, rest, radicand)
    times_each_coefficient(root, b, radicand)
    times_each_coefficient(root, c, radicand)
    times_each_coefficient(root, rest, radicand)
    same_weighted(b, multiple(c, factor) + rest, r => share(root.radicand, r, radicand))
    weighted_multiple(c, factor, r => share(root.radicand, r, radicand))
  }
}

proof fn product_with_nothing(a: [Root]) { claim product(a, []) == [] }

pub proof fn product_scales(a: [Root], b: [Root], c: [Root], factor: Int) {
  require same(b, multiple(c, factor))
  claim same(product(a, b), multiple(product(a, c), factor))

  product_with_nothing(a)
  prove every r: Radicand {
    coefficient(product(a, b), r.value) == coefficient(product(a, c), r.value) * factor
  } by {
    product_of_combination(a, b, c, factor, [], r.value)
  }
}

pub proof fn product_distributes(a: [Root], b: [Root], c: [Root], factor: Int, rest: [Root]) {
  require same(b, multiple(c, factor) + rest)
  claim same(product(a, b), multiple(product(a, c), factor) + product(a, rest))

  prove every r: Radicand {
    coefficient(product(a, b), r.value)
      == coefficient(product(a, c), r.value) * factor + coefficient(product(a, rest), r.value)
  } by {
    product_of_combination(a, b, c, factor, rest, r.value)
  }
}

proof fn roots_commute(a: Root, b: Root) { claim a.times(b) == b.times(a) }

proof fn product_with_one_more(a: [Root], b: [Root], root: Root) {
  decreases a.size
  claim same(product(a, b + [root]), product(a, b) + root.times_each(a))

  if a.last() is some(last) {
    product_with_one_more(a[..a.size - 1], b, root)
    roots_commute(last, root)
  }
}

pub proof fn product_commutes(a: [Root], b: [Root]) {
  decreases b.size
  claim same(product(a, b), product(b, a))

  if b.last() is some(last) {
    product_commutes(a, b[..b.size - 1])
    product_with_one_more(a, b[..b.size - 1], last)
  } else {
    product_with_nothing(a)
  }
}

// Either way round, the product is some g·√r, where g²·r is the product of the three radicands.
proof fn roots_associate(a: Root, b: Root, c: Root) {
  claim a.times(b).times(c) == a.times(b.times(c))

  (ab, bc) = (a.times(b), b.times(c))
  (g1, g2) = (greatest_common(a.radicand, b.radicand), greatest_common(ab.radicand, c.radicand))
  (h1, h2) = (greatest_common(b.radicand, c.radicand), greatest_common(a.radicand, bc.radicand))
  square_comes_out(a, b)

  // Each grouping splits the same number into a square and the rest.
  prove (g1 * g2) * (g1 * g2) * ab.times(c).radicand == (h1 * h2) * (h1 * h2) * a.times(bc).radicand
  divisibility.split_is_unique(g1 * g2, ab.times(c).radicand, h1 * h2, a.times(bc).radicand)
}

// √a·√b is a multiple of √c just if √a·√c is a multiple of √b.
pub proof fn roots_trade_places(a: Root, b: Root, c: Root) {
  claim (a.times(b).radicand == c.radicand) == (a.times(c).radicand == b.radicand)

  roots_associate(a, a, b)
  roots_associate(a, a, c)
}

pub proof fn square_comes_out(a: Root, b: Root) {
  spec common = greatest_common(a.radicand, b.radicand)

  claim common * common * a.times(b).radicand == a.radicand * b.radicand

  divisibility.cofactors(a.radicand, b.radicand)
}

proof fn product_of_joined(a: [Root], b: [Root], c: [Root]) {
  decreases b.size
  claim product(a + b, c) == product(a, c) + product(b, c)

  if b.size > 0 { product_of_joined(a, b[..b.size - 1], c) }
}

proof fn root_associates(root: Root, b: [Root], c: [Root]) {
  decreases b.size
  claim product(root.times_each(b), c) == root.times_each(product(b, c))

  if b.last() is some(last) {
    root_associates(root, b[..b.size - 1], c)
    prove root.times_each(b)[..b.size - 1] == root.times_each(b[..b.size - 1])
    prove every i in 0..c.size { root.times(last).times(c[i]) == root.times(last.times(c[i])) } by {
      roots_associate(root, last, c[i])
    }

    prove root.times(last).times_each(c) == root.times_each(last.times_each(c))
  }
}

pub proof fn product_associates(a: [Root], b: [Root], c: [Root]) {
  decreases a.size
  claim product(product(a, b), c) == product(a, product(b, c))

  if a.last() is some(last) {
    product_associates(a[..a.size - 1], b, c)
    product_of_joined(product(a[..a.size - 1], b), last.times_each(b), c)
    root_associates(last, b, c)
  }
}

pub proof fn product_with_whole(n: Int, sum: [Root]) {
  claim product([Root { coefficient: n, radicand: 1 }], sum) == multiple(sum, n)
}

pub proof fn product_keeps_same(a: [Root], b: [Root], other_a: [Root], other_b: [Root]) {
  require same(a, other_a), same(b, other_b)
  claim same(product(a, b), product(other_a, other_b))

  product_scales(a, b, other_b, 1)
  product_commutes(a, other_b)
  product_scales(other_b, a, other_a, 1)
  product_commutes(other_a, other_b)
}

pub proof fn product_of_multiples(a: [Root], x: [Root], m: Int, b: [Root], y: [Root], n: Int) {
  require same(a, multiple(x, m)), same(b, multiple(y, n))
  claim same(product(a, b), multiple(product(x, y), m * n))

  product_scales(a, b, y, n)
  product_commutes(a, y)
  product_scales(y, a, x, m)
  product_commutes(x, y)
}

pub proof fn difference_of_squares(a: [Root], b: [Root]) {
  claim same(product(a + b, multiple(b, -1) + a), product(a, a) + multiple(product(b, b), -1))

  product_distributes(a + b, multiple(b, -1) + a, b, -1, a)
  product_of_joined(a, b, a)
  product_of_joined(a, b, b)
  product_commutes(a, b)
}

pub proof fn root_squared(root: Root) {
  claim product([root], [root])
    == [Root { coefficient: root.coefficient * root.coefficient * root.radicand, radicand: 1 }]
}

pub proof fn square_of_sum(a: [Root], b: [Root]) {
  claim same(product(a + b, a + b), product(a, a) + multiple(product(a, b), 2) + product(b, b))

  product_distributes(a + b, a + b, a, 1, b)
  product_of_joined(a, b, a)
  product_of_joined(a, b, b)
  product_commutes(a, b)
}
