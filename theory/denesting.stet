// Shows how the square root of a + b comes from simpler ones.

import ./divisibility { divides, greatest_common, is_prime }
import ./flips { flip, has_only, is_under_all, lacks }
import ./numbers { Number }
import ./order { true_sign }
import ./patterns { Prime }
import ./products
import ./sign_laws
import ./squares { square, squares_to, whole_root }
import ./sums { Radicand, Root, coefficient, multiple, product, same }

// (a + b)(a - b)
pub spec fn norm(a: [Root], b: [Root]) -> [Root] { product(a + b, multiple(b, -1) + a) }

// Whether `half` is (a + side · gap)/2, times the square of twice the gap's denominator.
pub spec fn is_half(half: [Root], a: [Root], gap: Number, side: Int) -> Bool {
  every r: Radicand {
    coefficient(half, r.value)
      == (coefficient(a, r.value) * gap.denominator + coefficient(gap.sum, r.value) * side)
        * (2 * gap.denominator)
  }
}

// Whether some prime is under all of b's roots, and none of a's.
pub spec fn are_split(a: [Root], b: [Root]) -> Bool {
  any p: Prime { lacks(a, p.value) and is_under_all(b, p.value) }
}

// Whether a sum has a square root with only these primes under it.
pub spec fn has_root_with(sum: [Root], primes: Int) -> Bool {
  any root: Number { squares_to(root, sum) and has_only(root.sum, primes) }
}

// If u² and v² are (a ± gap)/2, where gap² is a² - b², then the root of a + b is u + v or u - v.
pub proof fn halves_give_root(
  a: [Root],
  b: [Root],
  gap: Number,
  upper: [Root],
  lower: [Root],
  larger: Number,
  smaller: Number,
  side: Int,
) {
  require squares_to(gap, norm(a, b)), is_half(upper, a, gap, 1), is_half(lower, a, gap, -1)
  require squares_to(larger, upper), squares_to(smaller, lower)
  require gap.sign() >= 0, larger.sign() >= 0, smaller.sign() >= 0
  require side == if true_sign(b) > 0 { 1 } else { -1 }

  spec total = if side == 1 { larger.plus(smaller) } else { larger.minus(smaller) }

  claim total.sign() >= 0
  claim squares_to(total, multiple(a + b, 4 * gap.denominator * gap.denominator))

  (g, k) = (gap.denominator, larger.denominator * smaller.denominator)
  (u, v) = (multiple(larger.sum, smaller.denominator), multiple(smaller.sum, larger.denominator))
  squares.over_larger_denominator(larger, upper, u, smaller.denominator)
  squares.over_larger_denominator(smaller, lower, v, larger.denominator)
  halves_add_up(a, gap, upper, lower)
  halves_multiply(a, b, gap, upper, lower)
  cross_term(u, v, upper, lower, b, k * k, 2 * g * g, side)
  prove same(total.sum, u + multiple(v, side))
  square_adds_up(total.sum, u, v, side, upper, lower, a, b, k * k, 2 * g * g)

  // The gap isn't negative, so u is the larger.
  first_is_larger(u, v, upper, lower, gap.sum, k * k, 4 * g)
  sign_laws.of_sum(u, v)
  sign_laws.of_same(total.sum, if side == 1 { u + v } else { multiple(v, -1) + u })
}

proof fn halves_add_up(a: [Root], gap: Number, upper: [Root], lower: [Root]) {
  require is_half(upper, a, gap, 1), is_half(lower, a, gap, -1)
  claim same(upper + lower, multiple(a, 2 * (2 * gap.denominator * gap.denominator)))
  claim same(upper + multiple(lower, -1), multiple(gap.sum, 4 * gap.denominator))
}

proof fn square_adds_up(
  total: [Root],
  u: [Root],
  v: [Root],
  side: Int,
  upper: [Root],
  lower: [Root],
  a: [Root],
  b: [Root],
  m: Int,
  n: Int,
) {
  require side == 1 or side == -1, same(total, u + multiple(v, side))
  require same(square(u), multiple(upper, m)), same(square(v), multiple(lower, m))
  require same(upper + lower, multiple(a, 2 * n)),
    same(multiple(product(u, v), side), multiple(b, m * n))
  claim same(square(total), multiple(multiple(a + b, 2 * n), m))

  squares.of_sum(total, u, v, side)
  prove same(square(u) + square(v), multiple(upper + lower, m))
}

proof fn first_is_larger(
  u: [Root],
  v: [Root],
  upper: [Root],
  lower: [Root],
  gap: [Root],
  m: Int,
  n: Int,
) {
  require m >= 1, n >= 1, true_sign(u) >= 0, true_sign(v) >= 0, true_sign(gap) >= 0
  require same(square(u), multiple(upper, m)), same(square(v), multiple(lower, m))
  require same(upper + multiple(lower, -1), multiple(gap, n))
  claim true_sign(multiple(v, -1) + u) >= 0

  squares.keep_order(u, v)
  sign_laws.of_multiple(gap, upper + multiple(lower, -1), n)
  sign_laws.of_multiple(upper + multiple(lower, -1), square(u) + multiple(square(v), -1), m)
}

// (a + gap)(a - gap) is b².
proof fn halves_multiply(a: [Root], b: [Root], gap: Number, upper: [Root], lower: [Root]) {
  require squares_to(gap, norm(a, b)), is_half(upper, a, gap, 1), is_half(lower, a, gap, -1)

  spec g = gap.denominator

  claim same(product(upper, lower), multiple(square(b), (2 * g * g) * (2 * g * g)))

  middle = multiple(a, g)
  products.difference_of_squares(a, b)
  products.difference_of_squares(middle, gap.sum)
  squares.of_multiple(a, middle, g)
  prove same(norm(middle, gap.sum), multiple(square(b), g * g))
  products.product_of_multiples(
    upper,
    middle + gap.sum,
    2 * g,
    lower,
    multiple(gap.sum, -1) + middle,
    2 * g,
  )
}

// uv has the same square as a multiple of b, and `side` gives it the same sign.
proof fn cross_term(
  u: [Root],
  v: [Root],
  upper: [Root],
  lower: [Root],
  b: [Root],
  m: Int,
  n: Int,
  side: Int,
) {
  require m >= 1, n >= 1, true_sign(u) >= 0, true_sign(v) >= 0
  require same(square(u), multiple(upper, m)), same(square(v), multiple(lower, m))
  require same(product(upper, lower), multiple(square(b), n * n))
  require side == if true_sign(b) > 0 { 1 } else { -1 }
  claim same(multiple(product(u, v), side), multiple(b, m * n))

  (crossed, scaled) = (multiple(product(u, v), side), multiple(b, m * n))
  squares.of_product(u, v)
  products.product_of_multiples(square(u), upper, m, square(v), lower, m)
  squares.of_multiple(product(u, v), crossed, side)
  squares.of_multiple(b, scaled, m * n)
  sign_laws.of_product(u, v)
  sign_laws.of_negation(product(u, v))
  if side == 1 { sign_laws.of_same(crossed, product(u, v)) }
  sign_laws.of_multiple(b, scaled, m * n)
  squares.have_two_roots(crossed, scaled)
}

// If a + b has a root, then so has a² - b², and that one needs no new primes.
pub proof fn root_gives_gap(
  sum: [Root],
  a: [Root],
  b: [Root],
  simpler: [Root],
  primes: Int,
  fewer: Int,
) {
  require same(a + b, sum), are_split(a, b), same(simpler, norm(a, b))
  require has_only(a, fewer), has_only(simpler, fewer)
  claim if has_root_with(sum, primes) { has_root_with(simpler, fewer) }

  prove every p: Prime {
    if lacks(a, p.value) and is_under_all(b, p.value) and has_root_with(sum, primes) {
      has_root_with(simpler, fewer)
    }
  } by {
    prove every root: Number {
      if squares_to(root, sum) { has_root_with(simpler, fewer) }
    } by {
      gap = gap_of(root, p.value)
      gap_is_root(root, a, b, p.value)
      prove every q: Prime { divides(q.value, fewer) or lacks(gap.sum, q.value) } by {
        if not divides(q.value, fewer) { gap_lacks(root, a, b, p.value, q.value) }
      }

      prove squares_to(gap, simpler) and has_only(gap.sum, fewer)
    }
  }
}

// If a + b has a root, then so has each half, and those need only the primes that it does.
pub proof fn root_gives_half(
  sum: [Root],
  a: [Root],
  b: [Root],
  gap: Number,
  half: [Root],
  side: Int,
  primes: Int,
) {
  require same(a + b, sum), are_split(a, b), squares_to(gap, norm(a, b))
  require side == 1 or side == -1, is_half(half, a, gap, side)
  claim if has_root_with(sum, primes) { has_root_with(half, primes) }

  prove every p: Prime {
    if lacks(a, p.value) and is_under_all(b, p.value) and has_root_with(sum, primes) {
      has_root_with(half, primes)
    }
  } by {
    prove every root: Number {
      if squares_to(root, sum) and has_only(root.sum, primes) { has_root_with(half, primes) }
    } by {
      // The gap is the root's own, or else its negative.
      (own, g) = (gap_of(root, p.value), gap.denominator)
      gap_is_root(root, a, b, p.value)
      squares.are_equal_or_opposite(own, gap, norm(a, b))
      sign = if own.equals(gap) { 1 } else { -1 }

      part = part_of(root.sum, p.value, side * sign)
      found = Number { ..root, sum: multiple(part, g) }
      square_of_part(root, a, b, p.value, side * sign)
      part_gives_half(part, own, a, gap, half, side, sign, root.denominator)
      prove squares_to(found, half) and has_only(found.sum, primes)
    }
  }
}

// u² - v², where the root is u + v, and p is under just v.
spec fn gap_of(root: Number, p: Int) -> Number {
  Number {
    sum: product(root.sum, flip(root.sum, p)),
    denominator: root.denominator * root.denominator,
  }
}

// This is 2u if `side` is 1, and 2v if it's -1.
spec fn part_of(root: [Root], p: Int, side: Int) -> [Root] { root + multiple(flip(root, p), side) }

proof fn flip_is_root(root: Number, a: [Root], b: [Root], p: Int) {
  require is_prime(p), lacks(a, p), is_under_all(b, p), squares_to(root, a + b)
  claim same(
    square(flip(root.sum, p)),
    multiple(multiple(b, -1) + a, root.denominator * root.denominator),
  )

  flips.of_product(root.sum, root.sum, p)
}

proof fn gap_is_root(root: Number, a: [Root], b: [Root], p: Int) {
  require is_prime(p), lacks(a, p), is_under_all(b, p), squares_to(root, a + b)
  claim squares_to(gap_of(root, p), norm(a, b))

  (flipped, scale) = (flip(root.sum, p), root.denominator * root.denominator)
  flip_is_root(root, a, b, p)
  squares.of_product(root.sum, flipped)
  products.product_of_multiples(
    square(root.sum),
    a + b,
    scale,
    square(flipped),
    multiple(b, -1) + a,
    scale,
  )
}

proof fn square_of_part(root: Number, a: [Root], b: [Root], p: Int, side: Int) {
  require is_prime(p),
    lacks(a, p),
    is_under_all(b, p),
    squares_to(root, a + b),
    side == 1 or side == -1

  spec gap = gap_of(root, p)

  claim same(
    square(part_of(root.sum, p, side)),
    multiple(multiple(a, gap.denominator) + multiple(gap.sum, side), 2),
  )

  flip_is_root(root, a, b, p)
  squares.of_sum(part_of(root.sum, p, side), root.sum, flip(root.sum, p), side)
}

proof fn part_gives_half(
  part: [Root],
  own: Number,
  a: [Root],
  gap: Number,
  half: [Root],
  side: Int,
  sign: Int,
  d: Int,
) {
  require side == 1 or side == -1, sign == 1 or sign == -1, own.denominator == d * d
  require own.equals(if sign == 1 { gap } else { gap.negated() }), is_half(half, a, gap, side)
  require same(
    square(part),
    multiple(multiple(a, own.denominator) + multiple(own.sum, side * sign), 2),
  )
  claim same(square(multiple(part, gap.denominator)), multiple(half, d * d))

  g = gap.denominator
  squares.of_multiple(part, multiple(part, g), g)
  prove every r: Radicand {
    coefficient(square(part), r.value) * (g * g) == coefficient(half, r.value) * own.denominator
  } by {
    (x, s, t) =
      (coefficient(a, r.value), coefficient(own.sum, r.value), coefficient(gap.sum, r.value))
    prove coefficient(square(part), r.value) == 2 * (x * own.denominator + s * sign * side)
  }
}

// If q were under the gap, flipping it would swap u² and v². But p is under v, and not under u.
proof fn gap_lacks(root: Number, a: [Root], b: [Root], p: Int, q: Int) {
  require is_prime(p), lacks(a, p), is_under_all(b, p), squares_to(root, a + b)
  require is_prime(q), lacks(a, q), lacks(norm(a, b), q)
  claim lacks(gap_of(root, p).sum, q)

  (gap, u, v) = (gap_of(root, p), part_of(root.sum, p, 1), part_of(root.sum, p, -1))
  gap_is_root(root, a, b, p)
  flips.root_is_pure(gap.sum, q)
  if is_under_all(gap.sum, q) {
    square_of_part(root, a, b, p, 1)
    square_of_part(root, a, b, p, -1)
    flips.of_product(u, u, q)
    squares.have_two_roots(flip(u, q), v)
    prove lacks(u, p) and is_under_all(v, p)
    products.product_keeps_same(u, u, v, v)
  }
}

// A factor that isn't a square, and has none of the primes, puts some other prime under the root.
pub proof fn needs_another_prime(root: Root, known: Int, rest: Int, primes: Int) {
  require root.is_root_of(known), patterns.has_primes_among(root.radicand, primes)
  require primes >= 1, rest >= 1, greatest_common(primes, rest) == 1, whole_root(rest).radicand != 1
  claim not has_root_with(Number.whole(known * rest).sum, primes)

  last = whole_root(rest)
  divisibility.first_factor_is_prime(last.radicand, divisibility.first_factor(last.radicand, 2))
  q = Prime { value: divisibility.first_factor(last.radicand, 2) }
  divisibility.divides_combination(
    q.value,
    last.radicand,
    0,
    last.coefficient * last.coefficient,
    0,
  )
  divisibility.common_factor(q.value, primes, rest)
  prove not divides(q.value, primes)

  exact = root.times(last)
  patterns.primes_cancel(root, last, q.value)
  squares.roots_multiply(root, known, last, rest)
  products.root_squared(exact)
  r = Radicand { value: exact.radicand }
  prove every other: Number {
    if squares_to(other, Number.whole(known * rest).sum) { not lacks(other.sum, q.value) }
  } by {
    squares.are_equal_or_opposite(other, Number.of([exact]), Number.whole(known * rest).sum)
    prove coefficient(other.sum, r.value) != 0
  }
}
