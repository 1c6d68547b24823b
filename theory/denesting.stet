// Shows how the square root of a + b comes from simpler ones.

import ./numbers { Number }
import ./order { true_sign }
import ./products
import ./sign_laws
import ./squares { square, squares_to }
import ./sums { Radicand, Root, coefficient, multiple, product, same }

// (a + b)(a - b)
pub spec fn norm(a: [Root], b: [Root]) -> [Root] { product(a + b, multiple(b, -1) + a) }

// Whether `half` is (a + side · gap)/2, times the square of twice the gap's denominator.
pub spec fn is_half(half: [Root], a: [Root], gap: Number, side: Int) -> Bool {
  every r: Radicand {
    coefficient(half, r.value)
      == (coefficient(a, r.value) * gap.denominator + coefficient(gap.sum, r.value) * side)
        * (2 * gap.denominator)
  }
}

// If u² and v² are (a ± gap)/2, where gap² is a² - b², then the root of a + b is u + v or u - v.
pub proof fn halves_give_root(
  a: [Root],
  b: [Root],
  gap: Number,
  upper: [Root],
  lower: [Root],
  larger: Number,
  smaller: Number,
  side: Int,
) {
  require squares_to(gap, norm(a, b)), is_half(upper, a, gap, 1), is_half(lower, a, gap, -1)
  require squares_to(larger, upper), squares_to(smaller, lower)
  require gap.sign() >= 0, larger.sign() >= 0, smaller.sign() >= 0
  require side == if true_sign(b) > 0 { 1 } else { -1 }

  spec total = if side == 1 { larger.plus(smaller) } else { larger.minus(smaller) }

  claim total.sign() >= 0
  claim squares_to(total, multiple(a + b, 4 * gap.denominator * gap.denominator))

  (g, k) = (gap.denominator, larger.denominator * smaller.denominator)
  (u, v) = (multiple(larger.sum, smaller.denominator), multiple(smaller.sum, larger.denominator))
  squares.over_larger_denominator(larger, upper, u, smaller.denominator)
  squares.over_larger_denominator(smaller, lower, v, larger.denominator)
  prove same(square(u), multiple(upper, k * k)) and same(square(v), multiple(lower, k * k))
  halves_add_up(a, gap, upper, lower)
  halves_multiply(a, b, gap, upper, lower)
  cross_term(u, v, upper, lower, b, k * k, 2 * g * g, side)
  prove same(total.sum, u + multiple(v, side))
  square_adds_up(total.sum, u, v, side, upper, lower, a, b, k * k, 2 * g * g)

  // The gap isn't negative, so u is the larger.
  first_is_larger(u, v, upper, lower, gap.sum, k * k, 4 * g)
  sign_laws.of_sum(u, v)
  sign_laws.of_same(total.sum, if side == 1 { u + v } else { multiple(v, -1) + u })
}

proof fn halves_add_up(a: [Root], gap: Number, upper: [Root], lower: [Root]) {
  require is_half(upper, a, gap, 1), is_half(lower, a, gap, -1)
  claim same(upper + lower, multiple(a, 2 * (2 * gap.denominator * gap.denominator)))
  claim same(upper + multiple(lower, -1), multiple(gap.sum, 4 * gap.denominator))
}

proof fn square_adds_up(
  total: [Root],
  u: [Root],
  v: [Root],
  side: Int,
  upper: [Root],
  lower: [Root],
  a: [Root],
  b: [Root],
  m: Int,
  n: Int,
) {
  require side == 1 or side == -1, same(total, u + multiple(v, side))
  require same(square(u), multiple(upper, m)), same(square(v), multiple(lower, m))
  require same(upper + lower, multiple(a, 2 * n)),
    same(multiple(product(u, v), side), multiple(b, m * n))
  claim same(square(total), multiple(multiple(a + b, 2 * n), m))

  squares.of_sum(total, u, v, side)
  prove same(square(u) + square(v), multiple(upper + lower, m))
}

proof fn first_is_larger(
  u: [Root],
  v: [Root],
  upper: [Root],
  lower: [Root],
  gap: [Root],
  m: Int,
  n: Int,
) {
  require m >= 1, n >= 1, true_sign(u) >= 0, true_sign(v) >= 0, true_sign(gap) >= 0
  require same(square(u), multiple(upper, m)), same(square(v), multiple(lower, m))
  require same(upper + multiple(lower, -1), multiple(gap, n))
  claim true_sign(multiple(v, -1) + u) >= 0

  squares.keep_order(u, v)
  sign_laws.of_multiple(gap, upper + multiple(lower, -1), n)
  sign_laws.of_multiple(upper + multiple(lower, -1), square(u) + multiple(square(v), -1), m)
}

// (a + gap)(a - gap) is b².
proof fn halves_multiply(a: [Root], b: [Root], gap: Number, upper: [Root], lower: [Root]) {
  require squares_to(gap, norm(a, b)), is_half(upper, a, gap, 1), is_half(lower, a, gap, -1)

  spec g = gap.denominator

  claim same(product(upper, lower), multiple(square(b), (2 * g * g) * (2 * g * g)))

  middle = multiple(a, g)
  products.difference_of_squares(a, b)
  products.difference_of_squares(middle, gap.sum)
  squares.of_multiple(a, middle, g)
  prove same(norm(middle, gap.sum), multiple(square(b), g * g))
  products.product_of_multiples(
    upper,
    middle + gap.sum,
    2 * g,
    lower,
    multiple(gap.sum, -1) + middle,
    2 * g,
  )
}

// uv has the same square as a multiple of b, and `side` gives it the same sign.
proof fn cross_term(
  u: [Root],
  v: [Root],
  upper: [Root],
  lower: [Root],
  b: [Root],
  m: Int,
  n: Int,
  side: Int,
) {
  require m >= 1, n >= 1, true_sign(u) >= 0, true_sign(v) >= 0
  require same(square(u), multiple(upper, m)), same(square(v), multiple(lower, m))
  require same(product(upper, lower), multiple(square(b), n * n))
  require side == if true_sign(b) > 0 { 1 } else { -1 }
  claim same(multiple(product(u, v), side), multiple(b, m * n))

  (crossed, scaled) = (multiple(product(u, v), side), multiple(b, m * n))
  squares.of_product(u, v)
  products.product_of_multiples(square(u), upper, m, square(v), lower, m)
  squares.of_multiple(product(u, v), crossed, side)
  squares.of_multiple(b, scaled, m * n)
  sign_laws.of_product(u, v)
  sign_laws.of_negation(product(u, v))
  if side == 1 { sign_laws.of_same(crossed, product(u, v)) }
  sign_laws.of_multiple(b, scaled, m * n)
  squares.have_two_roots(crossed, scaled)
}
