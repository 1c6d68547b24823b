// Shows that if a sum has no common factor, its square root has no primes under it but 2 and the
// sum's own. That's why finding the root takes no factoring.

import ./divisibility { divides, is_prime, is_square_free }
import ./flips { flip, is_under_all, lacks }
import ./numbers { Number }
import ./patterns { Prime }
import ./products { without }
import ./squares { square, squares_to }
import ./sums { Radicand, Root, coefficient, multiple, product, same }

// Whether q divides every coefficient, once like terms are gathered.
pub spec fn has_common_factor(sum: [Root], q: Int) -> Bool {
  every r: Radicand { divides(q, coefficient(sum, r.value)) }
}

pub proof fn root_lacks(root: Number, sum: [Root], q: Int) {
  require is_prime(q), q != 2, squares_to(root, sum), lacks(sum, q), not has_common_factor(sum, q)
  claim lacks(root.sum, q)

  flips.root_is_pure(root.sum, q)
  if is_under_all(root.sum, q) {
    times_prime(root.sum, q)
    descend(with_prime(root.sum, q), sum, root.denominator, q)
  }
}

// If w² is q·m²·sum, then q divides both w and m, and so the same holds of a smaller m.
proof fn descend(w: [Root], sum: [Root], m: Int, q: Int) {
  require is_prime(q), q != 2, m >= 1, lacks(w, q), not has_common_factor(sum, q)
  require same(square(w), multiple(multiple(sum, m * m), q))
  decreases m
  claim false

  multiple_has_factor(square(w), multiple(sum, m * m), q)
  beyond = w.sum(root => root.radicand) + 2
  prove every root in w { root.radicand < beyond }
  factor_of_square(w, q, beyond)

  smaller = divided(w, q)
  squares.of_multiple(smaller, w, q)
  multiple_has_factor(multiple(sum, m * m), square(smaller), q)
  prove every r: Radicand { divides(q, coefficient(sum, r.value)) or divides(q, m) } by {
    divides_a_factor(q, coefficient(sum, r.value), m * m)
  }

  prove every r: Radicand {
    coefficient(square(smaller), r.value) == coefficient(sum, r.value) * ((m / q) * (m / q)) * q
  } by {
    factor_cancels(coefficient(square(smaller), r.value), coefficient(sum, r.value), m, m / q, q)
  }

  descend(smaller, sum, m / q, q)
}

proof fn factor_cancels(a: Int, b: Int, m: Int, smaller: Int, q: Int) {
  require q >= 1, m == smaller * q, b * (m * m) == a * q
  claim a == b * (smaller * smaller) * q
}

// An odd prime that's under none of a sum's roots only divides its square if it divides the sum.
// The proof takes the other primes one at a time, from the largest down.
proof fn factor_of_square(w: [Root], q: Int, from: Int) {
  require is_prime(q), q != 2, from >= 2, lacks(w, q), has_common_factor(square(w), q)
  require every p: Prime { p.value < from or lacks(w, p.value) }
  decreases from
  claim has_common_factor(w, q)

  p = from - 1
  if from == 2 {
    factor_of_whole_square(w, q)
  } else {
    if is_prime(p) and p != q {
      (flipped, own) = (flip(w, p), Prime { value: q })
      (crossed, even, odd) = (product(w, flipped), w + flipped, w + multiple(flipped, -1))
      flips.of_product(w, w, p)
      prove has_common_factor(square(flipped), q)

      flips.times_flip_lacks(w, p)
      squares.of_product(w, flipped)
      product_has_factor(square(w), square(flipped), q)
      prove lacks(crossed, own.value)
      factor_of_square(crossed, q, p)

      square_of_sum_has_factor(even, w, flipped, 1, q)
      factor_of_square(even, q, p)

      square_of_sum_has_factor(odd, w, flipped, -1, q)
      times_prime(odd, p)
      combination_has_factor(square(with_prime(odd, p)), square(odd), p, [], q)
      prove lacks(with_prime(odd, p), own.value)
      factor_of_square(with_prime(odd, p), q, p)
      factor_skips_prime(odd, p, q)

      combination_has_factor(multiple(w, 2), even, 1, odd, q)
      factor_skips_multiple(w, 2, q)
    } else {
      factor_of_square(w, q, p)
    }
  }
}

proof fn factor_of_whole_square(w: [Root], q: Int) {
  require is_prime(q), has_common_factor(square(w), q), every p: Prime { lacks(w, p.value) }
  claim has_common_factor(w, q)

  (whole, unit) = (Root { coefficient: coefficient(w, 1), radicand: 1 }, Radicand { value: 1 })
  prove every r: Radicand { r.value == 1 or coefficient(w, r.value) == 0 } by {
    if r.value >= 2 {
      p = divisibility.first_factor(r.value, 2)
      divisibility.first_factor_is_prime(r.value, p)
    }
  }

  products.product_keeps_same(w, w, [whole], [whole])
  products.root_squared(whole)
  prove coefficient(square(w), unit.value) == whole.coefficient * whole.coefficient
  divides_a_factor(q, whole.coefficient, whole.coefficient)
}

// √p · sum
spec fn with_prime(sum: [Root], p: Int) -> [Root] {
  require is_prime(p)

  divisibility.prime_is_square_free(p)
  product([Root { coefficient: 1, radicand: p }], sum)
}

proof fn times_prime(sum: [Root], p: Int) {
  require is_prime(p), is_under_all(sum, p)
  claim same(square(with_prime(sum, p)), multiple(square(sum), p))
  claim lacks(with_prime(sum, p), p)
  claim every q: Prime {
    q.value == p or not lacks(sum, q.value) or lacks(with_prime(sum, p), q.value)
  }

  root = Root { coefficient: 1, radicand: p }
  squares.of_product([root], sum)
  products.root_squared(root)
  products.product_with_whole(p, square(sum))
  flips.product_lacks([root], sum, p)
  prove every q: Prime {
    q.value == p or not lacks(sum, q.value) or lacks(with_prime(sum, p), q.value)
  } by {
    flips.product_lacks([root], sum, q.value)
  }
}

proof fn factor_skips_prime(sum: [Root], p: Int, q: Int) {
  require is_prime(p), is_prime(q), p != q, has_common_factor(with_prime(sum, p), q)
  claim has_common_factor(sum, q)

  root = Root { coefficient: 1, radicand: p }
  product_has_factor([root], with_prime(sum, p), q)
  products.product_associates([root], [root], sum)
  products.root_squared(root)
  products.product_with_whole(p, sum)
  factor_skips_multiple(sum, p, q)
}

proof fn factor_skips_multiple(sum: [Root], p: Int, q: Int) {
  require is_prime(p), is_prime(q), p != q, has_common_factor(multiple(sum, p), q)
  claim has_common_factor(sum, q)

  prove every r: Radicand { divides(q, coefficient(sum, r.value)) } by {
    divides_a_factor(q, coefficient(sum, r.value), p)
  }
}

// This is Euclid's lemma, for numbers of either sign.
proof fn divides_a_factor(q: Int, a: Int, b: Int) {
  require is_prime(q)
  claim if divides(q, a * b) { divides(q, a) or divides(q, b) }

  if divides(q, a * b) { divisibility.prime_divides_a_factor(q, a.abs(), b.abs()) }
}

proof fn square_of_sum_has_factor(total: [Root], a: [Root], b: [Root], side: Int, q: Int) {
  require side == 1 or side == -1, same(total, a + multiple(b, side))
  require has_common_factor(square(a), q),
    has_common_factor(square(b), q),
    has_common_factor(product(a, b), q)
  claim has_common_factor(square(total), q)

  squares.of_sum(total, a, b, side)
}

proof fn product_has_factor(a: [Root], b: [Root], q: Int) {
  require q >= 1, has_common_factor(b, q)
  claim has_common_factor(product(a, b), q)

  products.product_scales(a, b, divided(b, q), q)
}

proof fn multiple_has_factor(scaled: [Root], sum: [Root], q: Int) {
  require q >= 1, same(scaled, multiple(sum, q))
  claim every r: Radicand { divides(q, coefficient(scaled, r.value)) }
}

proof fn combination_has_factor(total: [Root], a: [Root], times: Int, b: [Root], q: Int) {
  require same(total, multiple(a, times) + b), has_common_factor(a, q), has_common_factor(b, q)
  claim every r: Radicand { divides(q, coefficient(total, r.value)) }
}

// Gathers like terms, and divides each by q.
spec fn divided(sum: [Root], q: Int) -> [Root] {
  require q >= 1
  decreases sum.size
  claim every r: Radicand {
    coefficient(result, r.value) == coefficient(sum, r.value) / q
  }

  first = sum.first() else return []
  gathered = Root { ..first, coefficient: coefficient(sum, first.radicand) / q }
  divided(without(sum, first.radicand), q) + [gathered]
}
