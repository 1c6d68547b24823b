// Shows what follows from changing the sign of √p, which keeps sums and products.

import ./divisibility { divides, is_prime }
import ./patterns { Prime }
import ./products
import ./squares { square }
import ./sums { Radicand, Root, coefficient, multiple, product, same }

// Whether p is under none of a sum's roots, once like terms are gathered.
pub spec fn lacks(sum: [Root], p: Int) -> Bool {
  every r: Radicand { not divides(p, r.value) or coefficient(sum, r.value) == 0 }
}

// Whether p is under all of them.
pub spec fn is_under_all(sum: [Root], p: Int) -> Bool {
  every r: Radicand { divides(p, r.value) or coefficient(sum, r.value) == 0 }
}

// Whether every prime under a sum's roots is a factor of `primes`.
pub spec fn has_only(sum: [Root], primes: Int) -> Bool {
  every p: Prime { divides(p.value, primes) or lacks(sum, p.value) }
}

// The sum, with -√p in place of √p.
pub spec fn flip(sum: [Root], p: Int) -> [Root] {
  claim every r: Radicand {
    coefficient(result, r.value)
      == if divides(p, r.value) { -coefficient(sum, r.value) } else { coefficient(sum, r.value) }
  }

  sum.map(root => flip_root(root, p))
}

spec fn flip_root(root: Root, p: Int) -> Root {
  if divides(p, root.radicand) { Root { ..root, coefficient: -root.coefficient } } else { root }
}

pub proof fn of_product(a: [Root], b: [Root], p: Int) {
  require is_prime(p)
  decreases a.size
  claim flip(product(a, b), p) == product(flip(a, p), flip(b, p))

  if a.last() is some(last) {
    of_product(a[..a.size - 1], b, p)
    prove flip(a, p)[..a.size - 1] == flip(a[..a.size - 1], p)
    prove every i in 0..b.size {
      flip_root(last.times(b[i]), p) == flip_root(last, p).times(flip_root(b[i], p))
    } by {
      patterns.primes_cancel(last, b[i], p)
    }

    prove flip(last.times_each(b), p) == flip_root(last, p).times_each(flip(b, p))
  }
}

// A prime cancels if it's under both factors, and can't appear if it's under neither.
pub proof fn product_lacks(a: [Root], b: [Root], p: Int) {
  require is_prime(p)
  claim if (lacks(a, p) and lacks(b, p)) or (is_under_all(a, p) and is_under_all(b, p)) {
    lacks(product(a, b), p)
  }

  of_product(a, b, p)
  if lacks(a, p) and lacks(b, p) {
    products.product_keeps_same(flip(a, p), flip(b, p), a, b)
  } else {
    if is_under_all(a, p) and is_under_all(b, p) {
      products.product_of_multiples(flip(a, p), a, -1, flip(b, p), b, -1)
    }
  }
}

// A prime that a square lacks is under all of its root's terms, or none.
pub proof fn root_is_pure(root: [Root], p: Int) {
  require is_prime(p), lacks(square(root), p)
  claim lacks(root, p) or is_under_all(root, p)

  of_product(root, root, p)
  squares.have_two_roots(flip(root, p), root)
}

// A sum times its flip lacks that prime, and any other that the sum lacks.
pub proof fn times_flip_lacks(sum: [Root], p: Int) {
  require is_prime(p)
  claim every q: Prime {
    if q.value == p or lacks(sum, q.value) { lacks(product(sum, flip(sum, p)), q.value) }
  } by {
    product_lacks(sum, flip(sum, p), q.value)
    of_product(sum, flip(sum, p), p)
    products.product_keeps_same(flip(sum, p), flip(flip(sum, p), p), flip(sum, p), sum)
    products.product_commutes(sum, flip(sum, p))
  }
}
