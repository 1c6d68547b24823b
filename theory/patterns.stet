// Sorts the roots in a sum by which primes are under them.

import ./divisibility { divides, greatest_common, is_prime }
import ./products
import ./sums { Radicand, Root, coefficient, multiple, product, same }

pub spec data Prime { value: Int } where is_prime(value)

// A pattern is a list of primes, in which pairs cancel. So joining two is like multiplying roots.
pub spec fn includes(pattern: [Int], prime: Int) -> Bool {
  pattern.count(each => each == prime) % 2 == 1
}

// Whether the primes under a root are those of the pattern, leaving out any below `from`.
pub spec fn root_matches(root: Root, pattern: [Int], from: Int) -> Bool {
  every p: Prime {
    p.value < from or divides(p.value, root.radicand) == includes(pattern, p.value)
  }
}

pub spec fn matches(sum: [Root], pattern: [Int], from: Int) -> Bool {
  every root in sum { root_matches(root, pattern, from) }
}

// A prime is under a product just if it's under one factor and not the other.
pub proof fn primes_cancel(a: Root, b: Root, p: Int) {
  require is_prime(p)
  claim divides(p, a.times(b).radicand) == (divides(p, a.radicand) != divides(p, b.radicand))

  common = greatest_common(a.radicand, b.radicand)
  (x, y) = (a.radicand / common, b.radicand / common)
  divisibility.cofactors(a.radicand, b.radicand)
  prime_in_product(p, common, x)
  prime_in_product(p, common, y)
  prime_in_product(p, x, y)
}

// Whether each prime that divides n is a factor of `primes`.
pub spec fn has_primes_among(n: Int, primes: Int) -> Bool {
  every p: Prime { not divides(p.value, n) or divides(p.value, primes) }
}

pub proof fn product_has_primes_among(a: Root, b: Root, primes: Int) {
  require has_primes_among(a.radicand, primes), has_primes_among(b.radicand, primes)
  claim every p: Prime {
    not divides(p.value, a.times(b).radicand) or divides(p.value, primes)
  } by {
    primes_cancel(a, b, p.value)
  }
}

pub proof fn common_is_within(primes: Int, n: Int) {
  require primes >= 0, n >= 0
  claim every p: Prime {
    not divides(p.value, greatest_common(primes, n)) or divides(p.value, primes)
  } by {
    divisibility.common_factor(p.value, primes, n)
  }
}

proof fn prime_in_product(p: Int, a: Int, b: Int) {
  require is_prime(p), a >= 1, b >= 1
  claim divides(p, a * b) == (divides(p, a) or divides(p, b))
  claim if divides(p, a) and divides(p, b) { not divisibility.is_square_free(a * b) }

  divisibility.divides_combination(p, a, 0, b, 0)
  if divides(p, a * b) { divisibility.prime_divides_a_factor(p, a, b) }
  if divides(p, a) and divides(p, b) { prove divisibility.square_divides(p, a * b) and p <= a * b }
}

// Whether multiplying roots of patterns a and b gives one of pattern c.
pub spec fn combine_to(a: [Int], b: [Int], c: [Int], from: Int) -> Bool {
  every p: Prime {
    p.value < from or includes(c, p.value) == (includes(a, p.value) != includes(b, p.value))
  }
}

proof fn times_matches(a: Root, m: [Int], b: Root, n: [Int], mn: [Int], from: Int) {
  require root_matches(a, m, from), root_matches(b, n, from), combine_to(m, n, mn, from)
  claim root_matches(a.times(b), mn, from)

  prove every p: Prime {
    p.value < from or divides(p.value, a.times(b).radicand) == includes(mn, p.value)
  } by {
    primes_cancel(a, b, p.value)
  }
}

pub proof fn product_matches(a: [Root], m: [Int], b: [Root], n: [Int], mn: [Int], from: Int) {
  require matches(a, m, from), matches(b, n, from), combine_to(m, n, mn, from)
  decreases a.size
  claim matches(product(a, b), mn, from)

  if a.last() is some(last) {
    product_matches(a[..a.size - 1], m, b, n, mn, from)
    prove every i in 0..b.size { root_matches(last.times(b[i]), mn, from) } by {
      times_matches(last, m, b[i], n, mn, from)
    }
  }
}

pub proof fn multiple_matches(sum: [Root], factor: Int, pattern: [Int], from: Int) {
  require matches(sum, pattern, from)
  claim matches(multiple(sum, factor), pattern, from)
}

// Once every prime counts, roots of one pattern are like terms.
pub proof fn is_one_root(sum: [Root], pattern: [Int], first: Root) {
  require matches(sum, pattern, 2), root_matches(first, pattern, 2)
  claim same(sum, [Root { ..first, coefficient: coefficient(sum, first.radicand) }])

  prove every root in sum { root.radicand == first.radicand } by {
    left = root.times(first).radicand
    times_matches(root, pattern, first, pattern, [], 2)
    if left >= 2 {
      divisibility.first_factor_is_prime(left, divisibility.first_factor(left, 2))
      p = Prime { value: divisibility.first_factor(left, 2) }
      prove divides(p.value, left) and not includes([], p.value)
    }

    prove left == 1
    divisibility.cofactors(root.radicand, first.radicand)
  }
}

// The roots that have a prime under them, or those that don't.
pub spec fn half(sum: [Root], prime: Int, is_under: Bool) -> [Root] {
  sum.filter(root => divides(prime, root.radicand) == is_under)
}

pub spec fn half_pattern(pattern: [Int], prime: Int, is_under: Bool) -> [Int] {
  opaque

  claim every p: Prime {
    includes(result, p.value)
      == if p.value == prime { is_under } else { includes(pattern, p.value) }
  }

  if includes(pattern, prime) == is_under { pattern } else { pattern + [prime] }
}

pub proof fn halves_match(sum: [Root], pattern: [Int], prime: Int) {
  require matches(sum, pattern, prime + 1)
  claim matches(half(sum, prime, false), half_pattern(pattern, prime, false), prime)
  claim matches(half(sum, prime, true), half_pattern(pattern, prime, true), prime)
  claim same(sum, half(sum, prime, false) + half(sum, prime, true))
}
