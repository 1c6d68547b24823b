// The number theory behind the proof that no square factor is left under a root. None of this is
// compiled.

pub spec fn divides(factor: Int, n: Int) -> Bool { factor >= 1 and n % factor == 0 }

pub spec fn square_divides(k: Int, n: Int) -> Bool { divides(k * k, n) }

pub spec fn is_square_free(n: Int) -> Bool {
  every k: Int { k < 2 or not square_divides(k, n) }
}

pub spec fn has_no_factor_below(n: Int, limit: Int) -> Bool {
  every k in 2..limit { not divides(k, n) }
}

pub spec fn is_prime(n: Int) -> Bool { n >= 2 and has_no_factor_below(n, n) }

pub spec fn are_coprime(a: Int, b: Int) -> Bool {
  every p: Int { not (is_prime(p) and divides(p, a) and divides(p, b)) }
}

pub proof fn divides_product(a: Int, b: Int, product: Int) {
  require a >= 1, b >= 0, product == a * b
  claim divides(a, product) and product / a == b

  division_is_unique(product, a, b, 0)
}

pub proof fn divides_is_transitive(a: Int, b: Int, c: Int) {
  require b >= 1, c >= 0
  claim if divides(a, b) and divides(b, c) { divides(a, c) }

  if divides(a, b) and divides(b, c) { divides_product(a, (b / a) * (c / b), c) }
}

// This is Euclid's lemma.
proof fn prime_divides_a_factor(p: Int, a: Int, b: Int) {
  require is_prime(p), a >= 0, b >= 0, divides(p, a * b)
  decreases a
  claim divides(p, a) or divides(p, b)

  if a >= p {
    divides_product(p, a * b / p - b, (a - p) * b)
    prime_divides_a_factor(p, a - p, b)
  } else {
    if a >= 2 {
      prove not divides(a, p)
      divides_product(p, b - (p / a) * (a * b / p), (p % a) * b)
      prime_divides_a_factor(p, p % a, b)
    }
  }
}

// Returns n's smallest factor that's at least `from`.
spec fn first_factor(n: Int, from: Int) -> Int {
  require 2 <= from <= n
  decreases n - from
  claim from <= result <= n and divides(result, n)
  claim every k in from..result { not divides(k, n) }

  if divides(from, n) { from } else { first_factor(n, from + 1) }
}

pub proof fn first_factor_is_prime(n: Int, factor: Int) {
  require n >= 1, factor >= 2, divides(factor, n), has_no_factor_below(n, factor)
  claim is_prime(factor)

  prove every k in 2..factor { not divides(k, factor) } by { divides_is_transitive(k, factor, n) }
}

proof fn prime_square_skips_coprime(p: Int, a: Int, b: Int) {
  require is_prime(p), a >= 1, b >= 1, square_divides(p, a * b), not divides(p, b)
  claim square_divides(p, a)

  divides_product(p, p * (a * b / (p * p)), a * b)
  prime_divides_a_factor(p, a, b)
  divides_product(p, a * b / (p * p), (a / p) * b)
  prime_divides_a_factor(p, a / p, b)
  divides_product(p * p, a / p / p, a)
}

proof fn prime_square_misses_product(p: Int, a: Int, b: Int) {
  require is_prime(p), a >= 1, b >= 1, is_square_free(a), is_square_free(b), are_coprime(a, b)
  claim not square_divides(p, a * b)

  prove not square_divides(p, a) and not square_divides(p, b)

  if square_divides(p, a * b) {
    if divides(p, b) {
      prime_square_skips_coprime(p, b, a)
    } else {
      prime_square_skips_coprime(p, a, b)
    }
  }
}

proof fn square_of_factor_divides(factor: Int, k: Int, n: Int) {
  require k >= 1, n >= 1, divides(factor, k), square_divides(k, n)
  claim square_divides(factor, n)

  divides_product(factor * factor, (k / factor) * (k / factor), k * k)
  divides_is_transitive(factor * factor, k * k, n)
}

proof fn square_misses_product(k: Int, a: Int, b: Int) {
  require a >= 1, b >= 1, is_square_free(a), is_square_free(b), are_coprime(a, b)
  claim k < 2 or not square_divides(k, a * b)

  if k >= 2 and square_divides(k, a * b) {
    p = first_factor(k, 2)
    first_factor_is_prime(k, p)
    square_of_factor_divides(p, k, a * b)
    prime_square_misses_product(p, a, b)
  }
}

pub proof fn product_is_square_free(a: Int, b: Int) {
  require a >= 1, b >= 1, is_square_free(a), is_square_free(b), are_coprime(a, b)
  claim is_square_free(a * b)

  prove every k: Int { k < 2 or not square_divides(k, a * b) } by { square_misses_product(k, a, b) }
}

// A factor of n has no factors that n lacks.
pub proof fn factor_inherits(factor: Int, n: Int, limit: Int, other: Int) {
  require n >= 1, divides(factor, n), has_no_factor_below(n, limit), are_coprime(other, n)
  claim has_no_factor_below(factor, limit) and are_coprime(other, factor)

  prove every k: Int { not divides(k, factor) or divides(k, n) } by {
    divides_is_transitive(k, factor, n)
  }
}

proof fn square_misses_short_product(k: Int, n: Int, limit: Int) {
  require 1 <= n < limit * limit * limit, limit >= 2, has_no_factor_below(n, limit)
  claim k < 2 or not square_divides(k, n) or k * k == n

  if k >= 2 and square_divides(k, n) and k * k != n {
    other = n / (k * k)
    divides_product(k, k * other, n)
    divides_product(other, k * k, n)
    prove k >= limit and other >= limit
    prove k * k >= limit * limit
  }
}

// A number with no factor up to its cube root is square-free, unless it lies on a square.
pub proof fn short_product_is_square_free(n: Int, limit: Int, root: Int) {
  require 1 <= n < limit * limit * limit, limit >= 2, has_no_factor_below(n, limit)
  require root >= 0, root * root < n < (root + 1) * (root + 1)
  claim is_square_free(n)

  prove every k: Int { k < 2 or not square_divides(k, n) } by {
    square_misses_short_product(k, n, limit)
    cases k <= root
  }
}

// A prime that divides `rest` just once can move from there to `inside`.
pub proof fn prime_moves_inside(prime: Int, inside: Int, rest: Int) {
  require inside >= 1, rest >= 1, is_square_free(inside), are_coprime(inside, rest)
  require is_prime(prime), divides(prime, rest), not square_divides(prime, rest)
  claim is_square_free(inside * prime) and are_coprime(inside * prime, rest / prime)

  prove every k: Int { k < 2 or not square_divides(k, prime) } by {
    if k >= 2 and square_divides(k, prime) {
      prove k < k * k <= prime
      divides_product(k, k * (prime / (k * k)), prime)
    }
  }

  factor_inherits(prime, rest, 2, inside)
  product_is_square_free(inside, prime)

  divides_product(rest / prime, prime, rest)
  factor_inherits(rest / prime, rest, 2, inside)
  prove every p: Int {
    not (is_prime(p) and divides(p, inside * prime) and divides(p, rest / prime))
  } by {
    if is_prime(p) and divides(p, inside * prime) and divides(p, rest / prime) {
      prime_divides_a_factor(p, inside, prime)
      prove p == prime
      divides_product(prime * prime, rest / prime / prime, rest)
    }
  }
}
