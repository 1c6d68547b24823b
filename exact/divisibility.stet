// The number theory behind the proof that no square factor is left under a root. None of this is
// compiled.

pub spec fn divides(factor: Int, n: Int) -> Bool { factor >= 1 and n % factor == 0 }

pub spec fn square_divides(k: Int, n: Int) -> Bool { divides(k * k, n) }

pub spec fn is_square_free(n: Int) -> Bool {
  every k: Int { k < 2 or not square_divides(k, n) }
}

pub spec fn has_no_factor_below(n: Int, limit: Int) -> Bool {
  every k in 2..limit { not divides(k, n) }
}

pub spec fn is_prime(n: Int) -> Bool { n >= 2 and has_no_factor_below(n, n) }

pub spec fn are_coprime(a: Int, b: Int) -> Bool {
  every p: Int { not (is_prime(p) and divides(p, a) and divides(p, b)) }
}

proof fn divides_product(a: Int, b: Int, product: Int) {
  require a >= 1, b >= 0, product == a * b
  claim divides(a, product) and product / a == b
}

pub proof fn divides_is_transitive(a: Int, b: Int, c: Int) {
  require b >= 1, c >= 0
  claim if divides(a, b) and divides(b, c) { divides(a, c) }
}

// This is Euclid's lemma.
proof fn prime_divides_a_factor(p: Int, a: Int, b: Int) {
  require is_prime(p), a >= 0, b >= 0, divides(p, a * b)
  decreases a
  claim divides(p, a) or divides(p, b)

  if a >= p {
    prime_divides_a_factor(p, a - p, b)
  } else {
    if a >= 2 {
      prove not divides(a, p)
      prime_divides_a_factor(p, p % a, b)
    }
  }
}

// Returns n's smallest factor that's at least `from`.
spec fn first_factor(n: Int, from: Int) -> Int {
  require 2 <= from <= n
  decreases n - from
  claim from <= result <= n and divides(result, n)
  claim every k in from..result { not divides(k, n) }

  if divides(from, n) { from } else { first_factor(n, from + 1) }
}

proof fn first_factor_is_prime(n: Int, factor: Int) {
  require n >= 1, factor >= 2, divides(factor, n), has_no_factor_below(n, factor)
  claim is_prime(factor)
}

proof fn prime_square_skips_coprime(p: Int, a: Int, b: Int) {
  require is_prime(p), a >= 1, b >= 1, square_divides(p, a * b), not divides(p, b)
  claim square_divides(p, a)

  prime_divides_a_factor(p, a, b)
  divides_product(p, a * b / (p * p), (a / p) * b)
}

proof fn prime_square_misses_product(p: Int, a: Int, b: Int) {
  require is_prime(p), a >= 1, b >= 1, is_square_free(a), is_square_free(b), are_coprime(a, b)
  claim not square_divides(p, a * b)

  if square_divides(p, a * b) {
    // The prime misses one of the two numbers, so its square would have to divide the other.
    if divides(p, b) {
      prime_square_skips_coprime(p, b, a)
    } else {
      prime_square_skips_coprime(p, a, b)
    }
  }
}

proof fn square_misses_product(k: Int, a: Int, b: Int) {
  require a >= 1, b >= 1, is_square_free(a), is_square_free(b), are_coprime(a, b)
  claim k < 2 or not square_divides(k, a * b)

  if k >= 2 and square_divides(k, a * b) {
    p = first_factor(k, 2)

    // If any square divides the product, then a prime's square does.
    first_factor_is_prime(k, p)
    prime_square_misses_product(p, a, b)
  }
}

pub proof fn product_is_square_free(a: Int, b: Int) {
  require a >= 1, b >= 1, is_square_free(a), is_square_free(b), are_coprime(a, b)
  claim is_square_free(a * b)

  prove every k: Int { k < 2 or not square_divides(k, a * b) } by { square_misses_product(k, a, b) }
}

// A factor of n has no factors that n lacks.
proof fn factor_inherits(factor: Int, n: Int, limit: Int, other: Int) {
  require n >= 1, divides(factor, n), has_no_factor_below(n, limit), are_coprime(other, n)
  claim has_no_factor_below(factor, limit) and are_coprime(other, factor)
}

proof fn square_misses_short_product(k: Int, n: Int, limit: Int) {
  require 1 <= n < limit * limit * limit, limit >= 2, has_no_factor_below(n, limit)
  claim k < 2 or not square_divides(k, n) or k * k == n

  if k >= 2 and square_divides(k, n) and k * k != n {
    other = n / (k * k)
    divides_product(k, k * other, n)
    divides_product(other, k * k, n)
    prove k >= limit and other >= limit
  }
}

// A number with no factor up to its cube root is square-free, unless it's a square itself.
pub proof fn short_product_is_square_free(n: Int, limit: Int, root: Int) {
  require 1 <= n < limit * limit * limit, limit >= 2, has_no_factor_below(n, limit)
  require root >= 0, root * root < n < (root + 1) * (root + 1)
  claim is_square_free(n)

  prove every k: Int { k < 2 or not square_divides(k, n) } by {
    square_misses_short_product(k, n, limit)
  }
}

// A prime that divides `rest` just once can move from there to `inside`.
pub proof fn prime_moves_inside(prime: Int, inside: Int, rest: Int) {
  require inside >= 1, rest >= 1, is_square_free(inside), are_coprime(inside, rest)
  require is_prime(prime), divides(prime, rest), not square_divides(prime, rest)
  claim is_square_free(inside * prime) and are_coprime(inside * prime, rest / prime)

  prove every k: Int { k < 2 or not square_divides(k, prime) } by {
    if k >= 2 and square_divides(k, prime) { divides_product(k, k * (prime / (k * k)), prime) }
  }

  product_is_square_free(inside, prime)

  factor_inherits(rest / prime, rest, 2, inside)
  prove every p: Int {
    not (is_prime(p) and divides(p, inside * prime) and divides(p, rest / prime))
  } by {
    if is_prime(p) and divides(p, inside * prime) and divides(p, rest / prime) {
      prime_divides_a_factor(p, inside, prime)
      divides_product(prime * prime, rest / prime / prime, rest)
    }
  }
}

// The greatest common divisor, by Euclid's definition. If one number is 0, that's the other.
pub spec fn greatest_common(a: Int, b: Int) -> Int {
  require a >= 0, b >= 0
  decreases b
  claim result >= 0 and (result == 0) == (a == 0 and b == 0)

  if b == 0 { a } else { greatest_common(b, a % b) }
}

// This is what makes it the greatest: its factors are just those that the two numbers share.
pub proof fn common_factor(factor: Int, a: Int, b: Int) {
  require a >= 0, b >= 0
  decreases b
  claim divides(factor, greatest_common(a, b)) == (divides(factor, a) and divides(factor, b))

  if b > 0 {
    common_factor(factor, b, a % b)
    divides_combination(factor, a, b, 1, -(a / b))
    divides_combination(factor, a % b, b, 1, a / b)
  }
}

pub proof fn divides_multiple(factor: Int, times: Int) {
  require factor >= 1
  claim divides(factor, factor * times) and factor * times / factor == times
}

pub proof fn divides_combination(factor: Int, x: Int, y: Int, a: Int, b: Int) {
  claim if divides(factor, x) and divides(factor, y) { divides(factor, a * x + b * y) }

  if divides(factor, x) and divides(factor, y) {
    prove a * x + b * y == factor * (a * (x / factor) + b * (y / factor))
    divides_multiple(factor, a * (x / factor) + b * (y / factor))
  }
}

pub proof fn order_keeps_common(a: Int, b: Int) {
  require a >= 0, b >= 0
  claim greatest_common(a, b) == greatest_common(b, a)
}

// Each new number is a combination of the old ones, and each old one is a combination of the new.
pub proof fn steps_keep_common(x: Int, y: Int, a: Int, b: Int, c: Int, d: Int) {
  require x >= 0, y >= 0, a * x - b * y >= 0, d * y - c * x >= 0, a * d - b * c == 1
  claim greatest_common(a * x - b * y, d * y - c * x) == greatest_common(x, y)

  (new_x, new_y) = (a * x - b * y, d * y - c * x)
  prove x == d * new_x + b * new_y and y == c * new_x + a * new_y
  combinations_share_common(x, y, new_x, new_y, a, -b, -c, d)
  combinations_share_common(new_x, new_y, x, y, d, b, c, a)
}

proof fn combinations_share_common(x: Int, y: Int, u: Int, v: Int, a: Int, b: Int, c: Int, d: Int) {
  require x >= 0, y >= 0, u >= 0, v >= 0, u == a * x + b * y, v == c * x + d * y
  claim greatest_common(u, v) == 0 or 0 < greatest_common(x, y) <= greatest_common(u, v)

  common = greatest_common(x, y)
  common_factor(common, x, y)
  divides_combination(common, x, y, a, b)
  divides_combination(common, x, y, c, d)
  common_factor(common, u, v)
}
