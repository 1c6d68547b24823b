// The number theory behind square-free radicands and lowest terms. None of this is compiled.
//
// These rules go over ranges, since `every k: Int` would only cover factors of 64 bits.

pub spec fn divides(factor: Int, n: Int) -> Bool { factor >= 1 and n % factor == 0 }

pub spec fn square_divides(k: Int, n: Int) -> Bool { divides(k * k, n) }

pub spec fn is_square_free(n: Int) -> Bool {
  n >= 1 and every k in 2..=n { not square_divides(k, n) }
}

pub spec fn has_no_factor_below(n: Int, limit: Int) -> Bool {
  every k in 2..limit { not divides(k, n) }
}

pub spec fn is_prime(n: Int) -> Bool { n >= 2 and has_no_factor_below(n, n) }

pub spec fn are_coprime(a: Int, b: Int) -> Bool {
  every p in 2..=a { not (is_prime(p) and divides(p, a) and divides(p, b)) }
}

proof fn divides_product(a: Int, b: Int, product: Int) {
  require a >= 1, b >= 0, product == a * b
  claim divides(a, product) and product / a == b
}

pub proof fn divides_is_transitive(a: Int, b: Int, c: Int) {
  require b >= 1, c >= 0
  claim if divides(a, b) and divides(b, c) { divides(a, c) }
}

// This is Euclid's lemma.
pub proof fn prime_divides_a_factor(p: Int, a: Int, b: Int) {
  require is_prime(p), a >= 0, b >= 0, divides(p, a * b)
  decreases a
  claim divides(p, a) or divides(p, b)

  if a >= p {
    prime_divides_a_factor(p, a - p, b)
  } else {
    if a >= 2 {
      prove not divides(a, p)
      prime_divides_a_factor(p, p % a, b)
    }
  }
}

// Returns n's smallest factor that's at least `from`.
pub spec fn first_factor(n: Int, from: Int) -> Int {
  require 2 <= from <= n
  decreases n - from
  claim from <= result <= n and divides(result, n)
  claim every k in from..result { not divides(k, n) }

  if divides(from, n) { from } else { first_factor(n, from + 1) }
}

pub proof fn first_factor_is_prime(n: Int, factor: Int) {
  require n >= 1, factor >= 2, divides(factor, n), has_no_factor_below(n, factor)
  claim is_prime(factor)
}

pub proof fn prime_is_square_free(p: Int) {
  require is_prime(p)
  claim is_square_free(p)
}

proof fn prime_square_skips_coprime(p: Int, a: Int, b: Int) {
  require is_prime(p), a >= 1, b >= 1, square_divides(p, a * b), not divides(p, b)
  claim square_divides(p, a)

  prime_divides_a_factor(p, a, b)
  divides_product(p, a * b / (p * p), (a / p) * b)
}

proof fn prime_square_misses_product(p: Int, a: Int, b: Int) {
  require is_prime(p), a >= 1, b >= 1, is_square_free(a), is_square_free(b), are_coprime(a, b)
  claim not square_divides(p, a * b)

  if square_divides(p, a * b) {
    // The prime misses one of the two numbers, so its square would have to divide the other.
    if divides(p, b) {
      prime_square_skips_coprime(p, b, a)
    } else {
      prime_square_skips_coprime(p, a, b)
    }
  }
}

proof fn square_misses_product(k: Int, a: Int, b: Int) {
  require a >= 1, b >= 1, is_square_free(a), is_square_free(b), are_coprime(a, b)
  claim k < 2 or not square_divides(k, a * b)

  if k >= 2 and square_divides(k, a * b) {
    p = first_factor(k, 2)

    // If any square divides the product, then a prime's square does.
    first_factor_is_prime(k, p)
    prime_square_misses_product(p, a, b)
  }
}

pub proof fn product_is_square_free(a: Int, b: Int) {
  require a >= 1, b >= 1, is_square_free(a), is_square_free(b), are_coprime(a, b)
  claim is_square_free(a * b)

  prove every k in 2..=a * b { not square_divides(k, a * b) } by { square_misses_product(k, a, b) }
}

// A factor of n has no factors that n lacks.
proof fn factor_inherits(factor: Int, n: Int, limit: Int, other: Int) {
  require n >= 1, divides(factor, n), has_no_factor_below(n, limit), are_coprime(other, n)
  claim has_no_factor_below(factor, limit) and are_coprime(other, factor)
}

proof fn square_misses_short_product(k: Int, n: Int, limit: Int) {
  require 1 <= n < limit * limit * limit, limit >= 2, has_no_factor_below(n, limit)
  claim k < 2 or not square_divides(k, n) or k * k == n

  if k >= 2 and square_divides(k, n) and k * k != n {
    other = n / (k * k)
    divides_product(k, k * other, n)
    divides_product(other, k * k, n)
    prove k >= limit and other >= limit
  }
}

// A number with no factor up to its cube root is square-free, unless it's a square itself.
pub proof fn short_product_is_square_free(n: Int, limit: Int, root: Int) {
  require 1 <= n < limit * limit * limit, limit >= 2, has_no_factor_below(n, limit)
  require root >= 0, root * root < n < (root + 1) * (root + 1)
  claim is_square_free(n)

  prove every k in 2..=n { not square_divides(k, n) } by {
    square_misses_short_product(k, n, limit)
  }
}

// A prime that divides `rest` just once can move from there to `inside`.
pub proof fn prime_moves_inside(prime: Int, inside: Int, rest: Int) {
  require inside >= 1, rest >= 1, is_square_free(inside), are_coprime(inside, rest)
  require is_prime(prime), divides(prime, rest), not square_divides(prime, rest)
  claim is_square_free(inside * prime) and are_coprime(inside * prime, rest / prime)

  product_is_square_free(inside, prime)

  factor_inherits(rest / prime, rest, 2, inside)
  prove every p in 2..=inside * prime {
    not (is_prime(p) and divides(p, inside * prime) and divides(p, rest / prime))
  } by {
    if is_prime(p) and divides(p, inside * prime) and divides(p, rest / prime) {
      prime_divides_a_factor(p, inside, prime)
      divides_product(prime * prime, rest / prime / prime, rest)
    }
  }
}

// The greatest common divisor, by Euclid's definition. If one number is 0, that's the other.
pub spec fn greatest_common(a: Int, b: Int) -> Int {
  require a >= 0, b >= 0
  decreases b
  claim result >= 0 and (result == 0) == (a == 0 and b == 0)

  if b == 0 { a } else { greatest_common(b, a % b) }
}

// This is what makes it the greatest: its factors are just those that the two numbers share.
pub proof fn common_factor(factor: Int, a: Int, b: Int) {
  require a >= 0, b >= 0
  decreases b
  claim divides(factor, greatest_common(a, b)) == (divides(factor, a) and divides(factor, b))

  if b > 0 {
    common_factor(factor, b, a % b)
    divides_combination(factor, a, b, 1, -(a / b))
  }
}

pub proof fn divides_multiple(factor: Int, times: Int) {
  require factor >= 1
  claim divides(factor, factor * times) and factor * times / factor == times
}

pub proof fn divides_scales(factor: Int, n: Int, times: Int) {
  require times >= 1
  claim if divides(factor, n) { divides(factor * times, n * times) }
}

pub proof fn divides_combination(factor: Int, x: Int, y: Int, a: Int, b: Int) {
  claim if divides(factor, x) and divides(factor, y) { divides(factor, a * x + b * y) }
}

pub proof fn order_keeps_common(a: Int, b: Int) {
  require a >= 0, b >= 0
  claim greatest_common(a, b) == greatest_common(b, a)
}

// Each new number is a combination of the old ones, and each old one is a combination of the new.
pub proof fn steps_keep_common(x: Int, y: Int, a: Int, b: Int, c: Int, d: Int) {
  require x >= 0, y >= 0, a * x - b * y >= 0, d * y - c * x >= 0, a * d - b * c == 1
  claim greatest_common(a * x - b * y, d * y - c * x) == greatest_common(x, y)

  (new_x, new_y) = (a * x - b * y, d * y - c * x)
  combinations_share_common(x, y, new_x, new_y, a, -b, -c, d)
  combinations_share_common(new_x, new_y, x, y, d, b, c, a)
}

proof fn combinations_share_common(x: Int, y: Int, u: Int, v: Int, a: Int, b: Int, c: Int, d: Int) {
  require x >= 0, y >= 0, u >= 0, v >= 0, u == a * x + b * y, v == c * x + d * y
  claim greatest_common(u, v) == 0 or 0 < greatest_common(x, y) <= greatest_common(u, v)

  common = greatest_common(x, y)
  common_factor(common, x, y)
  divides_combination(common, x, y, a, b)
  divides_combination(common, x, y, c, d)
  common_factor(common, u, v)
}

// What's left of two numbers without their greatest common divisor has nothing in common.
pub proof fn cofactors(a: Int, b: Int) {
  require a >= 0, b >= 0, a + b >= 1

  spec common = greatest_common(a, b)

  claim a == common * (a / common) and b == common * (b / common)
  claim greatest_common(a / common, b / common) == 1

  common_factor(common, a, b)
  common_scales(a / common, b / common, common)
}

pub proof fn common_scales(a: Int, b: Int, factor: Int) {
  require a >= 0, b >= 0, factor >= 1
  decreases b
  claim greatest_common(factor * a, factor * b) == factor * greatest_common(a, b)

  if b > 0 { common_scales(b, a % b, factor) }
}

// This is why a product of two roots never has to be factored.
pub proof fn cofactors_are_square_free(a: Int, b: Int) {
  require is_square_free(a), is_square_free(b)

  spec common = greatest_common(a, b)

  claim is_square_free((a / common) * (b / common))

  cofactors(a, b)

  // Neither part has a square factor of its own.
  prove is_square_free(a / common) and is_square_free(b / common)

  // And no prime divides both.
  prove every p in 2..=a / common { not (divides(p, a / common) and divides(p, b / common)) } by {
    common_factor(p, a / common, b / common)
  }

  product_is_square_free(a / common, b / common)
}

pub proof fn common_is_square_free(a: Int, b: Int) {
  require is_square_free(a), b >= 0
  claim is_square_free(greatest_common(a, b))

  common = greatest_common(a, b)
  common_factor(common, a, b)
}

// This is Gauss's lemma.
pub proof fn divides_other_factor(a: Int, b: Int, c: Int) {
  require a >= 1, b >= 0, c >= 0, greatest_common(a, b) == 1, divides(a, b * c)
  claim divides(a, c)

  if c >= 1 {
    common_scales(a, b, c)
    common_factor(a, c * a, c * b)
  }
}

// What b doesn't have of a, c has to.
pub proof fn rest_divides_other_factor(a: Int, b: Int, c: Int) {
  require b >= 0, c >= 0, divides(a, b * c)
  claim divides(a / greatest_common(a, b), c)

  common = greatest_common(a, b)
  cofactors(a, b)
  prove (a / common) * (b * c / a) == (b / common) * c
  divides_other_factor(a / common, b / common, c)
}

pub proof fn divides_common_multiple(factor: Int, times: Int, a: Int, b: Int) {
  require times >= 1, a >= 0, b >= 0, divides(factor, times * a), divides(factor, times * b)
  claim divides(factor, times * greatest_common(a, b))

  common_factor(factor, times * a, times * b)
}

// Returns the largest number, up to `limit`, whose square divides n.
pub spec fn largest_square(n: Int, limit: Int) -> Int {
  require limit >= 1
  decreases limit
  claim 1 <= result <= limit and square_divides(result, n)
  claim every k in result + 1..=limit { not square_divides(k, n) }

  if square_divides(limit, n) { limit } else { largest_square(n, limit - 1) }
}

pub proof fn rest_is_square_free(n: Int, outside: Int) {
  require n >= 1, outside >= 1, square_divides(outside, n)
  require every k in outside + 1..=n { not square_divides(k, n) }
  claim is_square_free(n / (outside * outside))

  rest = n / (outside * outside)
  prove every k in 2..=rest { not square_divides(k, rest) } by {
    if square_divides(k, rest) {
      larger = k * outside
      prove outside < larger <= n and square_divides(larger, n)
    }
  }
}

// There's only one way to write a number as a square times a number with no square factor.
pub proof fn split_is_unique(x: Int, a: Int, y: Int, b: Int) {
  require x >= 1, y >= 1, is_square_free(a), is_square_free(b), x * x * a == y * y * b
  claim x == y and a == b

  outside_divides(x, a, y, b)
  outside_divides(y, b, x, a)
}

proof fn outside_divides(x: Int, a: Int, y: Int, b: Int) {
  require x >= 1, y >= 1, a >= 1, is_square_free(b), x * x * a == y * y * b
  claim divides(x, y)

  common = greatest_common(x, y)
  (p, q) = (x / common, y / common)
  cofactors(x, y)
  prove p * (p * a) == q * (q * b)

  // p has nothing in common with q, so it divides b twice over.
  divides_multiple(p, p * a)
  divides_other_factor(p, q, q * b)
  divides_other_factor(p, q, b)
  prove p * a == q * (q * (b / p))
  divides_other_factor(p, q, q * (b / p))
  prove square_divides(p, b) and p <= b
}

pub spec fn lowest_multiple(a: Int, b: Int) -> Int {
  require a >= 1, b >= 1

  a * (b / greatest_common(a, b))
}

// This is what makes it the lowest: it divides every common multiple.
pub proof fn common_multiple(a: Int, b: Int, n: Int) {
  require a >= 1, b >= 1, n >= 0
  claim lowest_multiple(a, b) >= 1
  claim if divides(a, n) and divides(b, n) { divides(lowest_multiple(a, b), n) }

  common = greatest_common(a, b)
  cofactors(a, b)
  if divides(a, n) and divides(b, n) {
    prove (a / common) * (n / a) == (b / common) * (n / b)
    divides_other_factor(b / common, a / common, n / a)
  }
}
