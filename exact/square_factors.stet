// Pulls square factors out from under a root, as in √72 = 6√2.

import ../theory/divisibility { are_coprime, has_no_factor_below, is_square_free }

// Stands for outside·√inside.
pub data Split { outside: Int, inside: Int }

// Writes n as outside² · inside, where no square above 1 divides inside. It takes about ∛n / 2
// divisions at most.
pub fn split(n: Int) -> Split {
  require n >= 1
  claim result.outside >= 1 and result.inside >= 1
  claim result.outside * result.outside * result.inside == n
  claim is_square_free(result.inside)

  var outside = 1, inside = 1, rest = n, divisor = 2
  while i128(divisor) * divisor * divisor <= rest {
    invariant outside >= 1 and inside >= 1 and rest >= 1
    invariant outside * outside * inside * rest == n
    invariant divisor == 2 or (divisor >= 3 and divisor % 2 == 1)

    // So the next divisor that divides `rest` is a prime.
    invariant has_no_factor_below(rest, divisor)

    // So any square factor that's still to be found is in `rest`.
    invariant is_square_free(inside) and are_coprime(inside, rest)

    if rest % divisor != 0 {
      proof divisibility.divides_is_transitive(2, divisor + 1, rest)
      divisor += if divisor == 2 { 1 } else { 2 }
    } else if rest % (divisor * divisor) == 0 {
      outside *= divisor
      rest /= divisor * divisor
    } else {
      proof divisibility.prime_moves_inside(divisor, inside, rest)
      inside *= divisor
      rest /= divisor
    }
  }

  // What's left has at most two prime factors, so it has a square factor only if it's a square.
  root = floor_of_int_root(rest)
  if root * root == rest {
    Split { outside: outside * root, inside }
  } else {
    proof {
      divisibility.short_product_is_square_free(rest, divisor, root)
      divisibility.product_is_square_free(inside, rest)
    }

    Split { outside, inside: inside * rest }
  }
}

// Returns √n, rounded down. Int.isqrt would do, but it starts from a float.
fn floor_of_int_root(n: Int) -> Int {
  require n >= 0
  claim result >= 0 and result * result <= n < (result + 1) * (result + 1)

  var low = 0, high = min(n, 1 << 32) + 1
  while high - low > 1 {
    middle = (low + high) / 2
    if i128(middle) * middle <= n { low = middle } else { high = middle }
  }

  low
}
