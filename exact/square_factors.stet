// Pulls square factors out from under a root, as in √72 = 6√2.

// Stands for outside·√inside.
pub data Split { outside: Int, inside: Int }

// Writes n as outside² · inside, where no square above 1 divides inside. It takes about ∛n / 2
// divisions at most.
pub fn split(n: Int) -> Split {
  require n >= 1

  var outside = 1, inside = 1, rest = n, divisor = 2
  while i128(divisor) * divisor * divisor <= rest {
    if rest % divisor != 0 {
      divisor += if divisor == 2 { 1 } else { 2 }
    } else if rest % (divisor * divisor) == 0 {
      outside *= divisor
      rest /= divisor * divisor
    } else {
      inside *= divisor
      rest /= divisor
    }
  }

  // What's left has at most two prime factors, so it has a square factor only if it's a square.
  root = whole_root(rest)
  if root * root == rest {
    Split { outside: outside * root, inside }
  } else {
    Split { outside, inside: inside * rest }
  }
}

// Returns √n, rounded down. Int.isqrt would do, but it starts from a float.
fn whole_root(n: Int) -> Int {
  require n >= 0

  var low = 0, high = min(n, 1 << 32) + 1
  while high - low > 1 {
    middle = (low + high) / 2
    if i128(middle) * middle <= n { low = middle } else { high = middle }
  }

  low
}
