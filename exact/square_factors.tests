expect split(1) == Split { outside: 1, inside: 1 }
expect split(72) == Split { outside: 6, inside: 2 }

test "every small number loses its largest square factor" {
  for n in 1..20_000 {
    var outside = n.isqrt()
    while n % (outside * outside) != 0 { outside -= 1 }
    expect split(n) == Split { outside, inside: n / (outside * outside) }
  }
}

test "large prime factors are found on both sides of the cube root" {
  // These are the primes nearest to 2^21, and the last one below √(2^63).
  below = 2_097_143
  above = 2_097_169
  largest = 3_037_000_493

  expect split(below * below * below) == Split { outside: below, inside: below }
  expect split(below * below * above) == Split { outside: below, inside: above }
  expect split(above * above * 2_000_003) == Split { outside: above, inside: 2_000_003 }
  expect split(below * above) == Split { outside: 1, inside: below * above }
  expect split(largest * largest) == Split { outside: largest, inside: 1 }
}

test "the largest Ints are split" {
  expect split(1 << 62) == Split { outside: 1 << 31, inside: 1 }
  expect split(Int.max_value()) == Split { outside: 7, inside: Int.max_value() / 49 }

  prime = Int.max_value() - 24
  expect split(prime) == Split { outside: 1, inside: prime }
}

test "a square factor only changes what's outside" (n: u32, factor: u8) {
  plain = split(Int(n) + 1)
  k = Int(factor) + 1
  expect split((Int(n) + 1) * k * k) == Split { outside: plain.outside * k, inside: plain.inside }
}
