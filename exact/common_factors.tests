// Generated limbs are often 0 or the largest u64, which is where carries and estimates go wrong.
test "it agrees with Nat.gcd" (a: List<u64>, b: List<u64>, factor: List<u64>) {
  (x, y, common) = (Nat.from_limbs(a), Nat.from_limbs(b), Nat.from_limbs(factor))
  expect gcd(x, y) == x.gcd(y)
  expect gcd(x.mul(common), y.mul(common)) == x.gcd(y).mul(common)
}

test "neighboring Fibonacci numbers, which take the most steps, have nothing in common" {
  factor = Nat.from_u64(3).pow(50)
  var a = Nat.zero(), b = Nat.from_u64(1)
  for _ in 0..1000 {
    expect gcd(a, b) == Nat.from_u64(1) and gcd(b.mul(factor), a.mul(factor)) == factor
    (a, b) = (b, a.add(b))
  }
}

// 2^m - 1 and 2^n - 1 share 2^k - 1, where k is the greatest common divisor of m and n.
test "numbers that are all ones, of each length around a limb's end" {
  lengths = [0, 1, 32, 63, 64, 65, 96, 127, 128, 129, 192, 193, 640]
  for m in lengths {
    for n in lengths { expect gcd(ones(m), ones(n)) == ones(m.gcd(n)) }
  }
}

fn ones(count: Size) -> Nat { big.Integer.from_int(1).shl(count).sub_int(1).magnitude }
