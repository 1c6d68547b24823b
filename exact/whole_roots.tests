fn nat(n: Int) -> Nat { Nat.from_u64(u64(n)) }

fn written(root: Term?) -> Text {
  root.map(term => "{term.coefficient}√{term.radicand}") else "none"
}

const no_primes = Term.sqrt(1)

// These are primes. The first two are the nearest to 2^21, and the last is the largest in an Int.
const below = 2_097_143
const above = 2_097_169
const largest = Int.max_value() - 24

test "a root is found just if it needs only the primes that are given" {
  for primes in [1, 2, 3, 6, 35, 210] {
    for n in 1..2000 {
      root = Term.sqrt(n)
      is_allowed = primes % (root.radicand.to_integer().to_int() else panic("it's small")) == 0
      expect with_primes(nat(n), Term.sqrt(primes)) == if is_allowed { root } else { none }
    }
  }
}

test "a search finds a huge square beside small primes" (n: u32, small: u16, power: u8) {
  outside = nat(largest).mul(nat(Int(n) + 1)).pow(Int(power) % 5)
  expected = Term.sqrt(Int(small) + 1).mul(Term.whole(outside.to_integer()))
  expect by_search(outside.mul(outside).mul(nat(Int(small) + 1)), no_primes) == expected
}

test "a search goes up to 2^21, and what's left has to be a square or fit in an Int" {
  square = nat(largest).pow(2)
  expect written(by_search(square.mul(nat(below)), no_primes)) == "{largest}√{below}"
  expect written(by_search(square.mul(nat(above)), no_primes)) == "none"
  expect written(by_search(nat(largest).mul(nat(9 * 9 * 25)), no_primes)) == "45√{largest}"

  // This is the first prime that's beyond an Int.
  expect written(by_search(nat(largest).add(nat(54)), no_primes)) == "none"
}

test "a search needn't find the primes that it's given" {
  n = nat(largest).pow(3).mul(nat(above))
  expect written(by_search(n, Term.sqrt(largest))) == "{largest}√{nat(largest).mul(nat(above))}"
}

test "high powers come out quickly" {
  outside = nat(2).pow(30_000).mul(nat(3).pow(20_000)).mul(nat(7).pow(999))
  expected = Term.sqrt(14).mul(Term.whole(outside.to_integer()))
  expect by_search(outside.mul(outside).mul(nat(14)), no_primes) == expected
}
