// The checks of square roots that are too slow for the gate, or that go by the clock. Build this
// with `stet build slow/roots.stet`, and run it.

import big { Integer }
import surds { Problem, Surd }
import ../tests/helpers { Exact, check, primes }

// Whether a job is right 10,000 times over, in under a second.
fn is_quick(job: fn() -> Bool fails Problem) -> Bool {
  start = Clock.monotonic()
  for _ in 0..10_000 {
    if not job() { return false }
  }

  Clock.monotonic() - start < 1s
}

fn main() {
  small = Surd<Int>.whole(2).sub(Surd.sqrt(3))
  root = Surd<Int>.sqrt(6).sub(Surd.sqrt(2)).div(Surd.whole(2))
  check("10,000 roots in a second", is_quick(() => small.square_root() == root))
  check("10,000 roots' digits in a second", is_quick(() => small.root_decimal(9) == "0.517638090"))

  var full = Exact.whole(1)
  for i, prime in primes[..12] { full = full.mul(Exact.sqrt(prime).add(Surd.whole(i + 1))) }
  full = full.add(Surd.whole(1))
  check("a root with 4,096 terms", full.mul(full).square_root() == full)

  huge = Exact.from_integer(Integer.from_int(10).pow(100_000).add_int(7))
  check("refusing 100,000 digits", huge.square_root().is_zero() catch :root_too_hard { true })
}
