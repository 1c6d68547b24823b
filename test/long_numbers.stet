// Runs long chains of steps, long sums and long comparisons. slow/sums.stet has more of those sums.
// The digits are from Python.

import surds { Surd }
import ../tests/helpers { Exact, after, check, cut_root, series }

fn main() {
  check_steps()
  check_long_sums()
  check_long_comparisons()
}

fn check_steps() {
  (zero, one, rate) = (Exact.whole(0), Exact.whole(1), Exact.fraction(10_001, 10_000))
  silver = one.add(Surd.sqrt(2))
  check("10,000 products", after(10_000, one, (x, _) => x.mul(rate)) == "2.71814592682522486403")
  check(
    "10,000 quotients",
    after(10_000, silver, (x, _) => x.div(rate)) == "0.88818394132094274344",
  )
  for start in [one, silver] {
    golden = after(30_000, start, (x, _) => one.add(one.div(x)))
    check("a continued fraction from {start}", golden == "1.61803398874989484820")
  }

  total = after(30_000, zero, (x, n) => x.add(Surd.fraction(1, n)))
  check("30,000 running totals", total == "10.88618499211989936215")
}

fn overflows(values: [Surd]) -> Bool {
  _ = Surd.sum(values) catch :overflow { return true }
  false
}

fn check_long_sums() {
  values = series(1_000_000)
  check("overflowing with 300,000 fractions", overflows(values[..300_000]))
  check("overflowing with a million", overflows(values))
}

fn check_long_comparisons() {
  long = cut_root(2, 1_000_000)
  others = [Exact.whole(5), Exact.sqrt(3), Exact.sqrt(2), long, Exact.fraction(7, 5)]
  check("comparing a million digits", others.map(x => long.compare(x)) == [-1, -1, -1, 0, 1])
}
