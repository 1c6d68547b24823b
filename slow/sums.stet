// Sums of a million fractions, which go by the clock. Build this with `stet build slow/sums.stet`,
// and run it.

import surds { Problem, Surd }
import ../tests/helpers { series }

fn time_sum(job: Str, values: [Surd], expected: Str) {
  start = Clock.monotonic()
  total = "{Surd.sum(values)}" catch e { "{e}" }
  time = Clock.monotonic() - start
  if total != expected or time > 15s { panic("{job} gave {total}, in {time}") }
  Console.print("{job}: ok, in {time}")
}

fn reciprocals(count: Size, denominator: fn(Int) -> Int) -> List<Surd> {
  List.filled_by(count, i => Surd.fraction(1, denominator(i + 1)))
}

fn main() {
  overflow = "{Problem.overflow}"
  time_sum("1/(1 + n²)", series(1_000_000), overflow)
  time_sum("1/n²", reciprocals(1_000_000, n => n * n), overflow)
  time_sum("the largest denominators", reciprocals(1_000_000, n => Int.max_value() - n), overflow)

  there = series(500_000)
  time_sum("there and back", there + there[1..].map(x => x.neg()), "1/2")
}
