// Numbers with thousands of digits, in a big.Integer. A test counts its CPU time in steps, so these
// limits are the same on every machine.

import big { Integer }
import surds { Problem, Surd }
import tasks

type Exact = Surd<Integer>

// Runs a job, and fails the test if it takes longer than that.
fn within<R: Owned + Copy>(time: Duration, job: fn() -> R fails Problem) -> R {
  tasks.isolated(limits: tasks.Limits { cpu: :total(time) }, job)
}

// Takes the steps 1 to `count`, and returns 20 places of where they end.
fn after(count: Size, start: Exact, step: fn(Exact, Int) -> Exact fails Problem) -> Text {
  var x = start
  for n in 1..=count { x = step(x, n) }
  x.decimal(20)
}

// These digits are from Python. test/largest.stet takes more steps.
test "thousands of steps with small fractions are quick" {
  (one, rate) = (Exact.whole(1), Exact.fraction(10_001, 10_000))
  expect within(100ms, () => after(1000, one, (x, _) => x.mul(rate))) == "1.10516539260323269724"
  expect within(100ms, () => after(1000, one.add(Surd.sqrt(2)), (x, _) => x.div(rate)))
    == "2.18448168801809916616"
  expect within(100ms, () => after(5000, one, (x, _) => one.add(one.div(x))))
    == "1.61803398874989484820"
  expect within(100ms, () => after(5000, Exact.whole(0), (x, n) => x.add(Surd.fraction(1, n))))
    == "9.09450885298443696726"
}
