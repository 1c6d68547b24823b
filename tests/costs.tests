// A bounded integer type should bound the working too. These tests limit memory, since that's the
// same on every machine, and working that's too large is what makes a call slow.

import surds { Problem, Surd }
import tasks

// Runs a job, and fails the test if it takes more memory than that.
fn within(megabytes: Size, job: fn() -> Surd fails Problem) -> Surd {
  tasks.isolated(limits: tasks.Limits { memory: megabytes << 20 }, job)
}

// The cosines of the directions (1, 1), (1, 2) and so on, which have many different denominators.
fn cosines(count: Size) -> List<Surd> {
  List.filled_by(count, i => Surd.sqrt(1 + (i + 1) * (i + 1)).reciprocal())
}

test "adding up many cosines overflows in little memory" {
  values = cosines(3000)
  expect within(8, () => Surd.sum(values)) fails :overflow
}

test "adding up many cosines, there and back, gives 0 in little memory" {
  there = cosines(3000)
  values = there + there.map(value => value.neg())
  expect within(8, () => Surd.sum(values)) == Surd.whole(0)
}
