// Integer types of a caller's own, which may be limited on one side only.

import big { Integer }
import surds { Point, Problem, Surd, Whole }
import tasks

// Runs a job, and fails the test if it takes over a second. These should take milliseconds.
fn at_once<R: Owned + Copy>(job: fn() -> R fails Problem) -> R {
  tasks.isolated(limits: tasks.Limits { cpu: :total(1s) }, job)
}

// This holds 0, 1, 2 and so on, and doesn't say that it has no largest value.
type Natural { value: Integer }

Natural is Whole {
  is_bounded = true
  fn to_big(self) -> Integer { @value }
  fn from_big(n: Integer) -> Natural? {
    if n.negative { none } else { Natural { value: n } }
  }
}

const root_two = "1.41421356237309504880168872420969807856967187537694807317667973799073247846210703885038753432764157273"

test "a type with no largest value has over 100 places" {
  (zero, one) = (Surd<Natural>.whole(0), Surd<Natural>.whole(1))
  (from, to) = (Point { x: zero, y: zero }, Point { x: one, y: one })
  expect at_once(() => Surd<Natural>.sqrt(2).decimal(101)) == root_two
  expect at_once(() => Surd<Natural>.whole(2).root_decimal(101)) == root_two
  expect at_once(() => from.distance_decimal(to, 101)) == root_two
}
