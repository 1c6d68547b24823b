// Integer types of a caller's own, which may be limited on one side only.

import big { Integer }
import surds { Point, Problem, Surd }
import tasks
import ./helpers { root_two_to }
import ./ranges {
  Call, FromMinus100, FromZero, Limited, Lopsided, Ranged, Sample, Undeclared, UpTo100, digits,
  is_in_range,
}

// Runs a job, and fails the test if it takes over a second. These should take milliseconds.
fn at_once<R: Owned + Copy>(job: fn() -> R fails Problem) -> R {
  tasks.isolated(limits: tasks.Limits { cpu: :total(1s) }, job)
}

type Natural = Ranged<Undeclared<FromZero>>

test "a type with no largest value has over 100 places" {
  (zero, one) = (Surd<Natural>.whole(0), Surd<Natural>.whole(1))
  (from, to) = (Point { x: zero, y: zero }, Point { x: one, y: one })
  expect at_once(() => Surd<Natural>.sqrt(2).decimal(101)) == root_two_to(101)
  expect at_once(() => Surd<Natural>.whole(2).root_decimal(101)) == root_two_to(101)
  expect at_once(() => from.distance_decimal(to, 101)) == root_two_to(101)
}

fn has_the_digits_that_fit<Ends: Limited>(
  call: Call,
  sample: Sample,
  places: Size,
  rounding: Round,
) {
  found = at_once(
    () => digits(call, sample.number<Ranged<Undeclared<Ends>>>(), places, rounding)
  ) catch e {
    "{e}"
  }

  truth = digits(call, sample.number<Integer>(), places, rounding) catch e { "{e}" }
  overflows =
    Integer.parse_decimal(truth.replace(".", "")) is some(scaled) and not is_in_range<Ends>(scaled)

  expect found == if overflows { "{Problem.overflow}" } else { truth }
}

test "digits come at once, and just if they fit, whichever sides a type is limited on" (
  call: Call,
  sample: Sample,
  rounding: Round,
) {
  for places in [0, 2, 3, 100, 101, 151, 152, 1650, 1701] {
    has_the_digits_that_fit<FromMinus100>(call, sample, places, rounding)
    has_the_digits_that_fit<UpTo100>(call, sample, places, rounding)
    has_the_digits_that_fit<Lopsided>(call, sample, places, rounding)
  }
}

test "an absurd number of places overflows at once on a side that's limited" {
  below = Surd<Ranged<Undeclared<FromMinus100>>>.whole(1).sub(Surd.sqrt(2))
  expect at_once(() => below.decimal(each(3, 1_000_000_000))) fails :overflow
  expect at_once(
    () => digits(each(Call.all), Surd<Ranged<Undeclared<UpTo100>>>.sqrt(2), 1 << 50, :down)
  ) fails :overflow
  expect at_once(() => Surd<Ranged<Lopsided>>.sqrt(2).decimal(1 << 50)) fails :overflow
}

test "there's no most places on a side that has no limit" {
  root = Surd<Ranged<FromZero>>.sqrt(2)
  expect at_once(() => root.max_places()) is none and at_once(() => root.root_max_places()) is none
  expect root.decimal(101) == root_two_to(101)
  expect at_once(() => Surd<Ranged<FromMinus100>>.sqrt(2).max_places()) is none
  expect at_once(() => Surd<Ranged<UpTo100>>.sqrt(2).neg().max_places()) is none
}

test "a number on the limited side has a most places, and overflows beyond it" {
  below = Surd<Ranged<FromMinus100>>.whole(1).sub(Surd.sqrt(2))
  expect below.max_places() == 2 and below.decimal(2) == "-0.41"
  expect at_once(() => below.decimal(each(3, 1_000_000_000))) fails :overflow
  expect Surd<Ranged<UpTo100>>.sqrt(2).root_max_places() == 1
  expect Surd<Ranged<FromMinus100>>.sqrt(2).mul(Surd.whole(-99)).max_places() fails :overflow
}

fn has_its_most_places<Ends: Limited>(sample: Sample, rounding: Round) {
  x = sample.number<Ranged<Ends>>()
  if at_once(() => x.max_places(rounding)) is some(most) {
    expect x.decimal(most, rounding) succeeds
    expect x.decimal(most + 1, rounding) fails :overflow
  } else {
    expect x.decimal(2000, rounding) succeeds
  }
}

test "the most places fit and no more do, or else there's room for thousands" (
  sample: Sample,
  rounding: Round,
) {
  has_its_most_places<FromMinus100>(sample, rounding)
  has_its_most_places<UpTo100>(sample, rounding)
  has_its_most_places<Lopsided>(sample, rounding)
}
