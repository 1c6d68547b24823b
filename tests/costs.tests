// Every limit on a call's time or memory, apart from those in slow/, which go by the clock. A test
// counts its CPU time in steps, so these limits are the same on every machine. They cover just the
// jobs below, and README.md warns of others that are costly even in a small integer type.

import big { Integer }
import random
import surds { Point, Problem, Surd, Whole }
import tasks
import ./ranges {
  Call, FromMinus100, FromZero, Lopsided, Ranged, Sample, Undeclared, UpTo100, digits, edge_places,
}
import ./helpers { Exact, after, cut_root, power, root_two_to, series }

// Runs a job, and fails the test if it takes longer than that.
fn within_time<R: Owned + Copy>(time: Duration, job: fn() -> R fails Problem) -> R {
  tasks.isolated(limits: tasks.Limits { cpu: :total(time) }, job)
}

// Runs a job, and fails the test if it takes more memory than that.
fn within_megabytes<R: Owned + Copy>(megabytes: Size, job: fn() -> R fails Problem) -> R {
  tasks.isolated(limits: tasks.Limits { memory: megabytes << 20 }, job)
}

// Sums

// The cosines of the directions (1, 1), (1, 2) and so on, which have many different denominators.
fn cosines(count: Size) -> List<Surd> {
  List.filled_by(count, i => Surd.sqrt(1 + (i + 1) * (i + 1)).reciprocal())
}

test "adding up many cosines overflows in little memory" {
  values = cosines(3000)
  expect within_megabytes(8, () => Surd.sum(values)) fails :overflow
}

test "adding up many cosines, there and back, gives 0 in little memory" {
  there = cosines(3000)
  values = there + there.map(value => value.neg())
  expect within_megabytes(8, () => Surd.sum(values)) == Surd.whole(0)
}

// Terms with denominators of up to 9 digits, and radicands up to `largest`.
fn scattered<T: Whole>(edit rng: random.Rng, count: Size, largest: Size) -> List<Surd<T>> {
  List.filled_by(count, _ => {
    fraction = Surd<T>.fraction(rng.between(1, 9), rng.between(1, 999_999_999))
    fraction.mul(Surd.sqrt(rng.between(1, largest)))
  })
}

type Ending = overflows | cancels_in_order | cancels_in_any_order

fn sum_is_cheap<T: Whole>(seed: u32, largest: Size, ending: Ending) {
  var rng = random.new(seed)
  rest = Surd<T>.sqrt(rng.between(1, largest)).add(Surd.fraction(1, 3))
  var values = scattered<T>(edit rng, 1500, largest)
  if ending is not :overflows { values += values.map(value => value.neg()) }
  values.push(rest)
  if ending is :cancels_in_any_order { rng.shuffle(edit values) }

  if ending is :overflows {
    expect within_megabytes(4, () => Surd.sum(values)) fails :overflow
  } else {
    expect within_megabytes(4, () => Surd.sum(values)) == rest
  }
}

type Digits = Int where 0 <= it <= 5

test "a sum's memory is in proportion to its list, however it ends" (
  seed: u32,
  radicand_digits: Digits,
  ending: Ending,
) {
  sum_is_cheap<Int>(seed, 10.pow(radicand_digits), ending)
  sum_is_cheap<i128>(seed, 10.pow(radicand_digits), ending)
}

// test/long_numbers.stet adds up a million.
test "a long sum of plain fractions is quick to overflow" {
  values = series(30_000)
  expect within_time(600ms, () => Surd.sum(values)) fails :overflow
}

// Of the last three, the first overflows in its denominator alone, the second in its numerator
// alone, and the third by a hair.
type Fractions = scattered | all_cancel | three_are_left | two_wholes_are_left | nearly_cancel

fn fractions<T: Whole>(seed: u32, kind: Fractions) -> List<Surd<T>> {
  var rng = random.new(seed)
  first = rng.between(1 << 61, 1 << 62)
  var values = List.filled_by(8192, i => {
    if kind is :nearly_cancel {
      // With these signs, the total is a difference of a high order, and far below 10^-200.
      Surd<T>.fraction(if i.count_ones() % 2 == 0 { 1 } else { -1 }, first + i)
    } else {
      Surd<T>.fraction(rng.between(1, 9), rng.between(1, first))
    }
  })

  if kind is not :scattered | :nearly_cancel {
    values = values[..values.size / 2].flat_map(value => [value, value.neg()])
  }

  if kind is :three_are_left {
    values += List.filled_by(3, i => Surd<T>.fraction(1, first + i))
  }

  if kind is :two_wholes_are_left { values += List.filled(2, largest_power<T>()) }
  values.push(Surd.fraction(1, 3))
  rng.shuffle(edit values)
  values
}

// The largest power of 2 that the type holds.
fn largest_power<T: Whole>() -> Surd<T> {
  var value = Surd<T>.whole(1)
  loop {
    value = value.add(value) catch _ { return value }
  }
}

fn sum_is_quick<T: Whole>(seed: u32, kind: Fractions, radicand: Int) {
  root = Surd<T>.sqrt(radicand)
  values = fractions<T>(seed, kind).map(value => value.mul(root))
  if kind is :all_cancel {
    expect within_time(400ms, () => Surd.sum(values)) == root.div(Surd.whole(3))
  } else {
    expect within_time(400ms, () => Surd.sum(values)) fails :overflow
  }
}

test "a long sum of like terms is quick, however it ends" (
  seed: u32,
  kind: Fractions,
  has_root: Bool,
  is_wide: Bool,
) {
  radicand = if has_root { 2 } else { 1 }
  if is_wide {
    sum_is_quick<i128>(seed, kind, radicand)
  } else {
    sum_is_quick<Int>(seed, kind, radicand)
  }
}

// Divisions

// The length of a path with the steps (1, first), (1, first + 1) and so on.
fn path(first: Int, steps: Size) -> Surd {
  Surd.sum(List.filled_by(steps, i => Surd.sqrt(1 + (first + i) * (first + i))))
}

test "the ratio of a long path to a short one overflows in little memory" {
  (long, short) = (path(1, 300), path(1000, 9))
  expect within_megabytes(8, () => long.div(short)) fails :overflow
}

fn roots<T: Whole>(edit rng: random.Rng, count: Size) -> Surd<T> {
  Surd.sum(List.filled_by(count, _ => {
    Surd<T>.sqrt(rng.between(100_000, 999_999)).mul(Surd.whole(rng.between(1, 9)))
  }))
}

// Some of a dividend can divide exactly, so that the first or last terms of the quotient do fit.
type Extra = nothing | the_divisor | a_larger_multiple

fn overflow_is_cheap<T: Whole>(seed: u32, extra: Extra) {
  var rng = random.new(seed)
  divisor = roots<T>(edit rng, 8)
  exact = match extra {
    :nothing => Surd<T>.whole(0)
    :the_divisor => divisor
    :a_larger_multiple => divisor.mul(roots(edit rng, 3))
  }

  dividend = roots<T>(edit rng, 500).add(exact)
  expect within_megabytes(4, () => dividend.div(divisor)) fails :overflow
  expect within_megabytes(4, () => exact.div(divisor)).mul(divisor) == exact
}

test "a long dividend doesn't multiply the memory that an overflow takes" (
  seed: u32,
  extra: Extra,
) {
  overflow_is_cheap<Int>(seed, extra)
  overflow_is_cheap<i128>(seed, extra)
}

// Distances

// Writes the distance from (0, 0), and fails the test unless that's quick and takes little memory.
fn cheap_distance<T: Whole>(x: Surd<T>, y: Surd<T>, places: Size, rounding: Round = :down) -> Text {
  origin = Point<T> { x: Surd.whole(0), y: Surd.whole(0) }
  tasks.isolated(limits: tasks.Limits { cpu: :total(100ms), memory: 4 << 20 }, () => {
    origin.distance_decimal(Point { x, y }, places, rounding)
  })
}

test "the digits of a distance with 3,000 terms are cheap" {
  x = path(1, 3000)
  expect cheap_distance(x, Surd.whole(0), 3) == "4501504.182"
  expect cheap_distance(x, Surd.whole(1_000_000), 3) == "4611240.604"
}

type Magnitude = large | tiny | nearly_whole

// A number with hundreds of terms and either sign. Without its first digits, the terms nearly
// cancel.
fn long_side(edit rng: random.Rng, size: Magnitude) -> Surd<Integer> {
  x = roots<Integer>(edit rng, 300).sub(roots(edit rng, 300)).div(Surd.whole(rng.between(1, 999)))
  shift = Surd<Integer>.from_integer(Integer.from_int(10).pow(40))
  rest = x.sub(Surd.from_integer(x.scaled(40)).div(shift))
  match size {
    :large => x
    :tiny => rest
    :nearly_whole => rest.add(Surd.whole(rng.between(-9, 9)))
  }
}

type Places = Int where 0 <= it <= 60

// The sides are 3 and 4 times some number, so the distance is 5 times its size.
test "a distance's digits are cheap, for long points of any size and sign" (
  seed: u32,
  size: Magnitude,
  places: Places,
  rounding: Round,
) {
  var rng = random.new(seed)
  side = long_side(edit rng, size)
  (x, y) = (side.mul(Surd.whole(3)), side.mul(Surd.whole(-4)))
  expect cheap_distance(x, y, places, rounding)
    == side.mul(Surd.whole(5 * side.sign())).decimal(places, rounding)
}

test "a long distance's digits are cheap to overflow" {
  x = path(1, 3000)
  expect cheap_distance(x, x, each(13, 100, 101, 1 << 50)) fails :overflow
}

// Arithmetic on numbers with thousands of digits

// These digits are from Python. test/long_numbers.stet takes more steps.
test "thousands of steps with small fractions are quick" {
  (one, rate) = (Exact.whole(1), Exact.fraction(10_001, 10_000))
  expect within_time(100ms, () => after(1000, one, (x, _) => x.mul(rate)))
    == "1.10516539260323269724"
  expect within_time(100ms, () => after(1000, one.add(Surd.sqrt(2)), (x, _) => x.div(rate)))
    == "2.18448168801809916616"
  expect within_time(100ms, () => after(5000, one, (x, _) => one.add(one.div(x))))
    == "1.61803398874989484820"
  expect within_time(100ms, () => after(5000, Exact.whole(0), (x, n) => x.add(Surd.fraction(1, n))))
    == "9.09450885298443696726"
}

// Each step has to square a long coefficient and divide the square, but that's all.
test "a continued fraction is quick from a root too" {
  one = Exact.whole(1)
  expect within_time(800ms, () => after(5000, one.add(Surd.sqrt(2)), (x, _) => one.add(one.div(x))))
    == "1.61803398874989484820"
}

type Shape = whole | fraction | one_over | multiple_of_roots | with_roots_added | long_coefficients

// Each has about 20,000 digits, and many small factors that a short fraction can cancel.
fn long_number(shape: Shape) -> Exact {
  (top, bottom) = (power(21, 15_000), power(110, 10_000))
  roots = Exact.sqrt(2).add(Surd.sqrt(12))
  match shape {
    :whole => top
    :fraction => top.div(bottom)
    :one_over => bottom.reciprocal()
    :multiple_of_roots => top.div(bottom).mul(roots)
    :with_roots_added => top.div(bottom).add(roots)
    :long_coefficients => top.add(power(39, 12_000).mul(roots)).div(bottom)
  }
}

type Operation = add | sum | sub | mul | div

fn apply(left: Exact, operation: Operation, right: Exact) -> Exact {
  match operation {
    :add => left.add(right)
    :sum => Surd.sum([left, right])
    :sub => left.sub(right)
    :mul => left.mul(right)
    :div => left.div(right)
  }
}

table opposite(operation: Operation) -> Operation {
  :add or :sum => :sub
  :sub         => :add
  :mul         => :div
  :div         => :mul
}

type Positive = Int where it >= 1

test "a long number and a short fraction combine at once, in either order" (
  shape: Shape,
  numerator: Positive,
  denominator: Positive,
  is_negative: Bool,
) {
  long = long_number(shape)
  short = Exact.fraction(if is_negative { -numerator } else { numerator }, denominator)
  for operation in Operation.all {
    answer = within_time(1ms, () => apply(long, operation, short))
    expect within_time(1ms, () => apply(answer, opposite(operation), short)) == long

    // Clearing unrelated long coefficients from a divisor takes more than this.
    if operation is :div and shape is :with_roots_added | :long_coefficients { continue }
    swapped = within_time(1ms, () => apply(short, operation, long))
    expect swapped == match operation {
      :add | :sum | :mul => answer
      :sub => answer.neg()
      :div => answer.reciprocal()
    }
  }
}

// Comparisons of numbers with thousands of digits

// test/long_numbers.stet has a million places.
test "a long fraction is compared at once" {
  long = cut_root(2, 100_000)
  expect within_time(20ms, () => long.compare(Surd.whole(5))) == -1
  expect within_time(20ms, () => long.compare(cut_root(2, 20))) == 1
  expect within_time(20ms, () => long.compare(long)) == 0
  expect long.compare(Surd.sqrt(2)) == -1
}

type Rival = fraction | root | many_roots | another_long_number

fn rival(kind: Rival, n: Positive) -> Exact {
  match kind {
    :fraction => Surd.fraction(n, 7)
    :root => Surd.sqrt(n % 1000)
    :many_roots => Surd.sum(List.filled_by(200, i => Exact.sqrt(n % 1000 + i)))
    :another_long_number => power(13, 18_000).div(power(19, 15_680)).add(Surd.sqrt(n % 1000))
  }
}

test "a long number is compared at once with any that isn't extremely near" (
  shape: Shape,
  kind: Rival,
  n: Positive,
  is_negative: Bool,
) {
  side = Exact.whole(if is_negative { -1 } else { 1 })
  (long, other) = (long_number(shape).mul(side), rival(kind, n).mul(side))
  order = long.sub(other).sign()
  expect within_time(20ms, () => long.compare(other)) == order
  expect within_time(20ms, () => other.compare(long)) == -order
  expect within_time(20ms, () => long.compare(long)) == 0
}

// Digits in a type that's limited on one side, or very differently on each

type Natural = Ranged<Undeclared<FromZero>>

test "a type with no largest value has over 100 places at once" {
  (zero, one) = (Surd<Natural>.whole(0), Surd<Natural>.whole(1))
  (from, to) = (Point { x: zero, y: zero }, Point { x: one, y: one })
  expect within_time(1s, () => Surd<Natural>.sqrt(2).decimal(101)) == root_two_to(101)
  expect within_time(1s, () => Surd<Natural>.whole(2).root_decimal(101)) == root_two_to(101)
  expect within_time(1s, () => from.distance_decimal(to, 101)) == root_two_to(101)
}

test "an absurd number of places overflows at once on a side that's limited" {
  below = Surd<Ranged<Undeclared<FromMinus100>>>.whole(1).sub(Surd.sqrt(2))
  expect within_time(1s, () => below.decimal(each(3, 1_000_000_000))) fails :overflow

  above = Surd<Ranged<Undeclared<UpTo100>>>.sqrt(2)
  expect within_time(1s, () => digits(each(Call.all), above, 1 << 50, :down)) fails :overflow
  expect within_time(1s, () => Surd<Ranged<Lopsided>>.sqrt(2).decimal(1 << 50)) fails :overflow

  declared = below.convert<Ranged<FromMinus100>>()
  expect within_time(1s, () => declared.decimal(each(3, 1_000_000_000))) fails :overflow
}

test "a side that has no limit is known at once to have no most places" {
  root = Surd<Ranged<FromZero>>.sqrt(2)
  expect within_time(1s, () => root.max_places()) is none
  expect within_time(1s, () => root.root_max_places()) is none
  expect root.decimal(101) == root_two_to(101)
  expect within_time(1s, () => Surd<Ranged<FromMinus100>>.sqrt(2).max_places()) is none
  expect within_time(1s, () => Surd<Ranged<UpTo100>>.sqrt(2).neg().max_places()) is none
}

// tests/integer_types.tests checks the answers to these calls, and to those of the next test.
fn digits_are_quick<T: Whole>(call: Call, sample: Sample, rounding: Round) {
  x = sample.number<T>()
  for places in edge_places {
    expect within_time(1s, () => digits(call, x, places, rounding) catch e { "{e}" }) succeeds
  }
}

test "digits come or fail at once, whichever sides a type is limited on" (
  call: Call,
  sample: Sample,
  rounding: Round,
) {
  digits_are_quick<Ranged<Undeclared<FromMinus100>>>(call, sample, rounding)
  digits_are_quick<Ranged<Undeclared<UpTo100>>>(call, sample, rounding)
  digits_are_quick<Ranged<Lopsided>>(call, sample, rounding)
}

test "the most places are found at once, whichever sides a type is limited on" (
  sample: Sample,
  rounding: Round,
) {
  expect within_time(1s, () => sample.number<Ranged<FromMinus100>>().max_places(rounding)) succeeds
  expect within_time(1s, () => sample.number<Ranged<UpTo100>>().max_places(rounding)) succeeds
  expect within_time(1s, () => sample.number<Ranged<Lopsided>>().max_places(rounding)) succeeds
}
