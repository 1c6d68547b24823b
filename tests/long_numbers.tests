// Numbers with thousands of digits, in a big.Integer. A test counts its CPU time in steps, so these
// limits are the same on every machine.

import big { Integer }
import surds { Problem, Surd }
import tasks
import ./helpers { Exact, after }

// Runs a job, and fails the test if it takes longer than that.
fn within<R: Owned + Copy>(time: Duration, job: fn() -> R fails Problem) -> R {
  tasks.isolated(limits: tasks.Limits { cpu: :total(time) }, job)
}

// These digits are from Python. test/long_numbers.stet takes more steps.
test "thousands of steps with small fractions are quick" {
  (one, rate) = (Exact.whole(1), Exact.fraction(10_001, 10_000))
  expect within(100ms, () => after(1000, one, (x, _) => x.mul(rate))) == "1.10516539260323269724"
  expect within(100ms, () => after(1000, one.add(Surd.sqrt(2)), (x, _) => x.div(rate)))
    == "2.18448168801809916616"
  expect within(100ms, () => after(5000, one, (x, _) => one.add(one.div(x))))
    == "1.61803398874989484820"
  expect within(100ms, () => after(5000, Exact.whole(0), (x, n) => x.add(Surd.fraction(1, n))))
    == "9.09450885298443696726"
}

// Each step has to square a long coefficient and divide the square, but that's all.
test "a continued fraction is quick from a root too" {
  one = Exact.whole(1)
  expect within(800ms, () => after(5000, one.add(Surd.sqrt(2)), (x, _) => one.add(one.div(x))))
    == "1.61803398874989484820"
}

fn power(base: Int, exponent: Size) -> Exact {
  Surd.from_integer(Integer.from_int(base).pow(exponent))
}

type Shape = whole | fraction | one_over | multiple_of_roots | with_roots_added | long_coefficients

// Each has about 20,000 digits, and many small factors that a short fraction can cancel.
fn long_number(shape: Shape) -> Exact {
  (top, bottom) = (power(21, 15_000), power(110, 10_000))
  roots = Exact.sqrt(2).add(Surd.sqrt(12))
  match shape {
    :whole => top
    :fraction => top.div(bottom)
    :one_over => bottom.reciprocal()
    :multiple_of_roots => top.div(bottom).mul(roots)
    :with_roots_added => top.div(bottom).add(roots)
    :long_coefficients => top.add(power(39, 12_000).mul(roots)).div(bottom)
  }
}

type Operation = add | sum | sub | mul | div

fn apply(left: Exact, operation: Operation, right: Exact) -> Exact {
  match operation {
    :add => left.add(right)
    :sum => Surd.sum([left, right])
    :sub => left.sub(right)
    :mul => left.mul(right)
    :div => left.div(right)
  }
}

table opposite(operation: Operation) -> Operation {
  :add or :sum => :sub
  :sub         => :add
  :mul         => :div
  :div         => :mul
}

type Positive = Int where it >= 1

test "a long number and a short fraction combine at once, in either order" (
  shape: Shape,
  numerator: Positive,
  denominator: Positive,
  is_negative: Bool,
) {
  long = long_number(shape)
  short = Exact.fraction(if is_negative { -numerator } else { numerator }, denominator)
  for operation in Operation.all {
    answer = within(1ms, () => apply(long, operation, short))
    expect within(1ms, () => apply(answer, opposite(operation), short)) == long

    // Clearing unrelated long coefficients from a divisor takes more than this.
    if operation is :div and shape is :with_roots_added | :long_coefficients { continue }
    swapped = within(1ms, () => apply(short, operation, long))
    expect swapped == match operation {
      :add | :sum | :mul => answer
      :sub => answer.neg()
      :div => answer.reciprocal()
    }
  }
}

// Returns √n, cut off at that many places, as a fraction.
fn cut_root(n: Int, places: Size) -> Exact {
  Exact.from_integer(Exact.sqrt(n).scaled(places)).div(power(10, places))
}

// test/long_numbers.stet has a million places.
test "a long fraction is compared at once" {
  long = cut_root(2, 100_000)
  expect within(20ms, () => long.compare(Surd.whole(5))) == -1
  expect within(20ms, () => long.compare(cut_root(2, 20))) == 1
  expect within(20ms, () => long.compare(long)) == 0
  expect long.compare(Surd.sqrt(2)) == -1
}

type Rival = fraction | root | many_roots | another_long_number

fn rival(kind: Rival, n: Positive) -> Exact {
  match kind {
    :fraction => Surd.fraction(n, 7)
    :root => Surd.sqrt(n % 1000)
    :many_roots => Surd.sum(List.filled_by(200, i => Exact.sqrt(n % 1000 + i)))
    :another_long_number => power(13, 18_000).div(power(19, 15_680)).add(Surd.sqrt(n % 1000))
  }
}

test "a long number is compared at once with any that isn't extremely near" (
  shape: Shape,
  kind: Rival,
  n: Positive,
  is_negative: Bool,
) {
  side = Exact.whole(if is_negative { -1 } else { 1 })
  (long, other) = (long_number(shape).mul(side), rival(kind, n).mul(side))
  order = long.sub(other).sign()
  expect within(20ms, () => long.compare(other)) == order
  expect within(20ms, () => other.compare(long)) == -order
  expect within(20ms, () => long.compare(long)) == 0
}

// The gaps go from what the first estimate settles to what none does.
test "a long number is ordered against one that agrees with it to any length" {
  long = cut_root(3, 3000).add(Exact.sqrt(2).sub(Surd.sqrt(5)).mul(cut_root(7, 2000)))
  gap = Exact.sqrt(each(1, 2, 11)).div(power(10, each(10, 38, 39, 150, 600, 9000)))
  expect long.compare(long.add(gap)) == -1 and long.compare(long.sub(gap)) == 1
}
