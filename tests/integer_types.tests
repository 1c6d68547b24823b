// The four integer types, and those of a caller's own.

import big { Integer }
import surds { Problem, Surd, Whole }
import ./ranges {
  Call, FromMinus100, FromZero, Limited, Lopsided, Ranged, Sample, Undeclared, UpTo100, digits,
  edge_places, is_in_range,
}
import ./helpers { largest_int, root_two_to, tiny_power, whole }

test "each integer type has its own range" {
  expect Surd<i32>.whole(1 << 31) fails :overflow
  expect "{Surd<i32>.sqrt(1 << 61)}" == "1073741824√2"

  wide = whole(largest_int).convert<i128>()
  square = wide.mul(wide)
  expect square == Surd<i128>.from_integer(i128(largest_int) * largest_int)
  expect square.mul(wide) fails :overflow
  expect square.convert<Int>() fails :overflow

  unlimited = square.convert<Integer>()
  expect unlimited.mul(unlimited)
    == Surd<Integer>.from_integer(Integer.from_int(largest_int).pow(4))
}

fn sum_of_three<T: Whole>() -> Text {
  "{Surd.sum([1_000_000_007, 1_000_000_009, 998_244_353].map(n => Surd<T>.fraction(1, n)))}"
}

test "a sum with a long denominator is given in each type that holds it" {
  total = "2996488737971909711/998244368971909710889394239"
  expect sum_of_three<Ranged<FromZero>>() == total and sum_of_three<i128>() == total
  expect sum_of_three<Int>() fails :overflow
}

type Digit { value: Int }

Digit is Whole {
  is_bounded = true
  fn to_big(self) -> Integer { Integer.from_int(@value) }
  fn from_big(n: Integer) -> Digit? {
    value = try n.to_int()
    if 0 <= value <= 9 { Digit { value } } else { none }
  }
}

test "a caller can bring an integer type of their own" {
  root = Surd<Digit>.sqrt(72)
  expect "{root}" == "6√2" and root.floor() == Digit { value: 8 } and root.max_places() == 0
  expect root.add(root) fails :overflow
  expect root.neg() fails :overflow
}

// An integer of up to 120 digits. Beyond 100 places, `scaled` looks ahead for an overflow.
type Wide { value: Integer }

Wide is Whole {
  is_bounded = true
  fn to_big(self) -> Integer { @value }
  fn from_big(n: Integer) -> Wide? {
    if n.magnitude.decimal().size <= 120 { Wide { value: n } } else { none }
  }
}

test "every place that fits is given, even beyond 100" {
  root = Surd<Wide>.sqrt(2)
  expect root.max_places() == 119
  for places in 99..=119 { expect root.decimal(places) == root_two_to(places) }
  expect root.decimal(120) fails :overflow

  // This is 0.999…, with over 120 nines, so rounding it up takes one more digit.
  gap = tiny_power(301).mul(Surd.fraction(1, 1_000_000_000))
  almost_one = Surd<Integer>.whole(1).add(gap).convert<Wide>()
  expect almost_one.decimal(120, :down) == "0.{"9".repeat(120)}"
  expect almost_one.decimal(120, :up) fails :overflow
}

fn has_the_digits_that_fit<Ends: Limited>(
  call: Call,
  sample: Sample,
  places: Size,
  rounding: Round,
) {
  x = sample.number<Ranged<Undeclared<Ends>>>()
  found = digits(call, x, places, rounding) catch e { "{e}" }
  truth = digits(call, sample.number<Integer>(), places, rounding) catch e { "{e}" }
  overflows =
    Integer.parse_decimal(truth.replace(".", "")) is some(scaled) and not is_in_range<Ends>(scaled)

  expect found == if overflows { "{Problem.overflow}" } else { truth }
}

test "digits come just if they fit, whichever sides a type is limited on" (
  call: Call,
  sample: Sample,
  rounding: Round,
) {
  for places in edge_places {
    has_the_digits_that_fit<FromMinus100>(call, sample, places, rounding)
    has_the_digits_that_fit<UpTo100>(call, sample, places, rounding)
    has_the_digits_that_fit<Lopsided>(call, sample, places, rounding)
  }
}

test "a number on the limited side has a most places, and overflows beyond it" {
  below = Surd<Ranged<FromMinus100>>.whole(1).sub(Surd.sqrt(2))
  expect below.max_places() == 2 and below.decimal(2) == "-0.41"
  expect below.decimal(3) fails :overflow
  expect Surd<Ranged<UpTo100>>.sqrt(2).root_max_places() == 1
  expect Surd<Ranged<FromMinus100>>.sqrt(2).mul(Surd.whole(-99)).max_places() fails :overflow
}

test "a lower limit ends a negative number's places" {
  value = Surd<Ranged<FromMinus100>>.fraction(-1, 1000)
  expect value.max_places() == 5 and value.decimal(5) == "-0.00100"
  expect value.decimal(6) fails :overflow
}

test "an upper limit ends a positive number's places, but not a negative one's" {
  root = Surd<Ranged<UpTo100>>.sqrt(2)
  expect root.max_places() == 1 and root.decimal(1) == "1.4"
  expect root.decimal(2) fails :overflow
  expect root.neg().decimal(5) == "-1.41421"
}

fn has_its_most_places<Ends: Limited>(sample: Sample, rounding: Round) {
  x = sample.number<Ranged<Ends>>()
  if x.max_places(rounding) is some(most) {
    expect x.decimal(most, rounding) succeeds
    expect x.decimal(most + 1, rounding) fails :overflow
  } else {
    expect x.decimal(2000, rounding) succeeds
  }
}

test "the most places fit and no more do, or else there's room for thousands" (
  sample: Sample,
  rounding: Round,
) {
  has_its_most_places<FromMinus100>(sample, rounding)
  has_its_most_places<UpTo100>(sample, rounding)
  has_its_most_places<Lopsided>(sample, rounding)
}
