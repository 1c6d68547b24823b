// The four integer types, and those of a caller's own.

import big { Integer }
import surds { Surd, Whole }
import ./helpers { largest_int, root_two_to, tiny_power, whole }

test "each integer type has its own range" {
  expect Surd<i32>.whole(1 << 31) fails :overflow
  expect "{Surd<i32>.sqrt(1 << 61)}" == "1073741824√2"

  wide = whole(largest_int).convert<i128>()
  square = wide.mul(wide)
  expect square == Surd<i128>.from_integer(i128(largest_int) * largest_int)
  expect square.mul(wide) fails :overflow
  expect square.convert<Int>() fails :overflow

  unlimited = square.convert<Integer>()
  expect unlimited.mul(unlimited)
    == Surd<Integer>.from_integer(Integer.from_int(largest_int).pow(4))
}

type Digit { value: Int }

Digit is Whole {
  is_bounded = true
  fn to_big(self) -> Integer { Integer.from_int(@value) }
  fn from_big(n: Integer) -> Digit? {
    value = try n.to_int()
    if 0 <= value <= 9 { Digit { value } } else { none }
  }
}

test "a caller can bring an integer type of their own" {
  root = Surd<Digit>.sqrt(72)
  expect "{root}" == "6√2" and root.floor() == Digit { value: 8 } and root.max_places() == 0
  expect root.add(root) fails :overflow
  expect root.neg() fails :overflow
}

// An integer of up to 120 digits. Beyond 100 places, `scaled` looks ahead for an overflow.
type Wide { value: Integer }

Wide is Whole {
  is_bounded = true
  fn to_big(self) -> Integer { @value }
  fn from_big(n: Integer) -> Wide? {
    if n.magnitude.decimal().size <= 120 { Wide { value: n } } else { none }
  }
}

test "every place that fits is given, even beyond 100" {
  root = Surd<Wide>.sqrt(2)
  expect root.max_places() == 119
  for places in 99..=119 { expect root.decimal(places) == root_two_to(places) }
  expect root.decimal(120) fails :overflow

  // This is 0.999…, with over 120 nines, so rounding it up takes one more digit.
  gap = tiny_power(301).mul(Surd.fraction(1, 1_000_000_000))
  almost_one = Surd<Integer>.whole(1).add(gap).convert<Wide>()
  expect almost_one.decimal(120, :down) == "0.{"9".repeat(120)}"
  expect almost_one.decimal(120, :up) fails :overflow
}
