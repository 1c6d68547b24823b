// The digits of a square root, whether or not the root is exact.

import big { Integer }
import surds { Surd }
import ./helpers { Exact, fraction, sqrt, whole }

test "an octagon's side has as many digits as the type holds" {
  square = whole(2).sub(sqrt(2))
  expect square.root_floor() == 0 and square.root_ceiling() == 1
  expect square.root_decimal(10) == "0.7653668647" and square.root_scaled(10) == 7_653_668_647
  expect square.root_decimal(19) == "0.7653668647301795434"
  expect square.root_max_places() == 19
  expect square.root_decimal(20) fails :overflow
}

test "a number with no exact root still has its root's digits" {
  square = whole(5).add(whole(2).mul(sqrt(5)))
  expect square.square_root() fails :no_exact_root
  expect square.root_decimal(6, :half_up) == "3.077684" and square.root_max_places() == 18
}

test "a root has digits even where it wouldn't fit the type" {
  expect Surd<i32>.fraction(46_349, 46_351).root_decimal(9) == "0.999978425"
}

test "a root that's an exact tie is rounded as one" {
  expect fraction(25, 4).root_decimal(0, :half_even) == "2"
  expect fraction(25, 4).root_decimal(0, :half_up) == "3"
  expect fraction(1, 16).root_decimal(1, :half_even) == "0.2"
  expect fraction(1, 16).root_decimal(1, :half_up) == "0.3"
}

// Rounds the roots of 0, 1/9, 2, 9/4, 3, 4 and 25/4.
fn rounded_roots(rounding: Round) -> List<Int> {
  squares = [
    whole(0),
    fraction(1, 9),
    whole(2),
    fraction(9, 4),
    whole(3),
    whole(4),
    fraction(25, 4),
  ]
  squares.map(square => square.root_scaled(0, rounding))
}

test rounded_roots {
  :up        => [0, 1, 2, 2, 2, 2, 3]
  :down      => [0, 0, 1, 1, 1, 2, 2]
  :ceiling   => [0, 1, 2, 2, 2, 2, 3]
  :floor     => [0, 0, 1, 1, 1, 2, 2]
  :half_up   => [0, 0, 1, 2, 2, 2, 3]
  :half_down => [0, 0, 1, 1, 2, 2, 2]
  :half_even => [0, 0, 1, 2, 2, 2, 2]
}

test "a root that's hundreds of digits from an integer or a tie rounds from its own side" {
  base = each(Exact.sqrt(2).sub(Surd.whole(1)), Exact.fraction(1, 3))
  var tiny = Exact.sqrt(each(1, 3))
  for _ in 0..1000 { tiny = tiny.mul(base) }

  (four, tie) = (Exact.whole(4), Exact.fraction(25, 4))
  expect [four.sub(tiny), four.add(tiny)].map(x => "{x.root_floor()}") == ["1", "2"]
  expect [four.sub(tiny), four.add(tiny)].map(x => "{x.root_ceiling()}") == ["2", "3"]
  for rounding in [Round.half_up, :half_down, :half_even] {
    expect [tie.sub(tiny), tie.add(tiny)].map(x => x.root_decimal(0, rounding)) == ["2", "3"]
  }

  expect tiny.neg().root_floor() fails :negative_root
}

test "a negative number's root has no digits, however near 0 it is" {
  value = Surd.sum([sqrt(18), sqrt(5), sqrt(10).neg(), sqrt(11).neg()])
  expect value.root_floor() fails :negative_root
  expect value.root_ceiling() fails :negative_root
  expect value.root_scaled(1 << 50) fails :negative_root
  expect value.root_decimal(2) fails :negative_root
  expect value.root_max_places() fails :negative_root
  expect value.convert<Integer>().root_max_places() fails :negative_root
}

test "a root's digits overflow only if they don't fit" {
  largest = whole(Int.max_value())
  expect largest.mul(sqrt(2)).floor() fails :overflow
  expect largest.mul(sqrt(2)).root_floor() == 3_611_622_602

  // The largest i32 is 2147483647, and this root has the digits 214748364729…
  square = Surd<i32>.fraction(4_337_489, 940_543)
  expect square.root_max_places(:down) == 9 and square.root_max_places(:half_up) == 9
  expect square.root_max_places(:up) == 8
  expect square.root_scaled(9, :up) fails :overflow
}

test "an absurd number of a root's places is answered at once" {
  expect sqrt(2).root_decimal(1 << 50) fails :overflow
  expect whole(0).root_scaled(1 << 50) == 0 and whole(0).root_decimal(3) == "0.000"
  expect whole(0).root_max_places() is none and Exact.sqrt(2).root_max_places() is none
}

// These digits are from Python's decimal module.
test "a root's digits aren't refused for too many roots, or for a huge number" {
  total = Surd.sum(List.filled_by(101, n => sqrt(n)))
  expect total.root_decimal(15) == "25.912602090549450"

  huge = Surd.from_integer(Integer.from_int(10).pow(61).add_int(7))
  expect huge.root_decimal(5) == "3162277660168379331998893544432.71853"
}
