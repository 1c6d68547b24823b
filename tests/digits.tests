// A number's floor, ceiling and decimal digits.

import big { Integer }
import surds { Surd, Whole }
import ./helpers {
  fraction, largest_int, root_two_to, smallest_int, sqrt, sum_of_roots, tiny_power, whole,
}

test "floors and ceilings go down and up, on both sides of zero" {
  values = [sqrt(2), sqrt(2).neg(), fraction(7, 2), fraction(-7, 2), sqrt(9), whole(0)]
  expect values.map(value => value.floor()) == [1, -2, 3, -4, 3, 0]
  expect values.map(value => value.ceiling()) == [2, -1, 4, -3, 3, 0]
}

test "a floor is exact just beside an integer" {
  root = 3_037_000_499
  expect sqrt(root * root - 1).floor() == root - 1 and sqrt(root * root + 1).floor() == root

  // (1 + √2)^n + (1 - √2)^n is a whole number, and its second part soon becomes tiny.
  var power = whole(1)
  for n in 1..=49 {
    power = power.mul(whole(1).add(sqrt(2)))
    expect power.floor() == 2 * power.terms()[0].coefficient - (if n % 2 == 0 { 1 } else { 0 })
  }
}

test "a number that's thousands of digits from an integer or a tie rounds from its own side" {
  n = each(100, 101, 500, 501, 2000, 2001, 8000, 8001)
  base = each(-3, 0, 2)
  (below, above) = (Integer.from_int(base - 1), Integer.from_int(base + 1))
  at = Integer.from_int(base)

  // With just one root, the lower bound would always be the exact floor.
  near_whole = Surd<Integer>.whole(base).add(tiny_power(n).mul(sum_of_roots([3, 5])))
  expect near_whole.floor() == if n % 2 == 0 { at } else { below }
  expect near_whole.ceiling() == if n % 2 == 0 { above } else { at }

  near_tie = near_whole.add(Surd.fraction(1, 2))
  for rounding in [Round.half_up, :half_down, :half_even] {
    expect near_tie.scaled(0, rounding) == if n % 2 == 0 { above } else { at }
  }
}

// Rounds √2, √3, 3/2 and 5/2, and then the negative of each.
fn rounded_samples(rounding: Round) -> List<Int> {
  samples = [sqrt(2), sqrt(3), fraction(3, 2), fraction(5, 2)]
  samples.map(x => x.scaled(0, rounding)) + samples.map(x => x.neg().scaled(0, rounding))
}

test rounded_samples {
  :up        => [2, 2, 2, 3, -2, -2, -2, -3]
  :down      => [1, 1, 1, 2, -1, -1, -1, -2]
  :ceiling   => [2, 2, 2, 3, -1, -1, -1, -2]
  :floor     => [1, 1, 1, 2, -2, -2, -2, -3]
  :half_up   => [1, 2, 2, 3, -1, -2, -2, -3]
  :half_down => [1, 2, 1, 2, -1, -2, -1, -2]
  :half_even => [1, 2, 2, 2, -1, -2, -2, -2]
}

test "a floor overflows only if it doesn't fit" {
  value = whole(largest_int).add(sqrt(3).sub(sqrt(2)))
  expect value.floor() == largest_int
  expect value.ceiling() fails :overflow
  expect whole(smallest_int).floor() == smallest_int
  expect whole(smallest_int).sub(sqrt(2)).floor() fails :overflow
  expect whole(largest_int).mul(sqrt(2)).max_places() fails :overflow
}

test "digits are cut off, unless a rounding is chosen" {
  expect sqrt(3).scaled(3) == 1732
  expect sqrt(5).decimal(4) == "2.2360" and sqrt(5).decimal(4, :half_up) == "2.2361"
  expect sqrt(5).neg().decimal(4) == "-2.2360" and sqrt(5).neg().decimal(4, :floor) == "-2.2361"
  expect sqrt(99).decimal(0) == "9" and sqrt(9999).decimal(1, :half_even) == "100.0"
  expect fraction(1, 8).decimal(2, :half_even) == "0.12"
  expect fraction(1, 8).decimal(2, :half_up) == "0.13"
  expect fraction(-1, 400).decimal(5) == "-0.00250" and fraction(-1, 400).decimal(2) == "0.00"
  expect whole(0).decimal(25) == "0.{"0".repeat(25)}"
}

fn gives_places<T: Whole>(places: Size) -> Bool {
  root = Surd<T>.sqrt(2)
  root.max_places() == places and root.decimal(places) == root_two_to(places)
}

test "there are as many digits as the integer type holds" {
  expect gives_places<i32>(9) and gives_places<Int>(18) and gives_places<i128>(38)
  expect sqrt(2).decimal(19) fails :overflow
  expect sqrt(99).max_places() == 17 and whole(largest_int).max_places() == 0
  expect Surd<Integer>.sqrt(2).decimal(119) == root_two_to(119)
  expect Surd<Integer>.sqrt(2).max_places() is none and whole(0).max_places() is none
}

test "a tiny number has more places, though its terms nearly cancel" {
  var tiny = whole(1)
  for _ in 0..40 { tiny = tiny.mul(sqrt(2).sub(whole(1))) }
  expect tiny.max_places() == 34
  expect tiny.decimal(34) == "0.0000000000000004886215156265627127"
}

test "the rounding decides whether the last place fits" {
  last = each(1..=9)
  shift = Surd<i32>.fraction(1, 10.pow(last - 1))

  // The largest i32 is 2147483647, and this has the digits 214748364732…
  positive = Surd<i32>.whole(214_748_363).add(Surd.sqrt(3)).mul(shift)
  expect positive.max_places(:down) == last and positive.max_places(:half_up) == last
  expect positive.max_places(:up) == last - 1 and positive.max_places(:ceiling) == last - 1

  // The smallest is -2147483648, and this has the digits -214748364872…
  negative = Surd<i32>.whole(-214_748_361).sub(Surd.sqrt(15)).mul(shift)
  expect negative.max_places(:down) == last and negative.max_places(:ceiling) == last
  expect negative.max_places(:floor) == last - 1 and negative.max_places(:half_even) == last - 1

  // This is 2147483647.414…
  top = Surd<i32>.whole(2_147_483_646).add(Surd.sqrt(2))
  expect top.max_places(:half_up) == 0
  expect top.max_places(:up) fails :overflow
}

test "an absurd number of places is answered at once" {
  expect sqrt(2).decimal(1 << 50) fails :overflow
  expect whole(0).scaled(1 << 50) == 0
}
