// The distance between two points.

import big { Integer }
import surds { Point, Surd, Whole }
import ./helpers { fraction, primes, sqrt, sum_of_roots, whole }

fn point<T: Whole>(x: Surd<T>, y: Surd<T>) -> Point<T> { Point { x, y } }
fn grid(x: Int, y: Int) -> Point { point(whole(x), whole(y)) }

test "points on a grid are a whole number or a root apart" {
  expect "{grid(0, 0).distance(grid(3, 4))}" == "5"
  expect "{grid(1, 1).distance(grid(3, 3))}" == "2√2"
  expect "{grid(-1, 2).distance(grid(2, -3))}" == "√34"
}

test "a point can have fractions" {
  from = point(fraction(1, 2), fraction(1, 3))
  expect "{from.distance(grid(0, 0))}" == "√13/6"
  expect from.distance_decimal(grid(0, 0), 9) == "0.600925212"
}

test "a 12-sided polygon's side simplifies" {
  corner = point(sqrt(3).div(whole(2)), fraction(1, 2))
  expect "{grid(1, 0).distance(corner)}" == "(√6 - √2)/2"
  expect grid(1, 0).distance_decimal(corner, 9) == "0.517638090"
}

test "an octagon's side doesn't simplify, but has digits" {
  corner = point(sqrt(2).div(whole(2)), sqrt(2).div(whole(2)))
  expect grid(1, 0).distance(corner) fails :no_exact_root
  expect grid(1, 0).distance_decimal(corner, 4) == "0.7653"
  expect grid(1, 0).distance_decimal(corner, 4, :half_up) == "0.7654"
}

test "a distance is the same from either end" {
  (left, right) = (point(sqrt(2), whole(7)), point(sqrt(3), whole(7)))
  (from, to) = each((left, right), (right, left))
  expect "{from.distance(to)}" == "√3 - √2"
  expect from.distance_decimal(to, 6) == "0.317837"
}

test "a point's distance from itself is zero" {
  here = each(
    point(sqrt(2), fraction(1, 3)),
    point(sum_of_roots<Int>(primes[..14]), whole(Int.min_value())),
  )
  expect "{here.distance(here)}" == "0"
  expect "{here.distance(here, max_roots: 0)}" == "0"
  expect here.distance_decimal(here, 3) == "0.000"
}

test "a distance can be a tie" {
  to = point(fraction(3, 2), whole(2))
  expect "{grid(0, 0).distance(to)}" == "5/2"
  expect grid(0, 0).distance_decimal(to, 0, :half_even) == "2"
  expect grid(0, 0).distance_decimal(to, 0, :half_up) == "3"
}

test "a distance that's exactly on a boundary isn't rounded either way" {
  to = point(sqrt(6).add(sqrt(2)), sqrt(6).sub(sqrt(2)))
  expect grid(0, 0).distance_decimal(to, 3, each(Round.floor, :ceiling)) == "4.000"
}

// Bounds are tried from 8 terms up, so this takes both ways.
test "a distance has its digits with 8 terms, and with 7" {
  (x, y) = (sum_of_roots<Int>([2, 3, 5, 7]), sum_of_roots<Int>([11, 13]).sub(sqrt(17)))
  (eight, seven) = (point(x, y.sub(sqrt(19))), point(x, y))
  expect grid(0, 0).distance(eight) fails :no_exact_root
  expect grid(0, 0).distance_decimal(eight, 6, :floor) == "8.178214"
  expect grid(0, 0).distance_decimal(eight, 6, :ceiling) == "8.178215"
  expect grid(0, 0).distance_decimal(eight, 18) == "8.178214486537104544"
  expect grid(0, 0).distance_decimal(eight, 19) fails :overflow
  expect grid(0, 0).distance_decimal(seven, 6, :floor) == "8.502054"
  expect grid(0, 0).distance_decimal(seven, 6, :ceiling) == "8.502055"
}

// Bounds settle the larger gaps, and squaring has to settle the rest.
test "a distance with many terms rounds from its own side of a boundary" {
  (one, t) =
    (Surd<Integer>.whole(1), sum_of_roots<Int>(primes[..4]).add(whole(1)).convert<Integer>())
  gap = one.div(Surd.from_integer(Integer.from_int(10).pow(each(5, 15, 30, 300))))
  side = each(-1, 0, 1)
  radius = Surd<Integer>.fraction(5, 2).add(gap.mul(Surd.whole(side)))

  // For any t, this is on the circle.
  scale = radius.div(one.add(t.mul(t)))
  to = point(one.sub(t.mul(t)).mul(scale), t.add(t).mul(scale))
  from = point<Integer>(Surd.whole(0), Surd.whole(0))
  for rounding in Round.all {
    for places in [0, 1, 2, 2000] {
      expect from.distance_decimal(to, places, rounding) == radius.decimal(places, rounding)
    }
  }
}

test "the limit is on the independent roots of the distance's square" {
  to = point(sum_of_roots<Int>(primes[..4]), whole(0))
  expect grid(0, 0).distance(to, max_roots: 2) fails :too_many_nested_roots(2)
  expect "{grid(0, 0).distance(to, max_roots: 3)}" == "√2 + √3 + √5 + √7"
  expect grid(0, 0).distance_decimal(to, 3) == "8.028"
  expect point(sqrt(2), sqrt(3)).distance(grid(0, 0), max_roots: 0) == sqrt(5)
}

test "the limit is 12, unless the caller raises it" {
  to = point(sum_of_roots<Int>(primes[..14]), whole(1))
  expect grid(0, 0).distance(to) fails :too_many_nested_roots(12)
  expect grid(0, 0).distance(to, max_roots: 13) fails :no_exact_root
}

test "a distance fits even where its square doesn't" {
  far = grid(3_000_000_000_000_000_000, 4_000_000_000_000_000_000)
  expect grid(0, 0).distance(far) == whole(5_000_000_000_000_000_000)
  expect grid(0, 0).distance_decimal(far, 0) == "5000000000000000000"

  near = point(fraction(1, Int.max_value()), whole(0))
  expect grid(0, 0).distance(near) == near.x
  expect grid(0, 0).distance_decimal(near, 30) == "0.000000000000000000108420217248"
}

test "a distance fits even where the differences don't" {
  from = point<i32>(Surd.fraction(-3, 5), Surd.fraction(-4, 5))
  to = point<i32>(Surd.whole(1_200_000_000), Surd.whole(1_600_000_000))
  expect to.x.sub(from.x) fails :overflow
  expect to.y.sub(from.y) fails :overflow
  expect "{from.distance(to)}" == "2000000001"
  expect from.distance_decimal(to, 0) == "2000000001"
}

test "a distance overflows only if it exists and doesn't fit" {
  expect grid(0, 0).distance(grid(Int.max_value(), 0)) == whole(Int.max_value())
  expect grid(-1, 0).distance(grid(Int.max_value(), 0)) fails :overflow

  // These are an octagon's side, times 2^63.
  corner = sqrt(2).mul(whole(1 << 62))
  expect grid(Int.min_value(), 0).distance(point(corner.neg(), corner)) fails :no_exact_root
}

// The first square is a prime that's beyond an Int, and the second has small factors.
test "a distance can be too hard even between points of Ints" {
  expect grid(0, 0).distance(grid(10_000_000_000, 19)) fails :root_too_hard
  expect grid(0, 0).distance(grid(10_000_000_000, 1)) fails :overflow
}

// These digits are from Python's decimal module.
test "a distance has digits even where the exact one is refused" {
  expect grid(0, 0).distance_decimal(point(sum_of_roots<Int>(primes[..14]), whole(1)), 15)
    == "58.232937117989715"
  expect grid(0, 0).distance_decimal(grid(10_000_000_000, 19), 8) == "10000000000.00000001"
}

test "a distance's digits overflow only if they don't fit" {
  expect grid(0, 0).distance_decimal(grid(1, 1), 18) == "1.414213562373095048"
  expect grid(0, 0).distance_decimal(grid(1, 1), each(19, 1 << 50)) fails :overflow

  // This is a little more than the largest Int.
  far = grid(Int.max_value(), 1)
  expect grid(0, 0).distance_decimal(far, 0, :half_up) == "{Int.max_value()}"
  expect grid(0, 0).distance_decimal(far, 0, :up) fails :overflow
}

test "zero's places aren't limited, and nor are a big.Integer's" {
  expect grid(1, 2).distance_decimal(grid(1, 2), 200) == "0.{"0".repeat(200)}"

  (zero, one) = (Surd<Integer>.whole(0), Surd<Integer>.whole(1))
  expect point(zero, one).distance_decimal(point(one, zero), 200)
    == Surd<Integer>.sqrt(2).decimal(200)
}
