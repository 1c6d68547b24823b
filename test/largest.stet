// Runs large sums, divisions, roots, distances and decimals. The proofs are about calls that
// return, so this is what shows that these do.

import big { Integer }
import surds { Point, Surd }
import ../tests/helpers { Exact, check, primes, sum_of_roots }

fn main() {
  one = Exact.whole(1)

  large = Surd.sum(primes[..12].map(n => Exact.sqrt(Int.max_value() - 2 * n * n)))
  check("dividing by 12 large roots", large.reciprocal().mul(large) == one)

  many = sum_of_roots<Integer>(primes[..13])
  check("refusing 13 roots", (many.reciprocal().is_zero() catch :too_many_roots(12) { true }))
  check("allowing 13 roots", many.reciprocal(max_roots: 13).mul(many) == one)

  check(
    "overflowing with 12 large roots",
    (large.convert<Int>().reciprocal().is_zero() catch :overflow { true }),
  )
  check("finding the most places", large.convert<i128>().max_places() == 27)

  diagonals = List.filled_by(100_000, n => Surd<Int>.sqrt(1 + n * n))
  cosines = diagonals.map(length => length.reciprocal())
  check("overflowing with many denominators", Surd.sum(cosines).is_zero() catch :overflow { true })
  check("canceling many denominators", Surd.sum(cosines + cosines.map(x => x.neg())).is_zero())

  (long, short) = (Surd.sum(diagonals[..10_000]), Surd.sum(diagonals[1000..1012]))
  check("overflowing with a long dividend", long.div(short).is_zero() catch :overflow { true })

  // These digits are from Python's integer square root.
  total = Surd.sum(List.filled_by(1_000_001, n => Exact.sqrt(n)))
  check("adding up a million roots", total.decimal(9) == "666667166.458822108")
  check(
    "comparing that total",
    total.compare(Surd.fraction(666_667_166_458_822_108, 1_000_000_000)) == 1,
  )
  check("a million digits", Exact.sqrt(2).decimal(1_000_000).ends_with("20441930169048412043"))

  // These digits are from Python too.
  side = Exact.whole(2).sub(Surd.sqrt(2))
  check("a root's million digits", side.root_decimal(1_000_000).ends_with("76717780606130246725"))
  check("the digits of that total's root", total.root_decimal(9) == "25819.898653147")
  check_exact_roots()
  check_distances()
}

fn check_exact_roots() {
  many = sum_of_roots<Integer>(primes[..13])
  check("a root with 13 terms", many.mul(many).square_root() == many)
  near = many.mul(many).add(Surd.whole(1))
  check("no root of 12 roots", near.square_root().is_zero() catch :no_exact_root { true })

  var full = Exact.whole(1)
  for i, prime in primes[..10] { full = full.mul(Exact.sqrt(prime).add(Surd.whole(i + 1))) }
  full = full.add(Surd.whole(1))
  check("a root with 1,024 terms", full.mul(full).square_root() == full)

  huge = Exact.from_integer(Integer.from_int(10).pow(1000).add_int(7))
  check("refusing 1,000 digits", huge.square_root().is_zero() catch :root_too_hard { true })
  longest = Exact.from_integer(Integer.from_int(10).pow(500_000).add_int(7))
  check("a square of a million digits", longest.mul(longest).square_root() == longest)
}

// These digits are from Python too.
fn check_distances() {
  (zero, one, half) = (Exact.whole(0), Exact.whole(1), Exact.sqrt(2).div(Surd.whole(2)))
  side = Point { x: one, y: zero }.distance_decimal(Point { x: half, y: half }, 1_000_000)
  check("a distance's million digits", side.ends_with("76717780606130246725"))

  origin = Point { x: zero, y: zero }
  many = sum_of_roots<Integer>(primes[..13])
  slant = Point { x: many.mul(Surd.whole(3)), y: many.mul(Surd.whole(-4)) }
  check("a distance with 13 terms", origin.distance(slant) == many.mul(Surd.whole(5)))

  far = Point { x: Surd.sum(List.filled_by(1000, n => Exact.sqrt(1 + (n + 1) * (n + 1)))), y: one }
  check("digits from 1,000 terms", origin.distance_decimal(far, 9) == "500503.633721210")
  farther = Point {
    x: Surd.sum(List.filled_by(100_000, n => Exact.sqrt(1 + (n + 1) * (n + 1)))),
    y: one,
  }

  check("digits from 100,000 terms", origin.distance_decimal(farther, 3) == "5000050005.936")
  check("refusing 1,000 terms", origin.distance(far).is_zero() catch :too_many_nested_roots(12) {
    true
  })
}
