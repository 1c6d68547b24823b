// Signs and comparisons.

import big { Integer }
import surds { Surd }
import ./overlaps { Terms, sum_of }
import ./helpers {
  Exact, cut_root, fraction, largest_int, power, primes, smallest_int, sqrt, sum_of_roots,
  tiny_power, whole,
}

test "numbers are put in order" {
  expect [sqrt(2).neg(), whole(0), sqrt(2)].map(value => value.sign()) == [-1, 0, 1]
  expect sum_of_roots<Int>([10, 11]).compare(sum_of_roots([5, 18])) == 1
  expect sum_of_roots<Int>([2, 8]).compare(sqrt(18)) == 0
  expect fraction(1, 3).compare(fraction(1, 2)) == -1
}

test "a comparison doesn't overflow where the difference would" {
  expect whole(largest_int).compare(whole(smallest_int)) == 1
  expect fraction(1, largest_int).compare(fraction(1, largest_int - 1)) == -1
}

test "the best fractions for √2 fall on alternate sides of it, up to the largest Int" {
  var p = 1, q = 1, side = -1
  while p < largest_int / 3 {
    (p, q) = (p + 2 * q, p + q)
    side = -side
    expect fraction(p, q).compare(sqrt(2)) == side and sqrt(2).compare(fraction(p, q)) == -side
  }
}

// Splitting 0..2^k by the parity of their bits gives two sums whose difference is a kth difference
// of √x, which is tiny. The even sum is always the smaller, since √x's derivatives alternate in
// sign.
test "paths of up to 64 steps are ordered, though they agree to over 60 digits" {
  offsets = List.filled_by(1 << each(2..=7), i => i)
  even = offsets.filter(i => i.count_ones() % 2 == 0).map(i => 1_000_000_000_000 + i)
  odd = offsets.filter(i => i.count_ones() % 2 == 1).map(i => 1_000_000_000_000 + i)
  expect sum_of_roots<Int>(even).compare(sum_of_roots(odd)) == -1
  expect sum_of_roots<Int>(odd).compare(sum_of_roots(even)) == 1
}

// Three roots are settled by squaring, and ten by narrowing the bounds.
test "numbers that agree to thousands of digits are ordered, with few roots or many" {
  n = each(100, 101, 500, 501, 2000, 2001, 8000, 8001)
  value = sum_of_roots<Integer>(primes[..each(3, 10)])
  nudged = value.add(value.mul(tiny_power(n)))
  side = if n % 2 == 0 { 1 } else { -1 }
  expect nudged.compare(value) == side and value.compare(nudged) == -side
}

test "squaring settles a number against its own first 50 places" (terms: Terms) {
  value = sum_of(terms)
  scale = Surd.from_integer(Integer.from_int(10).pow(50))
  below = Surd.from_integer(value.scaled(50, :floor)).div(scale)
  expect value.compare(below) == if value.is_rational() { 0 } else { 1 }
  expect value.compare(below.add(scale.reciprocal())) == -1
}

// The gaps go from what the first estimate settles to what none does.
test "a long number is ordered against one that agrees with it to any length" {
  long = cut_root(3, 3000).add(Exact.sqrt(2).sub(Surd.sqrt(5)).mul(cut_root(7, 2000)))
  gap = Exact.sqrt(each(1, 2, 11)).div(power(10, each(10, 38, 39, 150, 600, 9000)))
  expect long.compare(long.add(gap)) == -1 and long.compare(long.sub(gap)) == 1
}
