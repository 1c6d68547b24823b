// Dividing, and each way that it can fail.

import big { Integer }
import surds { Surd }
import ./overlaps { Terms, independent_roots, sum_of }
import ./helpers { fraction, primes, sqrt, sum_of_roots, whole }

test "dividing clears the roots from the denominator" {
  expect "{fraction(-2, 3).reciprocal()}" == "-3/2"
  expect "{sqrt(2).reciprocal()}" == "√2/2"
  expect "{whole(1).add(sqrt(2)).reciprocal()}" == "√2 - 1"
  expect "{sum_of_roots<Int>([1, 2, 3]).reciprocal()}" == "(2 + √2 - √6)/4"
  expect "{sum_of_roots<Int>([2, 3, 5]).reciprocal()}" == "(3√2 + 2√3 - √30)/12"
  expect "{sqrt(3).add(sqrt(2)).div(sqrt(3).sub(sqrt(2)))}" == "5 + 2√6"
}

test "a quotient has a floor and digits" {
  quotient = sqrt(7).add(sqrt(5)).div(sqrt(7).sub(sqrt(5)))
  expect "{quotient}" == "6 + √35" and quotient.floor() == 11
  expect quotient.decimal(6) == "11.916079" and quotient.max_places() == 17
}

test "radicands that overlap in every way are cleared" {
  value = sum_of_roots<Integer>([6, 10, 15, 14, 21, 35, 210])
  expect value.mul(value.reciprocal()) == Surd.whole(1)
}

test "dividing by zero is refused, however the zero was made" {
  expect whole(0).reciprocal() fails :division_by_zero
  expect whole(0).div(sqrt(8).sub(sqrt(2)).sub(sqrt(2))) fails :division_by_zero
}

test "a value times its reciprocal is one, even where the products are too large for the type" {
  value = whole(2_000_000_011).add(sqrt(2)).mul(fraction(1, 3_000_000_019))
  expect value.mul(value.reciprocal()) == whole(1)
  expect value.reciprocal().reciprocal() == value
}

test "a quotient that fits is returned, even if the divisor's reciprocal doesn't fit" {
  value = sum_of_roots<Int>(primes[..7])
  expect value.reciprocal() fails :overflow
  expect value.mul(sqrt(6)).div(value) == sqrt(6)
}

test "a divisor is limited by its independent roots, and not by its terms" {
  expect sum_of_roots<Int>(primes).reciprocal() fails :too_many_roots(12)
  expect sum_of_roots<Int>([2, 3, 5]).reciprocal(max_roots: 2) fails :too_many_roots(2)
  expect whole(2).reciprocal(max_roots: 0) == fraction(1, 2)

  value = sum_of_roots<Int>([1, 6, 10, 15])
  expect value.reciprocal(max_roots: 1) fails :too_many_roots(1)
  expect value.reciprocal(max_roots: 2).mul(value) == whole(1)
}

test "a divisor is refused just if it has more independent roots than the limit" (terms: Terms) {
  (value, count) = (sum_of(terms), independent_roots(terms))
  if value.is_zero() { return }
  expect value.reciprocal(max_roots: count).mul(value) == Surd.whole(1)
  if count > 0 {
    expect value.reciprocal(max_roots: count - 1) fails :too_many_roots(count - 1)
  }
}
