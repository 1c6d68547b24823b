import ./tests/helpers { fraction, largest_int, series, smallest_int, sqrt, whole }

// Making numbers, adding and multiplying them, and the words of each failure. Every other subject
// has its own file in tests/.

test "a number that's reached in two ways is equal, and prints the same" {
  golden = whole(1).add(sqrt(5)).mul(fraction(1, 2))
  expect golden.mul(golden) == golden.add(whole(1))
  expect "{golden.mul(golden)}" == "(3 + √5)/2"
  expect sqrt(2).add(sqrt(8)) == sqrt(18)
  expect sqrt(18).sub(sqrt(8)).sub(sqrt(2)).is_zero()
  expect Set.of([sqrt(2).mul(sqrt(6)), sqrt(12), sqrt(3)]).size == 2
}

test "a number gives up its parts" {
  value = sqrt(24).sub(whole(3)).mul(fraction(1, 4))
  expect value.terms()
    == [Term { coefficient: -3, radicand: 1 }, Term { coefficient: 2, radicand: 6 }]
  expect value.denominator() == 4
  expect whole(0).terms().is_empty() and whole(0).denominator() == 1
  expect not value.is_rational() and sqrt(49).is_rational() and fraction(0, 3).is_rational()
}

test "what isn't a real number is refused" {
  expect fraction(1, 0) fails :division_by_zero
  expect fraction(0, 0) fails :division_by_zero
  expect sqrt(-1) fails :negative_root
}

test "a coefficient, a denominator or a radicand that's too large is overflow" {
  expect whole(largest_int).add(whole(1)) fails :overflow
  expect whole(smallest_int).neg() fails :overflow
  expect fraction(smallest_int, -1) fails :overflow
  expect fraction(1, smallest_int) fails :overflow
  expect fraction(1, largest_int).mul(fraction(1, 2)) fails :overflow
  expect sqrt(4_294_967_291).mul(sqrt(4_294_967_279)) fails :overflow
}

test "an answer that fits is returned, however large the working" {
  expect fraction(smallest_int, smallest_int) == whole(1)
  expect whole(-1).sub(whole(smallest_int)) == whole(largest_int)
  expect fraction(largest_int, 2).mul(fraction(6, largest_int)) == whole(3)
  expect fraction(1, largest_int).add(fraction(1, largest_int)) == fraction(2, largest_int)
  expect Surd.sum([whole(largest_int), whole(largest_int), whole(smallest_int)])
    == whole(largest_int - 1)
}

test "a sum of a list is its items added one by one" (radicands: List<u8>) {
  values = radicands.map(n => sqrt(n).mul(fraction(Int(n) % 5 - 2, Int(n) % 3 + 1)))
  var total = whole(0)
  for value in values { total = total.add(value) }
  expect Surd.sum(values) == total
}

test "a total that fits is given, however large the partial totals are" {
  values = series(10_000)
  expect "{Surd.sum(values + values[1..].map(value => value.neg()))}" == "1/2"
}

test "each problem says what went wrong" {
  expect "{Problem.overflow}" == "the answer doesn't fit the integer type"
  expect "{Problem.division_by_zero}" == "can't divide by zero"
  expect "{Problem.negative_root}" == "can't take the square root of a negative number"
  expect "{Problem.too_many_roots(3)}"
    == "the divisor has more independent roots than max_roots, which is 3"
  expect "{Problem.too_many_nested_roots(3)}"
    == "the number under the root has more independent roots than max_roots, which is 3"
  expect "{Problem.no_exact_root}"
    == "the square root isn't a sum of fractions times roots of whole numbers"
  expect "{Problem.root_too_hard}" == "the number is too large to find its square factors"
}
