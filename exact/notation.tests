fn fraction(numerator: Int, denominator: Int) -> Quotient {
  Quotient.fraction(Integer.from_int(numerator), Integer.from_int(denominator))
}

test "a fraction is in lowest terms, with its sign in front" {
  expect expression(fraction(6, -8)) == "-3/4"
  expect expression(fraction(-6, -3)) == "2"
  expect expression(fraction(0, -7)) == "0"
  expect expression(fraction(1, 6).add(fraction(1, 3))) == "1/2"
}

test "a root has no square factor, and no coefficient of 1" {
  expect [0, 1, 2, 72, 81].map(n => expression(Quotient.sqrt(n))) == ["0", "1", "√2", "6√2", "9"]
  expect expression(Quotient.sqrt(2).neg()) == "-√2"
  expect expression(Quotient.sqrt(18).mul(fraction(-1, 6))) == "-√2/2"
}

test "positive terms come first, over one denominator" {
  sqrt2 = Quotient.sqrt(2)
  sqrt6 = Quotient.sqrt(6)
  expect expression(sqrt6.sub(sqrt2).mul(fraction(1, 4))) == "(√6 - √2)/4"
  expect expression(sqrt6.add(sqrt2).add(fraction(-1, 3))) == "(3√2 + 3√6 - 1)/3"
  expect expression(fraction(-1, 1).sub(sqrt2)) == "-1 - √2"
}
