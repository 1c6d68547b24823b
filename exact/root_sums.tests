// Builds a sum from (coefficient, radicand) pairs.
fn sum_of(pairs: [(Int, u64)]) -> RootSum {
  var sum = RootSum.zero()
  for (coefficient, radicand) in pairs {
    term = Term { coefficient: Integer.from_int(coefficient), radicand: Nat.from_u64(radicand) }
    sum = sum.add(RootSum.of(term))
  }

  sum
}

test "like terms are gathered in order, and those that cancel are dropped" {
  sum = sum_of([(1, 6), (2, 2), (5, 1), (-1, 6), (1, 2), (0, 3)])
  expect sum.terms.map(term => "{term.coefficient} {term.radicand}") == ["5 1", "3 2"]
  expect sum.add(sum.neg()).is_zero()
}

test "a factor that two radicands share comes out of their product" {
  expect sum_of([(2, 6)]).mul(sum_of([(-3, 10)])) == sum_of([(-12, 15)])
}

test "a product's terms are gathered too" {
  sum = sum_of([(1, 2), (1, 3)])
  expect sum.mul(sum) == sum_of([(5, 1), (2, 6)])
  expect sum.mul(sum_of([(1, 2), (-1, 3)])) == sum_of([(-1, 1)])
  expect sum.mul(RootSum.zero()).is_zero()
}

test "only a sum without roots is an integer" {
  expect RootSum.zero().to_integer() == Integer.from_int(0)
  expect sum_of([(-4, 1)]).to_integer() == Integer.from_int(-4)
  expect sum_of([(1, 2)]).to_integer() is none
  expect sum_of([(1, 1), (1, 2)]).to_integer() is none
}
