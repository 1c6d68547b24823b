import big { Integer }
import ./root_sums { Term }

const radicands: List<Int> = [2, 3, 5, 6, 7, 10, 14, 15, 21, 30, 35, 11]

fn term(coefficient: Integer, radicand: Int) -> RootSum {
  RootSum.of(Term.whole(coefficient).mul(Term.sqrt(radicand)))
}

fn sum_of(parts: [(i8, u8)]) -> RootSum {
  var sum = RootSum.zero()
  for (coefficient, pick) in parts {
    sum = sum.add(term(Integer.from_int(coefficient), radicands[Int(pick) % radicands.size]))
  }

  sum
}

test "squaring and narrowing agree" (parts: List<(i8, u8)>, whole: i8) {
  sum = sum_of(parts).add(term(Integer.from_int(whole), 1))
  expected = if sum.is_zero() { 0 } else { sign_by_narrowing(sum) }
  expect sign_by_squaring(sum) == expected and sign(sum) == expected
}

test "multiplying by a tiny number keeps or flips the sign" (parts: List<(i8, u8)>) {
  // This is about -0.318, so its powers shrink, and change sign each time.
  small = sum_of([(1, 0), (-1, 1)])
  var sum = sum_of(parts)
  expected = sign(sum)
  for _ in 0..61 { sum = sum.mul(small) }

  expect sign(sum) == -expected
  if expected != 0 {
    expect bounds.enclose(sum, 32).sign() is none
    expect sign_by_narrowing(sum) == -expected
  }
}

test "a tiny sum is settled when all of its terms share a root" {
  // 26102926097/18457556052 is just above √2.
  sum = term(Integer.from_int(26_102_926_097), 5).add(term(Integer.from_int(-18_457_556_052), 10))
  expect bounds.enclose(sum, 32).sign() is none
  expect sign(sum) == 1 and sign(sum.neg()) == -1
}
