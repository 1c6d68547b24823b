// The four operations.

part of surds

pub fn Surd.neg(self) -> Surd<T> fails Problem {
  spec exact = @number().negated()

  claim succeeds == fits<T>(exact)
  claim if succeeds { result.number().equals(exact) } else { fails :overflow }

  Surd.checked(@value.neg())
}

pub fn Surd.add(self, other: Surd<T>) -> Surd<T> fails Problem {
  spec exact = @number().plus(other.number())

  claim succeeds == fits<T>(exact)
  claim if succeeds { result.number().equals(exact) } else { fails :overflow }

  Surd.checked(@value.add(other.value))
}

pub fn Surd.sub(self, other: Surd<T>) -> Surd<T> fails Problem {
  spec exact = @number().minus(other.number())

  claim succeeds == fits<T>(exact)
  claim if succeeds { result.number().equals(exact) } else { fails :overflow }

  Surd.checked(@value.sub(other.value))
}

pub fn Surd.mul(self, other: Surd<T>) -> Surd<T> fails Problem {
  spec exact = @number().times(other.number())

  claim succeeds == fits<T>(exact)
  claim if succeeds { result.number().equals(exact) } else { fails :overflow }

  Surd.checked(@value.mul(other.value))
}

// Divides, and clears the roots from the denominator.
//
// A divisor with k independent roots can give an answer with 2^k terms of 2^k digits each, and
// there's no telling whether it fits until its reciprocal is worked out. So one with more than
// `max_roots` is refused. √2 + √3 + √6 has two, since √6 is √2·√3.
pub fn Surd.div(self, divisor: Surd<T>, max_roots: Size = default_max_roots) -> Surd<T>
    fails Problem {
  claim if succeeds {
    divisor.number().times(result.number()).equals(@number()) and fits<T>(result.number())
  }

  claim (fails :division_by_zero) == divisor.number().equals(Number.whole(0))
  claim if fails {
    fails :division_by_zero or fails :too_many_roots(_) or fails :overflow
  }

  claim every exact: Number {
    if is_proper<T>() and divisor.number().times(exact).equals(@number()) and fits<T>(exact) {
      never (fails :overflow)
    }
  }

  if divisor.is_zero() { fail :division_by_zero }
  if conjugates.has_more_independent_roots(divisor.value.numerator, max_roots) {
    fail :too_many_roots(max_roots)
  }

  reciprocal = divisor.value.reciprocal()
  spec product = @number().times(reciprocal.value())
  proof laws.reciprocal_divides(@number(), divisor.number(), reciprocal.value(), product)

  // A long reciprocal can make each of the product's many terms as long, so a few are tried first.
  is_long = T.from_big(reciprocal.denominator.to_integer()) is none
  if is_long and not share_a_denominator<T>(samples.of_product(@value, reciprocal)) {
    proof equals_keeps_overflow<T>(product)
    fail :overflow
  }

  quotient = @value.mul(reciprocal)
  proof laws.reciprocal_divides(@number(), divisor.number(), reciprocal.value(), quotient.value())
  Surd.checked(quotient)
}

// Returns 1 divided by the number. See `div` for `max_roots`.
pub fn Surd.reciprocal(self, max_roots: Size = default_max_roots) -> Surd<T> fails Problem {
  claim if succeeds {
    @number().times(result.number()).equals(Number.whole(1)) and fits<T>(result.number())
  }

  claim (fails :division_by_zero) == @number().equals(Number.whole(0))
  claim if fails {
    fails :division_by_zero or fails :too_many_roots(_) or fails :overflow
  }

  claim every exact: Number {
    if is_proper<T>() and @number().times(exact).equals(Number.whole(1)) and fits<T>(exact) {
      never (fails :overflow)
    }
  }

  one = Surd<T> { value: Quotient.whole(Integer.from_int(1)) }
  prove one.number() == Number.whole(1)
  one.div(self, max_roots)
}
