// Points in the plane, and the distances between them.

part of surds

// A point in the plane.
pub data Point<T: Whole = Int> { x: Surd<T>, y: Surd<T> }

// The point, as claims see it.
internal spec fn Point.position(self) -> Position { Position { x: @x.number(), y: @y.number() } }

// Returns the straight distance to another point. It fails as `square_root` would on the distance's
// square, whose independent roots are the ones that `max_roots` limits. But that square is never
// negative, and doesn't have to fit in a T.
pub fn Point.distance(self, other: Point<T>, max_roots: Size = default_max_roots) -> Surd<T>
    fails Problem {
  spec exact = squared_distance(@position(), other.position())

  claim if succeeds {
    is_square_root(result.number(), exact) and fits<T>(result.number())
  }

  claim if fails {
    fails :too_many_nested_roots(_)
      or fails :no_exact_root
      or fails :root_too_hard
      or fails :overflow
  }

  claim if fails :no_exact_root { not has_square_root(exact) }
  claim if fails :overflow or fails :root_too_hard { has_square_root(exact) }
  claim every root: Number {
    if is_square_root(root, exact) and fits<T>(root) { never (fails :overflow) }
  }

  claim if is_proper<T>() and exact.sign() == 0 { succeeds }

  square = @square_of_distance(other)
  proof {
    squares.equals_have_the_same_roots(square.value(), exact)
    comparisons.equal_signs(square.value(), exact)
    independence.zero_has_no_terms(square.value().sum)
    forms.is_zero_only_without_terms(square)
  }

  checked_root<T>(square, max_roots)
}

// Writes the distance as `root_decimal` would, so it doesn't have to simplify. Only its digits have
// to fit in a T.
pub fn Point.distance_decimal(self, other: Point<T>, places: Size, rounding: Round = :down) -> Text
    fails Problem {
  spec exact = squared_distance(@position(), other.position())

  claim if is_proper<T>() { succeeds == digits_fit<T>(exact, places, rounding, :root) }
  claim if fails { fails :overflow }
  claim if is_proper<T>() and succeeds {
    any digits: Integer {
      is_rounded(digits.value(), exact, big.power(10, places), rounding, :root)
        and result == notation.decimal(digits, places)
    }
  }

  (dx, dy) = @sides(other)
  proof roundings.equals_round_alike(
    sum_of_squares(dx.value(), dy.value()),
    exact,
    big.power(10, places),
    rounding,
    :root,
  )
  notation.decimal(checked_digits<T>(:distance(dx, dy), places, rounding).to_big(), places)
}

fn Point.square_of_distance(self, other: Point<T>) -> Quotient {
  spec exact = squared_distance(@position(), other.position())

  claim result.value().equals(exact) and result.value().sign() >= 0

  (dx, dy) = @sides(other)
  square = hypotenuse.square(dx, dy)
  proof laws.equals_is_transitive(square.value(), sum_of_squares(dx.value(), dy.value()), exact)
  square
}

// Returns how far it is across and up, with either sign.
fn Point.sides(self, other: Point<T>) -> (Quotient, Quotient) {
  claim sum_of_squares(result.0.value(), result.1.value())
    .equals(squared_distance(@position(), other.position()))

  (dx, dy) = (hypotenuse.side(@x.value, other.x.value), hypotenuse.side(@y.value, other.y.value))
  proof distances.goes_by_sizes(@position(), other.position(), dx.value(), dy.value())
  (dx, dy)
}
