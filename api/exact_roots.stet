// A number's exact square root.

part of surds

// Returns the square root, if that's a sum of fractions times roots of whole numbers. Otherwise it
// fails with :no_exact_root, and `root_decimal` can still give the root's digits.
//
// Each independent root can triple the work, so `max_roots` limits them as it does for `div`. A
// number that's beyond an Int may fail with :root_too_hard, and README.md says when.
pub fn Surd.square_root(self, max_roots: Size = default_max_roots) -> Surd<T> fails Problem {
  claim (fails :negative_root) == (@number().sign() < 0)
  claim if succeeds {
    is_square_root(result.number(), @number()) and fits<T>(result.number())
  }

  claim if fails :no_exact_root { not has_square_root(@number()) }
  claim if fails :overflow or fails :root_too_hard { has_square_root(@number()) }
  claim never fails :division_by_zero
  claim never fails :too_many_roots(_)
  claim every root: Number {
    if is_square_root(root, @number()) and fits<T>(root) { never (fails :overflow) }
  }

  if @sign() < 0 { fail :negative_root }
  checked_root<T>(@value, max_roots)
}

// Only the root has to fit in a T, and not the value.
fn checked_root<T: Whole>(value: Quotient, max_roots: Size) -> Surd<T> fails Problem {
  proved require value.value().sign() >= 0
  claim if succeeds {
    is_square_root(result.number(), value.value()) and fits<T>(result.number())
  }

  claim if fails {
    fails :too_many_nested_roots(_)
      or fails :no_exact_root
      or fails :root_too_hard
      or fails :overflow
  }

  claim if fails :no_exact_root { not has_square_root(value.value()) }
  claim if fails :overflow or fails :root_too_hard { has_square_root(value.value()) }
  claim every root: Number {
    if is_square_root(root, value.value()) and fits<T>(root) { never (fails :overflow) }
  }

  claim if is_proper<T>() and value.numerator.is_zero() { succeeds }

  // So the same value is always refused in the same way.
  claim if conjugates.has_more_independent_roots(value.numerator, max_roots) {
    fails :too_many_nested_roots(limit) and limit == max_roots
  } else {
    (never (fails :too_many_nested_roots(_)))
      and (fails :root_too_hard) == (square_roots.square_root(value) is :too_hard)
  }

  if conjugates.has_more_independent_roots(value.numerator, max_roots) {
    fail :too_many_nested_roots(max_roots)
  }

  match square_roots.square_root(value) {
    :exact(root) => {
      proof squares.root_is_unique(root.value(), value.value())
      Surd.checked(root)
    }
    :inexact => fail :no_exact_root
    :too_hard => fail :root_too_hard
  }
}
