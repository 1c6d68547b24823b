// What the claims mean by the square of a distance, and some laws about it.

import ./comparisons
import ./independence
import ./laws
import ./numbers { Number }
import ./sign_laws
import ./squares { is_square_root }
import ./sums { multiple, same }

// A point in the plane.
pub spec data Position { x: Number, y: Number }

// The sum of the two differences' squares.
pub spec fn squared_distance(a: Position, b: Position) -> Number {
  sum_of_squares(a.x.minus(b.x), a.y.minus(b.y))
}

pub spec fn sum_of_squares(x: Number, y: Number) -> Number { x.times(x).plus(y.times(y)) }

// A square is above 0 unless it's 0's, so two of them can't cancel.
pub proof fn sign_of_squares(x: Number, y: Number) {
  claim sum_of_squares(x, y).sign() == if x.sign() == 0 and y.sign() == 0 { 0 } else { 1 }

  (xx, yy) = (x.times(x), y.times(y))
  (first, second) = (multiple(xx.sum, yy.denominator), multiple(yy.sum, xx.denominator))

  // Neither square is negative, and nor is it over their common denominator.
  sign_laws.of_product(x.sum, x.sum)
  sign_laws.of_product(y.sum, y.sum)
  sign_laws.of_multiple(xx.sum, first, yy.denominator)
  sign_laws.of_multiple(yy.sum, second, xx.denominator)
  sign_laws.of_sum(first, second)
}

pub proof fn is_zero_just_between_equals(a: Position, b: Position) {
  claim squared_distance(a, b).sign() == if a.x.equals(b.x) and a.y.equals(b.y) { 0 } else { 1 }

  sign_of_squares(a.x.minus(b.x), a.y.minus(b.y))
  independence.equal_sizes_are_equal(a.x, b.x)
  independence.equal_sizes_are_equal(a.y, b.y)
}

// Whether two numbers are equal, but for their signs.
pub spec fn have_one_size(a: Number, b: Number) -> Bool { a.equals(b) or a.equals(b.negated()) }

pub proof fn order_keeps_size(a: Number, b: Number, there: Number, back: Number) {
  require have_one_size(there, a.minus(b)), have_one_size(back, b.minus(a))
  claim have_one_size(there, back)

  difference = a.minus(b)
  prove same(b.minus(a).sum, difference.negated().sum)
  size_is_transitive(there, difference, back)
}

pub proof fn size_is_transitive(a: Number, b: Number, c: Number) {
  require have_one_size(a, b), have_one_size(b, c)
  claim have_one_size(a, c)

  middle = if a.equals(b) { b } else { b.negated() }
  prove have_one_size(middle, c)
  laws.equals_is_transitive(a, middle, if middle.equals(c) { c } else { c.negated() })
}

// Only the differences' sizes matter, and not their signs or how they're written.
pub proof fn goes_by_sizes(a: Position, b: Position, dx: Number, dy: Number) {
  spec (x, y) = (a.x.minus(b.x), a.y.minus(b.y))

  require have_one_size(dx, x), have_one_size(dy, y)

  claim sum_of_squares(dx, dy).equals(squared_distance(a, b))

  size_keeps_square(dx, x)
  size_keeps_square(dy, y)  // The same goes for y.
  laws.plus_keeps_equal(dx.times(dx), dy.times(dy), x.times(x), y.times(y))
}

proof fn size_keeps_square(a: Number, b: Number) {
  require have_one_size(a, b)
  claim a.times(a).equals(b.times(b))

  if a.equals(b) {
    squares.equals_keeps_square(a, b, a.times(a))
  } else {
    squares.equals_keeps_square(a, b.negated(), a.times(a))
    squares.of_multiple(b.sum, b.negated().sum, -1)
  }
}

// The sum can be worked out a step at a time, with any equal number standing in at each.
pub proof fn follows_its_steps(x: Number, y: Number, xx: Number, yy: Number, total: Number) {
  require xx.equals(x.times(x)), yy.equals(y.times(y)), total.equals(xx.plus(yy))
  claim total.equals(sum_of_squares(x, y)) and total.sign() >= 0

  laws.plus_keeps_equal(xx, yy, x.times(x), y.times(y))
  laws.equals_is_transitive(total, xx.plus(yy), sum_of_squares(x, y))
  comparisons.equal_signs(total, sum_of_squares(x, y))
  sign_of_squares(x, y)
}
