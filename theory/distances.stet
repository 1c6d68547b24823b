// What the claims mean by the square of a distance, and some laws about it.

import ./comparisons
import ./independence
import ./laws
import ./numbers { Number }
import ./sign_laws
import ./squares { is_square_root }
import ./sums { multiple }

// A point in the plane.
pub spec data Position { x: Number, y: Number }

// The sum of the two differences' squares.
pub spec fn squared_distance(a: Position, b: Position) -> Number {
  sum_of_squares(a.x.minus(b.x), a.y.minus(b.y))
}

pub spec fn sum_of_squares(x: Number, y: Number) -> Number { x.times(x).plus(y.times(y)) }

// A square is above 0 unless it's 0's, so two of them can't cancel.
pub proof fn sign_of_squares(x: Number, y: Number) {
  claim sum_of_squares(x, y).sign() == if x.sign() == 0 and y.sign() == 0 { 0 } else { 1 }

  (xx, yy) = (x.times(x), y.times(y))
  (first, second) = (multiple(xx.sum, yy.denominator), multiple(yy.sum, xx.denominator))

  // Neither square is negative, and nor is it over their common denominator.
  sign_laws.of_product(x.sum, x.sum)
  sign_laws.of_product(y.sum, y.sum)
  sign_laws.of_multiple(xx.sum, first, yy.denominator)
  sign_laws.of_multiple(yy.sum, second, xx.denominator)
  sign_laws.of_sum(first, second)
}

pub proof fn is_zero_just_between_equals(a: Position, b: Position) {
  claim squared_distance(a, b).sign() == if a.x.equals(b.x) and a.y.equals(b.y) { 0 } else { 1 }

  sign_of_squares(a.x.minus(b.x), a.y.minus(b.y))
  independence.equal_sizes_are_equal(a.x, b.x)
  independence.equal_sizes_are_equal(a.y, b.y)
}

pub proof fn is_symmetric(a: Position, b: Position) {
  claim squared_distance(a, b).equals(squared_distance(b, a))

  (dx, dy, back_x, back_y) = (a.x.minus(b.x), a.y.minus(b.y), b.x.minus(a.x), b.y.minus(a.y))
  order_keeps_square(a.x, b.x)
  order_keeps_square(a.y, b.y)
  laws.plus_keeps_equal(dx.times(dx), dy.times(dy), back_x.times(back_x), back_y.times(back_y))
}

proof fn order_keeps_square(a: Number, b: Number) {
  claim a.minus(b).times(a.minus(b)).equals(b.minus(a).times(b.minus(a)))

  squares.of_multiple(a.minus(b).sum, b.minus(a).sum, -1)
}

// The square can be worked out a step at a time, with any equal number standing in at each.
pub proof fn follows_its_steps(
  a: Position,
  b: Position,
  dx: Number,
  dy: Number,
  dx_squared: Number,
  dy_squared: Number,
  total: Number,
) {
  spec (x, y) = (a.x.minus(b.x), a.y.minus(b.y))

  require dx.equals(x), dx_squared.equals(dx.times(dx))
  require dy.equals(y), dy_squared.equals(dy.times(dy))
  require total.equals(dx_squared.plus(dy_squared))

  claim total.equals(squared_distance(a, b)) and total.sign() >= 0

  squares.equals_keeps_square(dx, x, dx_squared)
  squares.equals_keeps_square(dy, y, dy_squared)  // The same goes for y.
  laws.plus_keeps_equal(dx_squared, dy_squared, x.times(x), y.times(y))
  laws.equals_is_transitive(total, dx_squared.plus(dy_squared), squared_distance(a, b))
  comparisons.equal_signs(total, squared_distance(a, b))
  sign_of_squares(x, y)
}
