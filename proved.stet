// The spec's rules, in terms of the calls that other programs make.

import big { Integer }
import ./surds { Point, Surd, Whole, is_proper }
import ./theory/comparisons
import ./theory/distances { squared_distance }
import ./theory/independence
import ./theory/laws
import ./theory/numbers { Number }
import ./theory/roundings { is_rounded }
import ./theory/squares { is_square_root }

// Two numbers are equal here if their difference is neither above 0 nor below it.
pub proof fn equal_numbers_print_the_same<T: Whole>(a: Surd<T>, b: Surd<T>) {
  claim (a.number().compare(b.number()) == 0) == (a == b)
  claim if a == b { a.text() == b.text() }

  independence.equal_sizes_are_equal(a.number(), b.number())
  a.has_one_form(b)
}

// The product can't overflow, however large its working is.
pub fn times_its_reciprocal_is_one<T: Whole>(value: Surd<T>, max_roots: Size) -> Bool {
  claim if is_proper<T>() { succeeds and result }

  reciprocal = value.reciprocal(max_roots) catch _ { return true }
  one = Surd<T>.whole(1)
  proof laws.equals_is_transitive(
    one.number(),
    Number.whole(1),
    value.number().times(reciprocal.number()),
  )
  product = value.mul(reciprocal)
  proof {
    laws.equals_is_transitive(
      product.number(),
      value.number().times(reciprocal.number()),
      one.number(),
    )
    product.has_one_form(one)
  }

  product == one
}

// Sorting by `compare` never contradicts itself, so no path is both longer and shorter than
// another.
pub fn order_is_consistent<T: Whole>(a: Surd<T>, b: Surd<T>, c: Surd<T>) -> Bool {
  claim result

  proof {
    comparisons.is_antisymmetric(a.number(), b.number())
    comparisons.is_transitive(a.number(), b.number(), c.number())
    equal_numbers_print_the_same(a, b)
  }

  order = a.compare(b)
  b.compare(a) == -order
    and (order == 0) == (a == b)
    and (order > 0 or b.compare(c) >= 0 or a.compare(c) < 0)
}

// This checks the theory's own definitions, against an order that needs only integers.
pub fn root_is_above_just_the_smaller_fractions<T: Whole>(
  n: Int,
  numerator: Int,
  denominator: Int,
) -> Bool {
  require n >= 0, numerator >= 0, denominator >= 1
  claim if succeeds {
    result == (n * denominator * denominator > numerator * numerator)
  }

  root = Surd<T>.sqrt(n)
  fraction = Surd<T>.fraction(numerator, denominator)
  proof comparisons.of_square_root(root.number(), n, fraction.number(), numerator, denominator)
  root.compare(fraction) > 0
}

// Each failure that's allowed here says that the root exists, or was never looked for.
pub fn root_of_a_square_has_no_sign<T: Whole>(value: Surd<T>, max_roots: Size) -> Bool {
  claim if succeeds { result }
  claim if fails {
    fails :overflow or fails :too_many_nested_roots(_) or fails :root_too_hard
  }

  square = value.mul(value)
  size = if value.sign() < 0 { value.neg() } else { value }
  proof {
    squares.size_is_root(value.number(), size.number(), square.number())
    squares.are_never_negative(size.number(), square.number())
    squares.root_is_unique(size.number(), square.number())
  }

  root = square.square_root(max_roots)
  proof size.has_one_form(root)
  root == size
}

// A root's digits are defined by comparing squares. This checks that against an exact root's own.
pub proof fn a_root_has_its_own_digits<T: Whole>(
  value: Surd<T>,
  root: Surd<T>,
  digits: Integer,
  places: Size,
  rounding: Round,
) {
  spec scale = big.power(10, places)

  claim if is_square_root(root.number(), value.number()) {
    is_rounded(digits.value(), value.number(), scale, rounding, :root)
      == is_rounded(digits.value(), root.number(), scale, rounding, :itself)
  }

  if is_square_root(root.number(), value.number()) {
    roundings.of_exact_root(digits.value(), value.number(), root.number(), scale, rounding)
  }
}

// It's refused from both ends or from neither, and for the same reason.
pub fn distance_is_the_same_from_either_end<T: Whole>(
  a: Point<T>,
  b: Point<T>,
  max_roots: Size,
) -> Bool {
  claim result

  proof a.has_one_squared_distance(b)
  there = a.distance(b, max_roots) catch problem {
    _ = b.distance(a, max_roots) catch other { return other == problem }
    return false
  }

  back = b.distance(a, max_roots) catch _ { return false }
  there == back
}

pub fn digits_are_the_same_from_either_end<T: Whole>(
  a: Point<T>,
  b: Point<T>,
  places: Size,
  rounding: Round,
) -> Bool {
  claim result

  proof a.has_the_same_sides(b)
  there: Text? = a.distance_decimal(b, places, rounding) catch _ { none }
  back: Text? = b.distance_decimal(a, places, rounding) catch _ { none }
  there == back
}

// Different points are never 0 apart, however close, and equal ones are never refused.
pub fn distance_is_zero_just_between_equal_points<T: Whole>(
  a: Point<T>,
  b: Point<T>,
  max_roots: Size,
) -> Bool {
  claim if succeeds { result }
  claim if is_proper<T>() and a == b { succeeds }

  proof {
    a.x.has_one_form(b.x)
    a.y.has_one_form(b.y)
    distances.is_zero_just_between_equals(a.position(), b.position())
  }

  distance = a.distance(b, max_roots)
  proof squares.root_has_the_same_sign(
    distance.number(),
    squared_distance(a.position(), b.position()),
  )

  distance.sign() == if a == b { 0 } else { 1 }
}

// The claims about overflow go by `from_big`, so this says that it has each type's whole range.
pub proof fn each_type_has_its_own_range(n: Integer) {
  claim (i32.from_big(n) is not none) == (-(1 << 31) <= n.value() < 1 << 31)
  claim (Int.from_big(n) is not none) == (-(1 << 63) <= n.value() < 1 << 63)
  claim (i128.from_big(n) is not none) == (-(1 << 127) <= n.value() < 1 << 127)
  claim Integer.from_big(n) == n
  claim i32.is_bounded and Int.is_bounded and i128.is_bounded and not Integer.is_bounded
  claim i32.has_largest and Int.has_largest and i128.has_largest and not Integer.has_largest
  claim i32.has_smallest and Int.has_smallest and i128.has_smallest and not Integer.has_smallest
}

pub proof fn each_type_is_proper() {
  claim is_proper<i32>() and is_proper<Int>() and is_proper<i128>() and is_proper<Integer>()
}

// A generic function is only proved for the types that it's called with. But one that a public
// function with no claims calls is proved for every type, so this calls them all.
pub fn call_everything<T: Whole, U: Whole>() {
  (a, b) = (Surd<T>.sqrt(2), Surd<T>.fraction(1, 3))
  _ = (times_its_reciprocal_is_one(a, 1), root_of_a_square_has_no_sign(a, 1))
  _ = (order_is_consistent(a, b, a), root_is_above_just_the_smaller_fractions<T>(2, 7, 5))
  _ = Surd.sum([a.add(b), a.sub(b), a.div(b), a.neg(), Surd.from_integer(b.denominator())])
  _ = (a.sign(), a.compare(b), a.floor(), a.ceiling(), a.decimal(2), a.max_places())
  _ = (a.square_root(), a.root_floor(), a.root_ceiling(), a.root_decimal(2), a.root_max_places())
  _ = (a.terms(), a.is_rational())
  _ = a.convert<U>()

  (from, to) = (Point { x: a, y: b }, Point { x: b, y: a })
  _ = (from.distance(to), from.distance_decimal(to, 2))
  _ = distance_is_the_same_from_either_end(from, to, 1)
  _ = digits_are_the_same_from_either_end(from, to, 2, :down)
  _ = distance_is_zero_just_between_equal_points(from, to, 1)
}
