// Shows how estimates change with their scale, and with sums and products.

import ./divisibility { greatest_common }
import ./order { estimate, floor_root, slack }
import ./products
import ./sums { Root, multiple, product, same }

pub proof fn of_same(a: [Root], b: [Root], scale: Int) {
  require same(a, b)
  claim estimate(a, scale) == estimate(b, scale)

  products.same_weighted(a, b, r => floor_root(r * scale * scale))
}

pub proof fn of_multiple(sum: [Root], factor: Int, scale: Int) {
  claim estimate(multiple(sum, factor), scale) == estimate(sum, scale) * factor

  products.weighted_multiple(sum, factor, r => floor_root(r * scale * scale))
}

pub proof fn slack_of_multiple(sum: [Root], factor: Int) {
  decreases sum.size
  claim slack(multiple(sum, factor)) == slack(sum) * factor.abs()

  if sum.last() is some(last) {
    rest = sum[..sum.size - 1]
    prove (last.coefficient * factor).abs() == last.coefficient.abs() * factor.abs()
    slack_of_multiple(rest, factor)
  }
}

pub proof fn one_more_term(sum: [Root], at: Int, scale: Int, root: Int) {
  require 0 <= at < sum.size, root >= 0
  require root * root <= sum[at].radicand * scale * scale < (root + 1) * (root + 1)
  claim estimate(sum[..at + 1], scale) == estimate(sum[..at], scale) + sum[at].coefficient * root
  claim slack(sum[..at + 1]) == slack(sum[..at]) + sum[at].coefficient.abs() * sum[at].radicand
}

pub proof fn smaller_square(a: Int, b: Int) {
  require b >= 0, a * a < b * b
  claim a < b
}

pub proof fn root_is_between(radicand: Int, scale: Int) {
  require radicand >= 1, scale >= 1
  claim scale <= floor_root(radicand * scale * scale) <= radicand * scale
}

proof fn root_scales(n: Int, times: Int) {
  require n >= 0, times >= 1
  claim times * floor_root(n) <= floor_root(n * times * times) < times * floor_root(n) + times

  (root, large) = (floor_root(n), floor_root(n * times * times))
  prove (times * root) * (times * root) <= n * times * times
}

proof fn error_is_weighted(coefficient: Int, error: Int, limit: Int) {
  require error.abs() <= limit
  claim (coefficient * error).abs() <= coefficient.abs() * limit
}

pub proof fn at_larger_scale(sum: [Root], scale: Int, times: Int) {
  require scale >= 1, times >= 1
  decreases sum.size
  claim (estimate(sum, scale * times) - times * estimate(sum, scale)).abs() <= times * slack(sum)

  if sum.last() is some(last) {
    at_larger_scale(sum[..sum.size - 1], scale, times)
    n = last.radicand * scale * scale
    root_scales(n, times)
    error_is_weighted(
      last.coefficient,
      floor_root(n * times * times) - times * floor_root(n),
      times * last.radicand,
    )
  }
}

pub proof fn is_limited(sum: [Root], scale: Int) {
  require scale >= 1
  decreases sum.size
  claim estimate(sum, scale).abs() <= scale * slack(sum)

  if sum.last() is some(last) {
    is_limited(sum[..sum.size - 1], scale)
    error_is_weighted(
      last.coefficient,
      floor_root(last.radicand * scale * scale),
      last.radicand * scale,
    )
  }
}

// √a·√b is g·√c, and rounding each root down only changes that a little.
proof fn roots_multiply(a: Int, b: Int, g: Int, c: Int, scale: Int) {
  require a >= 1, b >= 1, g >= 1, c >= 1, scale >= 1, g * g * c == a * b

  spec (x, y) = (floor_root(a * scale * scale), floor_root(b * scale * scale))
  spec z = floor_root(c * scale * scale)

  claim (g * scale * z - x * y).abs() <= 3 * a * b * scale

  (first, second) = (a * scale * scale, b * scale * scale)
  unit = g * scale
  prove first * second == unit * unit * (c * scale * scale)
  product_of_bounds(first, second, x, y)
  prove (unit * z) * (unit * z) <= first * second < (unit * z + unit) * (unit * z + unit)

  smaller_square(x * y, unit * z + unit)
  smaller_square(unit * z, (x + 1) * (y + 1))
  root_is_between(b, scale)
  prove g <= a * b and a <= a * b and b <= a * b
}

proof fn product_of_bounds(m: Int, n: Int, x: Int, y: Int) {
  require x >= 0, y >= 0, x * x <= m < (x + 1) * (x + 1), y * y <= n < (y + 1) * (y + 1)
  claim (x * y) * (x * y) <= m * n < ((x + 1) * (y + 1)) * ((x + 1) * (y + 1))
}

proof fn of_root_times_sum(root: Root, sum: [Root], scale: Int) {
  require scale >= 1
  decreases sum.size
  claim (
    scale * estimate(root.times_each(sum), scale) - estimate([root], scale) * estimate(sum, scale)
  ).abs() <= 3 * slack([root]) * slack(sum) * scale

  if sum.last() is some(last) {
    rest = sum[..sum.size - 1]
    of_root_times_sum(root, rest, scale)
    of_two_roots(root, last, scale)
    prove estimate(root.times_each(sum), scale)
      == estimate(root.times_each(rest), scale) + estimate([root.times(last)], scale)

    prove estimate(sum, scale) == estimate(rest, scale) + estimate([last], scale)
    prove slack(sum) == slack(rest) + slack([last])
  }
}

proof fn of_two_roots(a: Root, b: Root, scale: Int) {
  require scale >= 1
  claim (scale * estimate([a.times(b)], scale) - estimate([a], scale) * estimate([b], scale)).abs()
    <= 3 * slack([a]) * slack([b]) * scale

  (g, c) = (greatest_common(a.radicand, b.radicand), a.times(b).radicand)
  products.square_comes_out(a, b)
  roots_multiply(a.radicand, b.radicand, g, c, scale)
  (x, y) = (floor_root(a.radicand * scale * scale), floor_root(b.radicand * scale * scale))
  error = g * scale * floor_root(c * scale * scale) - x * y
  error_is_weighted(a.coefficient * b.coefficient, error, 3 * a.radicand * b.radicand * scale)
  prove (a.coefficient * b.coefficient).abs() == a.coefficient.abs() * b.coefficient.abs()
}

// This ties `product` to the multiplication of real numbers. The two sides grow as scale², and the
// gap between them only as scale.
pub proof fn of_product(a: [Root], b: [Root], scale: Int) {
  require scale >= 1
  decreases a.size
  claim (scale * estimate(product(a, b), scale) - estimate(a, scale) * estimate(b, scale)).abs()
    <= 3 * slack(a) * slack(b) * scale

  if a.last() is some(last) {
    rest = a[..a.size - 1]
    of_product(rest, b, scale)
    of_root_times_sum(last, b, scale)
    prove estimate(product(a, b), scale)
      == estimate(product(rest, b), scale) + estimate(last.times_each(b), scale)
    prove estimate(a, scale) == estimate(rest, scale) + estimate([last], scale)
  }
}
