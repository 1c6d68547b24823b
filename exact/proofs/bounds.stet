// Lemmas for the claims in bounds.stet.

part of bounds

proof fn one_more_term(sum: [Root], at: Int, low: Int, below: Int, unit: Int) {
  require 0 <= at < sum.size, is_between(sum[..at], low, low + at, unit)
  require is_just_below(below, sum[at], unit), unit >= 1, sum[at].coefficient != 0
  claim is_between(sum[..at + 1], low + below, low + below + at + 1, unit)

  root = sum[at]
  comparisons.of_root(root, below, unit)
  comparisons.of_root(root, below + 1, unit)
  if versus([root], below, unit) == 0 {
    divisibility.split_is_unique((root.coefficient * unit).abs(), root.radicand, below.abs(), 1)
  }

  prove sum[..at + 1] == sum[..at] + [root]
  comparisons.of_sum(sum[..at], low, [root], below, unit)
  comparisons.of_sum(sum[..at], low + at, [root], below + 1, unit)
}
