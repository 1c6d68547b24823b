// Shortcuts that let `div` and `sum` report overflow without working out the whole answer.

part of surds

// Whether the items' lowest common denominator fits in a T. If it doesn't, nor does any number
// that they're parts of.
fn share_a_denominator<T: Whole>(items: [Quotient]) -> Bool {
  claim if is_proper<T>() and not result {
    every whole: Number { not (are_parts(items, whole) and fits<T>(whole)) }
  }

  if not T.has_largest { return true }
  var common = Integer.from_int(1)
  for item in items {
    // Any number that has these parts has a denominator of at least `common`.
    invariant common.value() > 0 and divides_every_whole(common.value(), items)

    proof lcm_divides_every_whole(common.value(), item, items)
    common = lcm(common.magnitude, item.denominator).to_integer()
    if T.from_big(common) is none {
      proof no_whole_fits<T>(common, items)
      return false
    }
  }

  true
}

// Returns a number that's above every T, if there's one of about that many bits or fewer.
fn beyond_range<T: Whole>(max_bits: Int) -> Nat? {
  claim if result is some(limit) { T.from_big(limit.to_integer()) is none }

  var bits = 64
  while T.has_largest and bits <= max_bits {
    limit = Nat.from_u64(1).shl(bits)
    if T.from_big(limit.to_integer()) is none { return limit }
    bits *= 2
  }

  none
}
