// Shows that `true_sign` behaves as the sign of a real number does.

import ./estimates
import ./order { Scale, estimate, floor_root, is_on_side, slack, true_sign }
import ./products
import ./sums { Root, multiple, product, same }

spec fn is_side(side: Int) -> Bool { side == 1 or side == -1 }

// Once an estimate is beyond the slack, those at larger scales grow without limit.
proof fn keeps_growing(sum: [Root], side: Int, scale: Int, times: Int) {
  require is_side(side), scale >= 1, times >= 1, side * estimate(sum, scale) > slack(sum)
  claim side * estimate(sum, scale * times) >= times

  estimates.at_larger_scale(sum, scale, times)
}

proof fn shows_side(sum: [Root], side: Int, scale: Scale) {
  claim if side * estimate(sum, scale.value) > slack(sum) { is_on_side(sum, side) }
}

// If b's estimates keep up with a's, then b is on a side if a is.
proof fn follows(a: [Root], a_side: Int, b: [Root], b_side: Int, ratio: Int, lag: Int) {
  require is_side(a_side), ratio >= 1, lag >= 0
  require every scale: Scale {
    a_side * estimate(a, scale.value) <= 0
      or ratio * (b_side * estimate(b, scale.value)) >= a_side * estimate(a, scale.value) - lag
  }

  claim if is_on_side(a, a_side) { is_on_side(b, b_side) }

  prove every scale: Scale {
    if a_side * estimate(a, scale.value) > slack(a) { is_on_side(b, b_side) }
  } by {
    times = ratio * (slack(b) + 1) + lag
    larger = Scale { value: scale.value * times }
    keeps_growing(a, a_side, scale.value, times)
    prove ratio * (b_side * estimate(b, larger.value)) >= ratio * (slack(b) + 1)
  }
}

proof fn sign_is_its_side(sum: [Root]) {
  claim (true_sign(sum) == 1) == is_on_side(sum, 1)
    and (true_sign(sum) == -1) == is_on_side(sum, -1)

  prove every up: Scale {
    if estimate(sum, up.value) > slack(sum) { not is_on_side(sum, -1) }
  } by {
    prove every down: Scale { -estimate(sum, down.value) <= slack(sum) } by {
      keeps_growing(sum, 1, up.value, down.value)
      keeps_growing(sum, -1, down.value, up.value)
    }
  }
}

pub proof fn of_estimate(sum: [Root], scale: Int) {
  require scale >= 1
  claim if estimate(sum, scale).abs() > slack(sum) { true_sign(sum) == estimate(sum, scale).sign() }

  sign_is_its_side(sum)
}

pub proof fn of_multiple(sum: [Root], scaled: [Root], factor: Int) {
  require factor >= 1, same(scaled, multiple(sum, factor))
  claim true_sign(scaled) == true_sign(sum)

  prove every scale: Scale {
    estimate(scaled, scale.value) == estimate(sum, scale.value) * factor
  } by {
    estimates.of_same(scaled, multiple(sum, factor), scale.value)
    estimates.of_multiple(sum, factor, scale.value)
  }

  follows(sum, 1, scaled, 1, 1, 0)
  follows(sum, -1, scaled, -1, 1, 0)
  follows(scaled, 1, sum, 1, factor, 0)
  follows(scaled, -1, sum, -1, factor, 0)
}

pub proof fn of_same(a: [Root], b: [Root]) {
  require same(a, b)
  claim true_sign(a) == true_sign(b)

  of_multiple(b, a, 1)
}

pub proof fn of_negation(sum: [Root]) {
  claim true_sign(multiple(sum, -1)) == -true_sign(sum)

  negated = multiple(sum, -1)

  follows(sum, 1, negated, -1, 1, 0)
  follows(sum, -1, negated, 1, 1, 0)
  follows(negated, 1, sum, -1, 1, 0)
  follows(negated, -1, sum, 1, 1, 0)
  sign_is_its_side(sum)
}

// This only settles a sum whose parts don't pull opposite ways.
pub proof fn of_sum(a: [Root], b: [Root]) {
  claim if true_sign(a) * true_sign(b) >= 0 {
    true_sign(a + b) == (true_sign(a) + true_sign(b)).sign()
  }

  sides_of_sum(a, b, 1)
  sides_of_sum(a, b, -1)
  sign_is_its_side(a)
}

proof fn sides_of_sum(a: [Root], b: [Root], side: Int) {
  require is_side(side)
  claim if is_on_side(a, side) and not is_on_side(b, -side) { is_on_side(a + b, side) }
  claim if is_on_side(b, side) and not is_on_side(a, -side) { is_on_side(a + b, side) }
  claim if is_on_side(a + b, side) { is_on_side(a, side) or is_on_side(b, side) }

  if not is_on_side(b, -side) { follows(a, side, a + b, side, 1, slack(b)) }
  if not is_on_side(a, -side) { follows(b, side, a + b, side, 1, slack(a)) }
}

pub proof fn of_product(a: [Root], b: [Root]) {
  claim true_sign(product(a, b)) == true_sign(a) * true_sign(b)

  sign_is_its_side(b)
  if true_sign(a) == 0 {
    // A zero factor keeps the product's estimates small, whichever factor it is.
    product_with_zero(a, b, 1)
  } else {
    if true_sign(b) == 0 {
      product_with_zero(b, a, 1)
      products.product_commutes(a, b)
      of_same(product(a, b), product(b, a))
    } else {
      sides_of_product(a, true_sign(a), b, true_sign(b))
    }
  }
}

proof fn product_with_zero(a: [Root], b: [Root], side: Int) {
  require is_side(side), not is_on_side(a, 1), not is_on_side(a, -1)
  claim not is_on_side(product(a, b), side)

  ab = product(a, b)
  prove every scale: Scale { side * estimate(ab, scale.value) <= slack(ab) } by {
    limit = 4 * slack(a) * slack(b)
    large = scale.value * (limit + 1)
    keeps_growing(ab, side, scale.value, limit + 1)
    estimates.is_limited(b, large)
    estimates.of_product(a, b, large)
    product_stays_small(
      estimate(ab, large),
      estimate(a, large),
      estimate(b, large),
      slack(a),
      slack(b),
      large,
    )
  }
}

proof fn product_stays_small(ab: Int, a: Int, b: Int, a_slack: Int, b_slack: Int, scale: Int) {
  require scale >= 1, a.abs() <= a_slack, b.abs() <= scale * b_slack
  require (scale * ab - a * b).abs() <= 3 * a_slack * b_slack * scale
  claim ab.abs() <= 4 * a_slack * b_slack
}

proof fn sides_of_product(a: [Root], a_side: Int, b: [Root], b_side: Int) {
  require is_side(a_side), is_side(b_side), is_on_side(a, a_side), is_on_side(b, b_side)
  claim is_on_side(product(a, b), a_side * b_side)

  (ab, side) = (product(a, b), a_side * b_side)
  prove every j: Scale {
    if a_side * estimate(a, j.value) > slack(a) { is_on_side(ab, side) }
  } by {
    prove every k: Scale {
      if b_side * estimate(b, k.value) > slack(b) { is_on_side(ab, side) }
    } by {
      gap = 3 * slack(a) * slack(b)
      times = slack(ab) + gap + 1
      large = j.value * k.value * times
      keeps_growing(a, a_side, j.value, k.value * times)
      keeps_growing(b, b_side, k.value, j.value * times)
      estimates.of_product(a, b, large)
      product_grows(
        side * estimate(ab, large),
        a_side * estimate(a, large),
        b_side * estimate(b, large),
        j.value,
        k.value,
        times,
        gap,
      )
      shows_side(ab, side, Scale { value: large })
    }
  }
}

proof fn product_grows(ab: Int, a: Int, b: Int, j: Int, k: Int, times: Int, gap: Int) {
  require j >= 1, k >= 1, times >= 1, a >= k * times, b >= j * times
  require j * k * times * ab >= a * b - gap * (j * k * times)
  claim ab >= times - gap
}

pub proof fn of_root(root: Root) {
  claim true_sign([root]) == root.coefficient.sign()

  sign_is_its_side([root])
  if root.coefficient != 0 {
    scale = Scale { value: root.radicand + 1 }
    estimates.root_is_between(root.radicand, scale.value)
    prove root.coefficient.abs() * floor_root(root.radicand * scale.value * scale.value)
      > root.coefficient.abs() * root.radicand
    shows_side([root], root.coefficient.sign(), scale)
  }
}

pub proof fn of_whole(sum: [Root], n: Int) {
  require same(sum, [Root { coefficient: n, radicand: 1 }])
  claim true_sign(sum) == n.sign()

  of_same(sum, [Root { coefficient: n, radicand: 1 }])
  of_root(Root { coefficient: n, radicand: 1 })
}

// If a and b pull opposite ways, a + b has the sign of the one with the larger square.
pub proof fn of_opposed_sum(a: [Root], b: [Root]) {
  require true_sign(a) != 0, true_sign(b) != true_sign(a)
  claim true_sign(a + b) == true_sign(a) * true_sign(product(a + b, multiple(b, -1) + a))

  of_negation(b)
  of_sum(multiple(b, -1), a)
  of_product(a + b, multiple(b, -1) + a)
}

// x·|x| rises with x, so comparing these compares the numbers, and needs no roots.
pub spec fn signed_square(x: Int) -> Int {
  if x < 0 { -(x * x) } else { x * x }
}

pub proof fn of_root_minus_whole(root: Root, n: Int) {
  spec whole = Root { coefficient: -n, radicand: 1 }

  claim true_sign([root] + [whole])
    == (signed_square(root.coefficient) * root.radicand - signed_square(n)).sign()

  of_root(root)
  of_root(whole)
  of_sum([root], [whole])
  if root.coefficient * n > 0 {
    gap = Root {
      coefficient: root.coefficient * root.coefficient * root.radicand - n * n,
      radicand: 1,
    }

    of_opposed_sum([root], [whole])
    products.difference_of_squares([root], [whole])
    products.root_squared(root)
    products.root_squared(whole)
    of_same(product([root] + [whole], multiple([whole], -1) + [root]), [gap])
    of_root(gap)
  }
}
