// What the claims mean by a sum of roots, and by adding and multiplying two of them.
//
// A sum here is any list of roots, in any order and with repeats, so each operation is as plain as
// it can be. Nothing in this folder is compiled, or calls the package's code.

import ./divisibility { greatest_common, is_square_free }

// Stands for coefficient·√radicand.
pub spec data Root { coefficient: Int, radicand: Int } where is_square_free(radicand)

// Whether this is √n, for a positive n.
pub spec fn Root.is_root_of(self, n: Int) -> Bool {
  @coefficient >= 1 and @coefficient * @coefficient * @radicand == n
}

// An `every` over Int would only cover radicands of 64 bits.
pub spec data Radicand { value: Int }

// How many times √radicand a sum has in all.
pub spec fn coefficient(sum: [Root], radicand: Int) -> Int {
  sum.sum(root => if root.radicand == radicand { root.coefficient } else { 0 })
}

// Whether two sums are the same once like terms are gathered.
pub spec fn same(a: [Root], b: [Root]) -> Bool {
  every r: Radicand { coefficient(a, r.value) == coefficient(b, r.value) }
}

pub spec fn multiple(sum: [Root], factor: Int) -> [Root] {
  claim every r: Radicand {
    coefficient(result, r.value) == coefficient(sum, r.value) * factor
  } by {
    coefficients_scale(sum, result, factor, r.value)
  }

  sum.map(root => Root { ..root, coefficient: root.coefficient * factor })
}

proof fn coefficients_scale(sum: [Root], scaled: [Root], factor: Int, radicand: Int) {
  require scaled.size == sum.size
  require every i in 0..sum.size {
    scaled[i].radicand == sum[i].radicand and scaled[i].coefficient == sum[i].coefficient * factor
  }

  decreases sum.size
  claim coefficient(scaled, radicand) == coefficient(sum, radicand) * factor

  if sum.size > 0 {
    coefficients_scale(sum[..sum.size - 1], scaled[..sum.size - 1], factor, radicand)
  }
}

// √a·√b is g·√(a/g · b/g), where g is their greatest common divisor.
pub spec fn Root.times(self, other: Root) -> Root {
  claim is_square_free(result.radicand)

  common = greatest_common(@radicand, other.radicand)
  divisibility.cofactors_are_square_free(@radicand, other.radicand)
  Root {
    coefficient: @coefficient * other.coefficient * common,
    radicand: (@radicand / common) * (other.radicand / common),
  }
}

pub spec fn Root.times_each(self, sum: [Root]) -> [Root] { sum.map(root => @times(root)) }

// Each root of one sum, times each root of the other.
pub spec fn product(a: [Root], b: [Root]) -> [Root] {
  last = a.last() else return []
  product(a[..a.size - 1], b) + last.times_each(b)
}
