// The spec's rules, in terms of the calls that other programs make.

import ./surds { Surd, Whole }
import ./theory/laws
import ./theory/numbers { Number }

pub proof fn equal_numbers_print_the_same<T: Whole>(a: Surd<T>, b: Surd<T>) {
  require a.number().equals(b.number())
  claim a == b and a.text() == b.text()

  a.has_one_form(b)
}

// The product can't overflow, however large its working is.
pub fn times_its_reciprocal_is_one<T: Whole>(value: Surd<T>, max_roots: Size) -> Bool {
  claim succeeds and result

  reciprocal = value.reciprocal(max_roots) catch _ { return true }
  one = Surd<T>.whole(1)
  proof laws.equals_is_transitive(
    one.number(),
    Number.whole(1),
    value.number().times(reciprocal.number()),
  )
  product = value.mul(reciprocal)
  proof {
    laws.equals_is_transitive(
      product.number(),
      value.number().times(reciprocal.number()),
      one.number(),
    )
    product.has_one_form(one)
  }

  product == one
}
