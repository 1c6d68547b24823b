// The spec's rules, in terms of the calls that other programs make.

import big { Integer }
import ./surds { Surd, Whole }
import ./theory/independence
import ./theory/laws
import ./theory/numbers { Number }

// Two numbers are equal here if their difference is neither above 0 nor below it.
pub proof fn equal_numbers_print_the_same<T: Whole>(a: Surd<T>, b: Surd<T>) {
  claim (a.number().compare(b.number()) == 0) == (a == b)
  claim if a == b { a.text() == b.text() }

  independence.equal_sizes_are_equal(a.number(), b.number())
  a.has_one_form(b)
}

// The product can't overflow, however large its working is.
pub fn times_its_reciprocal_is_one<T: Whole>(value: Surd<T>, max_roots: Size) -> Bool {
  claim succeeds and result

  reciprocal = value.reciprocal(max_roots) catch _ { return true }
  one = Surd<T>.whole(1)
  proof laws.equals_is_transitive(
    one.number(),
    Number.whole(1),
    value.number().times(reciprocal.number()),
  )
  product = value.mul(reciprocal)
  proof {
    laws.equals_is_transitive(
      product.number(),
      value.number().times(reciprocal.number()),
      one.number(),
    )
    product.has_one_form(one)
  }

  product == one
}

// A generic function is proved for the types that it's called with, so this calls each one with
// each of the package's integer types.
pub fn call_with_each_type() {
  call_everything<i32>()
  call_everything<Int>()
  call_everything<i128>()
  call_everything<Integer>()
}

fn call_everything<T: Whole>() {
  (a, b) = (Surd<T>.sqrt(2), Surd<T>.fraction(1, 3))
  proof equal_numbers_print_the_same(a, b)
  _ = times_its_reciprocal_is_one(a, 1)
  _ = Surd.sum([a.add(b), a.sub(b), a.div(b), a.neg(), Surd.from_integer(b.denominator())])
  _ = (a.sign(), a.compare(b), a.floor(), a.ceiling(), a.decimal(2), a.max_places())
  _ = a.convert<Integer>().convert<T>()
}
