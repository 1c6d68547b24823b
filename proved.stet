// The spec's rules, in terms of the calls that other programs make.

import ./surds { Surd, Whole }

pub proof fn equal_numbers_print_the_same<T: Whole>(a: Surd<T>, b: Surd<T>) {
  require a.number().equals(b.number())
  claim a == b and a.text() == b.text()

  a.has_one_form(b)
}
