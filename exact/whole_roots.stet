// Takes the square roots of whole numbers of any size.
//
// A set of primes is kept as the root of their product, so nobody has to know what they are.

import big { Nat }
import ./integers { floor_of_root, one }
import ./root_sums { Term }

// Factors below 2^21 are searched for. That's as far as `Term.sqrt` goes for the largest Int.
const search_bits = 21

// Returns √n, or none if that would need a prime under it that isn't among `primes`.
pub fn with_primes(n: Nat, primes: Term) -> Term? {
  require not n.is_zero()

  var partial = Partial.of(n)
  partial.pull_out(primes)
  partial.finish_square()
}

// Returns √n, or none if it's too hard. It isn't if, without `primes` and the primes below 2^21, n
// is a square or fits in an Int.
pub fn by_search(n: Nat, primes: Term) -> Term? {
  require not n.is_zero()

  var partial = Partial.of(n)
  partial.pull_out(primes)
  partial.pull_out(Term.sqrt(2))
  for bits in 1..search_bits {
    if partial.finish() is some(root) { return root }
    for divisor in (1 << bits) + 1..2 << bits by 2 {
      if partial.rest_over(Nat.from_u64(u64(divisor))) is not none {
        partial.pull_out(Term.sqrt(divisor))
      }
    }
  }

  partial.finish()
}

// Stands for root·√rest.
type Partial { root: Term, rest: Nat }

fn Partial.of(n: Nat) -> Partial { Partial { root: Term.whole(one.to_integer()), rest: n } }

// Moves all that `rest` has of these primes into `root`.
fn Partial.pull_out(edit self, primes: Term) {
  loop {
    var power = primes.common_root(@rest)
    if power.radicand == one { return }

    // Squaring the power takes out 2^1000000 in a few hundred divisions.
    loop {
      square = power.mul(power)
      @rest = @rest_over(square.coefficient.magnitude) else break
      @root = @root.mul(power)
      power = square
    }
  }
}

// Returns none if that leaves a remainder.
fn Partial.rest_over(self, divisor: Nat) -> Nat? {
  division = @rest.div_rem(divisor) else panic("a divisor is never 0")
  if division.remainder.is_zero() { division.quotient } else { none }
}

// Returns the whole root, if `rest` fits in an Int or is a square.
fn Partial.finish(self) -> Term? {
  n = @rest.to_integer().to_int() else return @finish_square()
  @root.mul(Term.sqrt(n))
}

// Returns the whole root, if `rest` is a square.
fn Partial.finish_square(self) -> Term? {
  last = floor_of_root(@rest)
  if last.mul(last) == @rest { @root.mul(Term.whole(last.to_integer())) } else { none }
}
