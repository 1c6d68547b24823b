// Takes the square roots of whole numbers of any size.
//
// A set of primes is kept as the root of their product, so nobody has to know what they are.

import big { Nat }
import ../theory/denesting { has_root_with }
import ../theory/divisibility { greatest_common }
import ../theory/numbers { Number }
import ../theory/patterns { has_primes_among }
import ../theory/products
import ../theory/squares { whole_root }
import ./integers { floor_of_root, one }
import ./root_sums { Term }

// Factors below 2^21 are searched for. That's as far as `Term.sqrt` goes for the largest Int.
const search_bits = 21

// Returns √n, or none if that would need a prime under it that isn't among `primes`.
pub fn with_primes(n: Nat, primes: Term) -> Term? {
  require not n.is_zero()
  claim if result is some(root) { root.value().is_root_of(n.value()) }
  claim if result is none {
    not has_root_with(Number.whole(n.value()).sum, primes.radicand.value())
  }

  var partial = Partial.of(n)
  partial.pull_out(primes)
  spec (rest, allowed) = (partial.rest.value(), primes.radicand.value())
  proof if whole_root(rest).radicand != 1 {
    denesting.needs_another_prime(partial.root.value(), partial.known(), rest, allowed)
  }

  partial.finish_square()
}

// Returns √n, or none if it's too hard. It isn't if, without `primes` and the primes below 2^21, n
// is a square or fits in an Int.
pub fn by_search(n: Nat, primes: Term) -> Term? {
  require not n.is_zero()
  claim if result is some(root) { root.value().is_root_of(n.value()) }

  var partial = Partial.of(n)
  partial.pull_out(primes)
  partial.pull_out(Term.sqrt(2))
  for bits in 1..search_bits {
    invariant partial.is_root_of(n.value())

    if partial.finish() is some(root) { return root }
    for divisor in (1 << bits) + 1..2 << bits by 2 {
      if partial.rest_over(Nat.from_u64(u64(divisor))) is not none {
        partial.pull_out(Term.sqrt(divisor))
      }
    }
  }

  partial.finish()
}

// Stands for root·√rest.
type Partial { root: Term, rest: Nat }

// The square of `root`.
spec fn Partial.known(self) -> Int {
  @root.coefficient.value() * @root.coefficient.value() * @root.radicand.value()
}

spec fn Partial.square(self) -> Int { @known() * @rest.value() }

spec fn Partial.is_root_of(self, n: Int) -> Bool {
  @root.coefficient.value() >= 1 and @rest.value() >= 1 and @square() == n
}

spec fn Partial.has_only(self, primes: Term) -> Bool {
  has_primes_among(@root.radicand.value(), primes.radicand.value())
}

fn Partial.of(n: Nat) -> Partial { Partial { root: Term.whole(one.to_integer()), rest: n } }

// Moves all that `rest` has of these primes into `root`.
fn Partial.pull_out(edit self, primes: Term) {
  spec n = (old self).square()

  proved require @is_root_of(@square())
  claim @is_root_of(n) and greatest_common(primes.radicand.value(), @rest.value()) == 1
  claim if (old self).has_only(primes) { @has_only(primes) }

  loop {
    proof patterns.common_is_within(primes.radicand.value(), @rest.value())
    var power = primes.common_root(@rest)
    if power.radicand == one { return }

    // Squaring the power takes out 2^1000000 in a few hundred divisions.
    loop {
      invariant @is_root_of(n) and (@has_only(primes) or not (old self).has_only(primes))
      invariant power.coefficient.value() >= 1
      invariant has_primes_among(power.radicand.value(), primes.radicand.value())

      square = power.mul(power)
      proof {
        products.root_squared(power.value())
        if @has_only(primes) {
          patterns.product_has_primes_among(@root.value(), power.value(), primes.radicand.value())
        }

        squares.roots_multiply(@root.value(), @known(), power.value(), square.coefficient.value())
      }

      @rest = @rest_over(square.coefficient.magnitude) else break
      @root = @root.mul(power)
      power = square
    }
  }
}

// Returns none if that leaves a remainder.
fn Partial.rest_over(self, divisor: Nat) -> Nat? {
  claim if result is some(left) { left.value() * divisor.value() == @rest.value() }

  division = @rest.div_rem(divisor) else panic("a divisor is never 0")
  if division.remainder.is_zero() { division.quotient } else { none }
}

// Returns the whole root, if `rest` fits in an Int or is a square.
fn Partial.finish(self) -> Term? {
  proved require @is_root_of(@square())
  claim if result is some(root) { root.value().is_root_of(@square()) }

  n = @rest.to_integer().to_int() else return @finish_square()
  last = Term.sqrt(n)
  proof squares.roots_multiply(@root.value(), @known(), last.value(), n)
  @root.mul(last)
}

// Returns the whole root, if `rest` is a square.
fn Partial.finish_square(self) -> Term? {
  proved require @is_root_of(@square())
  claim if result is some(root) { root.value().is_root_of(@square()) }
  claim if result is none { whole_root(@rest.value()).radicand != 1 }

  last = floor_of_root(@rest)
  if last.mul(last).compare(@rest) != 0 { return none }
  whole = Term.whole(last.to_integer())
  proof squares.roots_multiply(@root.value(), @known(), whole.value(), @rest.value())
  @root.mul(whole)
}
