// What the tests share with each other, and with the scripts in test/ and slow/. This isn't a
// .tests file, since a script can't import one.

import big { Integer }
import surds { Problem, Surd, Whole }

pub type Exact = Surd<Integer>

pub const largest_int = Int.max_value()
pub const smallest_int = Int.min_value()

pub const primes: List<Int> = [
  2, 3, 5, 7, 11, 13, 17, 19, 23, 29, 31, 37, 41, 43, 47, 53, 59, 61, 67, 71,
]

// These digits are from Python's decimal module.
const root_two = "1.41421356237309504880168872420969807856967187537694807317667973799073247846210703885038753432764157273501384623091229702"

// Returns √2, cut off at up to 119 places.
pub fn root_two_to(places: Size) -> Text { root_two[..places + 2] }

pub fn whole(n: Int) -> Surd { Surd.whole(n) }
pub fn fraction(numerator: Int, denominator: Int) -> Surd { Surd.fraction(numerator, denominator) }
pub fn sqrt(n: Int) -> Surd { Surd.sqrt(n) }

pub fn sum_of_roots<T: Whole>(radicands: [Int]) -> Surd<T> {
  Surd.sum(radicands.map(n => Surd<T>.sqrt(n)))
}

pub fn power(base: Int, exponent: Size) -> Exact {
  Surd.from_integer(Integer.from_int(base).pow(exponent))
}

// Returns √n, cut off at that many places, as a fraction.
pub fn cut_root(n: Int, places: Size) -> Exact {
  Exact.from_integer(Exact.sqrt(n).scaled(places)).div(power(10, places))
}

// Returns (1 - √2)^n. That's about 0.41^n in size, and it's negative if n is odd.
pub fn tiny_power(n: Size) -> Exact {
  base = Exact.whole(1).sub(Surd.sqrt(2))
  var power = Exact.whole(1)
  for _ in 0..n { power = power.mul(base) }
  power
}

// Returns 1/(1 + n²) for each n from 1 to `count`.
pub fn series(count: Size) -> List<Surd> {
  List.filled_by(count, i => Surd.fraction(1, 1 + (i + 1) * (i + 1)))
}

// Takes the steps 1 to `count`, and returns 20 places of where they end.
pub fn after(count: Size, start: Exact, step: fn(Exact, Int) -> Exact fails Problem) -> Text {
  var x = start
  for n in 1..=count { x = step(x, n) }
  x.decimal(20)
}

// This is a script's `expect`.
pub fn check(job: Str, is_right: Bool) {
  if not is_right { panic("{job} failed") }
  Console.print("{job}: ok")
}
