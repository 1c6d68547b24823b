// What the claims mean by a number, and by its arithmetic.

import ./order { true_sign }
import ./sums { Root, multiple, product, same }

// A sum of roots over a denominator. It needn't be in lowest terms, so compare two by `equals`.
pub spec data Number { sum: List<Root>, denominator: Int } where denominator >= 1

pub spec fn Number.of(sum: [Root]) -> Number { Number { sum, denominator: 1 } }

pub spec fn Number.fraction(numerator: Int, denominator: Int) -> Number {
  require denominator >= 1

  Number { sum: [Root { coefficient: numerator, radicand: 1 }], denominator }
}

pub spec fn Number.whole(n: Int) -> Number { Number.fraction(n, 1) }

// Whether two numbers have the same amount of each root. Fractions are compared by multiplying
// across.
pub spec fn Number.equals(self, other: Number) -> Bool {
  same(multiple(@sum, other.denominator), multiple(other.sum, @denominator))
}

pub spec fn Number.negated(self) -> Number { Number { ..self, sum: multiple(@sum, -1) } }

pub spec fn Number.plus(self, other: Number) -> Number {
  Number {
    sum: multiple(@sum, other.denominator) + multiple(other.sum, @denominator),
    denominator: @denominator * other.denominator,
  }
}

pub spec fn Number.minus(self, other: Number) -> Number { @plus(other.negated()) }

pub spec fn Number.times(self, other: Number) -> Number {
  Number { sum: product(@sum, other.sum), denominator: @denominator * other.denominator }
}

pub spec fn total(numbers: [Number]) -> Number {
  last = numbers.last() else return Number.whole(0)
  total(numbers[..numbers.size - 1]).plus(last)
}

// Whether `quotient` multiplies back to the dividend, and no other number does.
pub spec fn is_only_quotient(quotient: Number, dividend: Number, divisor: Number) -> Bool {
  divisor.times(quotient).equals(dividend) and every other: Number {
    if divisor.times(other).equals(dividend) { quotient.equals(other) }
  }
}

pub spec fn Number.sign(self) -> Int { true_sign(@sum) }

// Returns -1, 0 or 1, as this number is less than, equal to or greater than the other.
pub spec fn Number.compare(self, other: Number) -> Int { @minus(other).sign() }
