// The integer types that a Surd can use, and what it means for a number to fit one.

part of surds

// An integer type that a Surd can use.
pub trait Whole: Owned + Copy {
  // This is false if the type can hold every integer.
  const is_bounded: Bool

  // A type that's limited on one side only sets the other side's to false. No search could tell
  // that from a very large limit, so `max_places` would look for one forever.
  const has_largest: Bool = Self.is_bounded
  const has_smallest: Bool = Self.is_bounded

  to_big(self) -> Integer uses nothing

  // Returns none if n is out of the type's range, which has no gaps and includes 0 and 1.
  from_big(n: Integer) -> Self? uses nothing
}

// Whether a type does what `Whole` asks. Some claims are only for such a type.
internal spec fn is_proper<T: Whole>() -> Bool {
  T.from_big(Integer.from_int(1)) is not none
    and (every n: Integer {
      if T.from_big(n) is some(whole) { whole.to_big() == n }
    })
    and every whole: T { reaches<T>(whole.to_big().value()) }
}

// Whether T has each integer from 0 to `end`.
internal spec fn reaches<T: Whole>(end: Int) -> Bool {
  every n: Integer {
    if min(end, 0) <= n.value() <= max(end, 0) { T.from_big(n) is not none }
  }
}

pub i32 is Whole {
  is_bounded = true
  fn to_big(self) -> Integer { Integer.from_int(self) }
  fn from_big(n: Integer) -> i32? { i32.of(try n.to_int()) }
}

pub Int is Whole {
  is_bounded = true
  fn to_big(self) -> Integer { Integer.from_int(self) }
  fn from_big(n: Integer) -> Int? { n.to_int() }
}

pub i128 is Whole {
  is_bounded = true
  fn to_big(self) -> Integer { Integer.from_i128(self) }
  fn from_big(n: Integer) -> i128? { n.to_i128() }
}

pub Integer is Whole {
  is_bounded = false
  fn to_big(self) -> Integer { self }
  fn from_big(n: Integer) -> Integer? { n }
}

// Whether each integer in a number's one form is within T's range.
internal spec fn fits<T: Whole>(number: Number) -> Bool {
  any form: Quotient { form.value().equals(number) and has_parts_in_range<T>(form) }
}

spec fn has_parts_in_range<T: Whole>(form: Quotient) -> Bool {
  T.from_big(form.denominator.to_integer()) is not none and every term in form.numerator.terms {
    T.from_big(term.coefficient) is not none and T.from_big(term.radicand.to_integer()) is not none
  }
}
