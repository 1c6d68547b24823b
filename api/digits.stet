// The floor, ceiling and decimal digits of a number or of its square root.

part of surds

// Whether some T is number · 10^places, or √number · 10^places, rounded.
spec fn digits_fit<T: Whole>(number: Number, places: Int, rounding: Round, of: Subject) -> Bool {
  any digits: T {
    is_rounded(digits.to_big().value(), number, big.power(10, places), rounding, of)
  }
}

spec fn no_digits_fit_from<T: Whole>(
  number: Number,
  first: Int,
  rounding: Round,
  of: Subject,
) -> Bool {
  every places: Size {
    places < first or not digits_fit<T>(number, places, rounding, of)
  }
}

// Whether more and more places of a number, or of its root, are headed for an end of T's range.
spec fn has_most_places<T: Whole>(number: Number) -> Bool {
  not number.equals(Number.whole(0))
    and if number.sign() < 0 { T.has_smallest } else { T.has_largest }
}

// Returns the largest integer that isn't above the number.
pub fn Surd.floor(self) -> T fails Problem {
  claim if is_proper<T>() { succeeds == digits_fit<T>(@number(), 0, :floor, :itself) }
  claim if fails { fails :overflow }
  claim if is_proper<T>() and succeeds {
    is_rounded(result.to_big().value(), @number(), 1, :floor, :itself)
  }

  @scaled(0, :floor)
}

// Returns the smallest integer that isn't below the number.
pub fn Surd.ceiling(self) -> T fails Problem {
  claim if is_proper<T>() { succeeds == digits_fit<T>(@number(), 0, :ceiling, :itself) }
  claim if fails { fails :overflow }
  claim if is_proper<T>() and succeeds {
    is_rounded(result.to_big().value(), @number(), 1, :ceiling, :itself)
  }

  @scaled(0, :ceiling)
}

// Returns the number times 10^places, as an integer. By default the digits after those are dropped,
// so √3 to three places is 1732.
pub fn Surd.scaled(self, places: Size, rounding: Round = :down) -> T fails Problem {
  claim if is_proper<T>() {
    succeeds == digits_fit<T>(@number(), places, rounding, :itself)
  }

  claim if fails { fails :overflow }
  claim if is_proper<T>() and succeeds {
    is_rounded(result.to_big().value(), @number(), big.power(10, places), rounding, :itself)
  }

  checked_digits<T>(:itself(@value), places, rounding)
}

// Writes the number with that many decimal places. Its digits are those of `scaled`, so they have
// to fit in a T.
pub fn Surd.decimal(self, places: Size, rounding: Round = :down) -> Text fails Problem {
  claim if is_proper<T>() {
    succeeds == digits_fit<T>(@number(), places, rounding, :itself)
  }

  claim if fails { fails :overflow }
  claim if is_proper<T>() and succeeds {
    any digits: Integer {
      is_rounded(digits.value(), @number(), big.power(10, places), rounding, :itself)
        and result == notation.decimal(digits, places)
    }
  }

  notation.decimal(@scaled(places, rounding).to_big(), places)
}

// Returns the most places that `scaled` and `decimal` can give. That's none if there's no limit,
// because the number is 0 or T has no end on the number's side of 0. It fails if even the whole
// part doesn't fit.
pub fn Surd.max_places(self, rounding: Round = :down) -> Size? fails Problem {
  claim if fails { fails :overflow }
  claim if succeeds { (result is not none) == has_most_places<T>(@number()) }
  claim if is_proper<T>() and fails { no_digits_fit_from<T>(@number(), 0, rounding, :itself) }
  claim if is_proper<T>() and succeeds and result is some(most) {
    digits_fit<T>(@number(), most, rounding, :itself)
      and no_digits_fit_from<T>(@number(), most + 1, rounding, :itself)
  }

  if not runs_out_of_places<T>(@value) { return none }
  most_places<T>(:itself(@value), rounding)
}

// Returns the floor of the number's square root. This and the next four calls don't need the root
// to be exact, and fail with :negative_root if the number is negative.
pub fn Surd.root_floor(self) -> T fails Problem {
  claim (fails :negative_root) == (@number().sign() < 0)
  claim if fails { fails :negative_root or fails :overflow }
  claim if is_proper<T>() and @number().sign() >= 0 {
    succeeds == digits_fit<T>(@number(), 0, :floor, :root)
  }

  claim if is_proper<T>() and succeeds {
    is_rounded(result.to_big().value(), @number(), 1, :floor, :root)
  }

  @root_scaled(0, :floor)
}

// Returns the ceiling of the number's square root.
pub fn Surd.root_ceiling(self) -> T fails Problem {
  claim (fails :negative_root) == (@number().sign() < 0)
  claim if fails { fails :negative_root or fails :overflow }
  claim if is_proper<T>() and @number().sign() >= 0 {
    succeeds == digits_fit<T>(@number(), 0, :ceiling, :root)
  }

  claim if is_proper<T>() and succeeds {
    is_rounded(result.to_big().value(), @number(), 1, :ceiling, :root)
  }

  @root_scaled(0, :ceiling)
}

// Like `scaled`, for the number's square root.
pub fn Surd.root_scaled(self, places: Size, rounding: Round = :down) -> T fails Problem {
  claim (fails :negative_root) == (@number().sign() < 0)
  claim if fails { fails :negative_root or fails :overflow }
  claim if is_proper<T>() and @number().sign() >= 0 {
    succeeds == digits_fit<T>(@number(), places, rounding, :root)
  }

  claim if is_proper<T>() and succeeds {
    is_rounded(result.to_big().value(), @number(), big.power(10, places), rounding, :root)
  }

  if @sign() < 0 { fail :negative_root }
  checked_digits<T>(:root(@value), places, rounding)
}

// Like `decimal`, for the number's square root.
pub fn Surd.root_decimal(self, places: Size, rounding: Round = :down) -> Text fails Problem {
  claim (fails :negative_root) == (@number().sign() < 0)
  claim if fails { fails :negative_root or fails :overflow }
  claim if is_proper<T>() and @number().sign() >= 0 {
    succeeds == digits_fit<T>(@number(), places, rounding, :root)
  }

  claim if is_proper<T>() and succeeds {
    any digits: Integer {
      is_rounded(digits.value(), @number(), big.power(10, places), rounding, :root)
        and result == notation.decimal(digits, places)
    }
  }

  notation.decimal(@root_scaled(places, rounding).to_big(), places)
}

// Like `max_places`, for the number's square root.
pub fn Surd.root_max_places(self, rounding: Round = :down) -> Size? fails Problem {
  claim (fails :negative_root) == (@number().sign() < 0)
  claim if fails { fails :negative_root or fails :overflow }
  claim if succeeds { (result is not none) == has_most_places<T>(@number()) }
  claim if is_proper<T>() and fails :overflow {
    no_digits_fit_from<T>(@number(), 0, rounding, :root)
  }

  claim if is_proper<T>() and succeeds and result is some(most) {
    digits_fit<T>(@number(), most, rounding, :root)
      and no_digits_fit_from<T>(@number(), most + 1, rounding, :root)
  }

  if @sign() < 0 { fail :negative_root }
  if not runs_out_of_places<T>(@value) { return none }
  most_places<T>(:root(@value), rounding)
}

// What the digits are of. A distance is given by how far it is across and up.
type Quantity = itself(read Quotient) | root(read Quotient) | distance(read Quotient, read Quotient)

// The number that's rounded, or whose root is.
spec fn Quantity.number(self) -> Number {
  match self {
    :itself(value) | :root(value) => value.value()
    :distance(dx, dy) => sum_of_squares(dx.value(), dy.value())
  }
}

spec fn Quantity.subject(self) -> Subject {
  if self is :itself(_) { :itself } else { :root }
}

spec fn Quantity.is_real(self) -> Bool { self is not :root(_) or @number().sign() >= 0 }

// Only the digits have to fit in a T, and not the quantity.
//
// To save working out a huge number of digits only to refuse them, an eighth as many are tried
// first, and an eighth of those before that. It's no use looking for the most that fit, since there
// may be no end to them.
fn checked_digits<T: Whole>(quantity: Quantity, places: Size, rounding: Round) -> T fails Problem {
  spec number = quantity.number()
  spec of = quantity.subject()

  proved require quantity.is_real()
  claim if fails { fails :overflow }
  claim if is_proper<T>() { succeeds == digits_fit<T>(number, places, rounding, of) }
  claim if is_proper<T>() and succeeds {
    is_rounded(result.to_big().value(), number, big.power(10, places), rounding, of)
  }

  var share = 1
  while T.is_bounded and places / share > 100 { share *= 8 }
  while share > 1 {
    if not has_room<T>(quantity, places / share, rounding) { fail :overflow }
    share /= 8
  }

  fitting_digits<T>(quantity, places, rounding) else fail :overflow
}

// More places take a number's digits further from 0, so they only run out if T has a limit on that
// side. Zero's never do.
fn runs_out_of_places<T: Whole>(value: Quotient) -> Bool {
  claim result == has_most_places<T>(value.value())

  proof forms.is_zero_only_without_terms(value)
  if value.numerator.is_zero() { return false }

  // A sign can be slow to find, and it doesn't matter if T's two sides are alike.
  if T.has_smallest == T.has_largest { return T.has_largest }
  if signs.sign(value.numerator) < 0 { T.has_smallest } else { T.has_largest }
}

// This searches until the places run out, so ask `runs_out_of_places` first.
fn most_places<T: Whole>(quantity: Quantity, rounding: Round) -> Size fails Problem {
  spec number = quantity.number()
  spec of = quantity.subject()

  proved require quantity.is_real()
  claim if fails { fails :overflow }
  claim if is_proper<T>() and fails { no_digits_fit_from<T>(number, 0, rounding, of) }
  claim if is_proper<T>() and succeeds {
    digits_fit<T>(number, result, rounding, of)
      and no_digits_fit_from<T>(number, result + 1, rounding, of)
  }

  if not has_room<T>(quantity, 0, rounding) { fail :overflow }

  var most = 0, too_many = 1
  while has_room<T>(quantity, too_many, rounding) {
    invariant not is_proper<T>() or digits_fit<T>(number, most, rounding, of)

    (most, too_many) = (too_many, too_many * 2)
  }

  while too_many - most > 1 {
    invariant not is_proper<T>() or no_digits_fit_from<T>(number, too_many, rounding, of)

    middle = (most + too_many) / 2
    if has_room<T>(quantity, middle, rounding) { most = middle } else { too_many = middle }
  }

  most
}

fn has_room<T: Whole>(quantity: Quantity, places: Size, rounding: Round) -> Bool {
  proved require quantity.is_real()

  fitting_digits<T>(quantity, places, rounding) is not none
}

// Returns none if they don't fit.
fn fitting_digits<T: Whole>(quantity: Quantity, places: Size, rounding: Round) -> T? {
  spec number = quantity.number()
  spec of = quantity.subject()

  proved require quantity.is_real()
  claim if is_proper<T>() and result is some(digits) {
    is_rounded(digits.to_big().value(), number, big.power(10, places), rounding, of)
      and digits_fit<T>(number, places, rounding, of)
  }

  claim if is_proper<T>() and result is none { no_digits_fit_from<T>(number, places, rounding, of) }

  digits = match quantity {
    :itself(value) => scaled(value, places, rounding)
    :root(value) => scaled_root(value, places, rounding)
    :distance(dx, dy) => hypotenuse.scaled(dx, dy, places, rounding)
  }

  proof more_places_need_more_room<T>(number, places, rounding, digits, of)
  T.from_big(digits)
}
