// Lemmas for the claims in surds.stet and api/.

part of surds

internal proof fn Surd.has_one_form(self, other: Surd<T>) {
  claim @number().equals(other.number()) == (self == other)

  forms.is_unique(@value, other.value)
}

// A distance is worked out from its sides alone, so it can't depend on which end comes first.
internal proof fn Point.has_the_same_sides(self, other: Point<T>) {
  claim if @sides(other) returns there {
    if other.sides(self) returns back { identical(there, back) }
  }

  hypotenuse.has_one_side(@x.value, other.x.value)
  hypotenuse.has_one_side(@y.value, other.y.value)
}

internal proof fn Point.has_one_squared_distance(self, other: Point<T>) {
  claim if @square_of_distance(other) returns there {
    if other.square_of_distance(self) returns back { identical(there, back) }
  }

  @has_the_same_sides(other)
}

proof fn fits_by_its_form<T: Whole>(value: Quotient, number: Number) {
  claim if value.value().equals(number) { fits<T>(number) == has_parts_in_range<T>(value) }

  prove every form: Quotient {
    if value.value().equals(number) and form.value().equals(number) { form == value }
  } by {
    laws.equals_is_transitive(form.value(), number, value.value())
    forms.is_unique(form, value)
  }
}

proof fn more_places_need_more_room<T: Whole>(
  number: Number,
  places: Size,
  rounding: Round,
  digits: Integer,
  of: Subject,
) {
  require is_rounded(digits.value(), number, big.power(10, places), rounding, of)
  claim if is_proper<T>() and T.from_big(digits) is none {
    no_digits_fit_from<T>(number, places, rounding, of)
  }

  if is_proper<T>() and T.from_big(digits) is none {
    prove every more: Size {
      more < places or not digits_fit<T>(number, more, rounding, of)
    } by {
      big.exponents_add(10, places, more - places)
      prove every other: T {
        not is_rounded(other.to_big().value(), number, big.power(10, more), rounding, of)
      } by {
        roundings.grows_with_scale(
          number,
          rounding,
          digits.value(),
          big.power(10, places),
          other.to_big().value(),
          big.power(10, more),
          of,
        )
      }
    }
  }
}

spec fn are_parts(items: [Quotient], whole: Number) -> Bool {
  every item in items { is_part(item.value(), whole) }
}

// Whether n divides the denominator of each number that the items are parts of.
spec fn divides_every_whole(n: Int, items: [Quotient]) -> Bool {
  every form: Quotient {
    if are_parts(items, form.value()) { divides(n, form.denominator.value()) }
  }
}

proof fn lcm_divides_every_whole(n: Int, item: Quotient, items: [Quotient]) {
  require n >= 1, divides_every_whole(n, items), items.has(item)
  claim lowest_multiple(n, item.denominator.value()) >= 1
  claim divides_every_whole(lowest_multiple(n, item.denominator.value()), items)

  prove every form: Quotient {
    if are_parts(items, form.value()) {
      divides(lowest_multiple(n, item.denominator.value()), form.denominator.value())
    }
  } by {
    forms.denominator_divides(item, form)
    divisibility.common_multiple(n, item.denominator.value(), form.denominator.value())
  }
}

// A type's range has no gaps, so a denominator that fits has no factor that doesn't.
proof fn no_whole_fits<T: Whole>(factor: Integer, items: [Quotient]) {
  require divides_every_whole(factor.value(), items), T.from_big(factor) is none
  claim if is_proper<T>() {
    every whole: Number { not (are_parts(items, whole) and fits<T>(whole)) }
  }

  if is_proper<T>() {
    prove every whole: Number {
      if are_parts(items, whole) { not fits<T>(whole) }
    } by {
      prove every form: Quotient {
        if form.value().equals(whole) { not has_parts_in_range<T>(form) }
      } by {
        prove every item in items { is_part(item.value(), form.value()) } by {
          parts.equals_keeps_part(item.value(), whole, form.value())
        }
      }
    }
  }
}

proof fn equals_keeps_overflow<T: Whole>(number: Number) {
  claim every other: Number {
    if number.equals(other) and fits<T>(other) { fits<T>(number) }
  }

  prove every other: Number {
    if number.equals(other) and fits<T>(other) { fits<T>(number) }
  } by {
    prove every form: Quotient {
      if form.value().equals(other) { form.value().equals(number) }
    } by {
      laws.equals_is_transitive(form.value(), other, number)
    }
  }
}

proof fn long_denominator_overflows<T: Whole>(part: Number, whole: Number, limit: Nat) {
  require long_sums.needs_denominator_over(part, limit.value()), is_part(part, whole)
  require T.from_big(limit.to_integer()) is none
  claim if is_proper<T>() { not fits<T>(whole) }

  long_sums.whole_needs_as_much(part, whole, limit.value())
}
