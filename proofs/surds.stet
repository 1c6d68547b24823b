// Lemmas for the claims in surds.stet.

part of surds

internal proof fn Surd.has_one_form(self, other: Surd<T>) {
  claim @number().equals(other.number()) == (self == other)

  forms.is_unique(@value, other.value)
}

proof fn fits_by_its_form<T: Whole>(value: Quotient, number: Number) {
  claim if value.value().equals(number) { fits<T>(number) == has_parts_in_range<T>(value) }

  prove every form: Quotient {
    if value.value().equals(number) and form.value().equals(number) { form == value }
  } by {
    laws.equals_is_transitive(form.value(), number, value.value())
    forms.is_unique(form, value)
  }
}

proof fn more_places_need_more_room<T: Whole>(
  number: Number,
  places: Size,
  rounding: Round,
  digits: Integer,
) {
  require is_rounded(digits.value(), number, big.power(10, places), rounding)
  claim if is_proper<T>() and T.from_big(digits) is none {
    no_digits_fit_from<T>(number, places, rounding)
  }

  if is_proper<T>() and T.from_big(digits) is none {
    prove every more: Size { more < places or not digits_fit<T>(number, more, rounding) } by {
      big.exponents_add(10, places, more - places)
      prove every other: T {
        not is_rounded(other.to_big().value(), number, big.power(10, more), rounding)
      } by {
        roundings.grows_with_scale(
          number,
          rounding,
          digits.value(),
          big.power(10, places),
          other.to_big().value(),
          big.power(10, more),
        )
      }
    }
  }
}
