// Writes numbers as a person would.

import big { Integer }
import ./integers { one }
import ./quotients { Quotient }
import ./root_sums { RootSum, Term }

pub fn expression(value: Quotient) -> Text {
  numerator = sum_text(value.numerator)
  if value.denominator == one {
    numerator
  } else if value.numerator.terms.size == 1 {
    "{numerator}/{value.denominator}"
  } else {
    "({numerator})/{value.denominator}"
  }
}

// Positive terms come first, since √2 - 1 is tidier than -1 + √2.
fn sum_text(sum: RootSum) -> Text {
  if sum.is_zero() { return "0" }
  var text = ""
  for term in sum.terms.sorted_by(term => term.coefficient.negative) {
    text.add(joiner(text.is_empty(), term.coefficient.negative))
    text.add(unsigned_text(term))
  }

  text
}

table joiner(is_first: Bool, is_negative: Bool) -> Str {
  true  | false => ""
  true  | true  => "-"
  false | false => " + "
  false | true  => " - "
}

fn unsigned_text(term: Term) -> Text {
  if term.radicand == one {
    "{term.coefficient.magnitude}"
  } else if term.coefficient.magnitude == one {
    "√{term.radicand}"
  } else {
    "{term.coefficient.magnitude}√{term.radicand}"
  }
}

// Writes scaled / 10^places, with exactly that many digits after the point.
pub fn decimal(scaled: Integer, places: Size) -> Text {
  if places == 0 { return scaled.decimal() }
  digits = scaled.magnitude.decimal().pad_start(places + 1, '0')
  point = digits.size - places
  "{if scaled.negative { "-" } else { "" }}{digits[..point]}.{digits[point..]}"
}
