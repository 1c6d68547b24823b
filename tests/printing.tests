// Printing isn't proved, so these tests read each text back. If that always gives the same number,
// then no two numbers print alike.

import big { Integer }
import surds { Surd }
import ./helpers { Exact }

fn integer(text: Str) -> Integer {
  Integer.parse_decimal(text) else panic("{text} is an integer")
}

// The fourth is 2^64 + 1, whose low 64 bits look like a 1.
const sizes = ["1", "2", "30", "18446744073709551617", "100000000000000000000000000000000000000007"]

// The last radicand is 2^64 + 1 too. It's too large for `sqrt`, so it's made from its factors.
fn root(radicand: Str) -> Exact {
  if radicand.to_int() is some(n) { return Exact.sqrt(n) }
  if radicand != sizes[3] { panic("{radicand} isn't one of these tests' radicands") }
  Exact.sqrt(274_177).mul(Exact.sqrt(67_280_421_310_721))
}

const radicands = ["1", "2", "3", "5", "6", "10", "11", "101", "18446744073709551617"]

type Pick = Int where 0 <= it <= 4
type Amount = absent | plus(Pick) | minus(Pick)

// This has an amount for each radicand, so a number can have from 0 to 9 terms.
fn number(amounts: [Amount; 9], denominator: Pick) -> Exact {
  var total = Exact.whole(0)
  for i, amount in amounts {
    match amount {
      :absent => {}
      :plus(pick) => total = total.add(multiple(sizes[pick], radicands[i]))
      :minus(pick) => total = total.sub(multiple(sizes[pick], radicands[i]))
    }
  }

  total.div(Exact.from_integer(integer(sizes[denominator])))
}

fn multiple(coefficient: Str, radicand: Str) -> Exact {
  Exact.from_integer(integer(coefficient)).mul(root(radicand))
}

// Returns the coefficient and the radicand of each term, in the order that they're written.
fn written_terms(expression: Str) -> List<(Text, Text)> {
  (numerator, denominator) = expression.cut('/')
  sum = numerator.trim_prefix("(").trim_suffix(")").replace(" - ", " + -")
  terms = sum.split_text(" + ").map(term => {
    (coefficient, radicand) = term.cut_text("√")
    expect coefficient is not "1" | "-1" or radicand is none
    expect radicand != "1"
    ("{coefficient}{if coefficient is "" | "-" { "1" } else { "" }}", "{radicand else "1"}")
  })

  needs_parentheses = denominator is not none and terms.size > 1
  expect numerator.starts_with("(") == needs_parentheses
  expect numerator.ends_with(")") == needs_parentheses
  expect denominator != "1"
  terms
}

fn read_back(expression: Str) -> Exact {
  terms =
    written_terms(expression).map(((coefficient, radicand)) => multiple(coefficient, radicand))
  Surd.sum(terms).div(Exact.from_integer(integer(expression.cut('/').1 else "1")))
}

test "an expression reads back as its number" (amounts: [Amount; 9], denominator: Pick) {
  value = number(amounts, denominator)
  expect read_back("{value}") == value
}

test "positive terms come first, and then by radicand" (amounts: [Amount; 9], denominator: Pick) {
  places = written_terms("{number(amounts, denominator)}")
    .map(((coefficient, radicand)) => { (coefficient.starts_with("-"), radicand.size, radicand) })

  expect places.is_sorted()
}

test "a number's parts add up to it" (amounts: [Amount; 9], denominator: Pick) {
  value = number(amounts, denominator)
  terms = value.terms().map(term => multiple("{term.coefficient}", "{term.radicand}"))
  expect Surd.sum(terms).div(Exact.from_integer(value.denominator())) == value
  expect terms.size == amounts.count(amount => amount is not :absent)
  expect value.is_rational() == amounts[1..].all(amount => amount is :absent)
}

type Places = Int where 0 <= it <= 60

test "a decimal is the scaled digits, with a point" (
  amounts: [Amount; 9],
  denominator: Pick,
  places: Places,
  rounding: Round,
) {
  value = number(amounts, denominator)
  digits = value.scaled(places, rounding)
  text = value.decimal(places, rounding)
  (whole, fraction) = text.trim_prefix("-").cut('.')
  expect integer(text.replace(".", "")) == digits and text.starts_with("-") == digits.negative
  expect whole == integer(whole).decimal()
  expect fraction.map(each => each.size) == if places == 0 { none } else { places }
}
