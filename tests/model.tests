// Compares the package with a model that knows no algebra, and just works to 600 decimal places.
// Only the first 300 are trusted, which is far more than these small calculations can cancel.

import big { Integer }
import surds { Point, Problem, Surd, Whole }

const unit = Integer.from_int(10).pow(600)
const tolerance = Integer.from_int(10).pow(300)

// A number times `unit`.
type Approximation { units: Integer }

fn floor_div(a: Integer, b: Integer) -> Integer { a.div_rounded(b, :floor) else panic("b isn't 0") }

fn approximate(text: Str) -> Approximation {
  Approximation { units: unit.mul(Integer.parse_decimal(text) else panic("{text} is an integer")) }
}

// This is Newton's method.
fn approximate_root(n: Int) -> Approximation {
  square = unit.mul(unit).mul_int(n)
  var root = unit.mul_int(n.isqrt() + 1)
  for _ in 0..12 { root = root.add(floor_div(square, root)).shr(1) }
  Approximation { units: if n == 0 { Integer.from_int(0) } else { root } }
}

const roots = List.filled_by(211, n => approximate_root(n))

fn Approximation.add(self, other: Approximation) -> Approximation {
  Approximation { units: @units.add(other.units) }
}

fn Approximation.neg(self) -> Approximation { Approximation { units: @units.neg() } }

fn Approximation.mul(self, other: Approximation) -> Approximation {
  Approximation { units: floor_div(@units.mul(other.units), unit) }
}

fn Approximation.div(self, other: Approximation) -> Approximation {
  Approximation { units: floor_div(@units.mul(unit), other.units) }
}

fn Approximation.compare(self, other: Approximation) -> Int {
  gap = @units.sub(other.units)
  if gap.abs().compare(tolerance) < 0 { 0 } else { gap.sign() }
}

// This is Newton's method too, from above until it stops falling. The number can't be negative.
fn Approximation.root(self) -> Approximation {
  if @compare(approximate("0")) == 0 { return approximate("0") }
  var root = @units.add(unit)
  loop {
    next = root.add(floor_div(@units.mul(unit), root)).shr(1)
    if next.compare(root) >= 0 { return Approximation { units: root } }
    root = next
  }
}

// Returns the floor of the number times 10^places.
fn Approximation.floor(self, places: Size) -> Integer {
  floor_div(@units.add(tolerance).mul(Integer.from_int(10).pow(places)), unit)
}

// Returns the number times 10^places, rounded.
fn Approximation.scaled(self, places: Size, rounding: Round) -> Integer {
  below = @floor(places)
  above = @neg().floor(places).neg()
  (inner, outer) = if below.negative { (above, below) } else { (below, above) }
  doubled = @mul(approximate("2{"0".repeat(places)}"))
  versus_middle = doubled.compare(approximate("{below.add(above)}"))
  match rounding {
    :up => outer
    :down => inner
    :ceiling => above
    :floor => below
    :half_up | :half_down | :half_even if versus_middle < 0 => below
    :half_up | :half_down | :half_even if versus_middle > 0 => above
    :half_up => outer
    :half_down => inner
    :half_even => if below.magnitude.is_odd() { above } else { below }
  }
}

// Works out a printed expression, as its reader would.
fn evaluate(expression: Str) -> Approximation {
  (numerator, denominator) = expression.cut('/')
  var total = approximate("0")
  for term in numerator.trim_prefix("(").trim_suffix(")").replace(" - ", " + -").split_text(" + ") {
    (coefficient, radicand) = term.cut_text("√")
    factor = approximate(if coefficient is "" | "-" { "{coefficient}1" } else { coefficient })
    total = total.add(factor.mul(roots[(radicand else "1").to_int() else panic("it's a number")]))
  }

  total.div(approximate(denominator else "1"))
}

// With only four primes between them, terms often combine and cancel.
const radicands = [0, 1, 2, 3, 4, 5, 6, 7, 8, 10, 12, 14, 15, 18, 20, 45, 63, 210]

type Small = Int where -9 <= it <= 9
type Denominator = Int where 1 <= it <= 6
data Part { numerator: Small, denominator: Denominator, pick: u8 }
type Operand = List<Part> where it.size <= 4
type Operation = add | sub | mul | div
type Steps = List<(Operation, Operand)> where it.size <= 8

fn Part.radicand(self) -> Int { radicands[Int(@pick) % radicands.size] }

fn exactly<T: Whole>(parts: [Part]) -> Surd<T> {
  Surd.sum(parts.map(part => {
    Surd<T>.fraction(part.numerator, part.denominator).mul(Surd.sqrt(part.radicand()))
  }))
}

fn roughly(parts: [Part]) -> Approximation {
  var total = approximate("0")
  for part in parts {
    fraction = approximate("{part.numerator}").div(approximate("{part.denominator}"))
    total = total.add(fraction.mul(roots[part.radicand()]))
  }

  total
}

fn apply<T: Whole>(left: Surd<T>, operation: Operation, right: Surd<T>) -> Surd<T> {
  match operation {
    :add => left.add(right)
    :sub => left.sub(right)
    :mul => left.mul(right)
    :div => left.div(right)
  }
}

fn apply_roughly(left: Approximation, operation: Operation, right: Approximation) -> Approximation {
  match operation {
    :add => left.add(right)
    :sub => left.add(right.neg())
    :mul => left.mul(right)
    :div => left.div(right)
  }
}

test "a calculation agrees with the model at each step" (start: Operand, steps: Steps) {
  zero = approximate("0")
  var value = exactly<Integer>(start), model = roughly(start)
  for (operation, operand) in steps {
    if operation is :div and roughly(operand).compare(zero) == 0 {
      expect value.div(exactly(operand)) fails :division_by_zero
      continue
    }

    next = apply(value, operation, exactly<Integer>(operand))
    next_model = apply_roughly(model, operation, roughly(operand))

    expect evaluate("{next}").compare(next_model) == 0
    expect next.sign() == next_model.compare(zero)
    expect next.compare(value) == next_model.compare(model)
    expect ("{next}" == "{value}") == (next_model.compare(model) == 0)
    expect next.floor() == next_model.floor(0)
    expect next.ceiling() == next_model.neg().floor(0).neg()
    expect next.scaled(40, :floor) == next_model.floor(40)
    if not next.is_zero() { expect next.mul(next.reciprocal()) == Surd.whole(1) }

    value = next
    model = next_model
  }
}

test "a number is between its first 60 digits and the next such fraction" (parts: Operand) {
  value = exactly<Integer>(parts)
  scale = Surd.from_integer(Integer.from_int(10).pow(60))
  digits = roughly(parts).floor(60)
  below = Approximation { units: digits.mul(Integer.from_int(10).pow(540)) }
  expect value.compare(Surd.from_integer(digits).div(scale)) == roughly(parts).compare(below)
  expect value.compare(Surd.from_integer(digits.add_int(1)).div(scale)) == -1
}

type Places = Int where 0 <= it <= 30

test "each rounding gives the model's digits" (parts: Operand, places: Places) {
  for rounding in Round.all {
    expect exactly<Integer>(parts).scaled(places, rounding)
      == roughly(parts).scaled(places, rounding)
  }
}

test "an i32 has every place that fits, and no more" (parts: Operand, rounding: Round) {
  value = exactly<i32>(parts)
  most = value.max_places(rounding)
  expect (most is none) == value.is_zero()
  for places in 0..20 {
    digits = roughly(parts).scaled(places, rounding)
    if fits_i32("{digits}") {
      expect places <= (most else places) and "{value.scaled(places, rounding)}" == "{digits}"
    } else {
      expect most is some(limit) and places > limit
      expect value.scaled(places, rounding) fails :overflow
    }
  }
}

test "each rounding gives the model's digits of a root" (parts: Operand, places: Places) {
  value = exactly<Integer>(parts)
  if roughly(parts).compare(approximate("0")) < 0 {
    expect value.root_scaled(places) fails :negative_root
    expect value.square_root() fails :negative_root
  } else {
    root = roughly(parts).root()
    for rounding in Round.all {
      expect value.root_scaled(places, rounding) == root.scaled(places, rounding)
    }
  }
}

test "an i32 has every place of a root that fits, and no more" (parts: Operand, rounding: Round) {
  sign = exactly<i32>(parts).sign()
  value = exactly<i32>(parts).mul(Surd.whole(sign))
  root = roughly(parts).mul(approximate("{sign}")).root()
  most = value.root_max_places(rounding)
  expect (most is none) == value.is_zero()
  for places in 0..20 {
    digits = root.scaled(places, rounding)
    if fits_i32("{digits}") {
      expect places <= (most else places) and "{value.root_scaled(places, rounding)}" == "{digits}"
    } else {
      expect most is some(limit) and places > limit
      expect value.root_scaled(places, rounding) fails :overflow
    }
  }
}

test "an exact root is the model's, and has the same digits" (
  parts: Operand,
  factor: Part,
  places: Places,
) {
  scale = Part { ..factor, numerator: factor.numerator.abs(), pick: 1 }
  square = exactly<Integer>(parts).mul(exactly(parts)).mul(exactly([scale]))
  root = square.square_root()
  model = roughly(parts).mul(roughly(parts)).mul(roughly([scale])).root()
  expect evaluate("{root}").compare(model) == 0
  for rounding in Round.all {
    expect square.root_decimal(places, rounding) == root.decimal(places, rounding)
  }
}

test "equal numbers print the same, by any route" (x: Operand, y: Operand, z: Operand) {
  (a, b, c) = (exactly<Integer>(x), exactly<Integer>(y), exactly<Integer>(z))
  expect "{a.mul(b.add(c))}" == "{c.mul(a).add(b.mul(a))}"
  expect "{a.add(b).sub(b)}" == "{a}"
  if not b.is_zero() and not c.is_zero() {
    expect "{a.div(b).mul(b)}" == "{a}"
    expect "{a.div(b).div(c)}" == "{a.div(c.mul(b))}"
  }
}

// Whether every number that's written in the expression is within an i32's range.
fn fits_i32(expression: Str) -> Bool {
  var numbers = expression.replace(" - ", " -")
  for mark in ["√", "(", ")", "/", "+"] { numbers = numbers.replace(mark, " ") }
  numbers.words().all(word => word == "-" or (word.to_int() is some(n) and i32.of(n) is not none))
}

test "a small type gives the true answer exactly when it fits" (start: Operand, steps: Steps) {
  var value = exactly<i32>(start)
  for (operation, operand) in steps {
    right = exactly<i32>(operand)
    if operation is :div and right.is_zero() { continue }
    truth = "{apply(value.convert<Integer>(), operation, right.convert<Integer>())}"
    if fits_i32(truth) {
      value = apply(value, operation, right)
      expect "{value}" == truth
    } else {
      expect apply(value, operation, right) fails :overflow
    }
  }
}

// Three of these denominators can be beyond an Int, but their terms often cancel.
const denominators = [1, 2, 6, 46_337, 46_349, 2_147_483_587, 2_147_483_629, 2_147_483_647]

data Scattered { numerator: Small, denominator_pick: u8, root_pick: u8, is_canceled: Bool }

fn sums_as_add_does<T: Whole>(parts: [Scattered]) {
  var values = List<Surd<T>>(), canceling = List<Surd<T>>(), truth = Surd<Integer>.whole(0)
  for part in parts {
    denominator = denominators[Int(part.denominator_pick) % denominators.size]
    sum = Surd<T>.sqrt(Int(part.root_pick) % 7).add(Surd.whole(part.numerator))
    value = sum.mul(Surd.fraction(1, denominator))
    values.push(value)
    if part.is_canceled { canceling.push(value.neg()) } else { truth = truth.add(value.convert()) }
  }

  expect ("{Surd.sum(values + canceling)}" catch e { "{e}" })
    == ("{truth.convert<T>()}" catch e { "{e}" })
}

test "a sum over large denominators is the true total just when that fits" (parts: [Scattered]) {
  sums_as_add_does<i32>(parts)
  sums_as_add_does<Int>(parts)
  sums_as_add_does<i128>(parts)
  sums_as_add_does<Integer>(parts)
}

data Place { x: Operand, y: Operand }

fn Place.exactly<T: Whole>(self) -> Point<T> { Point { x: exactly(@x), y: exactly(@y) } }

fn Place.rough_distance(self, other: Place) -> Approximation {
  dx = roughly(@x).add(roughly(other.x).neg())
  dy = roughly(@y).add(roughly(other.y).neg())
  dx.mul(dx).add(dy.mul(dy)).root()
}

test "each rounding gives the model's digits of a distance" (
  from: Place,
  to: Place,
  places: Places,
) {
  model = from.rough_distance(to)
  for rounding in Round.all {
    text = from.exactly<Integer>().distance_decimal(to.exactly(), places, rounding)
    expect (text.cut('.').1 else "").size == places
    expect Integer.parse_decimal(text.replace(".", "")) == model.scaled(places, rounding)

    small = from.exactly<i32>().distance_decimal(to.exactly(), places, rounding) catch e { "{e}" }
    expect small
      == if fits_i32("{model.scaled(places, rounding)}") { text } else { "{Problem.overflow}" }
  }
}

// Few distances simplify by chance, but a whole number of steps across and up always does.
test "an exact distance is the model's" (from: Place, step: Operand, across: Small, up: Small) {
  start = from.exactly<Integer>()
  end = Point {
    x: start.x.add(exactly<Integer>(step).mul(Surd.whole(across))),
    y: start.y.add(exactly<Integer>(step).mul(Surd.whole(up))),
  }

  distance = start.distance(end)
  square = roughly(step).mul(roughly(step)).mul(approximate("{across * across + up * up}"))
  expect distance.scaled(100) == square.root().floor(100)
  expect distance.sign() == if start == end { 0 } else { 1 }
  expect end.distance(start) == distance
}

type Limit = Int where 0 <= it <= 4

// The scale makes many squares too large for an i32, while the points still fit.
test "an exact distance ends as the root of its square does" (
  from: Place,
  to: Place,
  scale: u16,
  max_roots: Limit,
) {
  [x1, y1, x2, y2] = [from.x, from.y, to.x, to.y].map(parts => {
    exactly<Integer>(parts).mul(Surd.whole(scale))
  }) else panic("there are four")

  square = x2.sub(x1).mul(x2.sub(x1)).add(y2.sub(y1).mul(y2.sub(y1)))
  truth = "{square.square_root(max_roots).convert<i32>()}" catch e { "{e}" }

  (start, end) = (
    Point<i32> { x: x1.convert(), y: y1.convert() },
    Point<i32> { x: x2.convert(), y: y2.convert() },
  )
  expect ("{start.distance(end, max_roots)}" catch e { "{e}" }) == truth
  expect ("{end.distance(start, max_roots)}" catch e { "{e}" }) == truth
}
