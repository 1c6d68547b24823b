import ./tests/helpers { fraction, primes, root_two_to, sqrt, sum_of_roots, whole }

const largest = Int.max_value()
const smallest = Int.min_value()

test "a number that's reached in two ways is equal, and prints the same" {
  golden = whole(1).add(sqrt(5)).mul(fraction(1, 2))
  expect golden.mul(golden) == golden.add(whole(1))
  expect "{golden.mul(golden)}" == "(3 + √5)/2"
  expect sqrt(2).add(sqrt(8)) == sqrt(18)
  expect sqrt(18).sub(sqrt(8)).sub(sqrt(2)).is_zero()
  expect Set.of([sqrt(2).mul(sqrt(6)), sqrt(12), sqrt(3)]).size == 2
}

test "a number gives up its parts" {
  value = sqrt(24).sub(whole(3)).mul(fraction(1, 4))
  expect value.terms()
    == [Term { coefficient: -3, radicand: 1 }, Term { coefficient: 2, radicand: 6 }]
  expect value.denominator() == 4
  expect whole(0).terms().is_empty() and whole(0).denominator() == 1
  expect not value.is_rational() and sqrt(49).is_rational() and fraction(0, 3).is_rational()
}

test "what isn't a real number is refused" {
  expect fraction(1, 0) fails :division_by_zero
  expect fraction(0, 0) fails :division_by_zero
  expect sqrt(-1) fails :negative_root
}

test "a coefficient, a denominator or a radicand that's too large is overflow" {
  expect whole(largest).add(whole(1)) fails :overflow
  expect whole(smallest).neg() fails :overflow
  expect fraction(smallest, -1) fails :overflow
  expect fraction(1, smallest) fails :overflow
  expect fraction(1, largest).mul(fraction(1, 2)) fails :overflow
  expect sqrt(4_294_967_291).mul(sqrt(4_294_967_279)) fails :overflow
}

test "an answer that fits is returned, however large the working" {
  expect fraction(smallest, smallest) == whole(1)
  expect whole(-1).sub(whole(smallest)) == whole(largest)
  expect fraction(largest, 2).mul(fraction(6, largest)) == whole(3)
  expect fraction(1, largest).add(fraction(1, largest)) == fraction(2, largest)
  expect Surd.sum([whole(largest), whole(largest), whole(smallest)]) == whole(largest - 1)
}

test "each integer type has its own range" {
  expect Surd<i32>.whole(1 << 31) fails :overflow
  expect "{Surd<i32>.sqrt(1 << 61)}" == "1073741824√2"

  wide = whole(largest).convert<i128>()
  square = wide.mul(wide)
  expect square == Surd<i128>.from_integer(i128(largest) * largest)
  expect square.mul(wide) fails :overflow
  expect square.convert<Int>() fails :overflow

  unlimited = square.convert<Integer>()
  expect unlimited.mul(unlimited) == Surd<Integer>.from_integer(Integer.from_int(largest).pow(4))
}

test "a sum of a list is its items added one by one" (radicands: List<u8>) {
  values = radicands.map(n => sqrt(n).mul(fraction(Int(n) % 5 - 2, Int(n) % 3 + 1)))
  var total = whole(0)
  for value in values { total = total.add(value) }
  expect Surd.sum(values) == total
}

test "dividing clears the roots from the denominator" {
  expect "{fraction(-2, 3).reciprocal()}" == "-3/2"
  expect "{sqrt(2).reciprocal()}" == "√2/2"
  expect "{whole(1).add(sqrt(2)).reciprocal()}" == "√2 - 1"
  expect "{sum_of_roots<Int>([1, 2, 3]).reciprocal()}" == "(2 + √2 - √6)/4"
  expect "{sum_of_roots<Int>([2, 3, 5]).reciprocal()}" == "(3√2 + 2√3 - √30)/12"
  expect "{sqrt(3).add(sqrt(2)).div(sqrt(3).sub(sqrt(2)))}" == "5 + 2√6"
}

test "radicands that overlap in every way are cleared" {
  value = sum_of_roots<Integer>([6, 10, 15, 14, 21, 35, 210])
  expect value.mul(value.reciprocal()) == Surd.whole(1)
}

test "dividing by zero is refused, however the zero was made" {
  expect whole(0).reciprocal() fails :division_by_zero
  expect whole(0).div(sqrt(8).sub(sqrt(2)).sub(sqrt(2))) fails :division_by_zero
}

test "a value times its reciprocal is one, even where the products are too large for the type" {
  value = whole(2_000_000_011).add(sqrt(2)).mul(fraction(1, 3_000_000_019))
  expect value.mul(value.reciprocal()) == whole(1)
  expect value.reciprocal().reciprocal() == value
}

test "a quotient that fits is returned, even if the divisor's reciprocal doesn't fit" {
  value = sum_of_roots<Int>(primes[..7])
  expect value.reciprocal() fails :overflow
  expect value.mul(sqrt(6)).div(value) == sqrt(6)
}

test "a divisor is limited by its independent roots, and not by its terms" {
  expect sum_of_roots<Int>(primes).reciprocal() fails :too_many_roots(12)
  expect sum_of_roots<Int>([2, 3, 5]).reciprocal(max_roots: 2) fails :too_many_roots(2)
  expect whole(2).reciprocal(max_roots: 0) == fraction(1, 2)

  value = sum_of_roots<Int>([1, 6, 10, 15])
  expect value.reciprocal(max_roots: 1) fails :too_many_roots(1)
  expect value.reciprocal(max_roots: 2).mul(value) == whole(1)
}

test "numbers are put in order" {
  expect [sqrt(2).neg(), whole(0), sqrt(2)].map(value => value.sign()) == [-1, 0, 1]
  expect sum_of_roots<Int>([10, 11]).compare(sum_of_roots([5, 18])) == 1
  expect sum_of_roots<Int>([2, 8]).compare(sqrt(18)) == 0
  expect fraction(1, 3).compare(fraction(1, 2)) == -1
}

test "a comparison doesn't overflow where the difference would" {
  expect whole(largest).compare(whole(smallest)) == 1
  expect fraction(1, largest).compare(fraction(1, largest - 1)) == -1
}

test "the best fractions for √2 fall on alternate sides of it, up to the largest Int" {
  var p = 1, q = 1, side = -1
  while p < largest / 3 {
    (p, q) = (p + 2 * q, p + q)
    side = -side
    expect fraction(p, q).compare(sqrt(2)) == side and sqrt(2).compare(fraction(p, q)) == -side
  }
}

// Splitting 0..2^k by the parity of their bits gives two sums whose difference is a kth difference
// of √x, which is tiny. The even sum is always the smaller, since √x's derivatives alternate in
// sign.
test "paths of up to 64 steps are ordered, though they agree to over 60 digits" {
  offsets = List.filled_by(1 << each(2..=7), i => i)
  even = offsets.filter(i => i.count_ones() % 2 == 0).map(i => 1_000_000_000_000 + i)
  odd = offsets.filter(i => i.count_ones() % 2 == 1).map(i => 1_000_000_000_000 + i)
  expect sum_of_roots<Int>(even).compare(sum_of_roots(odd)) == -1
  expect sum_of_roots<Int>(odd).compare(sum_of_roots(even)) == 1
}

// Returns (1 - √2)^n. That's about 0.41^n in size, and it's negative if n is odd.
fn tiny_power(n: Size) -> Surd<Integer> {
  base = Surd<Integer>.whole(1).sub(Surd.sqrt(2))
  var power = Surd<Integer>.whole(1)
  for _ in 0..n { power = power.mul(base) }
  power
}

// Three roots are settled by squaring, and ten by narrowing the bounds.
test "numbers that agree to thousands of digits are ordered, with few roots or many" {
  n = each(100, 101, 500, 501, 2000, 2001, 8000, 8001)
  value = sum_of_roots<Integer>(primes[..each(3, 10)])
  nudged = value.add(value.mul(tiny_power(n)))
  side = if n % 2 == 0 { 1 } else { -1 }
  expect nudged.compare(value) == side and value.compare(nudged) == -side
}

test "floors and ceilings go down and up, on both sides of zero" {
  values = [sqrt(2), sqrt(2).neg(), fraction(7, 2), fraction(-7, 2), sqrt(9), whole(0)]
  expect values.map(value => value.floor()) == [1, -2, 3, -4, 3, 0]
  expect values.map(value => value.ceiling()) == [2, -1, 4, -3, 3, 0]
}

test "a floor is exact just beside an integer" {
  root = 3_037_000_499
  expect sqrt(root * root - 1).floor() == root - 1 and sqrt(root * root + 1).floor() == root

  // (1 + √2)^n + (1 - √2)^n is a whole number, and its second part soon becomes tiny.
  var power = whole(1)
  for n in 1..=49 {
    power = power.mul(whole(1).add(sqrt(2)))
    expect power.floor() == 2 * power.terms()[0].coefficient - (if n % 2 == 0 { 1 } else { 0 })
  }
}

test "a number that's thousands of digits from an integer or a tie rounds from its own side" {
  n = each(100, 101, 500, 501, 2000, 2001, 8000, 8001)
  base = each(-3, 0, 2)
  (below, above) = (Integer.from_int(base - 1), Integer.from_int(base + 1))
  at = Integer.from_int(base)

  // With just one root, the lower bound would always be the exact floor.
  near_whole = Surd<Integer>.whole(base).add(tiny_power(n).mul(sum_of_roots([3, 5])))
  expect near_whole.floor() == if n % 2 == 0 { at } else { below }
  expect near_whole.ceiling() == if n % 2 == 0 { above } else { at }

  near_tie = near_whole.add(Surd.fraction(1, 2))
  for rounding in [Round.half_up, :half_down, :half_even] {
    expect near_tie.scaled(0, rounding) == if n % 2 == 0 { above } else { at }
  }
}

// Rounds √2, √3, 3/2 and 5/2, and then the negative of each.
fn rounded_samples(rounding: Round) -> List<Int> {
  samples = [sqrt(2), sqrt(3), fraction(3, 2), fraction(5, 2)]
  samples.map(x => x.scaled(0, rounding)) + samples.map(x => x.neg().scaled(0, rounding))
}

test rounded_samples {
  :up        => [2, 2, 2, 3, -2, -2, -2, -3]
  :down      => [1, 1, 1, 2, -1, -1, -1, -2]
  :ceiling   => [2, 2, 2, 3, -1, -1, -1, -2]
  :floor     => [1, 1, 1, 2, -2, -2, -2, -3]
  :half_up   => [1, 2, 2, 3, -1, -2, -2, -3]
  :half_down => [1, 2, 1, 2, -1, -2, -1, -2]
  :half_even => [1, 2, 2, 2, -1, -2, -2, -2]
}

test "a floor overflows only if it doesn't fit" {
  value = whole(largest).add(sqrt(3).sub(sqrt(2)))
  expect value.floor() == largest
  expect value.ceiling() fails :overflow
  expect whole(smallest).floor() == smallest
  expect whole(smallest).sub(sqrt(2)).floor() fails :overflow
  expect whole(largest).mul(sqrt(2)).max_places() fails :overflow
}

test "digits are cut off, unless a rounding is chosen" {
  expect sqrt(3).scaled(3) == 1732
  expect sqrt(5).decimal(4) == "2.2360" and sqrt(5).decimal(4, :half_up) == "2.2361"
  expect sqrt(5).neg().decimal(4) == "-2.2360" and sqrt(5).neg().decimal(4, :floor) == "-2.2361"
  expect sqrt(99).decimal(0) == "9" and sqrt(9999).decimal(1, :half_even) == "100.0"
  expect fraction(1, 8).decimal(2, :half_even) == "0.12"
  expect fraction(1, 8).decimal(2, :half_up) == "0.13"
  expect fraction(-1, 400).decimal(5) == "-0.00250" and fraction(-1, 400).decimal(2) == "0.00"
  expect whole(0).decimal(25) == "0.{"0".repeat(25)}"
}

fn gives_places<T: Whole>(places: Size) -> Bool {
  root = Surd<T>.sqrt(2)
  root.max_places() == places and root.decimal(places) == root_two_to(places)
}

test "there are as many digits as the integer type holds" {
  expect gives_places<i32>(9) and gives_places<Int>(18) and gives_places<i128>(38)
  expect sqrt(2).decimal(19) fails :overflow
  expect sqrt(99).max_places() == 17 and whole(largest).max_places() == 0
  expect Surd<Integer>.sqrt(2).decimal(119) == root_two_to(119)
  expect Surd<Integer>.sqrt(2).max_places() is none and whole(0).max_places() is none
}

test "a tiny number has more places, though its terms nearly cancel" {
  var tiny = whole(1)
  for _ in 0..40 { tiny = tiny.mul(sqrt(2).sub(whole(1))) }
  expect tiny.max_places() == 34
  expect tiny.decimal(34) == "0.0000000000000004886215156265627127"
}

test "the rounding decides whether the last place fits" {
  last = each(1..=9)
  shift = Surd<i32>.fraction(1, 10.pow(last - 1))

  // The largest i32 is 2147483647, and this has the digits 214748364732…
  positive = Surd<i32>.whole(214_748_363).add(Surd.sqrt(3)).mul(shift)
  expect positive.max_places(:down) == last and positive.max_places(:half_up) == last
  expect positive.max_places(:up) == last - 1 and positive.max_places(:ceiling) == last - 1

  // The smallest is -2147483648, and this has the digits -214748364872…
  negative = Surd<i32>.whole(-214_748_361).sub(Surd.sqrt(15)).mul(shift)
  expect negative.max_places(:down) == last and negative.max_places(:ceiling) == last
  expect negative.max_places(:floor) == last - 1 and negative.max_places(:half_even) == last - 1

  // This is 2147483647.414…
  top = Surd<i32>.whole(2_147_483_646).add(Surd.sqrt(2))
  expect top.max_places(:half_up) == 0
  expect top.max_places(:up) fails :overflow
}

// An integer of up to 120 digits. Beyond 100 places, `scaled` looks ahead for an overflow.
type Wide { value: Integer }

Wide is Whole {
  is_bounded = true
  fn to_big(self) -> Integer { @value }
  fn from_big(n: Integer) -> Wide? {
    if n.magnitude.decimal().size <= 120 { Wide { value: n } } else { none }
  }
}

test "every place that fits is given, even beyond 100" {
  root = Surd<Wide>.sqrt(2)
  expect root.max_places() == 119
  for places in 99..=119 { expect root.decimal(places) == root_two_to(places) }
  expect root.decimal(120) fails :overflow

  // This is 0.999…, with over 120 nines, so rounding it up takes one more digit.
  gap = tiny_power(301).mul(Surd.fraction(1, 1_000_000_000))
  almost_one = Surd<Integer>.whole(1).add(gap).convert<Wide>()
  expect almost_one.decimal(120, :down) == "0.{"9".repeat(120)}"
  expect almost_one.decimal(120, :up) fails :overflow
}

test "an absurd number of places is answered at once" {
  expect sqrt(2).decimal(1 << 50) fails :overflow
  expect whole(0).scaled(1 << 50) == 0
}

test "each problem says what went wrong" {
  expect "{Problem.overflow}" == "the answer doesn't fit the integer type"
  expect "{Problem.division_by_zero}" == "can't divide by zero"
  expect "{Problem.negative_root}" == "can't take the square root of a negative number"
  expect "{Problem.too_many_roots(3)}"
    == "the divisor has more independent roots than max_roots, which is 3"
  expect "{Problem.too_many_nested_roots(3)}"
    == "the number under the root has more independent roots than max_roots, which is 3"
  expect "{Problem.no_exact_root}"
    == "the square root isn't a sum of fractions times roots of whole numbers"
  expect "{Problem.root_too_hard}" == "the number is too large to find its square factors"
}

type Digit { value: Int }

Digit is Whole {
  is_bounded = true
  fn to_big(self) -> Integer { Integer.from_int(@value) }
  fn from_big(n: Integer) -> Digit? {
    value = try n.to_int()
    if 0 <= value <= 9 { Digit { value } } else { none }
  }
}

test "a caller can bring an integer type of their own" {
  root = Surd<Digit>.sqrt(72)
  expect "{root}" == "6√2" and root.floor() == Digit { value: 8 } and root.max_places() == 0
  expect root.add(root) fails :overflow
  expect root.neg() fails :overflow
}
