// An integer type with any range, as a caller might write, and numbers to try in it.

import big { Integer }
import surds { Point, Surd, Whole }

pub trait Limited: Owned + Copy {
  // Each end is included, and none means that there's no limit.
  const low: Integer?
  const high: Integer?

  // Whether the type says which side has no limit, and not just that it's bounded.
  const declares_open_side: Bool = true
}

pub fn is_in_range<Ends: Limited>(n: Integer) -> Bool {
  n.compare(Ends.low else n) >= 0 and n.compare(Ends.high else n) <= 0
}

pub type Ranged<Ends: Limited> { value: Integer }

pub Ranged<Ends: Limited> is Whole {
  is_bounded = true
  has_smallest = Ends.low is not none or not Ends.declares_open_side
  has_largest = Ends.high is not none or not Ends.declares_open_side
  fn to_big(self) -> Integer { @value }
  fn from_big(n: Integer) -> Ranged<Ends>? {
    if is_in_range<Ends>(n) { Ranged { value: n } } else { none }
  }
}

pub type FromZero {}
pub type FromMinus100 {}
pub type UpTo100 {}
pub type Lopsided {}

pub FromZero is Limited {
  low = Integer.from_int(0)
  high = none
}

pub FromMinus100 is Limited {
  low = Integer.from_int(-100)
  high = none
}

pub UpTo100 is Limited {
  low = none
  high = Integer.from_int(100)
}

pub Lopsided is Limited {
  low = Integer.from_int(-10).pow(151)
  high = Integer.from_int(10).pow(1700)
}

// This has the same ends, for a type that leaves out `has_largest` and `has_smallest`.
pub type Undeclared<Ends: Limited> {}

pub Undeclared<Ends: Limited> is Limited {
  low = Ends.low
  high = Ends.high
  declares_open_side = false
}

// These are on both sides of where digits leave each range above, and of where `decimal` starts to
// look ahead for an overflow.
pub const edge_places = [0, 2, 3, 100, 101, 151, 152, 1650, 1701]

pub type Small = Int where -9 <= it <= 9
pub type Radicand = Int where 0 <= it <= 12

// Stands for (whole + times·√radicand)/7.
pub data Sample { whole: Small, times: Small, radicand: Radicand }

pub fn Sample.number<T: Whole>(self) -> Surd<T> {
  sum = Surd<Integer>.sqrt(@radicand).mul(Surd.whole(@times)).add(Surd.whole(@whole))
  sum.div(Surd.whole(7)).convert<T>()
}

pub type Call = own | root | distance

pub fn digits<T: Whole>(call: Call, x: Surd<T>, places: Size, rounding: Round) -> Text {
  (zero, one) = (Surd<T>.whole(0), Surd<T>.whole(1))
  match call {
    :own => x.decimal(places, rounding)
    :root => x.root_decimal(places, rounding)
    :distance => Point { x, y: one }.distance_decimal(Point { x: zero, y: zero }, places, rounding)
  }
}
