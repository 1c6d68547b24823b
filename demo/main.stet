// A tour of the package: it compares paths on a grid, tidies a fraction, and prints some digits.

import big
import surds { Surd }

// Returns the length of a path that starts at (0, 0), and goes straight to each point in turn.
fn path_length(points: [(Int, Int)]) -> Surd {
  var lengths = List<Surd>(), from = (0, 0)
  for to in points {
    (dx, dy) = (to.0 - from.0, to.1 - from.1)
    lengths.push(Surd.sqrt(dx * dx + dy * dy))
    from = to
  }

  Surd.sum(lengths)
}

fn print_comparison(first: Surd, second: Surd) {
  verdict = match first.compare(second) {
    -1 => "shorter than"
    0 => "exactly as long as"
    else => "longer than"
  }

  Console.print("{first} is {verdict} {second}")
}

fn main() {
  // Floats say that stopping on the way makes this path longer.
  print_comparison(path_length([(1, 1), (3, 3)]), path_length([(3, 3)]))

  // And they say that this detour is shorter than the straight line.
  goal = (200_000_000, 3)
  print_comparison(path_length([(100_000_000, 1), goal]), path_length([goal]))

  sum = Surd.whole(1).add(Surd.sqrt(2)).add(Surd.sqrt(3))
  Console.print("1/({sum}) = {sum.reciprocal()}")

  golden = Surd.whole(1).add(Surd.sqrt(5)).div(Surd.whole(2))
  Console.print("{golden} = {golden.decimal(18)}…")
  Console.print("{golden} = {golden.convert<big.Integer>().decimal(50)}…")
}
