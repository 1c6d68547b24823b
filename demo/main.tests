import system { FakeLog, FakeStdout }

test "the demo prints its tour" {
  var stdout = FakeStdout.new()
  code = with Console = edit stdout, Log = FakeLog.new() { main() }
  expect code == 0
  expect stdout.out.utf8_lossy().lines() == [
    "3√2 is exactly as long as 3√2",
    "2√2500000000000001 + √10000000000000001 is longer than √40000000000000009",
    "1/(1 + √2 + √3) = (2 + √2 - √6)/4",
    "(1 + √5)/2 = 1.618033988749894848…",
    "(1 + √5)/2 = 1.61803398874989484820458683436563811772030917980576…",
  ]
}
