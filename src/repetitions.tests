import ./evidence { Evidence }
import ./helpers { timings }

expect fewest_useful(0.1) == 3 and fewest_useful(0.05) == 4 and fewest_useful(0.01) == 5
expect suggested(1, 50, fewest_useful(0.05)) == 4
expect suggested(10, 12, fewest_useful(0.05)) == 20

// Three a side give 2 of 20, which is exactly 0.3 / 3. The last threshold is too small for an
// Alpha.
expect fewest_useful(0.3, 3) == 3 and fewest_useful(0.299999999, 3) == 4
expect fewest_useful(0.000000001, 1_000_000) == 28

fn passes_when_apart(size: Size, alpha: Alpha) -> Bool {
  before = timings(List.filled_by(size, at => at))
  after = timings(List.filled_by(size, at => size + at))
  Evidence.of(before, after).p.passes(alpha)
}

test "the fewest useful repetitions can pass, and one fewer can't" (alpha: Alpha) {
  fewest = fewest_useful(alpha)
  expect passes_when_apart(fewest, alpha) and not passes_when_apart(fewest - 1, alpha)
}
