import random
import ./helpers { SmallTimings, as_ints, timings }

fn resolution(before: [Int], after: [Int], tick: Reading? = none) -> Resolution {
  Resolution.of(timings(before), timings(after), 5, tick)
}

expect resolution([19, 19, 20], [19, 20, 19]) == :coarse
expect resolution([20, 20, 21], [20, 21, 20]) == :fine
expect resolution([0, 0, 0], [0, 1, 0]) == :reads_zero

test "outliers that are close together don't hide a coarse clock" {
  expect resolution([2, 2, 3, 500], [2, 3, 2, 501]) == :coarse
}

test "wide gaps with no ties are only noise" { expect resolution([10, 30], [20, 40]) == :fine }

test "identical timings, such as instruction counts, are taken at their word only with a tick" {
  expect resolution([7, 7], [7, 7]) == :unknown
  expect resolution([7, 7], [7, 7], Reading.read("0")) == :fine
}

test "one timing that differs, on either side, is enough to guess from" {
  odd = [700, each(699, 701)]
  expect resolution(odd, [700, 700]) == :fine and resolution([700, 700], odd) == :fine
}

test "of two middle timings, the longer is the measure" {
  expect resolution([19, 19], [20, 20]) == :fine
  expect resolution([0, 0], [1, 1]) == :coarse
}

// Two equal readings of a clock subtract to exactly zero, but any others can be a little off. A
// float has few ways to be off, so some timings still tie. Here it's the first, which comes twice.
fn with_errors(ticks: SmallTimings, edit rng: random.Rng) -> List<Int> {
  read = ticks.map(tick => if tick == 0 { 0 } else { tick * 1_000_000 + rng.below(501) - 250 })
  read + [read[0]]
}

test "rounding errors don't change what the timings show of their clock" (
  before: SmallTimings,
  after: SmallTimings,
  seed: u64,
) {
  var rng = random.new(seed)
  read_before = with_errors(before, edit rng)
  read_after = with_errors(after, edit rng)
  exact = resolution(as_ints(before) + [before[0]], as_ints(after) + [after[0]])

  // Timings are only all the same if their errors are too.
  is_split = exact == :unknown and Set.of(read_before + read_after).size > 1
  expect resolution(read_before, read_after) == if is_split { :fine } else { exact }
}

test "timings that are only a rounding error apart are coarse once their tick is stated" {
  read = [999_999, 1_000_001]
  expect resolution(read, read) == :fine
  expect resolution(read, read, Reading.read("1e6")) == :long_tick
}

test "a gap is a rounding error if it's within a fiftieth of the size threshold" {
  expect resolution([10_000, 10_000], [9990, 20_000]) == :coarse
  expect resolution([10_000, 10_000], [9989, 20_000]) == :fine
}

test "an outlier doesn't make a fine clock coarse, however dense its other timings are" {
  dense = List.filled_by(100, at => 10_000 + at)
  expect resolution(dense, dense + [20_000]) == :fine
}

test "nor does it if they're very steady, as long as none tie" {
  expect resolution([10_000, 10_001], [10_002, 20_000]) == :fine
}
