import ./helpers { SmallTimings, StatedTick, as_ints, timings }
import ./p_value { Alpha }

fn verdict(
  before: [Int],
  after: [Int],
  alpha: Alpha = 0.05,
  min_shift: MinShift = 5,
  tick: Reading? = none,
) -> Verdict {
  findings = Findings.of(timings(before), timings(after), min_shift, tick)
  decide(timings(before), timings(after), findings, Thresholds { alpha, min_shift })
}

expect verdict([100, 101, 102, 103], [110, 111, 112, 113]) == :slower
expect verdict([110, 111, 112, 113], [100, 101, 102, 103]) == :faster
expect verdict([100, 101, 102, 103], [103, 100, 102, 101]) == :unchanged

test "a certain change that's below the size threshold is unchanged" {
  expect verdict([1000, 1001, 1002, 1003], [1010, 1011, 1012, 1013]) == :unchanged
}

test "three timings a side settle nothing, however clear they look" {
  expect verdict([100, 100, 100], List.filled(3, each(1, 100, 900))) == :needs_more
}

test "noise that could hide a change isn't called unchanged" {
  noisy = [80, 90, 100, 110, 120, 130]
  expect verdict(noisy, noisy) == :needs_more
}

test "a shift just under the size threshold may really be over it" {
  before = [1000, 1005, 1010, 1015, 1020]
  expect verdict(before, before.map(timing => timing + 48)) == :needs_more
}

test "a typical shift of exactly the size threshold is never unchanged" {
  expect verdict(List.filled(12, 100) + List.filled(8, 110), List.filled(20, 105)) == :needs_more
}

test "a slowdown of less than a tick isn't called unchanged" {
  // The mean goes from 1.1 to 1.3 ticks, but most pairs of timings tie.
  before = List.filled(45, 1) + List.filled(5, 2)
  after = List.filled(35, 1) + List.filled(15, 2)
  zeros = List.filled(10, 0)
  expect verdict(before, after) == :too_coarse and verdict(zeros, zeros) == :too_coarse
  expect Resolution.of(timings(before), timings(after), 5, none) == :coarse
  expect Resolution.of(timings(zeros), timings(zeros), 5, none) == :reads_zero
}

test "a coarse clock can still show a slowdown of a whole tick" {
  expect verdict([1, 1, 2, 1, 1, 1], [2, 2, 3, 2, 2, 2]) == :slower
}

test "swapping the sides mirrors the verdict, with the real counts" (
  drawn_before: SmallTimings,
  drawn_after: SmallTimings,
  is_offset: Bool,
  stated: StatedTick?,
) {
  offset = if is_offset { 40 } else { 0 }
  before = as_ints(drawn_before).map(timing => timing + offset)
  after = as_ints(drawn_after).map(timing => timing + offset)
  tick = if stated is some(length) { Reading.read("{length}") } else { none }
  expect Resolution.of(timings(after), timings(before), 5, tick)
    == Resolution.of(timings(before), timings(after), 5, tick)
  expect verdict(after, before, alpha: 0.3, tick: tick)
    == match verdict(before, after, alpha: 0.3, tick: tick) {
      :slower => Verdict.faster
      :faster => :slower
      other => other
    }
}
