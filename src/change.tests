import ./helpers { every_division, timings }

fn change(before: [Int], after: [Int], alpha: Alpha = 0.05, min_shift: MinShift = 5) -> Change? {
  evidence = Evidence.of(timings(before), timings(after))
  detect(timings(before), timings(after), evidence, Thresholds { alpha, min_shift })
}

test "a shift of exactly the size threshold passes, in either direction" {
  expect change([100, 100, 100, 100], [105, 105, 105, 105]) == :slower
  expect change([105, 105, 105, 105], [100, 100, 100, 100]) == :faster
  expect change([100, 100, 100, 100], [105, 105, 105, 105], min_shift: 5.01) is none
}

test "a p-value of exactly alpha passes" {
  expect change([1, 2, 3], [7, 8, 9], alpha: 0.1) == :slower
  expect change([1, 2, 3], [7, 8, 9], alpha: 0.099999999) is none
}

test "one huge outlier isn't a slowdown" {
  expect change([100, 101, 102, 103, 104], [100, 101, 102, 103, 90_000]) is none
}

test "timings of zero can get slower, but not by staying at zero" {
  expect change([0, 0, 0, 0], [1, 1, 1, 1]) == :slower
  expect change([0, 0, 0, 0], [0, 0, 0, 0], alpha: 0.999, min_shift: 0) is none
}

type Pool = List<helpers.SmallTiming> where 2 <= it.size <= 8

// If the code didn't change, then every division of the timings is as likely as any other.
test "luck raises false alarms no more often than alpha" (pool: Pool, position: u8, alpha: Alpha) {
  all = every_division(pool.map(timing => Int(timing)), 1 + Int(position) % (pool.size - 1))
  alarms = all.count(((before, after)) => change(before, after, alpha, 0) is not none)
  expect alarms * 1_000_000_000 <= all.size * alpha.units
}
