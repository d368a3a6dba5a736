import ./helpers { SmallTimings, as_ints, every_division, timings }

fn odds(before: [Int], after: [Int]) -> Text {
  p = Evidence.of(timings(before), timings(after)).p
  "{p.part} of {p.whole}"
}

expect odds([1, 2, 3, 4], [5, 6, 7, 8]) == "2 of 70"
expect odds([5, 5, 5], [5, 5, 5, 5]) == "35 of 35"

// With ties the tails differ: no choice of two is as low as the two 9s are high.
expect odds([1, 1, 1, 1], [9, 9]) == "1 of 15"

// Hollander and Wolfe's placenta data, whose published one-sided p-value is 0.1272, or 382 of 3003.
expect odds([80, 83, 189, 104, 145, 138, 191, 164, 73, 146], [115, 88, 90, 74, 121])
  == "764 of 3003"

// The textbook's statistic: the distance from its mean of the total of the new side's midranks.
fn rank_total_distance(before: [Int], after: [Int]) -> F64 {
  pool = (before + after).sorted()
  var total = 0.0
  for value in after {
    first = pool.find(value) else panic("it's in the pool")
    last = pool.find_last_where(other => other == value) else panic("it's in the pool")
    total += F64(first + last) / 2.0 + 1.0
  }

  (total - F64(after.size * (pool.size + 1)) / 2.0).abs()
}

test "the odds match a ranking of every division of the samples" (
  drawn_before: SmallTimings,
  drawn_after: SmallTimings,
) {
  before = as_ints(drawn_before)
  after = as_ints(drawn_after)
  observed = rank_total_distance(before, after)
  all = every_division(before + after, after.size)
  extreme = all.count(((first, second)) => rank_total_distance(first, second) >= observed)
  expect odds(before, after) == "{extreme} of {all.size}"
}
