// Lemmas that say why it's enough to compare neighbors, once the timings are sorted.
part of resolution

spec fn is_ascending(pool: [Int]) -> Bool { pool.sorted((first, second) => first < second) }

// The gaps between neighbors that don't tie.
spec fn gaps_in(sorted: [Int]) -> [Int] {
  claim result.size <= max(sorted.size - 1, 0)

  if sorted.size < 2 { return [] }
  gap = sorted[sorted.size - 1] - sorted[sorted.size - 2]
  gaps_in(sorted[..sorted.size - 1]) + if gap == 0 { [] } else { [gap] }
}

proof fn ties_leave_fewer_gaps(sorted: [Int]) {
  require sorted.size > 0, is_ascending(sorted)

  claim has_ties(sorted) == (gaps_in(sorted).size < sorted.size - 1)

  if sorted.size > 1 {
    rest = sorted[..sorted.size - 1]
    ties_leave_fewer_gaps(rest)
  }
}

proof fn differences_leave_gaps(sorted: [Int]) {
  require sorted.size > 0, is_ascending(sorted)

  claim (gaps_in(sorted).size > 0) == (sorted[0] < sorted[sorted.size - 1])

  if sorted.size > 1 { differences_leave_gaps(sorted[..sorted.size - 1]) }
}

spec fn is_spaced(pool: [Int], limit: Int) -> Bool {
  every low in pool {
    every high in pool {
      if low < high { (high - low) * 10_000 > limit }
    }
  }
}

proof fn neighbors_are_closest(sorted: [Int], limit: Int) {
  require is_ascending(sorted)

  claim is_spaced(sorted, limit) == every gap in gaps_in(sorted) { gap * 10_000 > limit }

  if sorted.size > 1 {
    rest = sorted[..sorted.size - 1]
    neighbors_are_closest(rest, limit)
  }
}

// The timings that are at most `limit` come first.
proof fn count_finds_the_place(sorted: [Int], at: Int, limit: Int) {
  require is_ascending(sorted), 0 <= at < sorted.size

  claim (sorted[at] <= limit) == (at < sorted.count(timing => timing <= limit))
}

proof fn neighbors_are_enough(sorted: [Int], shift: MinShift) {
  require sorted.size > 0, is_ascending(sorted), every timing in sorted { timing >= 0 }

  spec middle = sorted[sorted.size / 2]
  spec gaps = gaps_in(sorted)
  spec is_wide = every gap in gaps { gap * 10_000 > middle * shift.units }
  claim resolution_of(sorted, shift)
    == if middle == 0 {
      Resolution.reads_zero
    } else if 0 < gaps.size < sorted.size - 1 and is_wide {
      :coarse
    } else {
      :fine
    }

  count_finds_the_place(sorted, sorted.size / 2, 0)
  prove every timing in sorted { is_middle(timing, sorted) == (timing == middle) } by {
    count_finds_the_place(sorted, sorted.size / 2, timing)
    count_finds_the_place(sorted, sorted.size / 2, timing - 1)
  }

  ties_leave_fewer_gaps(sorted)
  differences_leave_gaps(sorted)
  prove varies(sorted) == (gaps.size > 0)
  neighbors_are_closest(sorted, middle * shift.units)
}
