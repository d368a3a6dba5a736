// Timings in order, so that those below a limit can be counted without visiting each one.
import ./evidence { Timing, values }

spec fn is_ascending(timings: [Int]) -> Bool { timings.sorted((first, second) => first < second) }

pub type Pool { pub readonly timings: List<Timing> }
  claim is_ascending(values(@timings))

pub fn Pool.of(timings: [Timing]) -> Pool {
  claim is_permutation(values(result.timings), values(timings))

  var sorted = copy timings
  sorted.sort_with((first, second) => first.compare(second) < 0)
  Pool { timings: sorted }
}

// Of two middle timings, this is the longer.
pub spec fn is_middle(timing: Int, pool: [Int]) -> Bool {
  pool.count(other => other < timing) <= pool.size / 2 < pool.count(other => other <= timing)
}

pub fn Pool.middle(self) -> Timing {
  require not @timings.is_empty()

  spec all = values(@timings)
  claim all.has(result.value())
  claim every timing in all { is_middle(timing, all) == (timing == result.value()) } by {
    count_finds_the_place(all, all.size / 2, timing)
    count_finds_the_place(all, all.size / 2, timing - 1)
  }

  claim (result.value() == 0) == (2 * all.count_of(0) > all.size) by {
    count_finds_the_place(all, all.size / 2, 0)
  }

  @timings[@timings.size / 2]
}

pub spec fn are_all_same(pool: [Int]) -> Bool {
  every one in pool {
    every other in pool { one == other }
  }
}

pub fn Pool.count_below(self, limit: Timing) -> Int {
  claim result == values(@timings).count(timing => timing < limit.value())

  @timings.partition_point(timing => timing.compare(limit) < 0)
}

pub fn Pool.count_up_to(self, limit: Timing) -> Int {
  claim result == values(@timings).count(timing => timing <= limit.value())

  @timings.partition_point(timing => timing.compare(limit) <= 0)
}

// The timings that are at most `limit` come first.
proof fn count_finds_the_place(sorted: [Int], at: Int, limit: Int) {
  require is_ascending(sorted), 0 <= at < sorted.size

  claim (sorted[at] <= limit) == (at < sorted.count(timing => timing <= limit))
}
