// Notices a clock whose tick is too long to show a change of the size threshold. Rank tests handle
// its ties exactly, but a slowdown of half a tick leaves the typical timing where it was.
part proofs/resolution

import big { Nat }
import ./change { MinShift, hundred_percent, times }
import ./evidence { Timing, values }

pub type Resolution =
  | fine        // or nothing shows otherwise
  | coarse      // a tick is more than the size threshold of the middle timing
  | reads_zero  // most timings are zero

// Of two middle timings, this is the longer.
spec fn is_middle(timing: Int, pool: [Int]) -> Bool {
  pool.count(other => other < timing) <= pool.size / 2 < pool.count(other => other <= timing)
}

spec fn has_ties(pool: [Int]) -> Bool {
  any timing in pool { pool.count_of(timing) > 1 }
}

spec fn varies(pool: [Int]) -> Bool {
  any low in pool {
    any high in pool { low < high }
  }
}

spec fn has_wide_gaps(pool: [Int], shift: MinShift) -> Bool {
  every middle in pool {
    every low in pool {
      every high in pool {
        if is_middle(middle, pool) and low < high { (high - low) * 10_000 > middle * shift.units }
      }
    }
  }
}

pub spec fn resolution_of(pool: [Int], shift: MinShift) -> Resolution {
  opaque
  if 2 * pool.count_of(0) > pool.size { return :reads_zero }
  if has_ties(pool) and varies(pool) and has_wide_gaps(pool, shift) { :coarse } else { :fine }
}

// The tick is taken to be the smallest gap between two timings, provided that some timings tie.
pub fn Resolution.of(before: [Timing], after: [Timing], shift: MinShift) -> Resolution {
  require not before.is_empty(), not after.is_empty()

  claim result == resolution_of(values(before) + values(after), shift)

  var pool = before + after
  pool.sort_with((first, second) => first.compare(second) < 0)
  spec sorted = values(pool)
  proof {
    permutation_map(pool, before + after, timing => timing.value())
    prove values(before + after) == values(before) + values(after)
    order_is_ignored(sorted, values(before) + values(after), shift)
    neighbors_are_enough(sorted, shift)
  }

  middle = pool[pool.size / 2]
  if middle.is_zero() { return :reads_zero }

  var gaps = List<Nat>()
  for at in 1..pool.size {
    // This is what ties the loop to the lemmas about neighbors.
    invariant values(gaps) == gaps_in(sorted[..at])

    gap = pool[at].checked_sub(pool[at - 1]) else panic("the pool is sorted")
    if not gap.is_zero() { gaps.push(gap) }
  }

  prove values(gaps) == gaps_in(sorted)
  has_tie = gaps.size < pool.size - 1
  threshold = times(middle, u64(shift.units))
  is_wide = gaps.all(gap => times(gap, hundred_percent).compare(threshold) > 0)
  prove is_wide == every gap in values(gaps) { gap * 10_000 > middle.value() * shift.units }
  if has_tie and not gaps.is_empty() and is_wide { :coarse } else { :fine }
}

// The clock is the same, whichever side its timings are on.
pub proof fn order_is_ignored(pool: [Int], other: [Int], shift: MinShift) {
  require is_permutation(pool, other)

  claim resolution_of(pool, shift) == resolution_of(other, shift)

  prove every timing in pool { is_middle(timing, pool) == is_middle(timing, other) }
  prove has_ties(pool) == has_ties(other)
  prove varies(pool) == varies(other)
  prove has_wide_gaps(pool, shift) == has_wide_gaps(other, shift)
}
