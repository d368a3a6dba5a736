// Notices a clock whose tick is too long to show a change of the size threshold. Rank tests handle
// its ties exactly, but a slowdown of half a tick leaves the typical timing where it was.
import big { Nat }
import ./change { MinShift, hundred_percent, times }
import ./evidence { Timing }

pub type Resolution =
  | fine        // or nothing shows otherwise
  | coarse      // a tick is more than the size threshold of the middle timing
  | reads_zero  // most timings are zero

// The tick is taken to be the smallest gap between two timings, provided that some timings tie.
pub fn Resolution.of(before: [Timing], after: [Timing], shift: MinShift) -> Resolution {
  require not before.is_empty(), not after.is_empty()

  var pool = before + after
  pool.sort_with((first, second) => first.compare(second) < 0)
  middle = pool[pool.size / 2]
  if middle.is_zero() { return :reads_zero }

  var gaps = List<Nat>()
  for at in 1..pool.size {
    gap = pool[at].checked_sub(pool[at - 1]) else panic("the pool is sorted")
    if not gap.is_zero() { gaps.push(gap) }
  }

  has_ties = gaps.size < pool.size - 1
  threshold = times(middle, u64(shift.units))
  is_wide = gaps.all(gap => times(gap, hundred_percent).compare(threshold) > 0)
  if has_ties and not gaps.is_empty() and is_wide { :coarse } else { :fine }
}
