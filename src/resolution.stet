// Notices a clock whose tick is too long to show a change of the size threshold. Rank tests handle
// its ties exactly, but a slowdown of half a tick leaves the typical timing where it was.
import big { Nat }
import ./arithmetic { divide, power_of_ten, times }
import ./change { MinShift, hundred_percent }
import ./evidence { Timing, values }
import ./file_format { Number }
import ./pool { Pool, are_all_same, is_middle }
import ./reading { Reading }

// What's known of the clock is the first of these that applies.
pub type Resolution =
  | reads_zero  // most timings are zero
  | unknown     // no tick was stated, and every timing is the same
  | long_tick   // the stated tick is more than the size threshold of the middle timing
  | coarse      // the timings themselves show a tick that long
  | fine        // nothing shows that the clock could hide a change

// Timings of the same number of ticks needn't be equal, as when they were subtracted as floats.
// They may differ by the size threshold divided by this.
const error_divisor = 50

spec fn number_within(pool: [Int], low: Int, distance: Int) -> Int {
  pool.count(high => low <= high <= low + distance)
}

// Some pairs tie, some are more than `threshold` apart, and all others are within `error`.
spec fn shows_ticks(pool: [Int], error: Int, threshold: Int) -> Bool {
  opaque
  has_ties = any low in pool { number_within(pool, low, 0) > 1 }
  has_wide_gaps = any low in pool {
    any high in pool { high > low + threshold }
  }

  has_no_others = every low in pool {
    number_within(pool, low, error) == number_within(pool, low, threshold)
  }

  has_ties and has_wide_gaps and has_no_others
}

// The tick is more than the size threshold of the timing.
pub spec fn is_too_long(tick: Number, timing: Int, shift: MinShift) -> Bool {
  places = max(tick.places, 0)
  tick.scaled(places) * 10_000 > timing * big.power(10, places) * shift.units
}

// `tick` is the one that the user stated, if any, in the unit of the timings.
pub spec fn resolution_of(pool: [Int], shift: MinShift, tick: Number?) -> Resolution {
  opaque
  if 2 * pool.count_of(0) > pool.size { return :reads_zero }
  if tick is none and are_all_same(pool) { return :unknown }
  is_long = any middle in pool {
    is_middle(middle, pool) and tick is some(stated) and is_too_long(stated, middle, shift)
  }

  if is_long { return :long_tick }
  is_coarse = any middle in pool {
    threshold = middle * shift.units / 10_000
    is_middle(middle, pool) and shows_ticks(pool, threshold / 50, threshold)
  }

  if is_coarse { :coarse } else { :fine }
}

fn count_within(pool: Pool, low: Timing, distance: Nat) -> Int {
  claim result == number_within(values(pool.timings), low.value(), distance.value())

  pool.count_up_to(low.add(distance)) - pool.count_below(low)
}

fn finds_ticks(pool: Pool, error: Nat, threshold: Nat) -> Bool {
  claim result == shows_ticks(values(pool.timings), error.value(), threshold.value())

  timings = pool.timings
  timings.any(low => count_within(pool, low, Nat.zero()) > 1)
    and timings.any(low => pool.count_up_to(low.add(threshold)) < timings.size)
    and timings.all(low => count_within(pool, low, error) == count_within(pool, low, threshold))
}

fn could_hide_shift(tick: Reading, timing: Timing, shift: MinShift) -> Bool {
  claim result == is_too_long(tick.number(), timing.value(), shift)

  places = max(tick.places, 0)
  limit = times(timing.mul(power_of_ten(places)), u64(shift.units))
  times(tick.scaled(places), hundred_percent).compare(limit) > 0
}

pub fn Resolution.of(
  before: [Timing],
  after: [Timing],
  shift: MinShift,
  tick: Reading?,
) -> Resolution {
  require not before.is_empty(), not after.is_empty()

  claim result == resolution_of(values(before) + values(after), shift, tick?.number())

  pool = Pool.of(before + after)
  proof order_is_ignored(
    values(pool.timings),
    values(before) + values(after),
    shift,
    tick?.number(),
  )

  middle = pool.middle()
  if middle.is_zero() { return :reads_zero }
  if tick is none and pool.timings.all(timing => timing.compare(middle) == 0) { return :unknown }
  if tick is some(stated) and could_hide_shift(stated, middle, shift) { return :long_tick }

  threshold = divide(times(middle, u64(shift.units)), Nat.from_u64(hundred_percent), :down)
  error = divide(threshold, Nat.from_u64(error_divisor), :down)
  if finds_ticks(pool, error, threshold) { :coarse } else { :fine }
}

pub proof fn exact_ones_are_fine(pool: [Int], shift: MinShift, tick: Number?) {
  require tick is some(stated) and stated.digits == 0
  require every timing in pool { timing == 1 }

  claim resolution_of(pool, shift, tick) == :fine
}

// The clock is the same, whichever side its timings are on.
pub proof fn order_is_ignored(pool: [Int], other: [Int], shift: MinShift, tick: Number?) {
  require is_permutation(pool, other)

  claim resolution_of(pool, shift, tick) == resolution_of(other, shift, tick)

  prove every middle in pool {
    other.has(middle) and is_middle(middle, pool) == is_middle(middle, other)
  }

  prove every middle in pool {
    threshold = middle * shift.units / 10_000
    shows_ticks(pool, threshold / 50, threshold) == shows_ticks(other, threshold / 50, threshold)
  } by {
    threshold = middle * shift.units / 10_000
    ticks_ignore_the_order(pool, other, threshold / 50, threshold)
  }
}

proof fn ticks_ignore_the_order(pool: [Int], other: [Int], error: Int, threshold: Int) {
  require is_permutation(pool, other)

  claim shows_ticks(pool, error, threshold) == shows_ticks(other, error, threshold)

  prove every low in pool { number_within(pool, low, 0) == number_within(other, low, 0) }
  prove every low in pool {
    number_within(pool, low, error) == number_within(other, low, error)
  }

  prove every low in pool {
    number_within(pool, low, threshold) == number_within(other, low, threshold)
  }
}
