// A benchmark's typical shift: the median ratio over all pairs of an old and a new timing, which is
// the Hodges-Lehmann estimate for ratios.
import big { Nat }
import ./arithmetic { times }
import ./change { hundred_percent }
import ./evidence { Timing }

// How much the longer time exceeds the shorter, in hundredths of a percent. It's rounded down, so
// that it only reaches a threshold that the exact ratio reaches.
pub type Growth = by(Nat) | from_zero

pub type Shift = level | slower(Growth) | faster(Growth)

type Ratio { before: Timing, after: Timing }

fn Ratio.new(before: Timing, after: Timing) -> Ratio {
  // Zero to zero is no change, but cross-multiplying would make it equal to every ratio.
  if before.is_zero() and after.is_zero() {
    return Ratio { before: Nat.from_u64(1), after: Nat.from_u64(1) }
  }

  Ratio { before, after }
}

fn Ratio.is_below(self, other: Ratio) -> Bool {
  @after.mul(other.before).compare(other.after.mul(@before)) < 0
}

// Returns none unless `to` is the longer time.
fn growth(from: Timing, to: Timing) -> Growth? {
  excess = try to.checked_sub(from)
  if excess.is_zero() { return none }
  division = times(excess, hundred_percent).div_rem(from) else return :from_zero
  :by(division.quotient)
}

// Of two middle ratios this takes the one nearer to no change. Unlike their mean, that's the same
// from either side, and agrees exactly with the size threshold's "more than half of the pairs".
pub fn typical_shift(before: [Timing], after: [Timing]) -> Shift {
  require not before.is_empty(), not after.is_empty()

  var ratios = before.flat_map(from => after.map(to => Ratio(from, to)))
  ratios.sort_with((first, second) => first.is_below(second))
  low = ratios[(ratios.size - 1) / 2]
  high = ratios[ratios.size / 2]
  if growth(low.before, low.after) is some(amount) { return :slower(amount) }
  if growth(high.after, high.before) is some(amount) { return :faster(amount) }
  :level
}
