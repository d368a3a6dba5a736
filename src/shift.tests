import ./change { Percent, Thresholds }
import ./evidence { Evidence }
import ./helpers { SmallTimings, as_ints, timings }
import ./p_value { PValue }

fn shift(before: [Int], after: [Int]) -> Shift { typical_shift(timings(before), timings(after)) }
fn hundredths(amount: u64) -> Growth { :by(Nat.from_u64(amount)) }

expect shift([100], [110]) == :slower(hundredths(1000))
expect shift([110], [100]) == :faster(hundredths(1000))
expect shift([3], [5]) == :slower(hundredths(6666))
expect shift([100], [90, 120, 9000]) == :slower(hundredths(2000))
expect shift([100], [110, 130]) == :slower(hundredths(1000))
expect shift([100], [90, 130]) == :level
expect shift([0, 0], [0, 0]) == :level
expect shift([0, 0, 1], [1, 1, 1]) == :slower(:from_zero)

fn reaches(growth: Growth, threshold: Percent) -> Bool {
  match growth {
    :by(amount) => amount.compare(Nat.from_u64(u64(threshold.units))) >= 0
    :from_zero => true
  }
}

test "the shift reaches the size threshold exactly when the verdict says so" (
  drawn_before: SmallTimings,
  drawn_after: SmallTimings,
) {
  before = timings(as_ints(drawn_before))
  after = timings(as_ints(drawn_after))
  overwhelming = Evidence { lead: 0, p: PValue { part: Nat.zero(), whole: Nat.from_u64(1) } }
  thresholds: List<Percent> = [0, 20, 33.33, 33.34, 50, 100, 500, 500.01]
  for min_shift in thresholds {
    expected: change.Change? = match typical_shift(before, after) {
      :slower(amount) if reaches(amount, min_shift) => :slower
      :faster(amount) if reaches(amount, min_shift) => :faster
      else => none
    }

    expect change.detect(before, after, overwhelming, Thresholds { alpha: 0.05, min_shift })
      == expected
  }
}

test "swapping the sides mirrors the shift" (before: SmallTimings, after: SmallTimings) {
  expect shift(as_ints(after), as_ints(before)) == match shift(as_ints(before), as_ints(after)) {
    :level => Shift.level
    :slower(amount) => :faster(amount)
    :faster(amount) => :slower(amount)
  }
}
