import big { Nat }
import ./helpers { timings }

fn drift(run: [Int]) -> Drift {
  Drift.of(timings(run), Thresholds { alpha: 0.05, min_shift: 5 })
}

test "a run can drift either way" {
  ten_percent = shift.Growth.by(Nat.from_u64(1000))
  expect drift([100, 100, 100, 100, 7, 110, 110, 110, 110]) == :found(:slower(ten_percent))
  expect drift([110, 110, 110, 110, 100, 100, 100, 100]) == :found(:faster(ten_percent))
}

test "the same timings in a mixed order aren't drift" {
  expect drift([100, 110, 110, 100, 110, 100, 100, 110]) == :not_found
}

test "a creep below the size threshold isn't drift" {
  expect drift([1000, 1001, 1002, 1003, 1004, 1005, 1006, 1007]) == :not_found
}

fn slower_by(hundredths: u64) -> Drift { :found(:slower(:by(Nat.from_u64(hundredths)))) }

// In a steady climb, each size of the ends gives another shift: 92.87% for 49, and 92.58% for 51.
test "a long run is checked by 50 timings from each end" {
  expect drift(List.filled_by(1000, at => 1000 + at)) == slower_by(9272)
}

test "a shorter run is checked by its halves, without the middle timing" {
  expect drift(List.filled_by(99, at => 100 + at)) == slower_by(4032)
}

test "a run that's too short to check isn't passed as steady" {
  expect drift([1, 2, 3, 4, 5, 6, 7]) == :too_few
}
