// Checks one run for drift, such as a machine that warms up, by comparing its first half with its
// last by the same two thresholds as a verdict. An odd timing in the middle is in neither half.
import ./change { Thresholds }
import ./evidence { Evidence, Timing }
import ./repetitions
import ./shift { Shift, typical_shift }

pub type Drift =
  | too_few  // the halves are too small ever to pass the evidence threshold
  | not_found
  | found(Shift)

pub fn Drift.of(run: [Timing], thresholds: Thresholds) -> Drift {
  half = run.size / 2
  if half < repetitions.fewest_useful(thresholds.alpha) { return :too_few }

  early = run.first_items(half)
  late = run.last_items(half)
  if change.detect(early, late, Evidence.of(early, late), thresholds) is none { return :not_found }
  :found(typical_shift(early, late))
}
