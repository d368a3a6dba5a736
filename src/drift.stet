// Checks one run for drift, such as a machine that warms up, by comparing its start with its end
// by the same two thresholds as a verdict.
import ./change { Thresholds }
import ./evidence { Evidence, Timing }
import ./repetitions
import ./shift { Shift, typical_shift }

pub type Drift =
  | too_few  // the ends are too small ever to pass the evidence threshold
  | not_found
  | found(Shift)

// Each end is half of the run, up to this many timings. Otherwise a long baseline that's quick to
// compare with a short run would take hours to compare with itself.
const max_end_size = 50

pub fn Drift.of(run: [Timing], thresholds: Thresholds) -> Drift {
  end_size = min(run.size / 2, max_end_size)
  if end_size < repetitions.fewest_useful(thresholds.alpha) { return :too_few }

  early = run.first_items(end_size)
  late = run.last_items(end_size)
  if change.detect(early, late, Evidence.of(early, late), thresholds) is none { return :not_found }
  :found(typical_shift(early, late))
}
