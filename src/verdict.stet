// Gives a benchmark its verdict. Finding no change isn't enough to call it unchanged: the timings
// have to rule one out.
import ./change {
  MinShift, Thresholds, hundred_percent, is_significant, passes_evidence, passes_size, times,
}
import ./evidence { Evidence, Timing }
import ./resolution { Resolution }

pub table Verdict | label: Str {
  slower          | "SLOWER"
  faster          | "faster"
  unchanged       | "unchanged"
  needs_more      | "needs more"
  too_coarse      | "coarse clock"
}

// The three exact tests behind a verdict, and what the timings show of their clock.
pub data Findings {
  direct: Evidence,
  against_slowdown: Evidence,
  against_speedup: Evidence,
  resolution: Resolution,
}

// Tests `to` against what `from` would be after growing by the size threshold. A significant
// negative lead says that `to` falls short of that.
fn weigh_against_growth(from: [Timing], to: [Timing], shift: MinShift) -> Evidence {
  grown = from.map(timing => times(timing, u64(shift.units) + hundred_percent))
  Evidence.of(grown, to.map(timing => times(timing, hundred_percent)))
}

pub fn Findings.of(before: [Timing], after: [Timing], shift: MinShift) -> Findings {
  Findings {
    direct: Evidence.of(before, after),
    against_slowdown: weigh_against_growth(before, after, shift),
    against_speedup: weigh_against_growth(after, before, shift),
    resolution: Resolution.of(before, after, shift),
  }
}

fn rules_out_growth(evidence: Evidence, thresholds: Thresholds) -> Bool {
  evidence.lead < 0 and is_significant(evidence, thresholds.alpha)
}

pub fn decide(
  before: [Timing],
  after: [Timing],
  findings: Findings,
  thresholds: Thresholds,
) -> Verdict {
  spec is_proven = passes_evidence(findings.direct, thresholds.alpha)
  claim (result == :slower) == (is_proven and passes_size(before, after, thresholds.min_shift))
  claim (result == :faster) == (is_proven and passes_size(after, before, thresholds.min_shift))

  // **No false comfort.** "Unchanged" takes evidence against both a slowdown and a speedup.
  claim if result == :unchanged {
    every side in [findings.against_slowdown, findings.against_speedup] {
      side.lead < 0 and passes_evidence(side, thresholds.alpha)
    }
  }

  claim if result == :unchanged {
    findings.resolution == :fine
      and not passes_size(before, after, thresholds.min_shift)
      and not passes_size(after, before, thresholds.min_shift)
  }

  match change.detect(before, after, findings.direct, thresholds) {
    some(:slower) => return :slower
    some(:faster) => return :faster
    none => {}
  }

  // Zero grown by any share is still zero, so no number of repetitions would rule out a change.
  if findings.resolution == :reads_zero { return :too_coarse }

  // Pairs that grew by exactly the size threshold are only ties in the tests against a change.
  is_large = change.mostly_grew(before, after, thresholds.min_shift)
    or change.mostly_grew(after, before, thresholds.min_shift)
  is_bounded = rules_out_growth(findings.against_slowdown, thresholds)
    and rules_out_growth(findings.against_speedup, thresholds)
  if is_large or not is_bounded { return :needs_more }
  if findings.resolution == :coarse { :too_coarse } else { :unchanged }
}

pub spec fn Verdict.mirrored(self) -> Verdict {
  if self == :slower { :faster } else if self == :faster { :slower } else { self }
}

// **Mirrored verdicts.** evidence.stet proves that swapping mirrors the direct test, and the other
// two just trade places.
pub proof fn swapping_mirrors_the_verdict(
  before: [Timing],
  after: [Timing],
  findings: Findings,
  swapped: Findings,
  thresholds: Thresholds,
) {
  require swapped.direct.is_mirror_of(findings.direct)
  require swapped.against_slowdown == findings.against_speedup
  require swapped.against_speedup == findings.against_slowdown
  require swapped.resolution == findings.resolution

  claim if decide(before, after, findings, thresholds) returns verdict {
    if decide(after, before, swapped, thresholds) returns other { other == verdict.mirrored() }
  }
}
