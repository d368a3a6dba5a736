// Gives a benchmark its verdict. Finding no change isn't enough to call it unchanged: the timings
// have to rule one out.
part proofs/verdict

import big { Nat }
import ./arithmetic { times }
import ./change {
  MinShift, Thresholds, hundred_percent, passes_evidence, passes_rank_test, passes_size,
}
import ./distribution { go_counted_truly }
import ./evidence { Evidence, Timing, values }
import ./file_format { Number }
import ./reading { Reading }
import ./resolution { Resolution, resolution_of }
import ./textbook { all_count, lead_of }

pub table Verdict | label: Str {
  slower          | "SLOWER"
  faster          | "faster"
  maybe_slower    | "maybe slower"
  maybe_faster    | "maybe faster"
  unchanged       | "unchanged"
  needs_more      | "needs more"
  too_coarse      | "coarse clock"
}

// What a verdict becomes if its evidence isn't strong enough for the whole suite.
pub fn Verdict.hedged(self) -> Verdict {
  match self {
    :slower => :maybe_slower
    :faster => :maybe_faster
    else => self
  }
}

pub spec fn Verdict.mirrored(self) -> Verdict {
  match self {
    :slower => :faster
    :faster => :slower
    :maybe_slower => :maybe_faster
    :maybe_faster => :maybe_slower
    else => self
  }
}

// A tick of 0 was stated, and every timing is zero, as in a count of allocations.
pub spec fn is_exact_zero(pool: [Int], tick: Number?) -> Bool {
  tick is some(stated) and stated.digits == 0 and every timing in pool { timing == 0 }
}

// One side's timings, for judging the clock and ruling out a change. Zero grown by any share is
// still zero, so an exact count of zero could never settle. It's taken for a count of one.
pub spec fn as_judged(side: [Timing], other_side: [Timing], tick: Number?) -> [Int] {
  is_zero = is_exact_zero(values(side) + values(other_side), tick)
  if is_zero { side.map(_ => 1) } else { values(side) }
}

pub spec fn resolution_for(
  before: [Timing],
  after: [Timing],
  shift: MinShift,
  tick: Number?,
) -> Resolution {
  resolution_of(as_judged(before, after, tick) + as_judged(after, before, tick), shift, tick)
}

// The timings after growing by `hundredths` of a percent, in ten-thousandths of their unit.
spec fn grown_by(timings: [Int], hundredths: Int) -> [Int] {
  timings.map(timing => timing * (10_000 + hundredths))
}

// The rank test shows that `to` falls short of `from` grown by the size threshold, and most pairs
// of timings agree.
pub spec fn growth_is_ruled_out(
  from: [Timing],
  to: [Timing],
  thresholds: Thresholds,
  tick: Number?,
) -> Bool {
  feared = grown_by(as_judged(from, to, tick), thresholds.min_shift.units)
  seen = grown_by(as_judged(to, from, tick), 0)
  lead_of(feared, seen) < 0
    and passes_rank_test(feared, seen, thresholds.alpha)
    and not passes_size(from, to, thresholds.min_shift)
}

// The rules of a verdict, in terms of nothing but the timings, the thresholds and any stated tick.
pub spec fn verdict_for(
  before: [Timing],
  after: [Timing],
  thresholds: Thresholds,
  tick: Number?,
) -> Verdict {
  is_proven = passes_rank_test(values(before), values(after), thresholds.alpha)
  if is_proven and passes_size(before, after, thresholds.min_shift) { return :slower }
  if is_proven and passes_size(after, before, thresholds.min_shift) { return :faster }

  clock = resolution_for(before, after, thresholds.min_shift, tick)
  is_bounded = growth_is_ruled_out(before, after, thresholds, tick)
    and growth_is_ruled_out(after, before, thresholds, tick)
  if is_bounded and clock == :fine { return :unchanged }
  if is_bounded or clock == :reads_zero { :too_coarse } else { :needs_more }
}

// The three exact tests behind a verdict, and what's known of the clock.
pub data Findings {
  direct: Evidence,
  against_slowdown: Evidence,
  against_speedup: Evidence,
  resolution: Resolution,
}

pub spec fn Findings.are_about(
  self,
  before: [Timing],
  after: [Timing],
  shift: MinShift,
  tick: Number?,
) -> Bool {
  judged_before = as_judged(before, after, tick)
  judged_after = as_judged(after, before, tick)
  @direct.is_about(values(before), values(after))
    and @against_slowdown.is_about(grown_by(judged_before, shift.units), grown_by(judged_after, 0))
    and @against_speedup.is_about(grown_by(judged_after, shift.units), grown_by(judged_before, 0))
    and @resolution == resolution_for(before, after, shift, tick)
}

fn grow(timings: [Timing], hundredths: u64) -> List<Timing> {
  claim values(result) == grown_by(values(timings), hundredths)

  timings.map(timing => times(timing, hundredths + hundred_percent))
}

// Tests `to` against what `from` would be after growing by the size threshold. A significant
// negative lead says that `to` falls short of that.
fn weigh_against_growth(from: [Timing], to: [Timing], shift: MinShift) -> Evidence {
  claim if succeeds and go_counted_truly() {
    result.is_about(grown_by(values(from), shift.units), grown_by(values(to), 0))
  }

  Evidence.of(grow(from, u64(shift.units)), grow(to, 0))
}

fn are_exact_zeros(before: [Timing], after: [Timing], tick: Reading?) -> Bool {
  claim result == is_exact_zero(values(before) + values(after), tick?.number())

  stated = tick else return false
  stated.is_zero() and before.all(one => one.is_zero()) and after.all(one => one.is_zero())
}

fn as_ones(timings: [Timing]) -> List<Timing> {
  claim values(result) == timings.map(_ => 1)

  timings.map(_ => Nat.from_u64(1))
}

pub fn Findings.of(before: [Timing], after: [Timing], shift: MinShift, tick: Reading?) -> Findings {
  claim if succeeds and go_counted_truly() {
    result.are_about(before, after, shift, tick?.number())
  }

  direct = Evidence.of(before, after)
  if are_exact_zeros(before, after, tick) {
    ones_before = as_ones(before)
    ones_after = as_ones(after)
    proof resolution.exact_ones_are_fine(
      values(ones_before) + values(ones_after),
      shift,
      tick?.number(),
    )
    return Findings {
      direct,
      against_slowdown: weigh_against_growth(ones_before, ones_after, shift),
      against_speedup: weigh_against_growth(ones_after, ones_before, shift),
      resolution: :fine,
    }
  }

  Findings {
    direct,
    against_slowdown: weigh_against_growth(before, after, shift),
    against_speedup: weigh_against_growth(after, before, shift),
    resolution: Resolution.of(before, after, shift, tick),
  }
}

fn rules_out_growth(evidence: Evidence, thresholds: Thresholds) -> Bool {
  evidence.lead < 0 and evidence.p.passes(thresholds.alpha)
}

pub fn decide(
  before: [Timing],
  after: [Timing],
  findings: Findings,
  thresholds: Thresholds,
) -> Verdict {
  spec is_proven = passes_evidence(findings.direct, thresholds.alpha)
  claim (result == :slower) == (is_proven and passes_size(before, after, thresholds.min_shift))
  claim (result == :faster) == (is_proven and passes_size(after, before, thresholds.min_shift))

  // **No false comfort.** "Unchanged" takes evidence against both a slowdown and a speedup.
  claim if result == :unchanged {
    every side in [findings.against_slowdown, findings.against_speedup] {
      side.lead < 0 and passes_evidence(side, thresholds.alpha)
    }
  }

  claim if result == :unchanged {
    findings.resolution == :fine
      and not passes_size(before, after, thresholds.min_shift)
      and not passes_size(after, before, thresholds.min_shift)
  }

  claim every tick: Number? {
    if findings.are_about(before, after, thresholds.min_shift, tick) {
      result == verdict_for(before, after, thresholds, tick)
    }
  }

  match change.detect(before, after, findings.direct, thresholds) {
    some(:slower) => return :slower
    some(:faster) => return :faster
    none => {}
  }

  // A zero from a clock may stand for any time under a tick, and more repetitions won't say which.
  if findings.resolution == :reads_zero { return :too_coarse }

  // Pairs that grew by exactly the size threshold are only ties in the tests against a change.
  is_large = change.mostly_grew(before, after, thresholds.min_shift)
    or change.mostly_grew(after, before, thresholds.min_shift)
  is_bounded = rules_out_growth(findings.against_slowdown, thresholds)
    and rules_out_growth(findings.against_speedup, thresholds)
  if is_large or not is_bounded { return :needs_more }
  if findings.resolution == :fine { :unchanged } else { :too_coarse }
}
