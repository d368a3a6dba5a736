// Gives a benchmark its verdict. Finding no change isn't enough to call it unchanged: the timings
// have to rule one out.
import big { Nat }
import ./change {
  MinShift, Thresholds, hundred_percent, is_significant, passes_evidence, passes_rank_test,
  passes_size, times,
}
import ./distribution { go_counted_truly }
import ./evidence { Evidence, Timing, values }
import ./file_format { Number }
import ./input { Reading }
import ./resolution { Resolution, is_exact_zero, resolution_of }
import ./textbook { all_count, lead_of }

pub table Verdict | label: Str {
  slower          | "SLOWER"
  faster          | "faster"
  maybe_slower    | "maybe slower"
  maybe_faster    | "maybe faster"
  unchanged       | "unchanged"
  needs_more      | "needs more"
  too_coarse      | "coarse clock"
  needs_tick      | "coarse clock"
}

// What a verdict becomes if its evidence isn't strong enough for the whole suite.
pub fn Verdict.hedged(self) -> Verdict {
  match self {
    :slower => :maybe_slower
    :faster => :maybe_faster
    else => self
  }
}

// The timings after growing by `hundredths` of a percent, in ten-thousandths of their unit.
// Zero grown by any share is still zero, so exact zeros are taken for ones.
spec fn grown_by(timings: [Timing], hundredths: Int, clock: Resolution) -> [Int] {
  timings.map(
    timing => (if clock == :exact_zero { 1 } else { timing.value() }) * (10_000 + hundredths)
  )
}

// The rank test shows that `to` falls short of `from` grown by the size threshold, and most pairs
// of timings agree.
pub spec fn growth_is_ruled_out(
  from: [Timing],
  to: [Timing],
  thresholds: Thresholds,
  clock: Resolution,
) -> Bool {
  feared = grown_by(from, thresholds.min_shift.units, clock)
  seen = grown_by(to, 0, clock)
  lead_of(feared, seen) < 0
    and passes_rank_test(feared, seen, thresholds.alpha)
    and not passes_size(from, to, thresholds.min_shift)
}

// The rules of a verdict, in terms of nothing but the timings, the thresholds and any stated tick.
pub spec fn verdict_for(
  before: [Timing],
  after: [Timing],
  thresholds: Thresholds,
  tick: Number?,
) -> Verdict {
  is_proven = passes_rank_test(values(before), values(after), thresholds.alpha)
  if is_proven and passes_size(before, after, thresholds.min_shift) { return :slower }
  if is_proven and passes_size(after, before, thresholds.min_shift) { return :faster }

  clock = resolution_of(values(before) + values(after), thresholds.min_shift, tick)
  is_bounded = growth_is_ruled_out(before, after, thresholds, clock)
    and growth_is_ruled_out(after, before, thresholds, clock)
  if is_bounded and clock is :fine | :exact_zero { return :unchanged }
  if is_bounded and clock == :unknown { return :needs_tick }
  if is_bounded or clock == :reads_zero { :too_coarse } else { :needs_more }
}

// The three exact tests behind a verdict, and what's known of the clock.
pub data Findings {
  direct: Evidence,
  against_slowdown: Evidence,
  against_speedup: Evidence,
  resolution: Resolution,
}

pub spec fn Findings.are_about(
  self,
  before: [Timing],
  after: [Timing],
  shift: MinShift,
  tick: Number?,
) -> Bool {
  clock = resolution_of(values(before) + values(after), shift, tick)
  @direct.is_about(values(before), values(after))
    and @against_slowdown.is_about(grown_by(before, shift.units, clock), grown_by(after, 0, clock))
    and @against_speedup.is_about(grown_by(after, shift.units, clock), grown_by(before, 0, clock))
    and @resolution == clock
}

fn grow(timings: [Timing], hundredths: u64, clock: Resolution) -> List<Timing> {
  claim values(result) == grown_by(timings, hundredths, clock)

  factor = hundredths + hundred_percent
  timings.map(timing => if clock == :exact_zero {
    Nat.from_u64(factor)
  } else {
    times(timing, factor)
  })
}

// Tests `to` against what `from` would be after growing by the size threshold. A significant
// negative lead says that `to` falls short of that.
fn weigh_against_growth(
  from: [Timing],
  to: [Timing],
  shift: MinShift,
  clock: Resolution,
) -> Evidence {
  claim if succeeds and go_counted_truly() {
    result.is_about(grown_by(from, shift.units, clock), grown_by(to, 0, clock))
  }

  Evidence.of(grow(from, u64(shift.units), clock), grow(to, 0, clock))
}

pub fn Findings.of(before: [Timing], after: [Timing], shift: MinShift, tick: Reading?) -> Findings {
  claim if succeeds and go_counted_truly() {
    result.are_about(before, after, shift, tick?.number())
  }

  resolution = Resolution.of(before, after, shift, tick)
  Findings {
    direct: Evidence.of(before, after),
    against_slowdown: weigh_against_growth(before, after, shift, resolution),
    against_speedup: weigh_against_growth(after, before, shift, resolution),
    resolution,
  }
}

fn rules_out_growth(evidence: Evidence, thresholds: Thresholds) -> Bool {
  evidence.lead < 0 and is_significant(evidence, thresholds.alpha)
}

pub fn decide(
  before: [Timing],
  after: [Timing],
  findings: Findings,
  thresholds: Thresholds,
) -> Verdict {
  spec is_proven = passes_evidence(findings.direct, thresholds.alpha)
  claim (result == :slower) == (is_proven and passes_size(before, after, thresholds.min_shift))
  claim (result == :faster) == (is_proven and passes_size(after, before, thresholds.min_shift))

  // **No false comfort.** "Unchanged" takes evidence against both a slowdown and a speedup.
  claim if result == :unchanged {
    every side in [findings.against_slowdown, findings.against_speedup] {
      side.lead < 0 and passes_evidence(side, thresholds.alpha)
    }
  }

  claim if result == :unchanged {
    findings.resolution is :fine | :exact_zero
      and not passes_size(before, after, thresholds.min_shift)
      and not passes_size(after, before, thresholds.min_shift)
  }

  claim every tick: Number? {
    if findings.are_about(before, after, thresholds.min_shift, tick) {
      result == verdict_for(before, after, thresholds, tick)
    }
  }

  match change.detect(before, after, findings.direct, thresholds) {
    some(:slower) => return :slower
    some(:faster) => return :faster
    none => {}
  }

  // Zero grown by any share is still zero, so no number of repetitions would rule out a change.
  if findings.resolution == :reads_zero { return :too_coarse }

  // Pairs that grew by exactly the size threshold are only ties in the tests against a change.
  is_large = change.mostly_grew(before, after, thresholds.min_shift)
    or change.mostly_grew(after, before, thresholds.min_shift)
  is_bounded = rules_out_growth(findings.against_slowdown, thresholds)
    and rules_out_growth(findings.against_speedup, thresholds)
  if is_large or not is_bounded { return :needs_more }
  if findings.resolution == :unknown { return :needs_tick }
  if findings.resolution is :long_tick | :coarse { :too_coarse } else { :unchanged }
}

// **Too little data is never "unchanged".** It takes at least 1/alpha ways to divide the samples,
// and no number of them is enough with a size threshold of 0.
pub proof fn unchanged_takes_enough_data(
  before: [Timing],
  after: [Timing],
  thresholds: Thresholds,
  tick: Number?,
) {
  require verdict_for(before, after, thresholds, tick) == :unchanged

  claim all_count(values(before), values(after)) * thresholds.alpha.units >= 1_000_000_000
  claim thresholds.min_shift > 0

  clock = resolution_of(values(before) + values(after), thresholds.min_shift, tick)
  textbook.the_real_division_counts(
    grown_by(before, thresholds.min_shift.units, clock),
    grown_by(after, 0, clock),
  )
  textbook.swapping_negates_the_lead(grown_by(before, 0, clock), grown_by(after, 0, clock))
}

// **A tick never changes which benchmarks are slower or faster.** Exact zeros aside, nor does it
// change which need more repetitions, or excuse a clock that the timings show to be coarse.
pub proof fn a_tick_keeps_other_verdicts(
  before: [Timing],
  after: [Timing],
  thresholds: Thresholds,
  tick: Number,
) {
  spec guessed = verdict_for(before, after, thresholds, none)
  spec stated = verdict_for(before, after, thresholds, tick)
  claim every kept in [Verdict.slower, :faster] { (stated == kept) == (guessed == kept) }
  claim if not is_exact_zero(values(before) + values(after), tick) {
    (stated == :needs_more) == (guessed == :needs_more)
      and if guessed == :too_coarse { stated == :too_coarse }
  }
}

spec fn are_all(timings: [Timing], count: Int) -> Bool {
  timings.size > 0 and every timing in timings { timing.value() == count }
}

// **An exact count of zero is judged like any other.**
pub proof fn exact_zeros_are_judged_as_ones(
  before: [Timing],
  after: [Timing],
  ones_before: [Timing],
  ones_after: [Timing],
  thresholds: Thresholds,
  tick: Number,
) {
  require tick.digits == 0, are_all(before, 0), are_all(after, 0)
  require are_all(ones_before, 1), ones_before.size == before.size
  require are_all(ones_after, 1), ones_after.size == after.size

  claim verdict_for(before, after, thresholds, tick)
    == verdict_for(ones_before, ones_after, thresholds, tick)

  shift = thresholds.min_shift
  prove resolution_of(values(before) + values(after), shift, tick) == :exact_zero
  prove resolution_of(values(ones_before) + values(ones_after), shift, tick) == :fine
  prove grown_by(before, 0, :exact_zero) == grown_by(ones_before, 0, :fine)
  prove grown_by(after, 0, :exact_zero) == grown_by(ones_after, 0, :fine)
  prove grown_by(before, shift.units, :exact_zero) == grown_by(ones_before, shift.units, :fine)
  prove grown_by(after, shift.units, :exact_zero) == grown_by(ones_after, shift.units, :fine)
  prove not passes_size(before, after, shift) and not passes_size(after, before, shift)
  prove not passes_size(ones_before, ones_after, shift)
  prove not passes_size(ones_after, ones_before, shift)
}

pub spec fn Verdict.mirrored(self) -> Verdict {
  match self {
    :slower => :faster
    :faster => :slower
    :maybe_slower => :maybe_faster
    :maybe_faster => :maybe_slower
    else => self
  }
}

// **Mirrored verdicts.**
pub proof fn the_rules_are_mirrored(
  before: [Timing],
  after: [Timing],
  thresholds: Thresholds,
  tick: Number?,
) {
  claim verdict_for(after, before, thresholds, tick)
    == verdict_for(before, after, thresholds, tick).mirrored()

  textbook.swapping_keeps_the_p_value(values(before), values(after))
  resolution.order_is_ignored(
    values(before) + values(after),
    values(after) + values(before),
    thresholds.min_shift,
    tick,
  )
  change.growth_goes_one_way(before, after, thresholds.min_shift)
}

// `decide` also mirrors findings that came from wrong counts, as long as they're mirrored.
pub proof fn swapping_mirrors_the_verdict(
  before: [Timing],
  after: [Timing],
  findings: Findings,
  swapped: Findings,
  thresholds: Thresholds,
) {
  require swapped.direct.is_mirror_of(findings.direct)
  require swapped.against_slowdown == findings.against_speedup
  require swapped.against_speedup == findings.against_slowdown
  require swapped.resolution == findings.resolution

  claim if decide(before, after, findings, thresholds) returns verdict {
    if decide(after, before, swapped, thresholds) returns other { other == verdict.mirrored() }
  }
}
