// Everything that's concluded about each benchmark, and what that means for the build.
import ./benchmark { Benchmark, has_both_sides }
import ./change { MinShift, Thresholds, passes_evidence, passes_size }
import ./distribution { go_counted_truly }
import ./divisions { ways }
import ./drift { Drift }
import ./evidence { Evidence, values }
import ./mirror
import ./p_value { PValue }
import ./pool { are_all_same, is_middle }
import ./reading { Reading }
import ./resolution { Resolution, is_too_long }
import ./shift { Shift, typical_shift }
import ./verdict { Findings, Verdict, decide, resolution_for, verdict_for }

pub data Comparison {
  verdict: Verdict,
  evidence: Evidence,
  suite_p: PValue? = none,
  resolution: Resolution,
  shift: Shift,
  drift_before: Drift,
  drift_after: Drift,
}

pub fn Comparison.has_drift(self) -> Bool {
  @drift_before is :found(_) or @drift_after is :found(_)
}

pub type ClockAdvice = state_the_tick | time_more_work

// With a long tick, more repetitions may show a change, but can never rule one out.
pub table clock_advice(verdict: Verdict, resolution: Resolution) -> ClockAdvice? {
  :too_coarse | :unknown   => :state_the_tick
  :too_coarse | _          => :time_more_work
  :needs_more | :long_tick => :time_more_work
  _           | _          => none
}

// There's no comparison if only one of the files has the benchmark.
pub data Assessment { benchmark: Benchmark, comparison: Comparison? }

// There's a comparison just if both files have the benchmark, and its evidence is about its
// timings.
pub spec fn has_true_p(assessment: Assessment) -> Bool {
  benchmark = assessment.benchmark
  found = assessment.comparison else return not has_both_sides(benchmark)
  has_both_sides(benchmark)
    and found.evidence.is_about(values(benchmark.before), values(benchmark.after))
}

// The benchmark is assessed as it should be when it's judged alone.
pub spec fn follows_the_rules(
  assessment: Assessment,
  thresholds: Thresholds,
  tick: Reading?,
) -> Bool {
  before = assessment.benchmark.before
  after = assessment.benchmark.after
  stated = assessment.benchmark.number_of(tick)
  has_true_p(assessment)
    and if assessment.comparison is some(found) {
      found.verdict == verdict_for(before, after, thresholds, stated)
        and found.resolution == resolution_for(before, after, thresholds.min_shift, stated)
    }
}

// For all that the user has said, the clock may have hidden a slowdown.
pub spec fn clock_is_in_doubt(benchmark: Benchmark, shift: MinShift, tick: Reading?) -> Bool {
  timings = values(benchmark.before) + values(benchmark.after)
  stated = benchmark.number_of(tick) else return are_all_same(timings)
  any middle in timings {
    is_middle(middle, timings) and is_too_long(stated, middle, shift)
  }
}

// The rules of advice on the clock, in terms of the timings and any stated tick.
pub spec fn clock_advice_for(
  verdict: Verdict,
  benchmark: Benchmark,
  shift: MinShift,
  tick: Reading?,
) -> ClockAdvice? {
  is_in_doubt = clock_is_in_doubt(benchmark, shift, tick)
  if verdict == :too_coarse {
    a_tick_may_settle_it = tick is none and is_in_doubt and not values(benchmark.before).has(0)
    return if a_tick_may_settle_it { :state_the_tick } else { :time_more_work }
  }

  if verdict == :needs_more and tick is not none and is_in_doubt { :time_more_work } else { none }
}

pub fn assess(benchmark: Benchmark, thresholds: Thresholds, tick: Reading?) -> Assessment {
  claim if succeeds { result.benchmark == benchmark }

  // **The verdict and the p-value follow from the timings,** by the rules in `verdict_for`.
  claim if succeeds and go_counted_truly() { follows_the_rules(result, thresholds, tick) }

  // **Mirrored verdicts.** So the swapped benchmark, by the claim above, gets the opposite one.
  spec stated = benchmark.number_of(tick)
  claim if succeeds and go_counted_truly() and result.comparison is some(comparison) {
    verdict_for(benchmark.after, benchmark.before, thresholds, stated)
      == comparison.verdict.mirrored()
  }

  // The rest holds whatever Go answers.
  claim if succeeds and result.comparison is some(comparison) {
    (comparison.verdict == :slower)
      == (passes_evidence(comparison.evidence, thresholds.alpha)
        and passes_size(benchmark.before, benchmark.after, thresholds.min_shift))
  }

  claim if succeeds and result.comparison is some(comparison) {
    (comparison.verdict == :faster)
      == (passes_evidence(comparison.evidence, thresholds.alpha)
        and passes_size(benchmark.after, benchmark.before, thresholds.min_shift))
  }

  claim if succeeds and result.comparison?.verdict == :unchanged {
    not passes_size(benchmark.before, benchmark.after, thresholds.min_shift)
      and not passes_size(benchmark.after, benchmark.before, thresholds.min_shift)
      and not clock_is_in_doubt(benchmark, thresholds.min_shift, tick)
  }

  claim if succeeds and result.comparison is some(comparison) {
    clock_advice(comparison.verdict, comparison.resolution)
      == clock_advice_for(comparison.verdict, benchmark, thresholds.min_shift, tick)
  }

  // The evidence that's reported comes from counts that were checked for these very samples.
  spec sizes = (benchmark.before.size, benchmark.after.size)
  claim if succeeds and result.comparison is some(comparison) {
    comparison.evidence.p.whole.value() == ways(sizes.0 + sizes.1, min(sizes.0, sizes.1))
  }

  claim if succeeds { (result.comparison is not none) == has_both_sides(benchmark) }

  if not benchmark.is_in_both() { return Assessment { benchmark, comparison: none } }

  before = benchmark.before
  after = benchmark.after
  proof mirror.the_rules_are_mirrored(before, after, thresholds, stated)
  findings = Findings.of(before, after, thresholds.min_shift, benchmark.in_own_unit(tick))

  // These steps save the prover a long search.
  prove (findings.resolution == :unknown)
    == (tick is none
      and clock_is_in_doubt(benchmark, thresholds.min_shift, tick)
      and not values(before).has(0))
  prove if findings.resolution != :reads_zero {
    (findings.resolution == :long_tick)
      == (tick is not none and clock_is_in_doubt(benchmark, thresholds.min_shift, tick))
  }

  comparison = Comparison {
    verdict: decide(before, after, findings, thresholds),
    evidence: findings.direct,
    resolution: findings.resolution,
    shift: typical_shift(before, after),
    drift_before: Drift.of(before, thresholds),
    drift_after: Drift.of(after, thresholds),
  }

  Assessment { benchmark, comparison }
}

pub fn Assessment.is_slower(self) -> Bool { @comparison?.verdict == :slower }

pub fn Assessment.is_maybe_slower(self) -> Bool { @comparison?.verdict == :maybe_slower }

pub fn Assessment.is_settled(self) -> Bool {
  comparison = @comparison else return false
  comparison.verdict is :slower | :faster | :unchanged and not comparison.has_drift()
}

pub fn exit_code(assessments: [Assessment], allows_unsettled: Bool) -> u8 {
  // **A slowdown always fails the build.** By default, only good news from a steady run passes it.
  claim (result == 1) == any one in assessments { one.comparison?.verdict == :slower }
  claim if result == 0 and not allows_unsettled {
    every one in assessments {
      one.comparison is some(found)
        and found.verdict is :faster | :unchanged
        and found.drift_before is not :found(_)
        and found.drift_after is not :found(_)
    }
  }

  claim result is 0 | 1 | 3
  claim if allows_unsettled {
    (result != 0) == any one in assessments {
      one.comparison is some(found) and found.verdict is :slower | :maybe_slower
    }
  }

  if assessments.any(one => one.is_slower()) { return 1 }

  // This would be a slowdown if it were judged alone, and a suite mustn't be what lets it pass.
  if assessments.any(one => one.is_maybe_slower()) { return 3 }
  if allows_unsettled or assessments.all(one => one.is_settled()) { 0 } else { 3 }
}
