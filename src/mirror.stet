// Why swapping before and after mirrors each verdict. None of this is run.
//
// The promise is that the rules are mirrored, alone and in a suite. The program follows those rules
// provided that Go's counts are true. The last three lemmas add what holds even if they're wrong.
import ./benchmark { Benchmark }
import ./change { Thresholds }
import ./distribution { Distribution }
import ./evidence { Evidence, Timing, pooled_ranks, values }
import ./file_format { Number }
import ./resolution
import ./suite { p_of, p_values_of, verdict_in_suite }
import ./textbook
import ./verdict { Findings, as_judged, decide, resolution_for, verdict_for }

// **Mirrored verdicts.** The clock is the same either way, and so is the advice on it.
pub proof fn the_rules_are_mirrored(
  before: [Timing],
  after: [Timing],
  thresholds: Thresholds,
  tick: Number?,
) {
  claim verdict_for(after, before, thresholds, tick)
    == verdict_for(before, after, thresholds, tick).mirrored()
  claim resolution_for(after, before, thresholds.min_shift, tick)
    == resolution_for(before, after, thresholds.min_shift, tick)

  textbook.swapping_keeps_the_p_value(values(before), values(after))
  resolution.order_is_ignored(
    as_judged(before, after, tick) + as_judged(after, before, tick),
    as_judged(after, before, tick) + as_judged(before, after, tick),
    thresholds.min_shift,
    tick,
  )
  change.growth_goes_one_way(before, after, thresholds.min_shift)
}

pub spec fn with_sides_swapped(benchmarks: [Benchmark]) -> [Benchmark] {
  benchmarks.map(one => Benchmark { ..one, before: one.after, after: one.before })
}

// A suite p depends on nothing but the p-values and the size, so swapping keeps that too.
pub proof fn swapping_keeps_the_p_values(benchmarks: [Benchmark]) {
  claim p_values_of(with_sides_swapped(benchmarks)) == p_values_of(benchmarks)

  if benchmarks.last() is some(last) {
    swapping_keeps_the_p_values(benchmarks[..benchmarks.size - 1])
    textbook.swapping_keeps_the_p_value(values(last.before), values(last.after))
  }
}

// **Mirrored verdicts in a suite,** "maybe" ones included.
pub proof fn the_rules_of_a_suite_are_mirrored(
  before: [Timing],
  after: [Timing],
  thresholds: Thresholds,
  tick: Number?,
  all: [Benchmark],
  size: Int,
) {
  claim p_of(values(after), values(before)) == p_of(values(before), values(after))
  claim verdict_in_suite(
    after,
    before,
    thresholds,
    tick,
    p_values_of(with_sides_swapped(all)),
    size,
  ) == verdict_in_suite(before, after, thresholds, tick, p_values_of(all), size).mirrored()

  swapping_keeps_the_p_values(all)
  textbook.swapping_keeps_the_p_value(values(before), values(after))
  the_rules_are_mirrored(before, after, thresholds, tick)
}

// These three are about the running code, and assume nothing of Go, so the lemmas above don't cover
// them. Each shows that one step from the timings to a verdict favors neither side.

// First, Go is asked the same question whichever side comes first.
pub proof fn swapping_keeps_the_ranks(before: [Timing], after: [Timing]) {
  claim if pooled_ranks(before, after) returns ranks {
    if pooled_ranks(after, before) returns swapped { swapped == ranks }
  }

  textbook.ranks_ignore_the_order(values(before) + values(after), values(after) + values(before))
  if pooled_ranks(before, after) returns ranks and pooled_ranks(after, before) returns swapped {
    prove is_permutation(swapped, ranks)  // This saves the prover a long search.
  }
}

// Second, one answer gives mirrored evidence, whether or not it's true.
pub proof fn swapping_mirrors_the_evidence(
  before: [Timing],
  after: [Timing],
  distribution: Distribution,
) {
  claim if Evidence.from_distribution(before, after, distribution) returns evidence {
    if Evidence.from_distribution(after, before, distribution) returns swapped {
      swapped.is_mirror_of(evidence)
    }
  }

  textbook.swapping_negates_the_lead(values(before), values(after))
}

// Third, mirrored findings give mirrored verdicts, whether or not they're true.
pub proof fn swapping_mirrors_the_verdict(
  before: [Timing],
  after: [Timing],
  findings: Findings,
  swapped: Findings,
  thresholds: Thresholds,
) {
  require swapped.direct.is_mirror_of(findings.direct)
  require swapped.against_slowdown == findings.against_speedup
  require swapped.against_speedup == findings.against_slowdown
  require swapped.resolution == findings.resolution

  claim if decide(before, after, findings, thresholds) returns verdict {
    if decide(after, before, swapped, thresholds) returns other { other == verdict.mirrored() }
  }
}
