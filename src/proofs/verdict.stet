// What follows from the rules in `verdict_for`. Swapping the sides is in src/mirror.stet.
part of verdict

// **Too little data is never "unchanged".** It takes at least 1/alpha ways to divide the samples,
// and no number of them is enough with a size threshold of 0.
pub proof fn unchanged_takes_enough_data(
  before: [Timing],
  after: [Timing],
  thresholds: Thresholds,
  tick: Number?,
) {
  require verdict_for(before, after, thresholds, tick) == :unchanged

  claim all_count(values(before), values(after)) * thresholds.alpha.units >= 1_000_000_000
  claim thresholds.min_shift > 0

  judged_before = as_judged(before, after, tick)
  seen = grown_by(as_judged(after, before, tick), 0)
  textbook.the_real_division_counts(grown_by(judged_before, thresholds.min_shift.units), seen)
  textbook.swapping_negates_the_lead(grown_by(judged_before, 0), seen)
}

// **A tick never changes which benchmarks are slower or faster.** Exact zeros aside, nor does it
// change which need more repetitions, or excuse a clock that the timings show to be coarse.
pub proof fn a_tick_keeps_other_verdicts(
  before: [Timing],
  after: [Timing],
  thresholds: Thresholds,
  tick: Number,
) {
  spec guessed = verdict_for(before, after, thresholds, none)
  spec stated = verdict_for(before, after, thresholds, tick)
  spec is_unknown = resolution_for(before, after, thresholds.min_shift, none) == :unknown
  claim every kept in [Verdict.slower, :faster] { (stated == kept) == (guessed == kept) }
  claim if not is_exact_zero(values(before) + values(after), tick) {
    (stated == :needs_more) == (guessed == :needs_more)
      and if guessed == :too_coarse and not is_unknown { stated == :too_coarse }
  }
}

spec fn are_all(timings: [Timing], count: Int) -> Bool {
  timings.size > 0 and every timing in timings { timing.value() == count }
}

// **An exact count of zero is judged like any other.**
pub proof fn exact_zeros_are_judged_as_ones(
  before: [Timing],
  after: [Timing],
  ones_before: [Timing],
  ones_after: [Timing],
  thresholds: Thresholds,
  tick: Number,
) {
  require tick.digits == 0, are_all(before, 0), are_all(after, 0)
  require are_all(ones_before, 1), ones_before.size == before.size
  require are_all(ones_after, 1), ones_after.size == after.size

  claim verdict_for(before, after, thresholds, tick)
    == verdict_for(ones_before, ones_after, thresholds, tick)

  shift = thresholds.min_shift
  prove as_judged(before, after, tick) == as_judged(ones_before, ones_after, tick)
  prove as_judged(after, before, tick) == as_judged(ones_after, ones_before, tick)
  prove not passes_size(before, after, shift) and not passes_size(after, before, shift)
  prove not passes_size(ones_before, ones_after, shift)
  prove not passes_size(ones_after, ones_before, shift)
}
