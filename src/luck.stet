// How often luck alone raises a false alarm. None of this is run.
part proofs/luck

import ./change { Thresholds, passes_rank_test }
import ./divisions { count_far, totals_of }
import ./evidence { Timing, values }
import ./file_format { Number }
import ./fraction { Fraction }
import ./holm { passes_holm }
import ./p_value { Alpha, limit_of }
import ./suite { p_of, verdict_in_suite }
import ./textbook { Division, divisions_of, extreme_count, lead_of, ranks_of }
import ./verdict { verdict_for }

// An alarm is a verdict of slower or faster, and there's none without the evidence.
pub proof fn alarms_take_evidence(
  before: [Timing],
  after: [Timing],
  thresholds: Thresholds,
  tick: Number?,
) {
  claim if verdict_for(before, after, thresholds, tick) is :slower | :faster {
    passes_rank_test(values(before), values(after), thresholds.alpha)
  }
}

// **False alarms are rare.** If a change did nothing, then every division of the timings was as
// likely as any other. Whatever they are, at most alpha of those pass the evidence threshold.
pub proof fn evidence_is_rare(pool: [Int], after_size: Int, alpha: Alpha) {
  spec all = divisions_of(pool, after_size)
  claim all.count(one => passes_rank_test(one.before, one.after, alpha)) * 1_000_000_000
    <= all.size * alpha.units

  textbook.each_division_has_the_same_totals(pool, after_size)
  few_are_extreme(pool, after_size, all.size * alpha.units)
}

// In a suite, the evidence for an alarm has to pass Holm's rule.
pub proof fn alarms_in_a_suite_take_evidence(
  before: [Timing],
  after: [Timing],
  thresholds: Thresholds,
  tick: Number?,
  p_values: [Fraction],
  size: Int,
) {
  claim if verdict_in_suite(before, after, thresholds, tick, p_values, size) is :slower | :faster {
    passes_holm(p_of(values(before), values(after)), p_values, size, limit_of(thresholds.alpha))
  }
}

// One way that a run of the suite could have come out: a division of each benchmark's timings.
pub spec data Outcome { divisions: List<Division> }

spec fn Outcome.division(self, at: Int) -> Division {
  @divisions.get(at) else Division { before: [], after: [] }
}

pub spec fn Outcome.passes_any(self, size: Int, alpha: Alpha) -> Bool {
  p_values = @divisions.map(one => p_of(one.before, one.after))
  any p in p_values { passes_holm(p, p_values, size, limit_of(alpha)) }
}

spec fn repeated(all: [Division], copies: Int) -> [Division] {
  claim result.size == all.size * max(copies, 0)

  if copies <= 0 { [] } else { repeated(all, copies - 1) + all }
}

// Each division of the same timings as the real one's comes up equally often.
pub spec fn are_even(seen: [Division], real: Division) -> Bool {
  all = divisions_of(real.before + real.after, real.after.size)
  all.size > 0 and is_permutation(seen, repeated(all, seen.size / all.size))
}

// **False alarms are rare in a whole suite.** Take any equally likely outcomes in which the change
// did nothing to any benchmark. However the benchmarks depend on each other, at most alpha of those
// outcomes have one that passes Holm's rule.
pub proof fn evidence_is_rare_in_a_suite(
  real: [Division],
  outcomes: [Outcome],
  size: Int,
  alpha: Alpha,
) {
  require real.size <= size, size > 0
  require every outcome in outcomes { outcome.divisions.size == real.size }
  require every at, one in real { are_even(outcomes.map(outcome => outcome.division(at)), one) }

  claim outcomes.count(outcome => outcome.passes_any(size, alpha)) * 1_000_000_000
    <= outcomes.size * alpha.units

  prove every outcome in outcomes {
    if outcome.passes_any(size, alpha) { outcome.has_share(real.size, size, alpha) }
  } by {
    an_alarm_takes_a_share(outcome, size, alpha)
  }

  shares_add_up(real, outcomes, real.size, size, alpha)
  alarms = outcomes.count(outcome => outcome.passes_any(size, alpha))
  lucky = outcomes.count(outcome => outcome.has_share(real.size, size, alpha))
  prove alarms <= lucky
  scaling_keeps_order(real.size, size, outcomes.size * alpha.units)
  scaling_keeps_order(lucky * 1_000_000_000, outcomes.size * alpha.units, size)
}

// At most `limit` billionths of a division are as extreme as this one.
spec fn is_extreme(one: Division, limit: Int) -> Bool {
  extreme_count(one.before, one.after) * 1_000_000_000 <= limit
}

proof fn few_are_extreme(pool: [Int], after_size: Int, limit: Int) {
  require limit >= 0

  spec all = divisions_of(pool, after_size)
  claim all.count(one => is_extreme(one, limit)) * 1_000_000_000 <= limit

  totals = totals_of(ranks_of(pool), after_size)
  textbook.each_division_has_the_same_totals(pool, after_size)
  prove every one in all {
    is_extreme(one, limit) == is_rare(lead_of(one.before, one.after), totals, limit)
  }

  few_are_rare(totals, limit, 0)
}

// At most `limit` billionths of an arrangement are as far out as this total.
spec fn is_rare(total: Int, totals: [Int], limit: Int) -> Bool {
  count_far(totals, total.abs()) * 1_000_000_000 <= limit
}

// The rare totals all lie in the tail that begins at the nearest of them, and that tail is small.
proof fn few_are_rare(totals: [Int], limit: Int, distance: Int) {
  require limit >= 0
  decreases totals.sum(total => total.abs()) + 1 - distance

  claim totals.count(total => total.abs() >= distance and is_rare(total, totals, limit))
      * 1_000_000_000
    <= limit

  if count_far(totals, distance) * 1_000_000_000 > limit {
    few_are_rare(totals, limit, distance + 1)
  }
}
