// How often luck alone raises a false alarm. None of this is run.
import ./change { Alpha, Thresholds, passes_rank_test }
import ./divisions { count_far, totals_of }
import ./evidence { Timing, values }
import ./file_format { Number }
import ./textbook { divisions_of, lead_of, ranks_of }
import ./verdict { verdict_for }

// An alarm is a verdict of slower or faster, and there's none without the evidence.
pub proof fn alarms_take_evidence(
  before: [Timing],
  after: [Timing],
  thresholds: Thresholds,
  tick: Number?,
) {
  claim if verdict_for(before, after, thresholds, tick) is :slower | :faster {
    passes_rank_test(values(before), values(after), thresholds.alpha)
  }
}

// **False alarms are rare.** If a change did nothing, then every division of the timings was as
// likely as any other. Whatever they are, at most alpha of those pass the evidence threshold.
pub proof fn evidence_is_rare(pool: [Int], after_size: Int, alpha: Alpha) {
  spec all = divisions_of(pool, after_size)
  claim all.count(one => passes_rank_test(one.before, one.after, alpha)) * 1_000_000_000
    <= all.size * alpha.units

  totals = totals_of(ranks_of(pool), after_size)
  limit = all.size * alpha.units
  textbook.each_division_has_the_same_totals(pool, after_size)
  prove every one in all {
    passes_rank_test(one.before, one.after, alpha)
      == is_rare(lead_of(one.before, one.after), totals, limit)
  }

  prove all.count(one => passes_rank_test(one.before, one.after, alpha))
    == totals.count(total => is_rare(total, totals, limit))
  few_are_rare(totals, limit, 0)
}

// At most `limit` billionths of an arrangement are as far out as this total.
spec fn is_rare(total: Int, totals: [Int], limit: Int) -> Bool {
  count_far(totals, total.abs()) * 1_000_000_000 <= limit
}

// The rare totals all lie in the tail that begins at the nearest of them, and that tail is small.
proof fn few_are_rare(totals: [Int], limit: Int, distance: Int) {
  require limit >= 0
  decreases totals.sum(total => total.abs()) + 1 - distance

  claim totals.count(total => total.abs() >= distance and is_rare(total, totals, limit))
      * 1_000_000_000
    <= limit

  if count_far(totals, distance) * 1_000_000_000 > limit {
    few_are_rare(totals, limit, distance + 1)
  }
}
