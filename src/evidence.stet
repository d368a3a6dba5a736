// The exact rank-sum test of two sets of timings.
import big { Nat }
import ./distribution { Distribution, count_beyond, go_counted_truly }
import ./divisions { ways }
import ./p_value { PValue }
import ./pool { Pool }
import ./textbook { all_count, extreme_count, lead_of, rank_of, ranks_of }

// A whole number of the smallest unit that the benchmark's timings are written in.
pub type Timing = Nat

pub spec fn values(timings: [Timing]) -> [Int] { timings.map(timing => timing.value()) }

// How many of `others` are below `timing`, less how many are above. Among all of the samples,
// that's twice the distance of its rank from the middle one, where ties share the mean of their
// ranks. Doubling keeps those means whole.
fn centered_rank(timing: Timing, others: Pool) -> Int {
  claim result == rank_of(timing.value(), values(others.timings))

  others.count_below(timing) - (others.timings.size - others.count_up_to(timing))
}

// This is also the total of the centered ranks of `after`, since pairs within it cancel out.
fn lead(before: [Timing], after: [Timing]) -> Int {
  claim result == lead_of(values(before), values(after))

  pool = Pool.of(before)
  after.sum(timing => centered_rank(timing, pool))
}

internal fn pooled_ranks(before: [Timing], after: [Timing]) -> List<Int> {
  claim is_permutation(result, ranks_of(values(before) + values(after))) and result.is_sorted()

  pool = Pool.of(before + after)
  ranks = pool.timings.map(timing => centered_rank(timing, pool))

  // These steps save the prover a long search.
  prove values(before + after) == values(before) + values(after)
  prove ranks == ranks_of(values(pool.timings))
  proof textbook.ranks_ignore_the_order(values(pool.timings), values(before) + values(after))
  ranks.sorted()
}

// `p` is the two-sided p-value. Its whole is the number of ways to divide the samples, and its part
// is how many of those have a lead at least as far from zero as the real one.
pub data Evidence { lead: Int, p: PValue }

pub spec fn Evidence.is_about(self, before: [Int], after: [Int]) -> Bool {
  @lead == lead_of(before, after)
    and @p.part.value() == extreme_count(before, after)
    and @p.whole.value() == all_count(before, after)
}

pub spec fn Evidence.is_mirror_of(self, other: Evidence) -> Bool {
  @lead == -other.lead and @p.value() == other.p.value()
}

internal fn Evidence.from_distribution(
  before: [Timing],
  after: [Timing],
  distribution: Distribution,
) -> Evidence {
  claim result.lead == lead_of(values(before), values(after)) and result.p.whole == distribution.all
  claim result.p.part.value() == count_beyond(distribution.tallies, result.lead.abs())

  observed = lead(before, after)
  p = PValue { part: distribution.beyond(observed.abs()), whole: distribution.all }
  Evidence { lead: observed, p }
}

pub fn Evidence.of(before: [Timing], after: [Timing]) -> Evidence {
  claim if succeeds {
    result.lead == lead_of(values(before), values(after))
      and result.p.whole.value() == ways(before.size + after.size, min(before.size, after.size))
      and result.p.part.value() <= result.p.whole.value()
  }

  // **The p-value is the textbook's,** for these very samples.
  claim if succeeds and go_counted_truly() { result.is_about(values(before), values(after)) }

  // The two sides' totals are opposite, so either can be counted, and the smaller is quicker.
  ranks = pooled_ranks(before, after)
  chosen = min(before.size, after.size)
  proof textbook.either_side_can_be_counted(values(before), values(after), ranks, chosen)
  distribution = Distribution.of(ranks, chosen)
  Evidence.from_distribution(before, after, distribution)
}
