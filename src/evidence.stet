// The exact rank-sum test of two sets of timings.
import big { Nat }
import ./distribution { Distribution, count_beyond }
import ./divisions { ways }

// A whole number of the smallest unit that the benchmark's timings are written in.
pub type Timing = Nat

// 1 if the second timing is longer than the first, -1 if it's shorter, and 0 if they tie.
pub spec fn order(first: Timing, second: Timing) -> Int {
  if first.value() < second.value() { 1 } else if first.value() > second.value() { -1 } else { 0 }
}

spec fn rank_of(timing: Timing, others: [Timing]) -> Int {
  others.sum(other => order(other, timing))
}

spec fn ranks_of(pool: [Timing]) -> [Int] { pool.map(timing => rank_of(timing, pool)) }

// Over every pair of an old and a new timing, how many more got slower than got faster.
pub spec fn lead_of(before: [Timing], after: [Timing]) -> Int {
  after.sum(timing => before.sum(other => order(other, timing)))
}

// How many of `others` are below `timing`, less how many are above. Among all of the samples,
// that's twice the distance of its rank from the middle one, where ties share the mean of their
// ranks. Doubling keeps those means whole.
fn centered_rank(timing: Timing, others: [Timing]) -> Int {
  claim result == rank_of(timing, others)

  others.sum(other => timing.compare(other))
}

// This is also the total of the centered ranks of `after`, since pairs within it cancel out.
fn lead(before: [Timing], after: [Timing]) -> Int {
  claim result == lead_of(before, after)

  after.sum(timing => centered_rank(timing, before))
}

fn pooled_ranks(before: [Timing], after: [Timing]) -> List<Int> {
  claim is_permutation(result, ranks_of(before + after)) and result.is_sorted()

  pool = before + after
  pool.map(timing => centered_rank(timing, pool)).sorted()
}

// Of `all` the ways to divide the samples, `extreme` have a lead at least as far from zero as the
// real one. Their ratio is the two-sided p-value.
pub data Evidence { lead: Int, extreme: Nat, all: Nat }

pub spec fn Evidence.is_mirror_of(self, other: Evidence) -> Bool {
  @lead == -other.lead
    and @extreme.value() == other.extreme.value()
    and @all.value() == other.all.value()
}

fn Evidence.from_distribution(
  before: [Timing],
  after: [Timing],
  distribution: Distribution,
) -> Evidence {
  claim result.lead == lead_of(before, after) and result.all == distribution.all
  claim result.extreme.value() == count_beyond(distribution.tallies, result.lead.abs())

  observed = lead(before, after)
  Evidence { lead: observed, extreme: distribution.beyond(observed.abs()), all: distribution.all }
}

pub fn Evidence.of(before: [Timing], after: [Timing]) -> Evidence {
  claim if succeeds {
    result.lead == lead_of(before, after)
      and result.all.value() == ways(before.size + after.size, min(before.size, after.size))
      and result.extreme.value() <= result.all.value()
  }

  // The two sides' totals are opposite, so either can be counted, and the smaller is quicker.
  distribution = Distribution.of(pooled_ranks(before, after), min(before.size, after.size))
  Evidence.from_distribution(before, after, distribution)
}

pub proof fn swapping_negates_the_lead(before: [Timing], after: [Timing]) {
  claim lead_of(after, before) == -lead_of(before, after)
}

proof fn ranks_ignore_the_order(pool: [Timing], other: [Timing]) {
  require is_permutation(pool, other)

  claim is_permutation(ranks_of(pool), ranks_of(other))

  prove every timing in other { rank_of(timing, pool) == rank_of(timing, other) }
}

// Go is asked the same question whichever side comes first.
pub proof fn swapping_keeps_the_ranks(before: [Timing], after: [Timing]) {
  claim if pooled_ranks(before, after) returns ranks {
    if pooled_ranks(after, before) returns swapped { swapped == ranks }
  }

  ranks_ignore_the_order(before + after, after + before)
}

pub proof fn swapping_mirrors_the_evidence(
  before: [Timing],
  after: [Timing],
  distribution: Distribution,
) {
  claim if Evidence.from_distribution(before, after, distribution) returns evidence {
    if Evidence.from_distribution(after, before, distribution) returns swapped {
      swapped.is_mirror_of(evidence)
    }
  }

  swapping_negates_the_lead(before, after)
}
