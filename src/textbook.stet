// The exact rank-sum test as a textbook defines it, for claims to use. None of this is run.
part proofs/textbook

import ./divisions { count_far, totals_of, ways }

// 1 if the second timing is longer than the first, -1 if it's shorter, and 0 if they tie.
pub spec fn order(first: Int, second: Int) -> Int {
  if first < second { 1 } else if first > second { -1 } else { 0 }
}

pub spec fn rank_of(timing: Int, others: [Int]) -> Int { others.sum(other => order(other, timing)) }

pub spec fn ranks_of(pool: [Int]) -> [Int] { pool.map(timing => rank_of(timing, pool)) }

// Over every pair of an old and a new timing, how many more got slower than got faster.
pub spec fn lead_of(before: [Int], after: [Int]) -> Int {
  after.sum(timing => rank_of(timing, before))
}

pub spec data Division { before: List<Int>, after: List<Int> }

// Every way to divide the pool into an old side, and a new side of `after_size` samples.
pub spec fn divisions_of(pool: [Int], after_size: Int) -> [Division] {
  claim result.size == ways(pool.size, after_size)

  last = pool.last()
    else return if after_size == 0 { [Division { before: [], after: [] }] } else { [] }
  rest = pool[..pool.size - 1]
  divisions_of(rest, after_size).map(one => Division { ..one, before: one.before + [last] })
    + divisions_of(rest, after_size - 1).map(one => Division { ..one, after: one.after + [last] })
}

// The p-value is `extreme_count` out of `all_count`.
pub spec fn all_count(before: [Int], after: [Int]) -> Int {
  ways(before.size + after.size, after.size)
}

pub spec fn extreme_count(before: [Int], after: [Int]) -> Int {
  opaque
  divisions_of(before + after, after.size)
    .count(one => lead_of(one.before, one.after).abs() >= lead_of(before, after).abs())
}

pub proof fn swapping_negates_the_lead(before: [Int], after: [Int]) {
  claim lead_of(after, before) == -lead_of(before, after)
}

pub proof fn ranks_ignore_the_order(pool: [Int], other: [Int]) {
  require is_permutation(pool, other)

  claim is_permutation(ranks_of(pool), ranks_of(other))

  prove every timing in other { rank_of(timing, pool) == rank_of(timing, other) }
}

// The program's shortcut is sound: it may count the rank totals of either side, in any order.
pub proof fn either_side_can_be_counted(before: [Int], after: [Int], ranks: [Int], chosen: Int) {
  require is_permutation(ranks, ranks_of(before + after))
  require chosen == before.size or chosen == after.size

  claim ways(ranks.size, chosen) == all_count(before, after)
  claim count_far(totals_of(ranks, chosen), lead_of(before, after).abs())
    == extreme_count(before, after)

  pool = before + after
  distance = lead_of(before, after).abs()
  leads_are_rank_totals(pool, after.size, distance)
  divisions.order_is_ignored(ranks, ranks_of(pool), chosen, 0, distance)
  swapping_negates_the_lead(pool, pool)
  prove ranks_of(pool).sum() == 0  // So the two sides' totals are opposite.
  divisions.the_other_side_is_opposite(ranks_of(pool), after.size, 0, distance)
  divisions.ways_are_symmetric(pool.size, after.size)
}

// A p-value is never zero.
pub proof fn the_real_division_counts(before: [Int], after: [Int]) {
  claim extreme_count(before, after) >= 1

  the_real_division_is_listed(before, after)
}

pub proof fn swapping_keeps_the_p_value(before: [Int], after: [Int]) {
  claim extreme_count(after, before) == extreme_count(before, after)
  claim all_count(after, before) == all_count(before, after)

  ranks = ranks_of(before + after)
  ranks_ignore_the_order(before + after, after + before)
  either_side_can_be_counted(before, after, ranks, after.size)
  either_side_can_be_counted(after, before, ranks, after.size)
  swapping_negates_the_lead(before, after)
}

// Every division of one pool is weighed against one distribution, which is that of their leads.
pub proof fn each_division_has_the_same_totals(pool: [Int], after_size: Int) {
  spec all = divisions_of(pool, after_size)
  spec totals = totals_of(ranks_of(pool), after_size)
  claim all.map(one => lead_of(one.before, one.after)) == totals
  claim every one in all {
    extreme_count(one.before, one.after) == count_far(totals, lead_of(one.before, one.after).abs())
      and all_count(one.before, one.after) == all.size
  } by {
    divisions_keep_the_samples(pool, after_size)
    ranks_ignore_the_order(pool, one.before + one.after)
    either_side_can_be_counted(one.before, one.after, ranks_of(pool), after_size)
  }

  divisions_match_totals(pool, after_size, pool)
  prove every one in all { lead_of(one.before, one.after) == lead_of(pool, one.after) } by {
    lead_is_a_rank_total(one.before, one.after, pool)
  }
}
