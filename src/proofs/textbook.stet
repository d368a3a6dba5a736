// Lemmas that lead from divisions of the timings to totals of their ranks.
part of textbook

proof fn divisions_keep_the_samples(pool: [Int], after_size: Int) {
  claim every one in divisions_of(pool, after_size) {
    one.after.size == after_size and is_permutation(one.before + one.after, pool)
  }

  if pool.size > 0 {
    divisions_keep_the_samples(pool[..pool.size - 1], after_size)
    divisions_keep_the_samples(pool[..pool.size - 1], after_size - 1)
  }
}

// Pairs within the new side cancel out.
proof fn lead_is_a_rank_total(before: [Int], after: [Int], pool: [Int]) {
  require is_permutation(before + after, pool)

  claim lead_of(before, after) == lead_of(pool, after)

  swapping_negates_the_lead(after, after)
}

proof fn divisions_match_totals(part: [Int], after_size: Int, pool: [Int]) {
  claim divisions_of(part, after_size).map(one => lead_of(pool, one.after))
    == totals_of(part.map(timing => rank_of(timing, pool)), after_size)

  if part.size > 0 {
    divisions_match_totals(part[..part.size - 1], after_size, pool)
    divisions_match_totals(part[..part.size - 1], after_size - 1, pool)
  }
}

proof fn leads_are_rank_totals(pool: [Int], after_size: Int, distance: Int) {
  claim divisions_of(pool, after_size)
      .count(one => lead_of(one.before, one.after).abs() >= distance)
    == count_far(totals_of(ranks_of(pool), after_size), distance)

  divisions_keep_the_samples(pool, after_size)
  divisions_match_totals(pool, after_size, pool)
  prove every one in divisions_of(pool, after_size) {
    lead_of(one.before, one.after) == lead_of(pool, one.after)
  } by {
    lead_is_a_rank_total(one.before, one.after, pool)
  }
}

proof fn the_real_division_is_listed(before: [Int], after: [Int]) {
  claim divisions_of(before + after, after.size).has(Division { before, after })
  decreases before.size + after.size

  if after.last() is some(last) {
    rest = after[..after.size - 1]
    the_real_division_is_listed(before, rest)
  } else if before.last() is some(last) {
    rest = before[..before.size - 1]
    the_real_division_is_listed(rest, after)
  }
}
