// Lemmas about weights, and their remainders.
part of fingerprint

proof fn residues_accumulate(sum: Int, first: Int, second: Int) {
  require sum >= 0, first >= 0, second >= 0

  claim (sum % prime + (first % prime) * (second % prime)) % prime == (sum + first * second) % prime
}

proof fn totals_have_a_floor(ranks: [Int], chosen: Int, lowest: Int) {
  require every rank in ranks { rank >= lowest }

  claim every total in totals_of(ranks, chosen) { total >= chosen * lowest }

  if ranks.size > 0 {
    totals_have_a_floor(ranks[..ranks.size - 1], chosen, lowest)
    totals_have_a_floor(ranks[..ranks.size - 1], chosen - 1, lowest)
  }
}

// A choice leaves out the last sample, or takes it and is that much heavier.
proof fn one_more_sample(ranks: [Int], chosen: Int, lowest: Int) {
  require ranks.size > 0, every rank in ranks { rank >= lowest }

  spec rest = ranks[..ranks.size - 1]
  spec last = ranks[ranks.size - 1]
  claim weight_of_choices(ranks, chosen, lowest)
    == weight_of_choices(rest, chosen, lowest)
      + weight_of_choices(rest, chosen - 1, lowest) * base.power(last - lowest)

  totals_have_a_floor(rest, chosen - 1, lowest)
  raising_multiplies(totals_of(rest, chosen - 1), (chosen - 1) * lowest, last, lowest)
}

proof fn raising_multiplies(totals: [Int], floor: Int, rank: Int, lowest: Int) {
  require rank >= lowest, every total in totals { total >= floor }

  claim weight_of_totals(totals.map(total => total + rank), floor + lowest)
    == weight_of_totals(totals, floor) * base.power(rank - lowest)

  if totals.last() is some(last) {
    raising_multiplies(totals[..totals.size - 1], floor, rank, lowest)
    power_of_sum(base, last - floor, rank - lowest)
  }
}
