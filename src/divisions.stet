// What it means to divide ranked samples in two, for claims to use. None of this is run.
part proofs/divisions

// The number of ways to choose `chosen` of `size` things, by Pascal's rule.
pub spec fn ways(size: Int, chosen: Int) -> Int {
  claim result >= 0

  if chosen < 0 or chosen > size { return 0 }
  if chosen == 0 { return 1 }
  ways(size - 1, chosen - 1) + ways(size - 1, chosen)
}

// The rank total of each way to choose `chosen` of the samples: those that leave out the last
// sample, and then those that take it. This is the distribution that Go is asked to tally.
pub spec fn totals_of(ranks: [Int], chosen: Int) -> [Int] {
  claim result.size == ways(ranks.size, chosen)

  last = ranks.last() else return if chosen == 0 { [0] } else { [] }
  rest = ranks[..ranks.size - 1]
  totals_of(rest, chosen) + totals_of(rest, chosen - 1).map(total => total + last)
}

// How many totals are at least `distance` from zero, either way.
pub spec fn count_far(totals: [Int], distance: Int) -> Int {
  totals.count(total => total.abs() >= distance)
}
