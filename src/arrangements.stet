// Asks Go to count the ways of dividing ranked samples in two. arrangements.go answers the port.
import big

// How many arrangements have one rank total.
pub data Tally { total: Int, count: big.Nat }

pub port Arrangements {
  // Tallies every way to choose `chosen` of the samples, by the total of their ranks. Samples that
  // share a rank still count as different samples. The tallies are in order, and none is zero.
  count(ranks: [Int], chosen: Int) readonly within forever -> List<Tally>
    require 0 <= chosen <= ranks.size
}
