// Checks that Go's counts are at the right totals, without counting them again.
//
// Give each arrangement the weight base^total, and add up the weights modulo a prime. That can be
// done from the tallies, and also straight from the ranks, in one step for each sample and each
// size of choice. Wrong tallies agree only by a coincidence, of about one in two billion.
part proofs/fingerprint

import big { Nat }
import ./arrangements { Tally }
import ./divisions { totals_of }

const prime = 2_147_483_647
const base = 48_271  // A primitive root, so totals weigh the same only if 2^31 - 2 apart.

type Residue = Int where 0 <= it < prime

// Totals are measured from `floor`, so that no power is negative.
spec fn weight_of_totals(totals: [Int], floor: Int) -> Int {
  totals.sum(total => base.power(total - floor))
}

spec fn weight_of_tallies(tallies: [Tally], floor: Int) -> Int {
  tallies.sum(tally => tally.count.value() * base.power(tally.total - floor))
}

// The weight of every way to choose `chosen` of the samples, where no rank is below `lowest`.
spec fn weight_of_choices(ranks: [Int], chosen: Int, lowest: Int) -> Int {
  weight_of_totals(totals_of(ranks, chosen), chosen * lowest)
}

// The tallies have the same fingerprint as the true distribution.
pub spec fn is_match(tallies: [Tally], ranks: [Int], chosen: Int) -> Bool {
  lowest = ranks.min() else 0
  highest = ranks.max() else 0
  tallies.all(tally => chosen * lowest <= tally.total <= chosen * highest)
    and weight_of_tallies(tallies, chosen * lowest) % prime
      == weight_of_choices(ranks, chosen, lowest) % prime
}

fn weight(exponent: Int) -> Residue {
  require exponent >= 0

  claim result == base.power(exponent) % prime

  if exponent == 0 { return 1 }
  root = weight(exponent / 2)
  square = root * root % prime
  proof power_of_sum(base, exponent / 2, exponent / 2)
  if exponent % 2 == 0 { square } else { square * base % prime }
}

fn weigh_choices(ranks: [Int], chosen: Size, lowest: Int) -> Residue {
  proved require every rank in ranks { rank >= lowest }

  claim result == weight_of_choices(ranks, chosen, lowest) % prime

  var row = List<Residue>.filled(chosen + 1, 0)
  row[0] = 1
  for done, rank in ranks {
    invariant every k in 0..=chosen {
      row[k] == weight_of_choices(ranks[..done], k, lowest) % prime
    }

    factor = weight(rank - lowest)
    proof one_more_sample(ranks[..done + 1], 0, lowest)
    for at in reverse 0..chosen {
      invariant every k in 0..=chosen {
        row[k]
          == weight_of_choices(if k > at { ranks[..done + 1] } else { ranks[..done] }, k, lowest)
            % prime
      }

      proof one_more_sample(ranks[..done + 1], at + 1, lowest)
      proof residues_accumulate(
        weight_of_choices(ranks[..done], at + 1, lowest),
        weight_of_choices(ranks[..done], at, lowest),
        base.power(rank - lowest),
      )
      row[at + 1] = (row[at + 1] + row[at] * factor) % prime
    }
  }

  row[chosen]
}

fn residue(number: Nat) -> Residue {
  claim result == number.value() % prime

  if number.to_u64() is some(small) { return Int(small % prime) }
  division = number.div_rem(Nat.from_u64(prime)) else panic("the prime isn't zero")
  Int(division.remainder.to_u64() else panic("a remainder is below the prime"))
}

fn weigh_tallies(tallies: [Tally], floor: Int) -> Residue {
  proved require every tally in tallies { tally.total >= floor }

  claim result == weight_of_tallies(tallies, floor) % prime

  var sum: Residue = 0, previous = floor, factor: Residue = 1
  for done, tally in tallies {
    invariant sum == weight_of_tallies(tallies[..done], floor) % prime
    invariant previous >= floor and factor == base.power(previous - floor) % prime

    // Go's totals rise in small steps, so each weight is quickest to get from the one before.
    if tally.total >= previous {
      proof power_of_sum(base, previous - floor, tally.total - previous)
      factor = factor * weight(tally.total - previous) % prime
    } else {
      factor = weight(tally.total - floor)
    }

    previous = tally.total
    sum = (sum + residue(tally.count) * factor) % prime
  }

  sum
}

pub fn matches(tallies: [Tally], ranks: [Int], chosen: Size) -> Bool {
  claim result == is_match(tallies, ranks, chosen)

  // The weights repeat after 2^31 - 2 totals, so a total that's out of reach could pass for
  // another.
  lowest = ranks.min() else 0
  highest = ranks.max() else 0
  if not tallies.all(tally => chosen * lowest <= tally.total <= chosen * highest) { return false }
  weigh_tallies(tallies, chosen * lowest) == weigh_choices(ranks, chosen, lowest)
}
