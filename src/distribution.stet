// The exact distribution of rank totals. Nothing can be proved about the Go that counts it, so its
// answer is checked here, and the claims say that no Distribution can skip the check.
import big { Nat }
import ./arrangements { Arrangements, Tally }
import ./divisions { count_far, totals_of, ways }
import ./fingerprint

// This only adds, so it shares no formula with the Go that it checks.
pub fn ways_to_choose(size: Size, chosen: Size) -> Nat {
  claim result.value() == ways(size, chosen)

  var row = List.filled(chosen + 1, Nat.zero())
  row[0] = Nat.from_u64(1)
  for done in 0..size {
    invariant every k in 0..=chosen { row[k].value() == ways(done, k) }

    for at in reverse 0..chosen {
      invariant every k in 0..=chosen {
        row[k].value() == if k > at { ways(done + 1, k) } else { ways(done, k) }
      }

      row[at + 1] = row[at + 1].add(row[at])
    }
  }

  row[chosen]
}

// The number of arrangements whose total is at least `distance` from zero, either way.
pub spec fn count_beyond(tallies: [Tally], distance: Int) -> Int {
  tallies.sum(tally => if tally.total.abs() >= distance { tally.count.value() } else { 0 })
}

pub spec fn has_true_tails(tallies: [Tally], ranks: [Int], chosen: Int) -> Bool {
  every distance: Size {
    count_beyond(tallies, distance) == count_far(totals_of(ranks, chosen), distance)
  }
}

// **All that's assumed of Go.** A claim about the value of a p-value has this as its condition.
pub spec fn go_counted_truly() -> Bool {
  every Arrangements.count(ranks, chosen) returned answer {
    if answer is :ok(tallies) { has_true_tails(tallies, ranks, chosen) }
  }
}

fn add_counts_beyond(tallies: [Tally], distance: Size) -> Nat {
  claim result.value() == count_beyond(tallies, distance)

  var sum = Nat.zero()
  for tally in tallies {
    if tally.total >= distance or tally.total <= -distance { sum = sum.add(tally.count) }
  }

  sum
}

pub type Distribution { pub readonly tallies: List<Tally>, pub readonly all: Nat }
  claim @tallies.sum(tally => tally.count.value()) == @all.value()

pub data Miscounted {}

pub fn Distribution.of(ranks: [Int], chosen: Size) -> Distribution fails Miscounted | NoAnswer {
  require chosen <= ranks.size

  // **Nothing is miscounted.** The counts add up to the number of ways to divide the samples.
  claim if succeeds { result.all.value() == ways(ranks.size, chosen) }

  // They're at the right totals too, as far as a fingerprint can tell.
  claim if succeeds { fingerprint.is_match(result.tallies, ranks, chosen) }
  claim if succeeds and go_counted_truly() { has_true_tails(result.tallies, ranks, chosen) }

  :ok(tallies) = Arrangements.count(ranks, chosen) else fail NoAnswer {}
  all = ways_to_choose(ranks.size, chosen)
  if add_counts_beyond(tallies, 0).compare(all) != 0 { fail Miscounted {} }
  if not fingerprint.matches(tallies, ranks, chosen) { fail Miscounted {} }
  Distribution { tallies, all }
}

pub fn Distribution.beyond(self, distance: Size) -> Nat {
  claim result.value() == count_beyond(@tallies, distance)
  claim result.value() <= @all.value()

  add_counts_beyond(@tallies, distance)
}
