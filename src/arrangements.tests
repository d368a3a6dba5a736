// These tests call the real Go code.

fn counted(ranks: [Int], chosen: Int) -> List<(Int, Text)> {
  :ok(tallies) = Arrangements.count(ranks, chosen) else fail NoAnswer {}
  tallies.map(tally => (tally.total, "{tally.count}"))
}

// Visits every subset of the samples, one at a time.
fn enumerated(ranks: [Int], chosen: Int) -> List<(Int, Text)> {
  var counts = Map<Int, Int>()
  for subset in 0..(1 << ranks.size) {
    var size = 0, total = 0
    for at, rank in ranks {
      if ((subset >> at) & 1) == 1 {
        size += 1
        total += rank
      }
    }

    if size == chosen { counts.increment(total) }
  }

  counts.map((total, count) => (total, "{count}")).sorted()
}

// Adds one sample at a time, with no packing, no groups of ties and no rows left out.
fn counted_plainly(ranks: [Int], chosen: Int) -> List<(Int, Text)> {
  var rows = List.filled(chosen + 1, Map<Int, big.Nat>())
  rows[0][0] = big.Nat.from_u64(1)
  for rank in ranks {
    for size in reverse 0..chosen {
      for total, count in copy rows[size] {
        edit sum = rows[size + 1].get_or_insert(total + rank, big.Nat.zero())
        sum = sum.add(count)
      }
    }
  }

  rows[chosen].map((total, count) => (total, "{count}")).sorted()
}

expect counted([1, 2, 3, 4], 2) == [(3, "1"), (4, "1"), (5, "2"), (6, "1"), (7, "1")]
expect counted([3, 3, 6, 8], 2) == [(6, "1"), (9, "2"), (11, "2"), (14, "1")]
expect counted([], 0) == [(0, "1")]

test "a hundred tied samples all give one total" {
  expect counted(List.filled(100, 7), 50) == [(350, "100891344545564193334812497256")]
}

type Rank = Int where -6 <= it <= 6
type Ranks = List<Rank> where it.size <= 11

// Go counts ranks that are far apart in another way than those that are close together.
fn spread(rank: Rank, is_wide: Bool) -> Int {
  if is_wide { Int(rank).pow(3) } else { rank }
}

test "the counts match a visit to every arrangement" (drawn: Ranks) {
  is_wide = each(false, true)
  ranks = drawn.map(rank => spread(rank, is_wide))
  for chosen in 0..=ranks.size { expect counted(ranks, chosen) == enumerated(ranks, chosen) }
}

test "counts of several words, in rows of several runs, match a plain count" {
  tie_size = each(1, 3, 20)
  chosen = each(30, 45)
  ranks = List.filled_by(75, at => if at < 60 { at - at % tie_size } else { at })
  expect counted(ranks, chosen) == counted_plainly(ranks, chosen)
}

type TieSize = Int where 1 <= it <= 24
type Ties = List<(Rank, TieSize)> where it.size <= 5

test "a few large groups of ties match a plain count" (ties: Ties, size: u8) {
  is_wide = each(false, true)
  ranks = ties.flat_map(((rank, tie_size)) => List.filled(tie_size, spread(rank, is_wide)))
  chosen = Int(size) % (ranks.size + 1)
  expect counted(ranks, chosen) == counted_plainly(ranks, chosen)
}

type Gap = Int where 1 <= it <= 3
type Samples = Int where 0 <= it <= 24

test "evenly spaced ranks match a plain count, as do those with one out of place" (
  lowest: Rank,
  gap: Gap,
  samples: Samples,
  size: u8,
  moved: u8,
) {
  var ranks = List.filled_by(samples, at => lowest + at * gap)
  if samples > 0 { ranks[Int(moved) % samples] += each(0, 1, gap, -gap) }
  chosen = Int(size) % (samples + 1)
  expect counted(ranks, chosen) == counted_plainly(ranks, chosen)
}

test "counts of several words, with no ties, match a plain count" {
  ranks = List.filled_by(75, at => 2 * at - 74)
  chosen = each(30, 45)
  expect counted(ranks, chosen) == counted_plainly(ranks, chosen)
}
