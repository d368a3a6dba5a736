import random

expect "{ways_to_choose(0, 0)}" == "1"
expect "{ways_to_choose(3, 4)}" == "0"
expect "{ways_to_choose(100, 50)}" == "100891344545564193334812497256"

fn tally(total: Int, count: u64) -> Tally { Tally { total, count: Nat.from_u64(count) } }

test "both tails are counted, even when ties make them unequal" {
  distribution = Distribution.of([-2, -2, 1, 3], 1)
  expect distribution.tallies == [tally(-2, 2), tally(1, 1), tally(3, 1)]
  expect [0, 1, 2, 3, 4].map(distance => "{distribution.beyond(distance)}")
    == ["4", "4", "3", "1", "0"]
}

test "Go's counts pass the check when they're enormous" {
  tie_size = each(1, 7, 140)
  ranks = List.filled_by(140, at => at / tie_size)
  expect "{Distribution.of(ranks, 70).all}" == "93820969697840041204785894580506297666600"
}

test "an answer with an arrangement too few or too many is refused" {
  Arrangements.count.answer_next(:ok([tally(-1, 1), tally(1, each(0, 2))]))
  expect Distribution.of([-1, 1], 1) fails Miscounted {}
}

test "an answer with the right sum at the wrong totals is refused" {
  wrong: List<List<Tally>> = [
    [tally(-2, 1), tally(1, 2), tally(3, 1)],   // two counts trade places
    [tally(-3, 1), tally(-1, 1), tally(2, 2)],  // the distribution is back to front
    [tally(-1, 2), tally(2, 1), tally(4, 1)],   // every total is one too high
    [tally(-2, 2), tally(2, 2)],                // the mean is still right
    [tally(Int.min_value(), 2), tally(1, 1), tally(3, 1)],
    [tally(-2, 2), tally(1, 1), tally(Int.max_value(), 1)],
  ]
  Arrangements.count.answer_next(:ok(wrong[each(0..6)]))
  expect Distribution.of([-2, -2, 1, 3], 1) fails Miscounted {}
}

test "a total that's a whole cycle of the fingerprint too high is refused" {
  Arrangements.count.answer_next(:ok([tally(2_147_483_646, 1)]))
  expect Distribution.of([], 0) fails Miscounted {}
}

type Rank = Int where -20 <= it <= 20
type Ranks = List<Rank> where it.size <= 12

test "Go's answer passes, but not once an arrangement is moved" (
  drawn: Ranks,
  size: u8,
  position: u8,
  distance: Rank,
) {
  ranks = drawn.map(rank => Int(rank))
  chosen = Int(size) % (ranks.size + 1)
  var tallies = Distribution.of(ranks, chosen).tallies
  if distance == 0 { return }

  at = Int(position) % tallies.size
  tallies[at].count = tallies[at].count.checked_sub(Nat.from_u64(1)) else panic("none is zero")
  tallies.push(tally(tallies[at].total + distance, 1))
  Arrangements.count.answer_next(:ok(tallies))
  expect Distribution.of(ranks, chosen) fails Miscounted {}
}

test "one misplaced arrangement is noticed among 10^41" {
  ranks = List.filled_by(140, at => at / 7)
  var tallies = Distribution.of(ranks, 70).tallies
  at = tallies.size / 2
  tallies[at].count = tallies[at].count.checked_sub(Nat.from_u64(1)) else panic("none is zero")
  tallies[at + 1].count = tallies[at + 1].count.add(Nat.from_u64(1))
  Arrangements.count.answer_next(:ok(tallies))
  expect Distribution.of(ranks, 70) fails Miscounted {}
}

test "no answer is a failure" {
  Arrangements.count.answer_next(each(:canceled, :malformed))
  expect Distribution.of([-1, 1], 1) fails NoAnswer {}
}

// The proofs' condition has to be one that real runs meet. Stet can't generate an Rng, so it tries
// this only on the test's calls, where the real Go answers.
fn count_a_few(edit rng: random.Rng) -> Distribution {
  tested claim go_counted_truly()

  ranks = List.filled_by(rng.below(8), _ => rng.below(9) - 4)
  Distribution.of(ranks, rng.below(ranks.size + 1))
}

test "the real Go meets what the proofs assume of it" (seed: u64) {
  var rng = random.new(seed)
  expect not count_a_few(edit rng).tallies.is_empty()
}

test "true tallies pass in any order" {
  Arrangements.count.answer_next(:ok([tally(3, 1), tally(-2, 2), tally(1, 1)]))
  expect "{Distribution.of([-2, -2, 1, 3], 1).beyond(2)}" == "3"
}
