expect "{ways_to_choose(0, 0)}" == "1"
expect "{ways_to_choose(3, 4)}" == "0"
expect "{ways_to_choose(100, 50)}" == "100891344545564193334812497256"

fn tally(total: Int, count: u64) -> Tally { Tally { total, count: Nat.from_u64(count) } }

test "both tails are counted, even when ties make them unequal" {
  distribution = Distribution.of([-2, -2, 1, 3], 1)
  expect distribution.tallies == [tally(-2, 2), tally(1, 1), tally(3, 1)]
  expect [0, 1, 2, 3, 4].map(distance => "{distribution.beyond(distance)}")
    == ["4", "4", "3", "1", "0"]
}

test "Go's counts pass the check when they're enormous" {
  tie_size = each(1, 7, 140)
  ranks = List.filled_by(140, at => at / tie_size)
  expect "{Distribution.of(ranks, 70).all}" == "93820969697840041204785894580506297666600"
}

test "an answer with an arrangement too few or too many is refused" {
  Arrangements.count.answer_next(:ok([tally(-1, 1), tally(1, each(0, 2))]))
  expect Distribution.of([-1, 1], 1) fails Miscounted {}
}

test "no answer is a failure" {
  Arrangements.count.answer_next(each(:canceled, :malformed))
  expect Distribution.of([-1, 1], 1) fails NoAnswer {}
}
