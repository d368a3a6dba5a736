// Lemmas that say which changes to the question leave a count the same.
part of divisions

// How many choices end at least `distance` from zero, if the total begins at `start`.
pub spec fn far_choices(ranks: [Int], chosen: Int, start: Int, distance: Int) -> Int {
  totals_of(ranks, chosen).count(total => (start + total).abs() >= distance)
}

proof fn split_on_last(ranks: [Int], chosen: Int, start: Int, distance: Int) {
  require ranks.size > 0

  spec rest = ranks[..ranks.size - 1]
  claim far_choices(ranks, chosen, start, distance)
    == far_choices(rest, chosen, start, distance)
      + far_choices(rest, chosen - 1, start + ranks[ranks.size - 1], distance)
}

// Any one sample is either left out or taken.
proof fn split_on(ranks: [Int], at: Int, chosen: Int, start: Int, distance: Int) {
  require 0 <= at < ranks.size

  claim far_choices(ranks, chosen, start, distance)
    == far_choices(ranks.without(at), chosen, start, distance)
      + far_choices(ranks.without(at), chosen - 1, start + ranks[at], distance)

  rest = ranks[..ranks.size - 1]
  last = ranks[ranks.size - 1]
  split_on_last(ranks, chosen, start, distance)
  if at < rest.size {
    split_on(rest, at, chosen, start, distance)
    split_on(rest, at, chosen - 1, start + last, distance)
  }
}

pub proof fn order_is_ignored(ranks: [Int], others: [Int], chosen: Int, start: Int, distance: Int) {
  require is_permutation(ranks, others)

  claim far_choices(ranks, chosen, start, distance) == far_choices(others, chosen, start, distance)

  if ranks.last() is some(last) {
    if others.find_where(other => other == last) is some(at) {
      rest = ranks[..ranks.size - 1]
      split_on_last(ranks, chosen, start, distance)
      split_on(others, at, chosen, start, distance)
      order_is_ignored(rest, others.without(at), chosen, start, distance)
      order_is_ignored(rest, others.without(at), chosen - 1, start + last, distance)
    }
  }
}

// Choosing some samples is the same as choosing which to leave out.
pub proof fn the_other_side_is_opposite(ranks: [Int], chosen: Int, start: Int, distance: Int) {
  claim far_choices(ranks, chosen, start, distance)
    == far_choices(ranks, ranks.size - chosen, -start - ranks.sum(), distance)

  if ranks.last() is some(last) {
    rest = ranks[..ranks.size - 1]
    split_on_last(ranks, chosen, start, distance)
    the_other_side_is_opposite(rest, chosen, start, distance)
    the_other_side_is_opposite(rest, chosen - 1, start + last, distance)
  }
}

pub proof fn ways_are_symmetric(size: Int, chosen: Int) {
  claim ways(size, chosen) == ways(size, size - chosen)

  if size > 0 {
    ways_are_symmetric(size - 1, chosen)
    ways_are_symmetric(size - 1, chosen - 1)
  }
}
