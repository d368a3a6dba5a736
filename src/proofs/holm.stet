// Lemmas that lead from places in a sorted list to Holm's rule.
part of holm

proof fn fractions_can_be_sorted(all: [Fraction]) {
  require are_valid(all)

  claim is_strict_weak_order(all, (first, second) => first.is_below(second))
}

// The p-values that are below `p` come first.
proof fn smaller_ones_come_first(sorted: [Fraction], p: Fraction) {
  require are_valid(sorted), is_ascending(sorted), p.is_valid()

  claim every at in 0..sorted.size { sorted[at].is_below(p) == (at < count_below(p, sorted)) }

  if sorted.last() is some(last) {
    smaller_ones_come_first(sorted[..sorted.size - 1], p)
    prove every at in 0..sorted.size - 1 {
      if last.is_below(p) { sorted[at].is_below(p) }
    }
  }
}

proof fn smaller_ones_have_fewer_below(low: Fraction, high: Fraction, all: [Fraction]) {
  require are_valid(all), low.is_valid(), high.is_valid(), low.is_at_most(high)

  claim count_below(low, all) <= count_below(high, all)
}

// A p-value is equal to the one that has the first place after all the smaller ones.
proof fn equals_share_a_place(sorted: [Fraction], p: Fraction) {
  require are_valid(sorted), is_ascending(sorted), sorted.has(p)

  spec place = count_below(p, sorted)
  claim place < sorted.size and sorted[place].is_at_most(p) and p.is_at_most(sorted[place])

  smaller_ones_come_first(sorted, p)
}

proof fn places_give_the_rule(sorted: [Fraction], p: Fraction, suite_size: Int, limit: Fraction) {
  require are_valid(sorted), is_ascending(sorted), sorted.has(p)
  require sorted.size <= suite_size, limit.is_valid()

  spec place = count_below(p, sorted)
  claim place < sorted.size
    and products_pass(sorted, place, suite_size, limit) == passes_holm(p, sorted, suite_size, limit)

  if passes_holm(p, sorted, suite_size, limit) {
    prove every at in 0..=place { sorted[at].times(suite_size - at).is_at_most(limit) } by {
      smaller_ones_come_first(sorted, sorted[at])
      fraction.smaller_products_pass(
        sorted[at],
        sorted[at],
        suite_size - at,
        suite_size - count_below(sorted[at], sorted),
        limit,
      )
    }
  }

  if products_pass(sorted, place, suite_size, limit) {
    prove every other in sorted {
      if other.is_at_most(p) { product_of(other, sorted, suite_size).is_at_most(limit) }
    } by {
      first = count_below(other, sorted)
      equals_share_a_place(sorted, other)
      smaller_ones_have_fewer_below(other, p, sorted)
      fraction.smaller_products_pass(
        other,
        sorted[first],
        suite_size - first,
        suite_size - first,
        limit,
      )
    }
  }
}

pub proof fn order_is_ignored(
  p: Fraction,
  all: [Fraction],
  others: [Fraction],
  suite_size: Int,
  limit: Fraction,
) {
  require is_permutation(all, others)

  claim passes_holm(p, all, suite_size, limit) == passes_holm(p, others, suite_size, limit)
}

proof fn smaller_ones_pass_too(
  low: Fraction,
  high: Fraction,
  all: [Fraction],
  suite_size: Int,
  limit: Fraction,
) {
  require are_valid(all), all.has(low), high.is_valid(), low.is_below(high)
  require passes_holm(high, all, suite_size, limit)

  claim passes_holm(low, all, suite_size, limit)
  claim count_below(low, all) < count_below(high, all)

  fraction.order_is_total(low, low)
}

// A p-value from elsewhere does no worse than the next larger one in the part.
proof fn a_place_in_the_part_passes(
  other: Fraction,
  p: Fraction,
  part: [Fraction],
  suite_size: Int,
  factor: Int,
  limit: Fraction,
) {
  require are_valid(part), part.has(p), part.size <= suite_size, limit.is_valid()
  require other.is_valid(), other.is_at_most(p), passes_holm(p, part, suite_size, limit)
  require factor <= suite_size - count_below(other, part)
  decreases count_below(p, part)

  claim other.times(factor).is_at_most(limit)

  if part.first_where(one => other.is_at_most(one) and one.is_below(p)) is some(nearer) {
    smaller_ones_pass_too(nearer, p, part, suite_size, limit)
    a_place_in_the_part_passes(other, nearer, part, suite_size, factor, limit)
  } else {
    fraction.smaller_products_pass(other, p, factor, suite_size - count_below(p, part), limit)
  }
}
