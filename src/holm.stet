// Holm's rule, which turns each benchmark's p-value into one for the whole suite.
part proofs/holm

import ./fraction { Fraction }
import ./p_value { PValue, fractions }

pub spec fn are_valid(all: [Fraction]) -> Bool {
  every p in all { p.is_valid() }
}

spec fn count_below(p: Fraction, all: [Fraction]) -> Int { all.count(other => other.is_below(p)) }

// The smallest p-value is multiplied by the suite's size, the next by one less, and so on. Equal
// ones all get the product of the first of them, which is the largest.
spec fn product_of(p: Fraction, all: [Fraction], suite_size: Int) -> Fraction {
  p.times(suite_size - count_below(p, all))
}

// No product is over the limit, up to and including that of `p`.
pub spec fn passes_holm(p: Fraction, all: [Fraction], suite_size: Int, limit: Fraction) -> Bool {
  every other in all {
    if other.is_at_most(p) { product_of(other, all, suite_size).is_at_most(limit) }
  }
}

// `found` is the largest of those products, but at most 1: it passes just the limits that they do.
pub spec fn is_suite_p(found: Fraction, p: Fraction, all: [Fraction], suite_size: Int) -> Bool {
  found.part <= found.whole and every limit: Fraction {
    if limit.is_below_one() {
      found.is_at_most(limit) == passes_holm(p, all, suite_size, limit)
    }
  }
}

spec fn is_ascending(all: [Fraction]) -> Bool {
  all.sorted((first, second) => first.is_below(second))
}

spec fn products_pass(sorted: [Fraction], last: Int, suite_size: Int, limit: Fraction) -> Bool {
  every at in 0..min(last + 1, sorted.size) { sorted[at].times(suite_size - at).is_at_most(limit) }
}

spec fn is_largest_up_to(found: Fraction, sorted: [Fraction], last: Int, suite_size: Int) -> Bool {
  opaque
  found.part <= found.whole and every limit: Fraction {
    if limit.is_below_one() {
      found.is_at_most(limit) == products_pass(sorted, last, suite_size, limit)
    }
  }
}

// The p-values at hand, smallest first, and the suite p of each.
pub type Holm {
  pub readonly suite_size: Size,
  pub readonly ascending: List<PValue>,
  suite_ps: List<PValue>,
}
  claim is_ascending(fractions(@ascending)) and @suite_ps.size == @ascending.size <= @suite_size
  claim every at, found in @suite_ps {
    is_largest_up_to(found.value(), fractions(@ascending), at, @suite_size)
  }

// The suite may have more benchmarks than those whose p-values are given.
pub fn Holm.of(p_values: [PValue], suite_size: Size) -> Holm {
  require p_values.size <= suite_size

  claim result.suite_size == suite_size
    and is_permutation(fractions(result.ascending), fractions(p_values))

  proof fractions_can_be_sorted(fractions(p_values))
  var ascending = copy p_values
  prove is_strict_weak_order(ascending, (first, second) => first.is_below(second))
  ascending.sort_with((first, second) => first.is_below(second))
  spec sorted = fractions(ascending)
  prove is_ascending(sorted)

  var suite_ps = List<PValue>()
  for at, p in ascending {
    invariant suite_ps.size == at
    invariant every done, found in suite_ps {
      is_largest_up_to(found.value(), sorted, done, suite_size)
    }

    product = p.scaled(suite_size - at)
    largest = if at > 0 { suite_ps[at - 1].max(product) } else { product }
    prove every limit: Fraction {
      if limit.is_below_one() {
        largest.value().is_at_most(limit) == products_pass(sorted, at, suite_size, limit)
      }
    }

    suite_ps.push(largest)
  }

  Holm { suite_size, ascending, suite_ps }
}

// `p` has to be one of the p-values that were given.
pub fn Holm.suite_p(self, p: PValue) -> PValue {
  spec sorted = fractions(@ascending)
  claim if sorted.has(p.value()) { is_suite_p(result.value(), p.value(), sorted, @suite_size) }

  proof smaller_ones_come_first(sorted, p.value())
  place = @ascending.partition_point(other => other.is_below(p))
  prove place == count_below(p.value(), sorted)
  prove every limit: Fraction {
    if sorted.has(p.value()) and limit.is_below_one() {
      products_pass(sorted, place, @suite_size, limit)
        == passes_holm(p.value(), sorted, @suite_size, limit)
    }
  } by {
    places_give_the_rule(sorted, p.value(), @suite_size, limit)
  }

  @suite_ps[place]
}

// The rule leaves just one value for a suite p.
pub proof fn the_suite_p_is_unique(
  first: Fraction,
  second: Fraction,
  p: Fraction,
  all: [Fraction],
  suite_size: Int,
) {
  require first.is_valid(), is_suite_p(first, p, all, suite_size)
  require second.is_valid(), is_suite_p(second, p, all, suite_size)

  claim first.part * second.whole == second.part * first.whole
}

// A p-value only passes if the smallest does, and that one is multiplied by the whole size.
pub proof fn some_p_passes_its_share(
  p: Fraction,
  all: [Fraction],
  suite_size: Int,
  limit: Fraction,
) {
  require are_valid(all), all.has(p), passes_holm(p, all, suite_size, limit)
  decreases count_below(p, all)

  claim any smallest in all { smallest.times(suite_size).is_at_most(limit) }

  if all.first_where(other => other.is_below(p)) is some(smaller) {
    smaller_ones_pass_too(smaller, p, all, suite_size, limit)
    some_p_passes_its_share(smaller, all, suite_size, limit)
  }
}

// What passes among some of a suite's p-values passes among all of them.
pub proof fn a_part_is_stricter(
  p: Fraction,
  part: [Fraction],
  rest: [Fraction],
  suite_size: Int,
  limit: Fraction,
) {
  require are_valid(part + rest), part.has(p), part.size <= suite_size, limit.is_valid()
  require passes_holm(p, part, suite_size, limit)

  claim passes_holm(p, part + rest, suite_size, limit)

  prove every other in part + rest {
    if other.is_at_most(p) { product_of(other, part + rest, suite_size).is_at_most(limit) }
  } by {
    a_place_in_the_part_passes(
      other,
      p,
      part,
      suite_size,
      suite_size - count_below(other, part + rest),
      limit,
    )
  }
}
