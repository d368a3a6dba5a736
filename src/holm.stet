// Holm's rule, which turns each benchmark's p-value into one for the whole suite.
import ./p_value { PValue }

// The p-values at hand, smallest first, and the suite p of each.
pub type Holm { ascending: List<PValue>, suite_ps: List<PValue> }

// The suite may have more benchmarks than those whose p-values are given.
pub fn Holm.of(p_values: [PValue], suite_size: Size) -> Holm {
  require p_values.size <= suite_size

  var ascending = copy p_values
  ascending.sort_with((first, second) => first.is_below(second))

  var suite_ps = List<PValue>()
  for at, p in ascending {
    product = p.scaled(suite_size - at)
    suite_ps.push(
      if at > 0 and product.is_below(suite_ps[at - 1]) { suite_ps[at - 1] } else { product }
    )
  }

  Holm { ascending, suite_ps }
}

// `p` has to be one of the p-values that were given.
pub fn Holm.suite_p(self, p: PValue) -> PValue {
  @suite_ps[@ascending.partition_point(other => other.is_below(p))]
}
