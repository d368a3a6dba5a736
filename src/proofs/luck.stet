// Lemmas that add up the luck of each benchmark in a suite.
part of luck

// Its p-value is at most alpha / size.
spec fn passes_share(one: Division, size: Int, alpha: Alpha) -> Bool {
  p_of(one.before, one.after).times(size).is_at_most(limit_of(alpha))
}

// That's so of one of the first `count` benchmarks.
spec fn Outcome.has_share(self, count: Int, size: Int, alpha: Alpha) -> Bool {
  any at in 0..count { passes_share(@division(at), size, alpha) }
}

proof fn an_alarm_takes_a_share(outcome: Outcome, size: Int, alpha: Alpha) {
  require outcome.passes_any(size, alpha)

  claim outcome.has_share(outcome.divisions.size, size, alpha)

  p_values = outcome.divisions.map(one => p_of(one.before, one.after))
  prove every one in outcome.divisions { p_of(one.before, one.after).is_valid() } by {
    suite.p_is_valid(one.before, one.after)
  }

  if p_values.first_where(p => passes_holm(p, p_values, size, limit_of(alpha))) is some(p) {
    holm.some_p_passes_its_share(p, p_values, size, limit_of(alpha))
  }
}

proof fn shares_add_up(real: [Division], outcomes: [Outcome], count: Int, size: Int, alpha: Alpha) {
  require 0 <= count <= real.size, size > 0
  require every at, one in real { are_even(outcomes.map(outcome => outcome.division(at)), one) }

  claim outcomes.count(outcome => outcome.has_share(count, size, alpha)) * 1_000_000_000 * size
    <= count * (outcomes.size * alpha.units)

  if count > 0 {
    seen = outcomes.map(outcome => outcome.division(count - 1))
    shares_add_up(real, outcomes, count - 1, size, alpha)
    a_share_is_rare(seen, real[count - 1], size, alpha)
    now = outcomes.count(outcome => outcome.has_share(count, size, alpha))
    earlier = outcomes.count(outcome => outcome.has_share(count - 1, size, alpha))
    added = seen.count(one => passes_share(one, size, alpha))
    prove now <= earlier + added
  }
}

proof fn a_share_is_rare(seen: [Division], real: Division, size: Int, alpha: Alpha) {
  require are_even(seen, real), size > 0

  claim seen.count(one => passes_share(one, size, alpha)) * 1_000_000_000 * size
    <= seen.size * alpha.units

  pool = real.before + real.after
  all = divisions_of(pool, real.after.size)
  limit = all.size * alpha.units / size
  textbook.each_division_has_the_same_totals(pool, real.after.size)
  prove every one in all {
    if passes_share(one, size, alpha) { is_extreme(one, limit) }
  }

  few_are_extreme(pool, real.after.size, limit)
  copies_keep_the_rate(all, seen.size / all.size, size, alpha)
}

proof fn copies_keep_the_rate(all: [Division], copies: Int, size: Int, alpha: Alpha) {
  require all.count(one => passes_share(one, size, alpha)) * 1_000_000_000 * size
    <= all.size * alpha.units

  claim repeated(all, copies).count(one => passes_share(one, size, alpha)) * 1_000_000_000 * size
    <= repeated(all, copies).size * alpha.units

  if copies > 0 { copies_keep_the_rate(all, copies - 1, size, alpha) }
}
