// Makes alpha a threshold for a whole suite of benchmarks, each of which has been assessed alone.
import ./assessment { Assessment, Comparison, has_true_p }
import ./benchmark { Benchmark, has_both_sides }
import ./change { Thresholds }
import ./evidence { Timing, values }
import ./file_format { Number }
import ./fraction { Fraction }
import ./holm { Holm, is_suite_p, passes_holm }
import ./p_value { Alpha, fractions, limit_of }
import ./textbook { all_count, extreme_count }
import ./verdict { Verdict, is_exact_zero, verdict_for }

pub spec fn p_of(before: [Int], after: [Int]) -> Fraction {
  Fraction { part: extreme_count(before, after), whole: all_count(before, after) }
}

pub spec fn p_values_of(benchmarks: [Benchmark]) -> [Fraction] {
  benchmarks
    .filter(one => has_both_sides(one))
    .map(one => p_of(values(one.before), values(one.after)))
}

spec fn with_maybe(alone: Verdict) -> Verdict {
  if alone == :slower { :maybe_slower } else if alone == :faster { :maybe_faster } else { alone }
}

// The rules of a verdict in a suite of `size` benchmarks, given the p-values of those at hand.
pub spec fn verdict_in_suite(
  before: [Timing],
  after: [Timing],
  thresholds: Thresholds,
  tick: Number?,
  p_values: [Fraction],
  size: Int,
) -> Verdict {
  alone = verdict_for(before, after, thresholds, tick)
  p = p_of(values(before), values(after))
  if passes_holm(p, p_values, size, limit_of(thresholds.alpha)) { alone } else { with_maybe(alone) }
}

// The two differ only in a suite p, and perhaps a "maybe".
pub spec fn is_at_most_hedged(judged: Assessment, alone: Assessment) -> Bool {
  first = alone.comparison else return judged == alone
  second = judged.comparison else return false
  judged.benchmark == alone.benchmark
    and Comparison { ..second, verdict: first.verdict, suite_p: first.suite_p } == first
    and (second.verdict == first.verdict or second.verdict == with_maybe(first.verdict))
}

spec fn found_p(comparison: Comparison) -> Fraction { comparison.evidence.p.value() }

pub spec fn found_ps(assessments: [Assessment]) -> [Fraction] {
  assessments.filter_map(one => one.comparison.map(found => found_p(found)))
}

pub spec fn follows_holm(
  judged: Assessment,
  alone: Assessment,
  all: [Fraction],
  size: Int,
  alpha: Alpha,
) -> Bool {
  first = alone.comparison else return true
  second = judged.comparison else return false
  suite_p = second.suite_p else return false
  is_kept = passes_holm(found_p(first), all, size, limit_of(alpha))
  is_suite_p(suite_p.value(), found_p(first), all, size)
    and second.verdict == if is_kept { first.verdict } else { with_maybe(first.verdict) }
}

fn reconsider(assessment: Assessment, holm: Holm, alpha: Alpha) -> Assessment {
  claim is_at_most_hedged(result, assessment)

  spec all = fractions(holm.ascending)
  claim if (if assessment.comparison is some(found) { all.has(found_p(found)) }) {
    follows_holm(result, assessment, all, holm.suite_size, alpha)
  }

  alone = assessment.comparison else return assessment
  suite_p = holm.suite_p(alone.evidence.p)
  verdict = if suite_p.passes(alpha) { alone.verdict } else { alone.verdict.hedged() }
  Assessment { ..assessment, comparison: Comparison { ..alone, verdict, suite_p } }
}

// Gives each benchmark that both files have its suite p, and its verdict in a suite of that size.
pub fn judge(assessments: [Assessment], size: Size, alpha: Alpha) -> List<Assessment> {
  claim result.size == assessments.size
  claim every at, alone in assessments { is_at_most_hedged(result[at], alone) }
  claim every at, alone in assessments {
    follows_holm(result[at], alone, found_ps(assessments), size, alpha)
  }

  p_values = assessments.filter_map(one => one.comparison.map(found => found.evidence.p))
  spec all = found_ps(assessments)
  prove fractions(p_values) == all
  holm = Holm.of(p_values, size)
  spec sorted = fractions(holm.ascending)
  prove every one in assessments {
    if one.comparison is some(found) { sorted.has(found_p(found)) }
  }

  judged = assessments.map(one => reconsider(one, holm, alpha))
  prove every at, alone in assessments { follows_holm(judged[at], alone, all, size, alpha) } by {
    order_is_ignored(judged[at], alone, sorted, all, size, alpha)
  }

  judged
}

proof fn order_is_ignored(
  judged: Assessment,
  alone: Assessment,
  all: [Fraction],
  others: [Fraction],
  size: Int,
  alpha: Alpha,
) {
  require is_permutation(all, others), follows_holm(judged, alone, all, size, alpha)

  claim follows_holm(judged, alone, others, size, alpha)

  if alone.comparison is some(first) {
    prove every limit: Fraction {
      passes_holm(found_p(first), all, size, limit)
        == passes_holm(found_p(first), others, size, limit)
    } by {
      holm.order_is_ignored(found_p(first), all, others, size, limit)
    }
  }
}

pub proof fn true_p_values_are_found(assessments: [Assessment]) {
  claim if every one in assessments { has_true_p(one) } {
    found_ps(assessments) == p_values_of(assessments.map(one => one.benchmark))
  }

  if assessments.size > 0 { true_p_values_are_found(assessments[..assessments.size - 1]) }
}

// **A tick never changes which benchmarks are slower or faster,** or maybe so.
pub proof fn a_tick_keeps_other_verdicts(
  before: [Timing],
  after: [Timing],
  thresholds: Thresholds,
  tick: Number,
  p_values: [Fraction],
  size: Int,
) {
  spec guessed = verdict_in_suite(before, after, thresholds, none, p_values, size)
  spec stated = verdict_in_suite(before, after, thresholds, tick, p_values, size)
  claim every kept in [Verdict.slower, :faster, :maybe_slower, :maybe_faster] {
    (stated == kept) == (guessed == kept)
  }

  claim if not is_exact_zero(values(before) + values(after), tick) {
    (stated == :needs_more) == (guessed == :needs_more)
  }
}

pub proof fn p_is_valid(before: [Int], after: [Int]) { claim p_of(before, after).is_valid() }

// **A part never calls a benchmark slower or faster that the whole suite wouldn't.**
pub proof fn a_part_is_stricter(
  one: Benchmark,
  part: [Benchmark],
  rest: [Benchmark],
  whole: [Benchmark],
  thresholds: Thresholds,
  tick: Number?,
  size: Int,
) {
  require is_permutation(part + rest, whole), part.has(one), has_both_sides(one)
  require p_values_of(part).size <= size

  spec in_part = verdict_in_suite(one.before, one.after, thresholds, tick, p_values_of(part), size)
  claim if in_part is :slower | :faster {
    verdict_in_suite(one.before, one.after, thresholds, tick, p_values_of(whole), size) == in_part
  }

  p = p_of(values(one.before), values(one.after))
  limit = limit_of(thresholds.alpha)
  joined = p_values_of(part) + p_values_of(rest)
  prove every other in part + rest {
    p_of(values(other.before), values(other.after)).is_valid()
  } by {
    p_is_valid(values(other.before), values(other.after))
  }

  prove joined == p_values_of(part + rest)
  if passes_holm(p, p_values_of(part), size, limit) {
    holm.a_part_is_stricter(p, p_values_of(part), p_values_of(rest), size, limit)
    holm.order_is_ignored(p, joined, p_values_of(whole), size, limit)
  }
}
