// Makes alpha a threshold for a whole suite of benchmarks, each of which has been assessed alone.
import ./assessment { Assessment, Comparison }
import ./change { Alpha }
import ./holm { Holm }
import ./p_value { PValue }

fn reconsider(assessment: Assessment, holm: Holm, alpha: Alpha) -> Assessment {
  alone = assessment.comparison else return assessment
  suite_p = holm.suite_p(PValue.of(alone.evidence))
  verdict = if suite_p.passes(alpha) { alone.verdict } else { alone.verdict.hedged() }
  Assessment { ..assessment, comparison: Comparison { ..alone, verdict, suite_p } }
}

// Gives each benchmark that both files have its suite p, and its verdict in a suite of that size.
pub fn judge(assessments: [Assessment], size: Size, alpha: Alpha) -> List<Assessment> {
  p_values = assessments.filter_map(one => one.comparison.map(found => PValue.of(found.evidence)))
  holm = Holm.of(p_values, size)
  assessments.map(one => reconsider(one, holm, alpha))
}
