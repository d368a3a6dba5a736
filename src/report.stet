// The text that the command prints: a table of verdicts and a summary.
import unicode
import ./assessment { Assessment }
import ./evidence { Timing }
import ./numbers
import ./shift { Growth, Shift }

fn describe_growth(growth: Growth) -> Text {
  match growth {
    :by(hundredths) => "{numbers.fixed(hundredths, 2)}%"
    :from_zero => "infinitely"
  }
}

fn describe_shift(shift: Shift) -> Text {
  match shift {
    :level => "none"
    :slower(growth) => "{describe_growth(growth)} slower"
    :faster(growth) => "{describe_growth(growth)} faster"
  }
}

fn median(timings: [Timing], places: Size) -> Text {
  if timings.is_empty() { "-" } else { numbers.median(timings, places) }
}

fn row(assessment: Assessment) -> List<Text> {
  benchmark = assessment.benchmark
  measured: List<Text> = [
    benchmark.name,
    "{benchmark.before.size}+{benchmark.after.size}",
    median(benchmark.before, benchmark.places),
    median(benchmark.after, benchmark.places),
  ]

  comparison = assessment.comparison
    else return measured
      + ["-", "-", if benchmark.before.is_empty() { "only after" } else { "only before" }]

  measured + [
    describe_shift(comparison.shift),
    numbers.p_value(comparison.evidence),
    comparison.verdict.label,
  ]
}

fn summary(assessments: [Assessment]) -> Text {
  slower = assessments.count(one => one.is_slower())
  unsettled = assessments.count(one => not one.is_settled())
  "{assessments.size.with_noun("benchmark", "benchmarks")}: {slower} slower, {unsettled} unsettled\n"
}

pub fn render(assessments: [Assessment]) -> Text {
  var rows: List<List<Text>> = [["benchmark", "runs", "before", "after", "shift", "p", "verdict"]]
  for assessment in assessments { rows.push(row(assessment)) }
  verdicts = unicode.format_table(rows, [:left, :right, :right, :right, :right, :right])
  "{verdicts}\n{summary(assessments)}"
}
