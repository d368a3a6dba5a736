// The text that the command prints: a table of verdicts, what to do about them, and a summary.
import printf
import unicode
import ./assessment { Assessment, Comparison }
import ./change { Alpha }
import ./drift { Drift }
import ./evidence { Timing }
import ./input { Benchmark }
import ./numbers
import ./p_value { PValue }
import ./repetitions
import ./shift { Growth, Shift }

fn describe_growth(growth: Growth) -> Text {
  match growth {
    :by(hundredths) => "{numbers.fixed(hundredths, 2)}%"
    :from_zero => "infinitely"
  }
}

fn describe_shift(shift: Shift) -> Text {
  match shift {
    :level => "none"
    :slower(growth) => "{describe_growth(growth)} slower"
    :faster(growth) => "{describe_growth(growth)} faster"
  }
}

table describe_drift(before: Drift, after: Drift) -> Str {
  :found(_)  | :found(_)  => "both"
  :found(_)  | _          => "before"
  _          | :found(_)  => "after"
  :not_found | :not_found => "no"
  _          | _          => "too few"
}

fn median(timings: [Timing], places: Size) -> Text {
  if timings.is_empty() { "-" } else { numbers.median(timings, places) }
}

// The row has the benchmark's name, its numbers of timings and its verdict.
spec fn is_row_for(cells: [Text], assessment: Assessment) -> Bool {
  benchmark = assessment.benchmark
  cells.size == 8
    and cells[0] == benchmark.name
    and cells[1] == "{benchmark.before.size}+{benchmark.after.size}"
    and if assessment.comparison is some(comparison) { cells[7] == comparison.verdict.label }
}

fn row(assessment: Assessment) -> List<Text> {
  claim is_row_for(result, assessment)

  benchmark = assessment.benchmark
  measured: List<Text> = [
    benchmark.name,
    "{benchmark.before.size}+{benchmark.after.size}",
    median(benchmark.before, benchmark.places),
    median(benchmark.after, benchmark.places),
  ]

  comparison = assessment.comparison
    else return measured
      + ["-", "-", "-", if benchmark.before.is_empty() { "only after" } else { "only before" }]

  measured + [
    describe_shift(comparison.shift),
    numbers.p_value(PValue.of(comparison.evidence)),
    describe_drift(comparison.drift_before, comparison.drift_after),
    comparison.verdict.label,
  ]
}

fn ask_for_repetitions(before_size: Size, after_size: Size, alpha: Alpha) -> Text {
  wanted = repetitions.suggested(before_size, after_size, alpha)
  side = if before_size >= wanted {
    "after the change"
  } else if after_size >= wanted {
    "before the change"
  } else {
    "on each side"
  }

  "a change can't be shown or ruled out. Try {wanted} repetitions {side}."
}

fn verdict_advice(benchmark: Benchmark, comparison: Comparison, alpha: Alpha) -> Text? {
  match comparison.verdict {
    :slower | :faster | :unchanged => none
    :needs_more => ask_for_repetitions(benchmark.before.size, benchmark.after.size, alpha)
    :too_coarse =>
      "the clock is too coarse to rule out a change. Time more work in each repetition."
    :needs_tick =>
      "every timing is the same, so the clock may be too coarse. State its tick with --tick."
  }
}

fn drift_advice(drift: Drift, side: Str) -> Text? {
  :found(shift) = drift else return none
  "the run {side} the change got {describe_shift(shift)} as it went. Repeat it on a steady machine."
}

fn advice(assessment: Assessment, alpha: Alpha) -> List<Text> {
  comparison = assessment.comparison else return ["it needs timings in both files."]
  possible = [
    verdict_advice(assessment.benchmark, comparison, alpha),
    drift_advice(comparison.drift_before, "before"),
    drift_advice(comparison.drift_after, "after"),
  ]

  possible.filter_map(text => text)
}

fn exact_counts(comparison: Comparison) -> Text {
  evidence = comparison.evidence
  "{evidence.extreme} of {evidence.all} arrangements are at least this extreme."
}

fn summary(assessments: [Assessment]) -> Text {
  slower = assessments.count(one => one.is_slower())
  unsettled = assessments.count(one => not one.is_settled())
  "{assessments.size.with_noun("benchmark", "benchmarks")}: {slower} slower, {unsettled} unsettled\n"
}

pub fn render(assessments: [Assessment], alpha: Alpha, shows_counts: Bool) -> Text {
  // **Each benchmark gets its row,** below the heading, and the report begins with that table.
  claim any unicode.format_table(rows, _) returned laid_out {
    result.starts_with(laid_out)
      and rows.size == assessments.size + 1
      and every at, assessment in assessments { is_row_for(rows[at + 1], assessment) }
  }

  var rows: List<List<Text>> = [
    ["benchmark", "runs", "before", "after", "shift", "p", "drift", "verdict"],
  ]
  for assessment in assessments { rows.push(row(assessment)) }
  verdicts = unicode.format_table(rows, [:left, :right, :right, :right, :right, :right])

  var notes = ""
  for assessment in assessments {
    name = printf.replace_control_chars(assessment.benchmark.name)
    if shows_counts and assessment.comparison is some(comparison) {
      notes.add("{name}: {exact_counts(comparison)}\n")
    }

    for text in advice(assessment, alpha) { notes.add("{name}: {text}\n") }
  }

  if not notes.is_empty() { notes.add("\n") }
  "{verdicts}\n{notes}{summary(assessments)}"
}
