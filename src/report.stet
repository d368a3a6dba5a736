// The text that the command prints: a table of verdicts, what to do about them, and a summary.
import printf
import unicode
import ./assessment { Assessment, Comparison, clock_advice }
import ./benchmark { Benchmark }
import ./drift { Drift }
import ./evidence { Timing }
import ./numbers
import ./p_value { Alpha }
import ./repetitions
import ./shift { Growth, Shift }

fn describe_growth(growth: Growth) -> Text {
  match growth {
    :by(hundredths) => "{numbers.fixed(hundredths, 2)}%"
    :from_zero => "infinitely"
  }
}

fn describe_shift(shift: Shift) -> Text {
  match shift {
    :level => "none"
    :slower(growth) => "{describe_growth(growth)} slower"
    :faster(growth) => "{describe_growth(growth)} faster"
  }
}

table describe_drift(before: Drift, after: Drift) -> Str {
  :found(_)  | :found(_)  => "both"
  :found(_)  | _          => "before"
  _          | :found(_)  => "after"
  :not_found | :not_found => "no"
  _          | _          => "too few"
}

fn median(timings: [Timing], places: Size) -> Text {
  if timings.is_empty() { "-" } else { numbers.median(timings, places) }
}

// The row has the benchmark's name, its numbers of timings and its verdict.
spec fn is_row_for(cells: [Text], assessment: Assessment, is_suite: Bool) -> Bool {
  benchmark = assessment.benchmark
  cells.size == (if is_suite { 9 } else { 8 })
    and cells[0] == benchmark.name
    and cells[1] == "{benchmark.before.size}+{benchmark.after.size}"
    and if assessment.comparison is some(comparison) {
      cells[cells.size - 1] == comparison.verdict.label
    }
}

fn suite_cells(assessment: Assessment, is_suite: Bool) -> List<Text> {
  if not is_suite { return [] }
  if assessment.comparison?.suite_p is some(p) { [numbers.p_value(p)] } else { ["-"] }
}

fn row(assessment: Assessment, is_suite: Bool) -> List<Text> {
  claim is_row_for(result, assessment, is_suite)

  benchmark = assessment.benchmark
  measured: List<Text> = [
    benchmark.name,
    "{benchmark.before.size}+{benchmark.after.size}",
    median(benchmark.before, benchmark.places),
    median(benchmark.after, benchmark.places),
  ]

  suite_p = suite_cells(assessment, is_suite)
  comparison = assessment.comparison else {
    lone = if benchmark.before.is_empty() { "only after" } else { "only before" }
    return measured + ["-", "-"] + suite_p + ["-", lone]
  }

  measured
    + [describe_shift(comparison.shift), numbers.p_value(comparison.evidence.p)]
    + suite_p
    + [describe_drift(comparison.drift_before, comparison.drift_after), comparison.verdict.label]
}

// How many benchmarks share the evidence threshold, and the fewest repetitions that could pass it.
data Bar { suite_size: Size, fewest: Size }

fn ask_for_repetitions(benchmark: Benchmark, bar: Bar) -> Text {
  wanted = repetitions.suggested(benchmark.before.size, benchmark.after.size, bar.fewest)
  side = if benchmark.before.size >= wanted {
    "after the change"
  } else if benchmark.after.size >= wanted {
    "before the change"
  } else {
    "on each side"
  }

  "Try {wanted} repetitions {side}."
}

fn may_be_luck(way: Str, benchmark: Benchmark, bar: Bar) -> Text {
  "it looks {way}, but among {bar.suite_size} benchmarks that may be luck. "
    + ask_for_repetitions(benchmark, bar)
}

fn advice_on_repetitions(benchmark: Benchmark, comparison: Comparison, bar: Bar) -> Text? {
  match comparison.verdict {
    :slower | :faster | :unchanged | :too_coarse => none
    :maybe_slower => may_be_luck("slower", benchmark, bar)
    :maybe_faster => may_be_luck("faster", benchmark, bar)
    :needs_more => "a change can't be shown or ruled out. {ask_for_repetitions(benchmark, bar)}"
  }
}

fn advice_on_clock(comparison: Comparison) -> Text? {
  match try clock_advice(comparison.verdict, comparison.resolution) {
    :state_the_tick =>
      "every timing is the same, so the clock may be too coarse. State its tick with --tick."
    :time_more_work =>
      "the clock is too coarse to rule out a change. Time more work in each repetition."
  }
}

fn advice_on_drift(drift: Drift, side: Str) -> Text? {
  :found(shift) = drift else return none
  "the run {side} the change got {describe_shift(shift)} as it went. Repeat it on a steady machine."
}

fn advice(assessment: Assessment, bar: Bar) -> List<Text> {
  comparison = assessment.comparison else return ["it needs timings in both files."]
  possible = [
    advice_on_repetitions(assessment.benchmark, comparison, bar),
    advice_on_clock(comparison),
    advice_on_drift(comparison.drift_before, "before"),
    advice_on_drift(comparison.drift_after, "after"),
  ]

  possible.filter_map(text => text)
}

fn exact_counts(comparison: Comparison) -> Text {
  p = comparison.evidence.p
  "{p.part} of {p.whole} arrangements are at least this extreme."
}

fn summary(assessments: [Assessment]) -> Text {
  slower = assessments.count(one => one.is_slower())
  unsettled = assessments.count(one => not one.is_settled())
  maybe_slower = assessments.count(one => one.is_maybe_slower())
  total = assessments.size.with_noun("benchmark", "benchmarks")
  aside = if maybe_slower > 0 { " ({maybe_slower} maybe slower)" } else { "" }
  "{total}: {slower} slower, {unsettled} unsettled{aside}\n"
}

// There's no `suite_size` if each benchmark was judged alone.
pub fn render(
  assessments: [Assessment],
  alpha: Alpha,
  suite_size: Size?,
  shows_counts: Bool,
) -> Text {
  // **Each benchmark gets its row,** below the heading, and the report begins with that table.
  claim any unicode.format_table(rows, _) returned laid_out {
    result.starts_with(laid_out)
      and rows.size == assessments.size + 1
      and every at, assessment in assessments {
        is_row_for(rows[at + 1], assessment, suite_size is not none)
      }
  }

  is_suite = suite_size is not none
  var figures: List<Text> = ["runs", "before", "after", "shift", "p"]
  if is_suite { figures.push("suite p") }
  var rows: List<List<Text>> = [["benchmark"] + figures + ["drift", "verdict"]]
  for assessment in assessments { rows.push(row(assessment, is_suite)) }
  verdicts = unicode.format_table(rows, [:left] + List.filled(figures.size, unicode.Align.right))

  sharing = suite_size else 1
  bar = Bar { suite_size: sharing, fewest: repetitions.fewest_useful(alpha, sharing) }
  var notes = ""
  for assessment in assessments {
    name = printf.replace_control_chars(assessment.benchmark.name)
    if shows_counts and assessment.comparison is some(comparison) {
      notes.add("{name}: {exact_counts(comparison)}\n")
    }

    for text in advice(assessment, bar) { notes.add("{name}: {text}\n") }
  }

  if not notes.is_empty() { notes.add("\n") }
  "{verdicts}\n{notes}{summary(assessments)}"
}
