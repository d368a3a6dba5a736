// The terms in which src/main.stet claims what the command does. None of this is run.
part of main

import ./assessment { clock_is_in_doubt, has_true_p }
import ./evidence { values }
import ./file_format { Number }
import ./holm { is_suite_p }
import ./suite { p_of, p_values_of, verdict_in_suite }
import ./verdict { Verdict, resolution_for, verdict_for }

spec fn was_read(run: Run, file: cli.File) -> Bool {
  any io.read(path, _) returned contents { path == file.path() and run.is_read_from(contents) }
}

spec fn wanted_thresholds(options: Options) -> Thresholds {
  Thresholds { alpha: options.alpha, min_shift: options.min_shift }
}

// M, if the user asked for a suite.
spec fn wanted_size(benchmarks: [Benchmark], options: Options) -> Int? {
  if options.suite_size is some(stated) { return stated }
  if options.suite { benchmarks.count(one => has_both_sides(one)) } else { none }
}

spec fn wanted_verdict(
  benchmark: Benchmark,
  all: [Benchmark],
  options: Options,
  tick: Number?,
) -> Verdict {
  thresholds = wanted_thresholds(options)
  size = wanted_size(all, options)
    else return verdict_for(benchmark.before, benchmark.after, thresholds, tick)
  verdict_in_suite(benchmark.before, benchmark.after, thresholds, tick, p_values_of(all), size)
}

// The benchmark is assessed as the user's options ask, alone or in a suite of `all`.
spec fn is_as_wanted(assessment: Assessment, all: [Benchmark], options: Options) -> Bool {
  benchmark = assessment.benchmark
  before = benchmark.before
  after = benchmark.after
  tick = benchmark.number_of(options.tick)
  has_true_p(assessment)
    and if assessment.comparison is some(found) {
      found.verdict == wanted_verdict(benchmark, all, options, tick)
        and found.resolution == resolution_for(before, after, options.min_shift, tick)
        and if wanted_size(all, options) is some(size) {
          found.suite_p is some(p)
            and is_suite_p(p.value(), p_of(values(before), values(after)), p_values_of(all), size)
        }
    }
}

// No tick has a say in this.
spec fn slowed_down(benchmark: Benchmark, all: [Benchmark], options: Options) -> Bool {
  has_both_sides(benchmark) and wanted_verdict(benchmark, all, options, none) == :slower
}

spec fn is_slower_alone(benchmark: Benchmark, options: Options) -> Bool {
  has_both_sides(benchmark)
    and verdict_for(benchmark.before, benchmark.after, wanted_thresholds(options), none) == :slower
}

spec fn gives_false_comfort(assessment: Assessment, shift: MinShift, tick: Reading?) -> Bool {
  assessment.comparison?.verdict == :unchanged
    and clock_is_in_doubt(assessment.benchmark, shift, tick)
}
