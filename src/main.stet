// benchverdict [OPTIONS] BEFORE AFTER
//
// Reads two files of timings, and prints a verdict for each benchmark.
part promises

import cli
import io
import ./arrangements { Arrangements }
import ./assessment { Assessment, assess, exit_code, follows_the_rules }
import ./benchmark { Benchmark, has_both_sides, pair_up }
import ./change { MinShift, Thresholds }
import ./distribution { Distribution, go_counted_truly }
import ./input { Run }
import ./p_value { Alpha }
import ./reading { Reading }
import ./report
import ./suite { is_at_most_hedged }

type SuiteSize = Int where 1 <= it <= 1_000_000, "must be from 1 to 1,000,000"

// Decides which benchmarks really slowed down. Each line of BEFORE and AFTER is a benchmark's name
// and one or more timings. Exits with 1 if any is slower, or else with 3 if any is unsettled, and
// with 2 after an error. With --allow-unsettled, 3 is only for a benchmark that's "maybe slower".
data Options {
  before: cli.File,
  after: cli.File,
  alpha: Alpha = 0.05,      // the evidence threshold: the largest p-value that counts
  min_shift: MinShift = 5,  // the size threshold: the smallest shift that counts
  tick: Reading?,           // the clock's tick, in the timings' unit, or 0 if they're exact
  suite: Bool,              // make alpha a threshold for all the benchmarks together
  suite_size: SuiteSize?,   // the same, if these files are a part of a suite of M benchmarks
  allow_unsettled: Bool,    // exit with 0 in place of 3, unless a benchmark is "maybe slower"
  counts: Bool,             // also print the exact counts behind each p-value
}

Options is cli.Cli {
  before as "BEFORE",
  after as "AFTER",
  alpha as "--alpha P",
  min_shift as "--min-shift PERCENT",
  tick as "--tick T",
  suite_size as "--suite-size M"
}

type Failure { message: LogLine }

fn read_run(file: cli.File) -> Run {
  claim if succeeds { was_read(result, file) }

  contents = io.read(file.path()) catch e { fail Failure { message: "{e}" } }
  Run.parse(contents) catch e { fail Failure { message: "{file}: {e}" } }
}

// Beyond 200 timings on each side, counting can take minutes and gigabytes, and grows very fast.
const many_pairs = 200 * 200

fn warn_if_large(benchmark: Benchmark) {
  if benchmark.before.size * benchmark.after.size <= many_pairs { return }
  Log.line(
    "benchverdict: {benchmark.name}: counting this many timings exactly may need much time and memory"
  )
}

fn assess_each(
  benchmarks: [Benchmark],
  thresholds: Thresholds,
  tick: Reading?,
) -> List<Assessment> {
  claim if succeeds { result.map(one => one.benchmark) == benchmarks }
  claim if succeeds and go_counted_truly() {
    every one in result { follows_the_rules(one, thresholds, tick) }
  }

  claim if succeeds {
    every one in result { not gives_false_comfort(one, thresholds.min_shift, tick) }
  }

  benchmarks.map(benchmark => {
    warn_if_large(benchmark)
    assess(benchmark, thresholds, tick) catch e {
      fail Failure {
        message: match e {
          distribution.Miscounted(_) => "{benchmark.name}: the arrangement counts don't add up"
          NoAnswer(_) => "{benchmark.name}: the arrangements couldn't be counted"
        },
      }
    }
  })
}

// Returns none if each benchmark is to be judged alone.
fn size_of_suite(benchmarks: [Benchmark], options: Options) -> Size? {
  claim if succeeds { result == wanted_size(benchmarks, options) }
  claim fails
    == (options.suite_size is some(size) and size < benchmarks.count(one => has_both_sides(one)))

  in_both = benchmarks.count(one => one.is_in_both())
  stated = options.suite_size else return if options.suite { in_both } else { none }
  if stated < in_both {
    fail Failure {
      message: "--suite-size: must be at least {in_both}, the number of benchmarks that both files have",
    }
  }

  stated
}

fn run(options: Options) -> u8 {
  // Each side is what its own file says.
  claim before pair_up(before, after) {
    was_read(before, options.before) and was_read(after, options.after)
  }

  // **Nothing is left out.** What's printed is a report on all of those benchmarks.
  claim if succeeds {
    any pair_up(_, _) returned benchmarks {
      any report.render(assessments, _, _, _) returned text {
        assessments.map(one => one.benchmark) == benchmarks
          and io.printed() == text.bytes
          and result == exit_code(assessments, options.allow_unsettled)
      }
    }
  }

  // Its verdicts and suite p's go by the thresholds, the tick and the suite that the user gave.
  claim before report.render(assessments, _, _, _) {
    if go_counted_truly() {
      every one in assessments {
        is_as_wanted(one, assessments.map(each => each.benchmark), options)
      }
    }
  }

  // **A clock that's in doubt never gives "unchanged",** whatever Go answers.
  claim before report.render(assessments, _, _, _) {
    every one in assessments {
      not gives_false_comfort(one, options.min_shift, options.tick)
    }
  }

  // **A slowdown always fails the build.**
  claim if succeeds and go_counted_truly() {
    any pair_up(_, _) returned benchmarks {
      (result == 1) == any one in benchmarks { slowed_down(one, benchmarks, options) }
    }
  }

  // **--allow-unsettled passes every build but one with a slowdown,** which no suite can excuse.
  claim if succeeds and go_counted_truly() and options.allow_unsettled {
    any pair_up(_, _) returned benchmarks {
      (result != 0) == any one in benchmarks { is_slower_alone(one, options) }
    }
  }

  // **A suite only adds "maybe",** so it passes no build that would fail without it.
  claim before report.render(assessments, _, _, _) {
    any assess_each(_, _, _) returned alone {
      assessments.size == alone.size
        and every at, one in alone { is_at_most_hedged(assessments[at], one) }
    }
  }

  claim if succeeds and result == 0 {
    any assess_each(_, _, _) returned alone { exit_code(alone, options.allow_unsettled) == 0 }
  }

  thresholds = Thresholds { alpha: options.alpha, min_shift: options.min_shift }
  benchmarks = pair_up(read_run(options.before), read_run(options.after))
  suite_size = size_of_suite(benchmarks, options)
  alone = assess_each(benchmarks, thresholds, options.tick)
  proof suite.true_p_values_are_found(alone)
  assessments = if suite_size is some(size) {
    suite.judge(alone, size, options.alpha)
  } else {
    alone
  }

  prove assessments.map(one => one.benchmark) == benchmarks
  prove if go_counted_truly() {
    every one in assessments { is_as_wanted(one, benchmarks, options) }
  }

  io.write_stdout(report.render(assessments, options.alpha, suite_size, options.counts)) catch e {
    fail Failure { message: "the report is incomplete: {e}" }
  }

  exit_code(assessments, options.allow_unsettled)
}

fn main() -> u8 {
  claim every run(_) returned code { result == code }

  // **No count skips the checks.** Go is only ever asked by the function that makes them.
  claim never uses Arrangements except [Distribution.of]

  options = cli.read<Options>("benchverdict") catch e { return cli.report(e) }
  run(options) catch failure { io.report(2, "benchverdict: {failure.message}") }
}
