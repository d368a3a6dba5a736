// benchverdict [OPTIONS] BEFORE AFTER
//
// Reads two files of timings, and prints a verdict for each benchmark.
import cli
import io
import ./assessment { assess, exit_code }
import ./change { Alpha, MinShift, Thresholds }
import ./distribution
import ./input { Benchmark, Run }
import ./report

// Decides which benchmarks really slowed down. Each line of BEFORE and AFTER is a benchmark's name
// and one or more timings. Exits with 1 if any is slower, or else with 3 if any is unsettled, and
// with 2 after an error.
data Options {
  before: cli.File,
  after: cli.File,
  alpha: Alpha = 0.05,      // the evidence threshold: the largest p-value that counts
  min_shift: MinShift = 5,  // the size threshold: the smallest shift that counts
  counts: Bool,             // also print the exact counts behind each p-value
}

Options is cli.Cli {
  before as "BEFORE", after as "AFTER", alpha as "--alpha P", min_shift as "--min-shift PERCENT"
}

type Failure { message: LogLine }

fn read_run(file: cli.File) -> Run {
  contents = io.read(file.path()) catch e { fail Failure { message: "{e}" } }
  Run.parse(contents) catch e { fail Failure { message: "{file}: {e}" } }
}

// Beyond 200 timings on each side, counting takes minutes and gigabytes, and grows very fast.
const many_pairs = 200 * 200

fn warn_if_large(benchmark: Benchmark) {
  if benchmark.before.size * benchmark.after.size <= many_pairs { return }
  Log.line(
    "benchverdict: {benchmark.name}: counting this many timings exactly may need much time and memory"
  )
}

fn run(options: Options) -> u8 {
  thresholds = Thresholds { alpha: options.alpha, min_shift: options.min_shift }
  benchmarks = input.pair_up(read_run(options.before), read_run(options.after))
  assessments = benchmarks.map(benchmark => {
    warn_if_large(benchmark)
    assess(benchmark, thresholds) catch e {
      fail Failure {
        message: match e {
          distribution.Miscounted(_) => "{benchmark.name}: the arrangement counts don't add up"
          NoAnswer(_) => "{benchmark.name}: the arrangements couldn't be counted"
        },
      }
    }
  })

  io.write_stdout(report.render(assessments, options.alpha, options.counts)) catch e {
    fail Failure { message: "the report is incomplete: {e}" }
  }

  exit_code(assessments)
}

fn main() -> u8 {
  options = cli.read<Options>("benchverdict") catch e { return cli.report(e) }
  run(options) catch failure { io.report(2, "benchverdict: {failure.message}") }
}
