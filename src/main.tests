// These tests run the real main, and the real Go, on a simulated machine.
import big { Nat }
import server/scenarios { CommandResult, run_command }
import ./helpers { SmallTimings, StatedTick, as_ints }

with scenarios

// Runs the scene on a machine that has the files "before" and "after".
fn with_files(before: Str, after: Str, scene: fn()) {
  scenarios.run(main, autostart: false, files: [("before", before), ("after", after)], scene)
}

// Runs the command once, on files with these contents.
fn run_on(before: Str, after: Str, options: Str = "") -> CommandResult {
  var result = CommandResult {}
  with_files(before, after, () => { result = run_command("{options} before after") })
  result
}

// `printed` is the whole report, less its last line ending.
fn reported(code: u8, printed: Str) -> CommandResult {
  CommandResult { exit_code: code, stdout: "{printed}\n" }
}

fn refusal(message: Str) -> CommandResult {
  CommandResult { exit_code: 2, stderr: "benchverdict: {message}\n" }
}

fn line_of(timings: [Int]) -> Text { "a" + timings.map(timing => " {timing}").join("") }

const steady = "a 100 101 102 103\n"
const slowed = "a 110 111 112 113\n"

const example_before: [u8] = embed "../examples/before.txt"
const example_after: [u8] = embed "../examples/after.txt"
const example_report: [u8] = embed "../examples/report.txt"

fn text(bytes: [u8]) -> Str { bytes.utf8() else panic("the examples are text") }

test "the example's whole report" {
  expect run_on(text(example_before), text(example_after))
    == CommandResult { exit_code: 1, stdout: text(example_report) }
}

test "a slowdown fails the build only if it passes both thresholds" {
  with_files(steady, slowed, () => {
    expect run_command("before after").exit_code == 1
    expect run_command("before after --min-shift 20").exit_code == 0
    expect run_command("before after --alpha 0.01").exit_code == 3
    expect run_command("after before").exit_code == 0
    expect run_command("before before").exit_code == 0
  })
}

test "a benchmark in only one file is unsettled, and doesn't hide a slowdown" {
  with_files(steady + "gone 5\n", slowed, () => {
    forward = run_command("before after")
    expect forward.exit_code == 1 and forward.stdout.contains("only before")
    backward = run_command("after before")
    expect backward.exit_code == 3 and backward.stdout.contains("only after")
    expect backward.stdout.ends_with(
      "gone: it needs timings in both files.\n\n2 benchmarks: 0 slower, 1 unsettled\n"
    )
  })
}

test "drift unsettles a verdict, but doesn't hide a slowdown" {
  with_files("a 100 100 100 100 110 110 110 110\n", "a 200 201 202 203\n", () => {
    forward = run_command("before after")
    expect forward.exit_code == 1 and forward.stdout.contains("before  SLOWER")
    expect forward.stdout.contains("a: the run before the change got 10.00% slower as it went.")
    backward = run_command("after before")
    expect backward.exit_code == 3 and backward.stdout.contains("after  faster")
  })
}

test "drift in both runs is reported for each" {
  printed = run_on("a 0 0 0 0 5 5 5 5\n", "a 110 110 110 110 100 100 100 100\n").stdout
  expect printed.contains("both   SLOWER")
  expect printed.contains("a: the run before the change got infinitely slower as it went.")
  expect printed.contains("a: the run after the change got 10.00% faster as it went.")
}

test "a run that's too short to check for drift is shown, and is still settled" {
  with_files(steady + steady, steady, () => {
    result = run_command(each("before after", "after before"))
    expect result.exit_code == 0 and result.stdout.contains("too few  unchanged")
  })
}

test "--counts prints every digit of the counts" {
  expect run_on("a" + " 1".repeat(50), "a" + " 2".repeat(50), "--counts").stdout
    .contains("a: 2 of 100891344545564193334812497256 arrangements are at least this extreme.\n")
}

test "more repetitions are asked of the side that's short" {
  with_files("a 100\n", slowed, () => {
    expect run_command("before after").stdout.contains("Try 4 repetitions before the change.")
    expect run_command("after before").stdout.contains("Try 4 repetitions after the change.")
  })
}

test "a name can't send control characters to the terminal" {
  printed = run_on("a\u{1b}[2J 1 2\n", "a\u{1b}[2J 1 2\n").stdout
  expect printed.contains("[2J") and not printed.contains("\u{1b}")
}

test "a very large benchmark gets a warning, and still its verdict" {
  result = run_on("a" + " 1".repeat(4), "a" + " 2".repeat(10_001))
  expect result.exit_code == 1 and result.stderr.contains("may need much time and memory")
}

test "a benchmark of just 40,000 pairs gets no warning" {
  expect run_on("a" + " 1".repeat(4), "a" + " 2".repeat(10_000)).stderr == ""
}

test "bad input gives no verdicts" {
  with_files(steady, "a 1\na 2ms\n", () => {
    expect run_command("before after")
      == refusal("after: line 2: expected a timing such as 12.5, but found: 2ms")
    expect run_command("before nothing") == refusal(`"nothing": no such file or folder`)
    expect run_command("before before --alpha 1")
      == refusal("--alpha: must be above 0 and below 1 (see --help)")
    expect run_command("before before --min-shift -1")
      == refusal("--min-shift: can't be negative (see --help)")
  })
}

test "each fault in a file is named" {
  scenarios.run(main, autostart: false, files: [("good", steady)], () => {
    scenarios.write_file("number", "12 13")
    scenarios.write_file("bare", "a 1\nb")
    scenarios.write_file("empty", "# a 1\n")
    scenarios.write_file("binary", [0x61, 0xff])
    expect run_command("number good")
      == refusal("number: line 1: expected a benchmark's name before the timings")
    expect run_command("good bare")
      == refusal("bare: line 2: expected a timing after the benchmark's name")
    expect run_command("good empty") == refusal("empty: there are no timings")
    expect run_command("binary good") == refusal("binary: line 1: the text isn't UTF-8")
  })
}

test "several byte-order marks don't hide a slowdown" {
  before = "\u{feff}\u{feff}x 10 11\n\u{feff}\u{feff}\u{feff}# in\u{a0}ms\nx 12 13\n"
  printed = """
    benchmark  runs  before  after          shift       p  drift    verdict
    x           4+4    11.5   21.5  83.33% slower  0.0286  too few  SLOWER

    1 benchmark: 1 slower, 0 unsettled
    """
  expect run_on(before, "x 20 21 22 23\n", "--allow-unsettled") == reported(1, printed)
}

test "a no-break space after a name is refused" {
  expect run_on("x\u{a0}10 11 12 13\n", "x\u{a0}20 21 22 23\n", "--allow-unsettled")
    == refusal("before: line 1: the character U+00A0 isn't allowed here")
}

test "a file that was joined to the end of a comment is refused" {
  ending = "x 100 101 102 103\n# done"
  expect run_on(ending + "\u{feff}y 10 11 12 13\n", ending + "\u{feff}y 20 21 22 23\n")
    == refusal("before: line 2: the character U+FEFF isn't allowed here")
}

test "no counts give no verdicts" {
  Arrangements.count.answer_next(:malformed)
  expect run_on(steady, slowed) == refusal(`"a": the arrangements couldn't be counted`)
}

test "wrong counts give no verdicts" {
  Arrangements.count.answer_next(:ok([]))
  expect run_on(steady, slowed) == refusal(`"a": the arrangement counts don't add up`)
}

test "counts that add up, but at the wrong totals, give no verdicts" {
  Arrangements.count.answer_next(:ok([arrangements.Tally { total: 0, count: Nat.from_u64(70) }]))
  expect run_on(steady, slowed) == refusal(`"a": the arrangement counts don't add up`)
}

// These are differences between readings of a 0.1 ms clock, as floats print them.
test "a coarse clock is noticed when its timings are a rounding error apart" {
  one_tick = " 0.10000000000002274 0.09999999999990905"
  two_ticks = " 0.20000000000004547 0.1999999999999318"

  // The mean goes from 1.2 to 1.4 ticks.
  before = "a" + (one_tick.repeat(4) + two_ticks).repeat(5)
  after = "a" + (one_tick.repeat(3) + two_ticks.repeat(2)).repeat(5)
  result = run_on(before, after)
  expect result.stdout.contains("coarse clock") and result.exit_code == 3
}

test "a clock whose ticks were rounded is coarse once its tick is stated" {
  before = "load 31 32 31 31 32 31 31 32 31 31\n"
  after = "load 31 47 31 32 31 31 46 31 32 31\n"
  printed = """
    benchmark   runs  before  after  shift      p  drift  verdict
    load       10+10      31     31   none  0.536  no     coarse clock

    load: the clock is too coarse to rule out a change. Time more work in each repetition.

    1 benchmark: 0 slower, 1 unsettled
    """
  expect run_on(before, after, "--tick 15.6") == reported(3, printed)
}

test "a coarse baseline is coarse against a fine run once its tick is stated" {
  before = """
    scan 2 2 1 2 2 2 2 1 2 2
    hash 2 2 2 2
    """
  after = """
    scan 1.98 2.01 2.02 1.99 2.01 1.98 2.02 1.99
    hash 2 2 2 2
    """
  printed = """
    benchmark  runs  before  after         shift      p  drift    verdict
    hash        4+4       2      2          none      1  too few  coarse clock
    scan       10+8       2      2  0.50% slower  0.522  no       coarse clock

    hash: the clock is too coarse to rule out a change. Time more work in each repetition.
    scan: the clock is too coarse to rule out a change. Time more work in each repetition.

    2 benchmarks: 0 slower, 2 unsettled
    """
  expect run_on(before, after, "--tick 1") == reported(3, printed)
}

type Middle = Int where 1000 <= it <= 9999
type Exponent = Int where -30 <= it <= 30
type WholePercent = Int where 1 <= it <= 200
type Places = Int where 0 <= it <= 9

// Nothing in these timings shows a coarse clock. The tick is the size threshold of the middle
// one, give or take 1 in its last place.
test "no tick that could hide a slowdown passes, in any unit" (
  middle: Middle,
  exponent: Exponent,
  percent: WholePercent,
  places: Places,
) {
  line = "a" + [-1, 0, 0, 1].map(wobble => " {middle + wobble}e{exponent}").join("")
  with_files(line, line, () => {
    for excess in [-1, 0, 1] {
      tick = "{middle * percent * 10.pow(places) + excess}e{exponent - 2 - places}"
      result = run_command("--tick {tick} --min-shift {percent} before after")
      expect result.exit_code == if excess > 0 { 3 } else { 0 }
      expect result.stdout.contains(if excess > 0 { "coarse clock" } else { "unchanged" })
    }
  })
}

test "a tick of 0 means that the numbers are exact" {
  both = """
    hash 2 2 2 2
    steps 48211 48211 48211 48211
    """
  printed = """
    benchmark  runs  before  after  shift  p  drift    verdict
    hash        4+4       2      2   none  1  too few  unchanged
    steps       4+4   48211  48211   none  1  too few  unchanged

    2 benchmarks: 0 slower, 0 unsettled
    """
  expect run_on(both, both, "--tick 0") == reported(0, printed)
}

test "with a tick of 0, a count that's always zero is settled like any other" {
  before = """
    allocs 0 0 0 0 0 0 0 0 0 0
    few 0 0
    grew 0 0 0 0
    mostly 0 0 0 0
    """
  after = """
    allocs 0 0 0 0 0 0 0 0 0 0
    few 0.0 0e3
    grew 1 1 1 1
    mostly 0 0 1 0
    """
  printed = """
    benchmark   runs  before  after              shift       p  drift    verdict
    allocs     10+10       0      0               none       1  no       unchanged
    few          2+2       0      0               none       1  too few  needs more
    grew         4+4       0      1  infinitely slower  0.0286  too few  SLOWER
    mostly       4+4       0      0               none       1  too few  coarse clock

    few: a change can't be shown or ruled out. Try 4 repetitions on each side.
    mostly: the clock is too coarse to rule out a change. Time more work in each repetition.

    4 benchmarks: 1 slower, 2 unsettled
    """
  expect run_on(before, after, "--tick 0") == reported(1, printed)
}

type RunSize = Int where 1 <= it <= 10

test "exact zeros get the report that ones would, whatever the options" (
  sizes: (RunSize, RunSize),
  alpha: WholePercent,
  min_shift: u8,
  is_suite: Bool,
) {
  options = "--tick {each("0", "0.00", "0e7")} --alpha 0.{alpha.zero_pad(3)} --min-shift {min_shift}"
    + if is_suite { " --suite-size 3 --counts" } else { "" }
  with_files("a" + " 0".repeat(sizes.0), "a" + " 0.0".repeat(sizes.1), () => {
    scenarios.write_file("old_ones", "a" + " 1".repeat(sizes.0))
    scenarios.write_file("new_ones", "a" + " 1".repeat(sizes.1))
    ones = run_command("{options} old_ones new_ones")

    // Only the two medians differ.
    expect ones.stdout.contains(" 1      1 ")
    expect run_command("{options} before after")
      == CommandResult { ..ones, stdout: ones.stdout.replace_first(" 1      1 ", " 0      0 ") }
  })
}

test "with any other tick, or none, timings that are all zero are a coarse clock" {
  zeros = "allocs 0 0 0 0 0 0 0 0 0 0\n"
  printed = """
    benchmark   runs  before  after  shift  p  drift  verdict
    allocs     10+10       0      0   none  1  no     coarse clock

    allocs: the clock is too coarse to rule out a change. Time more work in each repetition.

    1 benchmark: 0 slower, 1 unsettled
    """
  expect run_on(zeros, zeros, each("--tick 0.001", "--tick 1e-999", "")) == reported(3, printed)
}

test "a tick may be exactly the size threshold of the longer middle timing" {
  before = """
    at 30 30 30 30
    below 29 29 29 30
    split 30 30 30 30
    """
  after = """
    at 30 30 30 30
    below 29 30 29 30
    split 29 29 29 29
    """
  printed = """
    benchmark  runs  before  after         shift       p  drift    verdict
    at          4+4      30     30          none       1  too few  unchanged
    below       4+4      29   29.5          none       1  too few  coarse clock
    split       4+4      30     29  3.44% faster  0.0286  too few  unchanged

    below: the clock is too coarse to rule out a change. Time more work in each repetition.

    3 benchmarks: 0 slower, 1 unsettled
    """
  expect run_on(before, after, "--tick 15e-1") == reported(3, printed)
}

test "a tick is read exactly, and doesn't excuse a clock that's seen to be coarse" {
  before = """
    at 30 30 30 30
    long 31 31 31 31
    lookup 200 200 300 200 200 200 200 200 200 200
    """
  after = """
    at 30 30 30 30
    long 31 31 31 31
    lookup 200 200 200 200 200 200 300 200 200 200
    """
  printed = """
    benchmark   runs  before  after  shift  p  drift    verdict
    at           4+4      30     30   none  1  too few  coarse clock
    long         4+4      31     31   none  1  too few  unchanged
    lookup     10+10     200    200   none  1  no       coarse clock

    at: the clock is too coarse to rule out a change. Time more work in each repetition.
    lookup: the clock is too coarse to rule out a change. Time more work in each repetition.

    3 benchmarks: 0 slower, 2 unsettled
    """
  expect run_on(before, after, "--tick 3.0000000000000000001 --min-shift 10")
    == reported(3, printed)
}

test "a long tick leaves the other verdicts alone" {
  before = """
    down 3 3 3 3
    few 2 2
    up 2 2 2 2
    """
  after = """
    down 2 2 2 2
    few 2 2
    up 3 3 3 3
    """
  printed = """
    benchmark  runs  before  after          shift       p  drift    verdict
    down        4+4       3      2  50.00% faster  0.0286  too few  faster
    few         2+2       2      2           none       1  too few  needs more
    up          4+4       2      3  50.00% slower  0.0286  too few  SLOWER

    few: a change can't be shown or ruled out. Try 4 repetitions on each side.
    few: the clock is too coarse to rule out a change. Time more work in each repetition.

    3 benchmarks: 1 slower, 1 unsettled
    """
  expect run_on(before, after, "--tick 1") == reported(1, printed)
}

test "a long tick is pointed out after a request for repetitions, and before drift" {
  both = """
    edge 16 18 20 22 24 16 18 20 22 24
    warm 5 6 7 8 9 10 11 12 13 14
    x 8 9 10 11 12 8 9 10 11 12
    """
  printed = """
    benchmark   runs  before  after  shift  p  drift  verdict
    edge       10+10      20     20   none  1  no     needs more
    warm       10+10     9.5    9.5   none  1  both   needs more
    x          10+10      10     10   none  1  no     needs more

    edge: a change can't be shown or ruled out. Try 20 repetitions on each side.
    warm: a change can't be shown or ruled out. Try 20 repetitions on each side.
    warm: the clock is too coarse to rule out a change. Time more work in each repetition.
    warm: the run before the change got 71.42% slower as it went. Repeat it on a steady machine.
    warm: the run after the change got 71.42% slower as it went. Repeat it on a steady machine.
    x: a change can't be shown or ruled out. Try 20 repetitions on each side.
    x: the clock is too coarse to rule out a change. Time more work in each repetition.

    3 benchmarks: 0 slower, 3 unsettled
    """
  expect run_on(both, both, "--tick 1") == reported(3, printed)
}

test "in a suite, a long tick is pointed out for needs more, and not for a maybe" {
  before = "x 10 11 12 13\ny 5 6\n"
  after = "x 20 21 22 23\ny 6 5\n"
  printed = """
    benchmark  runs  before  after          shift       p  suite p  drift    verdict
    x           4+4    11.5   21.5  83.33% slower  0.0286   0.0572  too few  maybe slower
    y           2+2     5.5    5.5           none       1        1  too few  needs more

    x: it looks slower, but among 2 benchmarks that may be luck. Try 8 repetitions on each side.
    y: a change can't be shown or ruled out. Try 5 repetitions on each side.
    y: the clock is too coarse to rule out a change. Time more work in each repetition.

    2 benchmarks: 0 slower, 2 unsettled (1 maybe slower)
    """
  expect run_on(before, after, "--tick 2 --suite --allow-unsettled") == reported(3, printed)
}

// The tick is from 0 to 3, and the size threshold of the middle timing from 0.85 to 2.3.
test "nobody is only asked for repetitions when their tick already rules out unchanged" (
  drawn_before: SmallTimings,
  drawn_after: SmallTimings,
  stated: StatedTick?,
  is_long_work: Bool,
) {
  offset = if is_long_work { 40 } else { 17 }
  before = as_ints(drawn_before).map(timing => timing + offset)
  after = as_ints(drawn_after).map(timing => timing + offset)
  pool = (before + after).sorted()
  is_in_vain = stated is some(halves) and halves * 10 > pool[pool.size / 2]
  option = if stated is some(halves) { "--tick {halves * 5}e-1" } else { "" }
  printed = run_on(line_of(before), line_of(after), option).stdout
  if printed.contains("needs more") {
    expect printed.contains("a: a change can't be shown or ruled out. Try")
    expect printed.count("a: the clock is too coarse") == Int(is_in_vain)
  }
}

test "a tick that isn't a timing is refused" {
  with_files("hash 2 2 2 2\n", "hash 2 2 2 2\n", () => {
    for value in [" 1ms", " -1", " +1", " inf", " 1,5", " 1e1000", " .", "="] {
      expect run_command("--tick{value} before after")
        == refusal("--tick must be a timing such as 12.5 (see --help)")
    }
  })
}

test "timings that are all the same aren't unchanged unless a tick is stated" {
  before = """
    hash 2 2 2 2
    idle 0 0 0 0
    short 5 5
    steady 100 100 100 100
    """
  after = """
    hash 2 2.0 20e-1 2
    idle 0 0 0 0
    short 5 5
    steady 101 101 101 101
    """
  printed = """
    benchmark  runs  before  after         shift       p  drift    verdict
    hash        4+4       2      2          none       1  too few  coarse clock
    idle        4+4       0      0          none       1  too few  coarse clock
    short       2+2       5      5          none       1  too few  needs more
    steady      4+4     100    101  1.00% slower  0.0286  too few  unchanged

    hash: every timing is the same, so the clock may be too coarse. State its tick with --tick.
    idle: the clock is too coarse to rule out a change. Time more work in each repetition.
    short: a change can't be shown or ruled out. Try 4 repetitions on each side.

    4 benchmarks: 0 slower, 3 unsettled
    """
  expect run_on(before, after) == reported(3, printed)
}

test "in a suite, a slowdown that may be luck is only maybe slower" {
  before = """
    decode 410 412 409 415 411 413 408 414 410 412
    encode 960 962 958 961 959 963 960 957 962 961
    index 200 230 210 190 220 205 215 195 225 185
    sort 180 181 179 182 180 178 181 180 179 182
    """
  after = """
    decode 448 450 447 452 449 446 451 448 453 447
    encode 961 959 963 960 962 958 964 960 961 959
    index 233 208 248 223 238 213 243 218 228 203
    sort 181 180 182 179 180 181 178 182 180 181
    """
  printed = """
    benchmark   runs  before  after         shift        p  suite p  drift  verdict
    decode     10+10   411.5  448.5  9.17% slower  1.09e-5  4.34e-5  no     SLOWER
    encode     10+10   960.5  960.5          none    0.779        1  no     unchanged
    index      10+10   207.5  225.5  8.57% slower   0.0289   0.0865  no     maybe slower
    sort       10+10     180  180.5          none    0.768        1  no     unchanged

    index: it looks slower, but among 4 benchmarks that may be luck. Try 20 repetitions on each side.

    4 benchmarks: 1 slower, 1 unsettled (1 maybe slower)
    """
  expect run_on(before, after, "--suite") == reported(1, printed)
}

test "a suite leaves out a benchmark that one file lacks, and a maybe is unsettled" {
  before = """
    down 120 121 122 123
    flat 50 60 55 65
    gone 7 8 9
    up 100 101 102 103
    """
  after = """
    down 100 101 102 103
    flat 52 63 57 61
    new 7 8 9
    up 120 121 122 123
    """
  printed = """
    benchmark  runs  before  after          shift       p  suite p  drift    verdict
    down        4+4   121.5  101.5  19.60% faster  0.0286   0.0858  too few  maybe faster
    flat        4+4    57.5     59   1.66% slower   0.886    0.886  too few  needs more
    gone        3+0       8      -              -       -        -  -        only before
    new         0+3       -      8              -       -        -  -        only after
    up          4+4   101.5  121.5  19.60% slower  0.0286   0.0858  too few  maybe slower

    down: 2 of 70 arrangements are at least this extreme.
    down: it looks faster, but among 3 benchmarks that may be luck. Try 8 repetitions on each side.
    flat: 62 of 70 arrangements are at least this extreme.
    flat: a change can't be shown or ruled out. Try 8 repetitions on each side.
    gone: it needs timings in both files.
    new: it needs timings in both files.
    up: 2 of 70 arrangements are at least this extreme.
    up: it looks slower, but among 3 benchmarks that may be luck. Try 8 repetitions on each side.

    5 benchmarks: 0 slower, 5 unsettled (1 maybe slower)
    """
  expect run_on(before, after, "--suite --counts") == reported(3, printed)
}

test "a suite p of exactly alpha passes, and an unchanged benchmark takes its place in the order" {
  before = """
    big 100 101 102
    flat 50 60 55
    tiny 1000 1001 1002 1003
    """
  after = """
    big 120 121 122
    flat 52 63 57
    tiny 1010 1011 1012 1013
    """
  printed = """
    benchmark  runs  before   after          shift       p  suite p  drift    verdict
    big         3+3     101     121  19.80% slower     0.1      0.2  too few  SLOWER
    flat        3+3      55      57   4.00% slower     0.7      0.7  too few  needs more
    tiny        4+4  1001.5  1011.5   0.99% slower  0.0286   0.0858  too few  unchanged

    flat: a change can't be shown or ruled out. Try 6 repetitions on each side.

    3 benchmarks: 1 slower, 1 unsettled
    """
  expect run_on(before, after, "--suite --alpha 0.2") == reported(1, printed)
}

test "a suite leaves the clock and the drift check as they were" {
  before = """
    hash 2 2 2 2
    idle 0 0 0 0 0 0 0
    steady 500 501 502 503
    warm 100 101 102 103 120 121 122 123
    """
  after = """
    hash 2 2 2 2
    idle 1 0 1 1 0 1 1
    steady 501 502 503 500
    warm 110 112 111 113 109 110 112 111
    """
  printed = """
    benchmark  runs  before  after              shift      p  suite p  drift    verdict
    hash        4+4       2      2               none      1        1  too few  coarse clock
    idle        7+7       0      1  infinitely slower  0.021    0.084  too few  maybe slower
    steady      4+4   501.5  501.5               none      1        1  too few  unchanged
    warm        8+8   111.5    111               none      1        1  before   needs more

    hash: the clock is too coarse to rule out a change. Time more work in each repetition.
    idle: it looks slower, but among 4 benchmarks that may be luck. Try 14 repetitions on each side.
    warm: a change can't be shown or ruled out. Try 16 repetitions on each side.
    warm: the run before the change got 19.60% slower as it went. Repeat it on a steady machine.

    4 benchmarks: 0 slower, 3 unsettled (1 maybe slower)
    """
  expect run_on(before, after, "--suite --tick 1") == reported(3, printed)
}

test "a suite may have no benchmark that both files have" {
  before = "old 1 2 3"
  after = "new 1 2 3"
  printed = """
    benchmark  runs  before  after  shift  p  suite p  drift  verdict
    new         0+3       -      2      -  -        -  -      only after
    old         3+0       2      -      -  -        -  -      only before

    new: it needs timings in both files.
    old: it needs timings in both files.

    2 benchmarks: 0 slower, 2 unsettled
    """
  expect run_on(before, after, "--suite") == reported(3, printed)
}

test "a stated suite size sets each suite p, and the repetitions to try" {
  before = """
    big 100 101 102
    flat 50 60 55
    tiny 1000 1001 1002 1003
    parse 70 71 72 73 74 75 76
    uneven 100 103 101 104 102 100 103 101 104 102
    """
  after = """
    big 120 121 122
    flat 52 63 57
    tiny 1010 1011 1012 1013
    parse 90 91 92 93 94 95 96
    uneven 120 121
    """
  printed = """
    benchmark  runs  before   after          shift         p  suite p  drift    verdict
    big         3+3     101     121  19.80% slower       0.1        1  too few  maybe slower
    flat        3+3      55      57   4.00% slower       0.7        1  too few  needs more
    parse       7+7      73      93  27.39% slower  0.000583    0.117  before   SLOWER
    tiny        4+4  1001.5  1011.5   0.99% slower    0.0286        1  too few  unchanged
    uneven     10+2     102   120.5  17.64% slower    0.0304        1  too few  maybe slower

    big: it looks slower, but among 200 benchmarks that may be luck. Try 7 repetitions on each side.
    flat: a change can't be shown or ruled out. Try 7 repetitions on each side.
    parse: the run before the change got 5.63% slower as it went. Repeat it on a steady machine.
    uneven: it looks slower, but among 200 benchmarks that may be luck. Try 7 repetitions after the change.

    5 benchmarks: 1 slower, 4 unsettled (2 maybe slower)
    """
  expect run_on(before, after, "--suite-size 200 --alpha 0.2") == reported(1, printed)
}

test "--suite may be given with its size, and a speedup still passes" {
  before = """
    a 100 101 102 103
    b 200 201 202 203
    quick 300 304 301 305 302 303
    """
  after = """
    a 101 102 103 100
    b 201 202 203 204
    quick 200 204 201 205 202 203
    """
  printed = """
    benchmark  runs  before  after          shift        p  suite p  drift    verdict
    a           4+4   101.5  101.5           none        1        1  too few  unchanged
    b           4+4   201.5  202.5   0.49% slower    0.458    0.915  too few  unchanged
    quick       6+6   302.5  202.5  49.26% faster  0.00217   0.0065  too few  faster

    3 benchmarks: 0 slower, 0 unsettled
    """
  expect run_on(before, after, "--suite --suite-size 3") == reported(0, printed)
}

test "a suite can't be smaller than the benchmarks that both files have" {
  before = "big 100 101 102\nflat 50 60 55\ntiny 1000 1001 1002 1003\ngone 1\n"
  after = "big 120 121 122\nflat 52 63 57\ntiny 1010 1011 1012 1013\nnew 1\n"
  with_files(before, after, () => {
    expect run_command("--suite-size 2 before after")
      == refusal("--suite-size: must be at least 3, the number of benchmarks that both files have")
    expect Arrangements.count.calls.is_empty()
    expect run_command("--suite-size 3 before after") == run_command("--suite before after")
  })
}

test "a suite's size is a whole number from 1 to 1,000,000" {
  with_files(steady, slowed, () => {
    for value in [" 0", " -1", " 1000001", " 99999999999999999999", " 2.5", " ten", "=", ""] {
      result = run_command("before after --suite-size{value}")
      expect result.exit_code == 2 and result.stdout == ""
      expect result.stderr.contains("--suite-size")
    }

    expect run_command("--suite-size 1 before after").exit_code == 1
    expect run_command("--suite-size 1000000 before after").stdout
      .contains("among 1000000 benchmarks that may be luck. Try 14 repetitions on each side.")
  })
}

test "--allow-unsettled passes a coarse clock and too few repetitions" {
  before = "hash 2 2 2 2\nshort 31 32 30\nsteady 100 101 99 100\n"
  after = "hash 2 2 2 2\nshort 32 30 33\nsteady 101 100 100 99\n"
  printed = """
    benchmark  runs  before  after         shift    p  drift    verdict
    hash        4+4       2      2          none    1  too few  coarse clock
    short       3+3      31     32  3.12% slower  0.8  too few  needs more
    steady      4+4     100    100          none    1  too few  unchanged

    hash: every timing is the same, so the clock may be too coarse. State its tick with --tick.
    short: a change can't be shown or ruled out. Try 6 repetitions on each side.

    3 benchmarks: 0 slower, 2 unsettled
    """
  expect run_on(before, after, "--allow-unsettled") == reported(0, printed)
  expect run_on(before, after) == reported(3, printed)
}

test "--allow-unsettled passes a build in which nothing is settled" {
  before = "old 10 11 12 13\n"
  after = "new 20 21 22 23\n"
  printed = """
    benchmark  runs  before  after  shift  p  drift  verdict
    new         0+4       -   21.5      -  -  -      only after
    old         4+0    11.5      -      -  -  -      only before

    new: it needs timings in both files.
    old: it needs timings in both files.

    2 benchmarks: 0 slower, 2 unsettled
    """
  expect run_on(before, after, "--allow-unsettled") == reported(0, printed)
  expect run_on(before, after) == reported(3, printed)
}

test "--allow-unsettled passes a run that drifted" {
  before = "warm 100 101 102 103 120 121 122 123\n"
  after = "warm 110 111 112 113 110 111 112 113\n"
  printed = """
    benchmark  runs  before  after  shift  p  drift   verdict
    warm        8+8   111.5  111.5   none  1  before  needs more

    warm: 12870 of 12870 arrangements are at least this extreme.
    warm: a change can't be shown or ruled out. Try 16 repetitions on each side.
    warm: the run before the change got 19.60% slower as it went. Repeat it on a steady machine.

    1 benchmark: 0 slower, 1 unsettled
    """
  expect run_on(before, after, "--allow-unsettled --counts --tick 1") == reported(0, printed)
  expect run_on(before, after, "--counts --tick 1") == reported(3, printed)
}

test "--allow-unsettled doesn't pass a slowdown, even one that drifted" {
  before = "decode 100 101 102 103 100 101 102 103\nshort 5 6\n"
  after = "decode 120 121 122 123 140 141 142 143\nshort 6 5\n"
  printed = """
    benchmark  runs  before  after          shift         p  drift    verdict
    decode      8+8   101.5  131.5  23.00% slower  0.000156  after    SLOWER
    short       2+2     5.5    5.5           none         1  too few  needs more

    decode: the run after the change got 16.39% slower as it went. Repeat it on a steady machine.
    short: a change can't be shown or ruled out. Try 4 repetitions on each side.

    2 benchmarks: 1 slower, 2 unsettled
    """
  expect run_on(before, after, "--allow-unsettled") == reported(1, printed)
  expect run_on(before, after) == reported(1, printed)
}

test "--allow-unsettled passes a benchmark that's maybe faster" {
  before = "render 120 121 122 123\nhash 2 2 2 2\nshort 31 32 30\nsteady 100 101 99 100\n"
  after = "render 100 101 102 103\nhash 2 2 2 2\nshort 32 30 33\nsteady 101 100 100 99\n"
  printed = """
    benchmark  runs  before  after          shift       p  suite p  drift    verdict
    hash        4+4       2      2           none       1        1  too few  coarse clock
    render      4+4   121.5  101.5  19.60% faster  0.0286    0.115  too few  maybe faster
    short       3+3      31     32   3.12% slower     0.8        1  too few  needs more
    steady      4+4     100    100           none       1        1  too few  unchanged

    hash: every timing is the same, so the clock may be too coarse. State its tick with --tick.
    render: it looks faster, but among 4 benchmarks that may be luck. Try 8 repetitions on each side.
    short: a change can't be shown or ruled out. Try 6 repetitions on each side.

    4 benchmarks: 0 slower, 3 unsettled
    """
  expect run_on(before, after, "--suite --allow-unsettled") == reported(0, printed)
  expect run_on(before, after, "--suite") == reported(3, printed)
}

test "--allow-unsettled doesn't pass a slowdown in a part of a suite" {
  before = "decode 100 101 102 103 104\nshort 5 6\n"
  after = "decode 120 121 122 123 124\nshort 6 5\n"
  printed = """
    benchmark  runs  before  after          shift        p  suite p  drift    verdict
    decode      5+5     102    122  19.60% slower  0.00794   0.0318  too few  SLOWER
    short       2+2     5.5    5.5           none        1        1  too few  needs more

    short: a change can't be shown or ruled out. Try 5 repetitions on each side.

    2 benchmarks: 1 slower, 1 unsettled
    """
  expect run_on(before, after, "--allow-unsettled --suite-size 4") == reported(1, printed)
  expect run_on(before, after, "--suite-size 4") == reported(1, printed)
}

test "a suite doesn't get a slowdown past --allow-unsettled as maybe slower" {
  with_files(steady + "b 5 6\n", "a 1000 1010 1020 1030\nb 6 5\n", () => {
    expect run_command("--allow-unsettled before after").exit_code == 1
    for option in ["--suite", "--suite-size 200"] {
      result = run_command("--allow-unsettled {option} before after")
      expect result.exit_code == 3 and result.stdout.ends_with("(1 maybe slower)\n")
      expect result == run_command("{option} before after")
    }
  })
}

test "--allow-unsettled doesn't pass an error" {
  with_files("parse 10 11 12\n", "parse 10 fast 12\n", () => {
    expect run_command("--allow-unsettled before after")
      == refusal("after: line 1: expected a timing such as 12.5, but found: fast")
    expect run_command("--allow-unsettled before nothing")
      == refusal(`"nothing": no such file or folder`)

    Arrangements.count.answer_next(:ok([]))
    expect run_command("--allow-unsettled before before")
      == refusal(`"parse": the arrangement counts don't add up`)
  })
}

test "--allow-unsettled takes no value" {
  expect run_on(steady, steady, "--allow-unsettled=no")
    == refusal("--allow-unsettled doesn't take a value (see --help)")
}

test "--help gives each option" {
  options = [
    "--alpha P ",
    "--min-shift PERCENT ",
    "--tick T ",
    "--suite ",
    "--suite-size M ",
    "--allow-unsettled  ",
    "--counts ",
  ]
  with_files(steady, steady, () => { expect run_command("--help").stdout.contains(each(options)) })
}
