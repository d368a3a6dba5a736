// Coarse clocks: those that are guessed, then stated ticks, the advice on them, and exact counts.
import server/scenarios { CommandResult, run_command }
import ../helpers { SmallTimings, StatedTick, as_ints }
import ../main { reported, run_on, with_files }

with scenarios

type Middle = Int where 1000 <= it <= 9999
type Exponent = Int where -30 <= it <= 30
type WholePercent = Int where 1 <= it <= 200
type Places = Int where 0 <= it <= 9
type RunSize = Int where 1 <= it <= 10

fn line_of(timings: [Int]) -> Text { "a" + timings.map(timing => " {timing}").join("") }

// These are differences between readings of a 0.1 ms clock, as floats print them.
test "a coarse clock is noticed when its timings are a rounding error apart" {
  one_tick = " 0.10000000000002274 0.09999999999990905"
  two_ticks = " 0.20000000000004547 0.1999999999999318"

  // The mean goes from 1.2 to 1.4 ticks.
  before = "a" + (one_tick.repeat(4) + two_ticks).repeat(5)
  after = "a" + (one_tick.repeat(3) + two_ticks.repeat(2)).repeat(5)
  result = run_on(before, after)
  expect result.stdout.contains("coarse clock") and result.exit_code == 3
}

test "timings that are all the same aren't unchanged unless a tick is stated" {
  before = """
    hash 2 2 2 2
    idle 0 0 0 0
    short 5 5
    steady 100 100 100 100
    """
  after = """
    hash 2 2.0 20e-1 2
    idle 0 0 0 0
    short 5 5
    steady 101 101 101 101
    """
  printed = """
    benchmark  runs  before  after         shift       p  drift    verdict
    hash        4+4       2      2          none       1  too few  coarse clock
    idle        4+4       0      0          none       1  too few  coarse clock
    short       2+2       5      5          none       1  too few  needs more
    steady      4+4     100    101  1.00% slower  0.0286  too few  unchanged

    hash: every timing is the same, so the clock may be too coarse. State its tick with --tick.
    idle: the clock is too coarse to rule out a change. Time more work in each repetition.
    short: a change can't be shown or ruled out. Try 4 repetitions on each side.

    4 benchmarks: 0 slower, 3 unsettled
    """
  expect run_on(before, after) == reported(3, printed)
}

test "a clock whose ticks were rounded is coarse once its tick is stated" {
  before = "load 31 32 31 31 32 31 31 32 31 31\n"
  after = "load 31 47 31 32 31 31 46 31 32 31\n"
  printed = """
    benchmark   runs  before  after  shift      p  drift  verdict
    load       10+10      31     31   none  0.536  no     coarse clock

    load: the clock is too coarse to rule out a change. Time more work in each repetition.

    1 benchmark: 0 slower, 1 unsettled
    """
  expect run_on(before, after, "--tick 15.6") == reported(3, printed)
}

test "a coarse baseline is coarse against a fine run once its tick is stated" {
  before = """
    scan 2 2 1 2 2 2 2 1 2 2
    hash 2 2 2 2
    """
  after = """
    scan 1.98 2.01 2.02 1.99 2.01 1.98 2.02 1.99
    hash 2 2 2 2
    """
  printed = """
    benchmark  runs  before  after         shift      p  drift    verdict
    hash        4+4       2      2          none      1  too few  coarse clock
    scan       10+8       2      2  0.50% slower  0.522  no       coarse clock

    hash: the clock is too coarse to rule out a change. Time more work in each repetition.
    scan: the clock is too coarse to rule out a change. Time more work in each repetition.

    2 benchmarks: 0 slower, 2 unsettled
    """
  expect run_on(before, after, "--tick 1") == reported(3, printed)
}

test "a tick may be exactly the size threshold of the longer middle timing" {
  before = """
    at 30 30 30 30
    below 29 29 29 30
    split 30 30 30 30
    """
  after = """
    at 30 30 30 30
    below 29 30 29 30
    split 29 29 29 29
    """
  printed = """
    benchmark  runs  before  after         shift       p  drift    verdict
    at          4+4      30     30          none       1  too few  unchanged
    below       4+4      29   29.5          none       1  too few  coarse clock
    split       4+4      30     29  3.44% faster  0.0286  too few  unchanged

    below: the clock is too coarse to rule out a change. Time more work in each repetition.

    3 benchmarks: 0 slower, 1 unsettled
    """
  expect run_on(before, after, "--tick 15e-1") == reported(3, printed)
}

test "a tick is read exactly, and doesn't excuse a clock that's seen to be coarse" {
  before = """
    at 30 30 30 30
    long 31 31 31 31
    lookup 200 200 300 200 200 200 200 200 200 200
    """
  after = """
    at 30 30 30 30
    long 31 31 31 31
    lookup 200 200 200 200 200 200 300 200 200 200
    """
  printed = """
    benchmark   runs  before  after  shift  p  drift    verdict
    at           4+4      30     30   none  1  too few  coarse clock
    long         4+4      31     31   none  1  too few  unchanged
    lookup     10+10     200    200   none  1  no       coarse clock

    at: the clock is too coarse to rule out a change. Time more work in each repetition.
    lookup: the clock is too coarse to rule out a change. Time more work in each repetition.

    3 benchmarks: 0 slower, 2 unsettled
    """
  expect run_on(before, after, "--tick 3.0000000000000000001 --min-shift 10")
    == reported(3, printed)
}

// Nothing in these timings shows a coarse clock. The tick is the size threshold of the middle
// one, give or take 1 in its last place.
test "no tick that could hide a slowdown passes, in any unit" (
  middle: Middle,
  exponent: Exponent,
  percent: WholePercent,
  places: Places,
) {
  line = "a" + [-1, 0, 0, 1].map(wobble => " {middle + wobble}e{exponent}").join("")
  with_files(line, line, () => {
    for excess in [-1, 0, 1] {
      tick = "{middle * percent * 10.pow(places) + excess}e{exponent - 2 - places}"
      result = run_command("--tick {tick} --min-shift {percent} before after")
      expect result.exit_code == if excess > 0 { 3 } else { 0 }
      expect result.stdout.contains(if excess > 0 { "coarse clock" } else { "unchanged" })
    }
  })
}

test "a long tick leaves the other verdicts alone" {
  before = """
    down 3 3 3 3
    few 2 2
    up 2 2 2 2
    """
  after = """
    down 2 2 2 2
    few 2 2
    up 3 3 3 3
    """
  printed = """
    benchmark  runs  before  after          shift       p  drift    verdict
    down        4+4       3      2  50.00% faster  0.0286  too few  faster
    few         2+2       2      2           none       1  too few  needs more
    up          4+4       2      3  50.00% slower  0.0286  too few  SLOWER

    few: a change can't be shown or ruled out. Try 4 repetitions on each side.
    few: the clock is too coarse to rule out a change. Time more work in each repetition.

    3 benchmarks: 1 slower, 1 unsettled
    """
  expect run_on(before, after, "--tick 1") == reported(1, printed)
}

test "a long tick is pointed out after a request for repetitions, and before drift" {
  both = """
    edge 16 18 20 22 24 16 18 20 22 24
    warm 5 6 7 8 9 10 11 12 13 14
    x 8 9 10 11 12 8 9 10 11 12
    """
  printed = """
    benchmark   runs  before  after  shift  p  drift  verdict
    edge       10+10      20     20   none  1  no     needs more
    warm       10+10     9.5    9.5   none  1  both   needs more
    x          10+10      10     10   none  1  no     needs more

    edge: a change can't be shown or ruled out. Try 20 repetitions on each side.
    warm: a change can't be shown or ruled out. Try 20 repetitions on each side.
    warm: the clock is too coarse to rule out a change. Time more work in each repetition.
    warm: the run before the change got 71.42% slower as it went. Repeat it on a steady machine.
    warm: the run after the change got 71.42% slower as it went. Repeat it on a steady machine.
    x: a change can't be shown or ruled out. Try 20 repetitions on each side.
    x: the clock is too coarse to rule out a change. Time more work in each repetition.

    3 benchmarks: 0 slower, 3 unsettled
    """
  expect run_on(both, both, "--tick 1") == reported(3, printed)
}

test "in a suite, a long tick is pointed out for needs more, and not for a maybe" {
  before = "x 10 11 12 13\ny 5 6\n"
  after = "x 20 21 22 23\ny 6 5\n"
  printed = """
    benchmark  runs  before  after          shift       p  suite p  drift    verdict
    x           4+4    11.5   21.5  83.33% slower  0.0286   0.0572  too few  maybe slower
    y           2+2     5.5    5.5           none       1        1  too few  needs more

    x: it looks slower, but among 2 benchmarks that may be luck. Try 8 repetitions on each side.
    y: a change can't be shown or ruled out. Try 5 repetitions on each side.
    y: the clock is too coarse to rule out a change. Time more work in each repetition.

    2 benchmarks: 0 slower, 2 unsettled (1 maybe slower)
    """
  expect run_on(before, after, "--tick 2 --suite --allow-unsettled") == reported(3, printed)
}

// The tick is from 0 to 3, and the size threshold of the middle timing from 0.85 to 2.3.
test "nobody is only asked for repetitions when their tick already rules out unchanged" (
  drawn_before: SmallTimings,
  drawn_after: SmallTimings,
  stated: StatedTick?,
  is_long_work: Bool,
) {
  offset = if is_long_work { 40 } else { 17 }
  before = as_ints(drawn_before).map(timing => timing + offset)
  after = as_ints(drawn_after).map(timing => timing + offset)
  pool = (before + after).sorted()
  is_in_vain = stated is some(halves) and halves * 10 > pool[pool.size / 2]
  option = if stated is some(halves) { "--tick {halves * 5}e-1" } else { "" }
  printed = run_on(line_of(before), line_of(after), option).stdout
  if printed.contains("needs more") {
    expect printed.contains("a: a change can't be shown or ruled out. Try")
    expect printed.count("a: the clock is too coarse") == Int(is_in_vain)
  }
}

test "a tick of 0 means that the numbers are exact" {
  both = """
    hash 2 2 2 2
    steps 48211 48211 48211 48211
    """
  printed = """
    benchmark  runs  before  after  shift  p  drift    verdict
    hash        4+4       2      2   none  1  too few  unchanged
    steps       4+4   48211  48211   none  1  too few  unchanged

    2 benchmarks: 0 slower, 0 unsettled
    """
  expect run_on(both, both, "--tick 0") == reported(0, printed)
}

test "with a tick of 0, a count that's always zero is settled like any other" {
  before = """
    allocs 0 0 0 0 0 0 0 0 0 0
    few 0 0
    grew 0 0 0 0
    mostly 0 0 0 0
    """
  after = """
    allocs 0 0 0 0 0 0 0 0 0 0
    few 0.0 0e3
    grew 1 1 1 1
    mostly 0 0 1 0
    """
  printed = """
    benchmark   runs  before  after              shift       p  drift    verdict
    allocs     10+10       0      0               none       1  no       unchanged
    few          2+2       0      0               none       1  too few  needs more
    grew         4+4       0      1  infinitely slower  0.0286  too few  SLOWER
    mostly       4+4       0      0               none       1  too few  coarse clock

    few: a change can't be shown or ruled out. Try 4 repetitions on each side.
    mostly: the clock is too coarse to rule out a change. Time more work in each repetition.

    4 benchmarks: 1 slower, 2 unsettled
    """
  expect run_on(before, after, "--tick 0") == reported(1, printed)
}

test "exact zeros get the report that ones would, whatever the options" (
  sizes: (RunSize, RunSize),
  alpha: WholePercent,
  min_shift: u8,
  is_suite: Bool,
) {
  options = "--tick {each("0", "0.00", "0e7")} --alpha 0.{alpha.zero_pad(3)} --min-shift {min_shift}"
    + if is_suite { " --suite-size 3 --counts" } else { "" }
  with_files("a" + " 0".repeat(sizes.0), "a" + " 0.0".repeat(sizes.1), () => {
    scenarios.write_file("old_ones", "a" + " 1".repeat(sizes.0))
    scenarios.write_file("new_ones", "a" + " 1".repeat(sizes.1))
    ones = run_command("{options} old_ones new_ones")

    // Only the two medians differ.
    expect ones.stdout.contains(" 1      1 ")
    expect run_command("{options} before after")
      == CommandResult { ..ones, stdout: ones.stdout.replace_first(" 1      1 ", " 0      0 ") }
  })
}

test "with any other tick, or none, timings that are all zero are a coarse clock" {
  zeros = "allocs 0 0 0 0 0 0 0 0 0 0\n"
  printed = """
    benchmark   runs  before  after  shift  p  drift  verdict
    allocs     10+10       0      0   none  1  no     coarse clock

    allocs: the clock is too coarse to rule out a change. Time more work in each repetition.

    1 benchmark: 0 slower, 1 unsettled
    """
  expect run_on(zeros, zeros, each("--tick 0.001", "--tick 1e-999", "")) == reported(3, printed)
}

test "of two ticks the last is read, and an exact count can fall to zero" {
  before = "freed 3 3 3 3\nsteps 500 500 500 500\n"
  after = "freed 0 0 0 0\nsteps 500 500 500 500\n"
  printed = """
    benchmark  runs  before  after              shift       p  drift    verdict
    freed       4+4       3      0  infinitely faster  0.0286  too few  faster
    steps       4+4     500    500               none       1  too few  unchanged

    2 benchmarks: 0 slower, 0 unsettled
    """
  expect run_on(before, after, "--tick 100 --tick 0") == reported(0, printed)
}
