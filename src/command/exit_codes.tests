// Which builds pass: first by default, and then with --allow-unsettled.
import server/scenarios { run_command }
import ../arrangements { Arrangements }
import ../main { refusal, reported, run_on, slowed, steady, with_files }

with scenarios

test "a slowdown fails the build only if it passes both thresholds" {
  with_files(steady, slowed, () => {
    expect run_command("before after").exit_code == 1
    expect run_command("before after --min-shift 20").exit_code == 0
    expect run_command("before after --alpha 0.01").exit_code == 3
    expect run_command("after before").exit_code == 0
    expect run_command("before before").exit_code == 0
  })
}

test "with a size threshold of 0, any proven slowdown fails, and nothing is unchanged" {
  before = """
    same 100 101 102 103
    small 1000 1001 1002 1003
    """
  after = """
    same 103 102 101 100
    small 1004 1005 1006 1007
    """
  printed = """
    benchmark  runs  before   after         shift       p  drift    verdict
    same        4+4   101.5   101.5          none       1  too few  needs more
    small       4+4  1001.5  1005.5  0.39% slower  0.0286  too few  SLOWER

    same: a change can't be shown or ruled out. Try 8 repetitions on each side.

    2 benchmarks: 1 slower, 1 unsettled
    """
  expect run_on(before, after, "--min-shift 0") == reported(1, printed)
}

test "a benchmark in only one file is unsettled, and doesn't hide a slowdown" {
  with_files(steady + "gone 5\n", slowed, () => {
    forward = run_command("before after")
    expect forward.exit_code == 1 and forward.stdout.contains("only before")
    backward = run_command("after before")
    expect backward.exit_code == 3 and backward.stdout.contains("only after")
    expect backward.stdout.ends_with(
      "gone: it needs timings in both files.\n\n2 benchmarks: 0 slower, 1 unsettled\n"
    )
  })
}

test "drift unsettles a verdict, but doesn't hide a slowdown" {
  with_files("a 100 100 100 100 110 110 110 110\n", "a 200 201 202 203\n", () => {
    forward = run_command("before after")
    expect forward.exit_code == 1 and forward.stdout.contains("before  SLOWER")
    expect forward.stdout.contains("a: the run before the change got 10.00% slower as it went.")
    backward = run_command("after before")
    expect backward.exit_code == 3 and backward.stdout.contains("after  faster")
  })
}

test "a run that's too short to check for drift is shown, and is still settled" {
  with_files(steady + steady, steady, () => {
    result = run_command(each("before after", "after before"))
    expect result.exit_code == 0 and result.stdout.contains("too few  unchanged")
  })
}

test "a stricter alpha can leave a run too short to check for drift, and so pass it" {
  before = """
    x 100 110 120 130 140 150 160 170 180 190
    """
  after = """
    x 105 106 105 106 105 106 105 106 105 106
    """
  printed = """
    benchmark   runs  before  after          shift        p  drift    verdict
    x          10+10     145  105.5  33.33% faster  0.00126  too few  faster

    1 benchmark: 0 slower, 0 unsettled
    """
  expect run_on(before, after, "--alpha 0.005") == reported(0, printed)
}

test "--allow-unsettled passes a coarse clock and too few repetitions" {
  before = "hash 2 2 2 2\nshort 31 32 30\nsteady 100 101 99 100\n"
  after = "hash 2 2 2 2\nshort 32 30 33\nsteady 101 100 100 99\n"
  printed = """
    benchmark  runs  before  after         shift    p  drift    verdict
    hash        4+4       2      2          none    1  too few  coarse clock
    short       3+3      31     32  3.12% slower  0.8  too few  needs more
    steady      4+4     100    100          none    1  too few  unchanged

    hash: every timing is the same, so the clock may be too coarse. State its tick with --tick.
    short: a change can't be shown or ruled out. Try 6 repetitions on each side.

    3 benchmarks: 0 slower, 2 unsettled
    """
  expect run_on(before, after, "--allow-unsettled") == reported(0, printed)
  expect run_on(before, after) == reported(3, printed)
}

test "--allow-unsettled passes a build in which nothing is settled" {
  before = "old 10 11 12 13\n"
  after = "new 20 21 22 23\n"
  printed = """
    benchmark  runs  before  after  shift  p  drift  verdict
    new         0+4       -   21.5      -  -  -      only after
    old         4+0    11.5      -      -  -  -      only before

    new: it needs timings in both files.
    old: it needs timings in both files.

    2 benchmarks: 0 slower, 2 unsettled
    """
  expect run_on(before, after, "--allow-unsettled") == reported(0, printed)
  expect run_on(before, after) == reported(3, printed)
}

test "--allow-unsettled passes a run that drifted" {
  before = "warm 100 101 102 103 120 121 122 123\n"
  after = "warm 110 111 112 113 110 111 112 113\n"
  printed = """
    benchmark  runs  before  after  shift  p  drift   verdict
    warm        8+8   111.5  111.5   none  1  before  needs more

    warm: 12870 of 12870 arrangements are at least this extreme.
    warm: a change can't be shown or ruled out. Try 16 repetitions on each side.
    warm: the run before the change got 19.60% slower as it went. Repeat it on a steady machine.

    1 benchmark: 0 slower, 1 unsettled
    """
  expect run_on(before, after, "--allow-unsettled --counts --tick 1") == reported(0, printed)
  expect run_on(before, after, "--counts --tick 1") == reported(3, printed)
}

test "--allow-unsettled passes a benchmark that's maybe faster" {
  before = "render 120 121 122 123\nhash 2 2 2 2\nshort 31 32 30\nsteady 100 101 99 100\n"
  after = "render 100 101 102 103\nhash 2 2 2 2\nshort 32 30 33\nsteady 101 100 100 99\n"
  printed = """
    benchmark  runs  before  after          shift       p  suite p  drift    verdict
    hash        4+4       2      2           none       1        1  too few  coarse clock
    render      4+4   121.5  101.5  19.60% faster  0.0286    0.115  too few  maybe faster
    short       3+3      31     32   3.12% slower     0.8        1  too few  needs more
    steady      4+4     100    100           none       1        1  too few  unchanged

    hash: every timing is the same, so the clock may be too coarse. State its tick with --tick.
    render: it looks faster, but among 4 benchmarks that may be luck. Try 8 repetitions on each side.
    short: a change can't be shown or ruled out. Try 6 repetitions on each side.

    4 benchmarks: 0 slower, 3 unsettled
    """
  expect run_on(before, after, "--suite --allow-unsettled") == reported(0, printed)
  expect run_on(before, after, "--suite") == reported(3, printed)
}

test "--allow-unsettled doesn't pass a slowdown, even one that drifted" {
  before = "decode 100 101 102 103 100 101 102 103\nshort 5 6\n"
  after = "decode 120 121 122 123 140 141 142 143\nshort 6 5\n"
  printed = """
    benchmark  runs  before  after          shift         p  drift    verdict
    decode      8+8   101.5  131.5  23.00% slower  0.000156  after    SLOWER
    short       2+2     5.5    5.5           none         1  too few  needs more

    decode: the run after the change got 16.39% slower as it went. Repeat it on a steady machine.
    short: a change can't be shown or ruled out. Try 4 repetitions on each side.

    2 benchmarks: 1 slower, 2 unsettled
    """
  expect run_on(before, after, "--allow-unsettled") == reported(1, printed)
  expect run_on(before, after) == reported(1, printed)
}

test "--allow-unsettled doesn't pass a slowdown in a part of a suite" {
  before = "decode 100 101 102 103 104\nshort 5 6\n"
  after = "decode 120 121 122 123 124\nshort 6 5\n"
  printed = """
    benchmark  runs  before  after          shift        p  suite p  drift    verdict
    decode      5+5     102    122  19.60% slower  0.00794   0.0318  too few  SLOWER
    short       2+2     5.5    5.5           none        1        1  too few  needs more

    short: a change can't be shown or ruled out. Try 5 repetitions on each side.

    2 benchmarks: 1 slower, 1 unsettled
    """
  expect run_on(before, after, "--allow-unsettled --suite-size 4") == reported(1, printed)
  expect run_on(before, after, "--suite-size 4") == reported(1, printed)
}

test "a suite doesn't get a slowdown past --allow-unsettled as maybe slower" {
  with_files(steady + "b 5 6\n", "a 1000 1010 1020 1030\nb 6 5\n", () => {
    expect run_command("--allow-unsettled before after").exit_code == 1
    for option in ["--suite", "--suite-size 200"] {
      result = run_command("--allow-unsettled {option} before after")
      expect result.exit_code == 3 and result.stdout.ends_with("(1 maybe slower)\n")
      expect result == run_command("{option} before after")
    }
  })
}

test "--allow-unsettled doesn't pass an error" {
  with_files("parse 10 11 12\n", "parse 10 fast 12\n", () => {
    expect run_command("--allow-unsettled before after")
      == refusal("after: line 1: expected a timing such as 12.5, but found: fast")
    expect run_command("--allow-unsettled before nothing")
      == refusal(`"nothing": no such file or folder`)

    Arrangements.count.answer_next(:ok([]))
    expect run_command("--allow-unsettled before before")
      == refusal(`"parse": the arrangement counts don't add up`)
  })
}
