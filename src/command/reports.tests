// What the report says and advises, apart from clocks and suites.
import server/scenarios { run_command }
import ../main { reported, run_on, slowed, with_files }

with scenarios

test "--counts prints every digit of the counts" {
  expect run_on("a" + " 1".repeat(50), "a" + " 2".repeat(50), "--counts").stdout
    .contains("a: 2 of 100891344545564193334812497256 arrangements are at least this extreme.\n")
}

test "more repetitions are asked of the side that's short" {
  with_files("a 100\n", slowed, () => {
    expect run_command("before after").stdout.contains("Try 4 repetitions before the change.")
    expect run_command("after before").stdout.contains("Try 4 repetitions after the change.")
  })
}

test "drift in both runs is reported for each" {
  printed = run_on("a 0 0 0 0 5 5 5 5\n", "a 110 110 110 110 100 100 100 100\n").stdout
  expect printed.contains("both   SLOWER")
  expect printed.contains("a: the run before the change got infinitely slower as it went.")
  expect printed.contains("a: the run after the change got 10.00% faster as it went.")
}

test "a name can't send control characters to the terminal" {
  printed = run_on("a\u{1b}[2J 1 2\n", "a\u{1b}[2J 1 2\n").stdout
  expect printed.contains("[2J") and not printed.contains("\u{1b}")
}

test "a median has six digits, with a half rounded to even, and all of its whole part" {
  before = """
    even 1.234565 1.234565 1.234565
    odd 1.234575
    whole 123456789 123456790
    """
  after = """
    even 1.234565
    odd 0.000123456789
    whole 123456789.5 123456792.5
    """
  printed = """
    benchmark  runs     before        after              shift      p  drift    verdict
    even        3+1    1.23456      1.23456               none      1  too few  needs more
    odd         1+1    1.23458  0.000123457  999905.75% faster      1  too few  needs more
    whole       2+2  123456790    123456791       0.00% slower  0.667  too few  needs more

    even: a change can't be shown or ruled out. Try 4 repetitions on each side.
    odd: a change can't be shown or ruled out. Try 4 repetitions on each side.
    whole: a change can't be shown or ruled out. Try 4 repetitions on each side.

    3 benchmarks: 0 slower, 3 unsettled
    """
  expect run_on(before, after) == reported(3, printed)
}
