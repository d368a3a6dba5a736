// --help, and the values that options refuse.
import server/scenarios { run_command }
import ../main { refusal, run_on, slowed, steady, with_files }

with scenarios

test "--help gives each option" {
  options = [
    "--alpha P ",
    "--min-shift PERCENT ",
    "--tick T ",
    "--suite ",
    "--suite-size M ",
    "--allow-unsettled  ",
    "--counts ",
  ]
  with_files(steady, steady, () => { expect run_command("--help").stdout.contains(each(options)) })
}

test "a threshold that's out of range is refused" {
  with_files(steady, steady, () => {
    expect run_command("before before --alpha 1")
      == refusal("--alpha: must be above 0 and below 1 (see --help)")
    expect run_command("before before --min-shift -1")
      == refusal("--min-shift: can't be negative (see --help)")
  })
}

test "a tick that isn't a timing is refused" {
  with_files("hash 2 2 2 2\n", "hash 2 2 2 2\n", () => {
    for value in [" 1ms", " -1", " +1", " inf", " 1,5", " 1e1000", " .", "="] {
      expect run_command("--tick{value} before after")
        == refusal("--tick must be a timing such as 12.5 (see --help)")
    }
  })
}

test "a suite's size is a whole number from 1 to 1,000,000" {
  with_files(steady, slowed, () => {
    for value in [" 0", " -1", " 1000001", " 99999999999999999999", " 2.5", " ten", "=", ""] {
      result = run_command("before after --suite-size{value}")
      expect result.exit_code == 2 and result.stdout == ""
      expect result.stderr.contains("--suite-size")
    }

    expect run_command("--suite-size 1 before after").exit_code == 1
    expect run_command("--suite-size 1000000 before after").stdout
      .contains("among 1000000 benchmarks that may be luck. Try 14 repetitions on each side.")
  })
}

test "--allow-unsettled takes no value" {
  expect run_on(steady, steady, "--allow-unsettled=no")
    == refusal("--allow-unsettled doesn't take a value (see --help)")
}
