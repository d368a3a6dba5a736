// Files that are refused, and files with characters that can't be seen.
import server/scenarios { run_command }
import ../main { refusal, reported, run_on, steady, with_files }

with scenarios

test "bad input gives no verdicts" {
  with_files(steady, "a 1\na 2ms\n", () => {
    expect run_command("before after")
      == refusal("after: line 2: expected a timing such as 12.5, but found: 2ms")
    expect run_command("before nothing") == refusal(`"nothing": no such file or folder`)
  })
}

test "each fault in a file is named" {
  with_files(steady, steady, () => {
    scenarios.write_file("number", "12 13")
    scenarios.write_file("bare", "a 1\nb")
    scenarios.write_file("empty", "# a 1\n")
    scenarios.write_file("binary", [0x61, 0xff])
    expect run_command("number after")
      == refusal("number: line 1: expected a benchmark's name before the timings")
    expect run_command("before bare")
      == refusal("bare: line 2: expected a timing after the benchmark's name")
    expect run_command("before empty") == refusal("empty: there are no timings")
    expect run_command("binary after") == refusal("binary: line 1: the text isn't UTF-8")
  })
}

test "several byte-order marks don't hide a slowdown" {
  before = "\u{feff}\u{feff}x 10 11\n\u{feff}\u{feff}\u{feff}# in\u{a0}ms\nx 12 13\n"
  printed = """
    benchmark  runs  before  after          shift       p  drift    verdict
    x           4+4    11.5   21.5  83.33% slower  0.0286  too few  SLOWER

    1 benchmark: 1 slower, 0 unsettled
    """
  expect run_on(before, "x 20 21 22 23\n", "--allow-unsettled") == reported(1, printed)
}

test "a no-break space after a name is refused" {
  expect run_on("x\u{a0}10 11 12 13\n", "x\u{a0}20 21 22 23\n", "--allow-unsettled")
    == refusal("before: line 1: the character U+00A0 isn't allowed here")
}

test "a file that was joined to the end of a comment is refused" {
  ending = "x 100 101 102 103\n# done"
  expect run_on(ending + "\u{feff}y 10 11 12 13\n", ending + "\u{feff}y 20 21 22 23\n")
    == refusal("before: line 2: the character U+FEFF isn't allowed here")
}

test "any line ending, space or spelling of a number is read, and names go in byte order" {
  before = "b 1.5\t15e-1\r\n\u{c} # in ms\rZ 10 11\ra10 7 7 8\nb .15E+1 1.51\na9 5\nZ 12 13"
  after = "Z 20 21 22 23\na10 7 8 8\na9 5.\nb 1.50 1.49 1.5 1.51\n"
  printed = """
    benchmark  runs  before  after          shift       p  drift    verdict
    Z           4+4    11.5   21.5  83.33% slower  0.0286  too few  SLOWER
    a10         3+3       7      8           none       1  too few  needs more
    a9          1+1       5      5           none       1  too few  needs more
    b           4+4     1.5    1.5           none       1  too few  unchanged

    a10: a change can't be shown or ruled out. Try 6 repetitions on each side.
    a9: a change can't be shown or ruled out. Try 4 repetitions on each side.

    4 benchmarks: 1 slower, 2 unsettled
    """
  expect run_on(before, after) == reported(1, printed)
}

test "a negative number isn't a name, and a comment isn't a timing" {
  expect run_on("a 1 2\n-1 5 5\n", "a 1 2\n")
    == refusal("before: line 2: expected a benchmark's name before the timings")
  expect run_on("a 1 2\n", "# a 1 2\n\n") == refusal("after: there are no timings")
}
