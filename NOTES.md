# Notes

## Open questions
- **Should a name be refused for other invisible characters too?** Only those that README.md lists are.
  Others, such as U+00AD, U+200C to U+200F and U+2060, are part of a name. If just one file has one,
  the benchmark is "only before" and "only after", which `--allow-unsettled` passes.

## Rules that must always hold
1. Every count is exact and checked: the arrangement counts add up to the number of ways to divide the
   samples, ties or not.
2. A benchmark is called slower exactly when it passes both the evidence threshold and my size
   threshold. In a suite (`--suite` or `--suite-size`), it's the suite p that has to pass.
3. Swapping before and after mirrors each verdict, "maybe" ones included, with any tick or none. It
   keeps each suite p.
4. If my change did nothing, luck alone gets it called slower or faster no more often than the
   evidence threshold says. In a suite, that's the chance that any benchmark at all is.
5. Too little data is never passed off as "unchanged".
6. A slowdown always fails the build, and no timing or benchmark is silently left out.
7. A benchmark is never "unchanged" when the tick that I state is more than the size threshold of its
   middle timing, or when I state none and all its timings are the same.
8. Stating a tick never changes which benchmarks are slower or faster.
9. A suite changes no verdict except to put "maybe" before it. So it never gives exit code 0 to a
   build that wouldn't get it otherwise, with `--allow-unsettled` or without.
10. A part of a suite never calls a benchmark slower or faster that the whole suite wouldn't.
11. `--allow-unsettled` changes nothing in the report.
12. A build that exits with 1 or 2 without `--allow-unsettled` exits with the same code with it.
13. Byte-order marks at a line's start never change a report, and no accepted name holds one, or any
    other character that README.md forbids.

## Other rules
- Outside a suite, the evidence threshold is for each benchmark, so a verdict never depends on which
  others ran.
- Every benchmark that both files have counts toward a suite p, whatever its shift and its verdict.
- Drift doesn't overrule a verdict. It's reported beside it, and makes the benchmark unsettled.
- `--allow-unsettled` gives exit code 0 in place of 3, unless a benchmark is "maybe slower".
- A run whose drift couldn't be seen may pass.
- A speedup is the mirror of a slowdown: at 5%, the old time is 5% more than the new one.
- A huge benchmark is warned about, and then counted.
- A slowdown in a minority of repetitions needn't block a build.
- Benchmarks are listed in the byte order of their names.
- A line ends with LF, CR LF or CR. Spaces, tabs and form feeds separate words, and may come before the
  `#` of a comment.
- Of a line's faults, bad UTF-8 is reported first, and then a forbidden character.
- Timings are read exactly, so `1.5` ties with `15e-1`. They may be zero, but have no sign, and an
  exponent is from -999 to 999. A name can't be a number, even `-1` or `1e1000`, and a file with no
  timings is an error.
- If `--tick` or `--suite-size` is given twice, only the last value is read.
- Alpha has up to 9 decimal places, and the size threshold up to 2. With a size threshold of 0,
  nothing is ever "unchanged".
- Of two middle ratios, the shift is the one nearer to no change, or none if they lie on either side
  of it. From zero to any other time is "infinitely" slower.
- A median is shown to six digits, with a half rounded to even, but its whole part is never cut.
- A shift is shown rounded down, and a p-value or a suite p rounded up to three digits. Verdicts use
  exact values.
- With any tick or none, the clock is guessed to be coarse if most timings are zero, or if some tie
  and the smallest gap between different ones is more than the size threshold of the middle timing.
  A gap of up to a fiftieth of that threshold is taken for a rounding error, and doesn't count.
  The one exception is `--tick 0` with every timing zero. A coarse clock can still show a slowdown or
  a speedup.
- Without `--tick 0`, timings that are all zero get the advice to time more work, and not to state a
  tick.
- A "needs more" benchmark is only told to time more work for a stated tick, and not for a clock that's
  guessed to be coarse. That line follows the request for repetitions, and comes before any on drift.
- The drift check compares a run's first half with its last, using at most 50 timings from each end.
  A run that's too short to check is shown as "too few", and doesn't make the benchmark unsettled.
- The suggested number of repetitions is twice the smaller side, and at least the fewest that could
  pass the evidence threshold. In a suite of M benchmarks, that's exactly alpha / M.
