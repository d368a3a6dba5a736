# Notes

## Rules that must always hold
1. Every count is exact and checked: the arrangement counts add up to the number of ways to divide the
   samples, ties or not.
2. A benchmark is called slower exactly when it passes both the evidence threshold and my size
   threshold, so stating a tick never changes which benchmarks are slower or faster. In a suite
   (`--suite` or `--suite-size`), it's the suite p that has to pass.
3. Swapping before and after mirrors each verdict, "maybe" ones included, with any tick or none. It
   keeps each suite p.
4. If my change did nothing, luck alone gets it called slower or faster no more often than the
   evidence threshold says. In a suite, that's the chance that any benchmark at all is.
5. A benchmark is never "unchanged" when there's too little data, when the tick that I state is more
   than the size threshold of its middle timing, or when I state none and all its timings are the same.
6. A slowdown always fails the build, and no timing or benchmark is silently left out.
7. A suite changes no verdict except to put "maybe" before it. So it never gives exit code 0 to a
   build that wouldn't get it otherwise, with `--allow-unsettled` or without. A part of a suite never
   calls a benchmark slower or faster that the whole suite wouldn't.
8. `--allow-unsettled` never changes the report, or an exit code of 1 or 2.
9. Byte-order marks at a line's start never change a report, and no accepted name holds one, or any
   other character that README.md forbids.

## Other rules
### Input and options
- A line ends with LF, CR LF or CR. Spaces, tabs and form feeds separate words, and may come before the
  `#` of a comment.
- Of a line's faults, bad UTF-8 is reported first, and then a forbidden character.
- Timings are read exactly, so `1.5` ties with `15e-1`. They may be zero, but have no sign, and an
  exponent is from -999 to 999. A name can't be a number, even `-1` or `1e1000`, and a file with no
  timings is an error.
- If `--tick` or `--suite-size` is given twice, only the last value is read.
- Alpha has up to 9 decimal places, and the size threshold up to 2.

### The report
- Benchmarks are listed in the byte order of their names.
- Of two middle ratios, the shift is the one nearer to no change, or none if they lie on either side
  of it. From zero to any other time is "infinitely" slower.
- A median is shown to six digits, with a half rounded to even, but its whole part is never cut.
- A shift is shown rounded down, and a p-value or a suite p rounded up to three digits. Verdicts use
  exact values.
- The drift check compares a run's first half with its last, using at most 50 timings from each end.
- The suggested number of repetitions is twice the smaller side, and at least the fewest that could
  pass the evidence threshold. In a suite of M benchmarks, that's exactly alpha / M.

### The clock
- With any tick or none, the clock is guessed to be coarse if most timings are zero, or if some tie
  and the smallest gap between different ones is more than the size threshold of the middle timing.
  A gap of up to a fiftieth of that threshold is taken for a rounding error, and doesn't count.
  The one exception is `--tick 0` with every timing zero.
- Without `--tick 0`, timings that are all zero get the advice to time more work, and not to state a
  tick.
- A "needs more" benchmark is only told to time more work for a stated tick, and not for a clock that's
  guessed to be coarse. That line follows the request for repetitions, and comes before any on drift.
