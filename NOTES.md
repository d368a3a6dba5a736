# Notes

## Open questions
- **Should timings that differ only by rounding errors count as all the same?** They don't, since the
  owner's rule is for timings that have one value. So without `--tick`, runs of nothing but
  `0.10000000000002274` and `0.09999999999990905` are "unchanged", where runs of `0.1` aren't. That
  may break rule 5, but a very steady benchmark on a fine clock can look the same.
- **Should a stated tick be added to the shift that was seen?** It's only compared with the size
  threshold, as the owner asked. So with `--tick 1`, `30 30 30 30` against `31 31 31 31` is
  "unchanged", though the work may have grown from 30.0 to 31.9, which is over 6%.

## Rules that must always hold
1. The arrangement counts add up to the exact number of ways to divide the samples, ties or not.
2. A benchmark is called slower exactly when it passes both the evidence threshold and my size
   threshold.
3. Swapping before and after mirrors each verdict, with any tick or none.
4. If my change did nothing, luck alone gets it called slower or faster no more often than the
   evidence threshold says.
5. Too little data is never passed off as "unchanged".
6. A slowdown always fails the build, and no timing or benchmark is silently left out.
7. A benchmark is never "unchanged" when the tick that I state is more than the size threshold of its
   middle timing, or when I state none and all its timings are the same.
8. Stating a tick never changes which benchmarks are slower or faster.

## Other rules
- The evidence threshold is for each benchmark, so a verdict never depends on which others ran.
- Drift doesn't overrule a verdict. It's reported beside it, and makes the benchmark unsettled.
- A run whose drift couldn't be seen may pass.
- A speedup is the mirror of a slowdown: at 5%, the old time is 5% more than the new one.
- A huge benchmark is warned about, and then counted.
- A slowdown in a minority of repetitions needn't block a build.
- Benchmarks are listed in the byte order of their names.
- A line ends with LF, CR LF or CR. Any line may begin with a byte-order mark, so files can be joined.
- Spaces, tabs and form feeds separate words. Any other space, such as a no-break one, is part of a word.
- Timings are read exactly, so `1.5` ties with `15e-1`. They may be zero, but have no sign, and an
  exponent is from -999 to 999. A name can't be a number, even `-1` or `1e1000`, and a file with no
  timings is an error.
- If `--tick` is given twice, only the last value is read.
- Alpha has up to 9 decimal places, and the size threshold up to 2. With a size threshold of 0,
  nothing is ever "unchanged".
- Of two middle ratios, the shift is the one nearer to no change, or none if they lie on either side
  of it. From zero to any other time is "infinitely" slower.
- A median is shown to six digits, with a half rounded to even, but its whole part is never cut.
- A shift is shown rounded down, and a p-value rounded up to three digits. Verdicts use exact values.
- With any tick or none, the clock is guessed to be coarse if most timings are zero, or if some tie
  and the smallest gap between different ones is more than the size threshold of the middle timing.
  A gap of up to a fiftieth of that threshold is taken for a rounding error, and doesn't count.
  A coarse clock can still show a slowdown or a speedup.
- Timings that are all zero get the advice to time more work, and not to state a tick.
- The drift check compares a run's first half with its last, using at most 50 timings from each end.
  A run that's too short to check is shown as "too few", and doesn't make the benchmark unsettled.
- The suggested number of repetitions is twice the smaller side, and at least the fewest that could
  pass the evidence threshold.
