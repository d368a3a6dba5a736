# Notes

## Open questions
- **Is the evidence threshold for each benchmark, or for the whole suite?** It's for each one, so a
  verdict never depends on which other benchmarks ran. A large suite should lower it.
- **Should drift overrule a verdict?** It doesn't, because a little drift would then hide a large
  slowdown. It's reported beside the verdict, and makes the benchmark unsettled.
- **What is a 5% speedup?** The mirror of a 5% slowdown: the old time is 5% more than the new one.
  Measuring both against the old time would break rule 3.
- **Should a huge benchmark be refused?** It's warned about and then counted, since the spec gives no
  limit and asks for exact counts. Several hundred timings a side can use all of a machine's memory.
- **Should a slowdown in a minority of repetitions block a build?** It doesn't, since the spec asks
  for the typical shift. With 40 timings a side, a quarter can get ten times slower and the benchmark
  is "unchanged". A check of the mean could make it unsettled, but one outlier could then do so too.
- **Should a clock be called coarse when the timings leave it in doubt?** It isn't, so these can be
  "unchanged", and may break rule 5. A fine clock can give the same timings, so a stricter guess
  would unsettle good benchmarks. An option that states the clock's tick would settle all three.
  - Every timing is the same, as in `1 1 1 1`. That may be one tick, or a count of instructions.
  - The ticks are rounded, as a 15.6 ms clock's are to `31 32 46 47`. The tick is taken to be 1.
  - Only one file's clock is coarse, as in `2 2 1 2` against `1.98 2.01`. The files are judged together.
- **Should a run pass if drift in it couldn't have been seen?** It does. `100 120 140 160 180 200 220`
  is too short to check, and a long run that's twice as slow in its middle shows no drift. Either can
  make the other side "faster", with exit code 0. The alternative is to demand 8 timings a side at the
  default alpha, and to test the middle too, with more false alarms.

## Rules that must always hold
1. The arrangement counts add up to the exact number of ways to divide the samples, ties or not.
2. A benchmark is called slower exactly when it passes both the evidence threshold and my size
   threshold.
3. Swapping before and after mirrors each verdict.
4. If my change did nothing, luck alone gets it called slower or faster no more often than the
   evidence threshold says.
5. Too little data is never passed off as "unchanged".
6. A slowdown always fails the build, and no timing or benchmark is silently left out.

## Other rules
- Benchmarks are listed in the byte order of their names.
- A line ends with LF, CR LF or CR. Any line may begin with a byte-order mark, so files can be joined.
- Spaces, tabs and form feeds separate words. Any other space, such as a no-break one, is part of a word.
- Timings are read exactly, so `1.5` ties with `15e-1`. They may be zero, but have no sign, and an
  exponent is from -999 to 999. A name can't be a number, even `-1` or `1e1000`, and a file with no
  timings is an error.
- Alpha has up to 9 decimal places, and the size threshold up to 2. With a size threshold of 0,
  nothing is ever "unchanged".
- Of two middle ratios, the shift is the one nearer to no change, or none if they lie on either side
  of it. From zero to any other time is "infinitely" slower.
- A median is shown to six digits, with a half rounded to even, but its whole part is never cut.
- A shift is shown rounded down, and a p-value rounded up to three digits. Verdicts use exact values.
- The clock is coarse if most timings are zero, or if some tie and the smallest gap between different
  ones is more than the size threshold of the middle timing, or of the longer if there are two. A
  gap of up to a fiftieth of that threshold is taken for a rounding error, and doesn't count.
  Timings that are all the same, and not zero, are taken at their word. A coarse clock can still
  show a slowdown or a speedup.
- The drift check compares a run's first half with its last, using at most 50 timings from each end.
  A run that's too short to check is shown as "too few", and doesn't make the benchmark unsettled.
- The suggested number of repetitions is twice the smaller side, and at least the fewest that could
  pass the evidence threshold.
