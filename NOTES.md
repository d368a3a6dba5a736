# Notes

## Open questions
- **Is the evidence threshold for each benchmark, or for the whole suite?** It's for each one, so a
  verdict never depends on which other benchmarks ran. A large suite should lower it.
- **Should drift overrule a verdict?** It doesn't, because a little drift would then hide a large
  slowdown. It's reported beside the verdict.
- **What is a 5% speedup?** The mirror of a 5% slowdown: the old time is 5% more than the new one.
  Measuring both against the old time would break rule 3.

## Rules that must always hold
1. The arrangement counts add up to the exact number of ways to divide the samples, ties or not.
2. A benchmark is called slower exactly when it passes both the evidence threshold and my size
   threshold.
3. Swapping before and after mirrors each verdict.
4. If my change did nothing, luck alone gets it called slower or faster no more often than the
   evidence threshold says.
5. Too little data is never passed off as "unchanged".
6. A slowdown always fails the build, and no timing or benchmark is silently left out.
