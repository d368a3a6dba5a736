# Reviews

## 2027-01-06, at 242849c
**No bug was found.**

### What was tried
- 1,000 random pairs of files, with about 3,000 benchmarks, against a new exact model. They had 1 to
  20 timings a side, ties, zeros, 21-digit numbers, drift and missing benchmarks, under a mix of all
  the options. Every count, p, suite p, verdict and exit code agreed. Swapping the files mirrored each
  verdict, and `--allow-unsettled` never changed a report.
- The options' limits, repeated options, malformed numbers, names that look like numbers or hold
  control characters, mixed line endings and byte-order marks.
- A link, pipes, a folder, a file cut short, the same lines twice, the report as input, and a closed
  output.
- Go missing, out of memory and killed while counting. None gave a report or passed, even with
  `--allow-unsettled`. A count that dies exits with 101, and not 2.
- Sizes from 1+40,000 to 200+200 timings (28 s), and a suite of 10,000 benchmarks (4 s).

### For the owner to decide
Each of these follows README.md or NOTES.md, but could hurt a user.

1. **`--allow-unsettled` still stops a build for "maybe slower".** With `--suite --allow-unsettled`,
   `x 100 101 102 103` and `y 5 6` against `x 200 201 202 203` and `y 6 5` exit with 3. The option's
   ticket asks for 0, and the suite's ticket forbids it. It's the open question in NOTES.md.
2. **With `--allow-unsettled`, a run that died part way passes.** Take `x 100 101 102 103` and the
   same for `y`, against a file cut short at `x 200 201 202 20`. Then x is "needs more" at 96% slower,
   y is "only before", and the exit code is 0. It's also 0 for a tenfold slowdown with too few
   timings, as in `x 10 11 12` against `x 100 110 120`. The ticket asks for both.
3. **A few hundred timings from a coarse clock can use up the memory, with little to count.** Take 499
   timings of `2` and one of `3`, against 498 of `3` and two of `4`. After its warning, the program
   reached 10 GB in 5 s, where I stopped it. With STET_FOREIGN_MB=8000 it crashes at once, with 101.
   400 a side took over 6 GB. Yet each of the three tests has under 3,000 different totals, and plain
   Python counts them all in 0.05 s. You've accepted that a huge benchmark may use all the memory, so
   I don't call it a bug, but this is one second's worth of a 2 ms benchmark.
4. **One new timing can settle a benchmark.** Against 19 timings of `100`, `x 101` is "unchanged", with
   exit code 0, and `x 110` is SLOWER. The p of 0.05 is exact, but is that "too little data" (rule 5)?
5. **An exact count of zero never settles.** Ten `0`s a side with `--tick 0`, as for a count of
   allocations, are "coarse clock", with exit code 3 and the advice to time more work.
6. **Two slips in a file get no warning.** Lines that were joined twice count twice, which makes the
   3+3 timings in item 2 SLOWER. And if a name ends in a space and a number, that's read as a timing:
   `sort 1000 10 11 12 13` against `sort 1000 20 21 22 23` is "needs more" in place of SLOWER.

These gaps, which you've already settled, all still exit with 0:
- `31 32 31 31 32 31 31 32 31 31` against `31 47 31 32 31 31 46 31 32 31` is "unchanged" with no tick.
  So are a coarse baseline against a fine run, and timings that differ only by a float's error.
- `30 30 30 30` against `31 31 31 31` is "unchanged" with `--tick 1`.
- 40+40 timings are "unchanged" when a quarter of the new ones are ten times slower.
- `100 120 140 160 180 200 220` is too short to show drift, and makes `100 101 99 100` "faster".
