# Reviews

## 2027-01-06, at 242849c
**No bug was found.**

### What was tried
- 1,000 random pairs of files, with about 3,000 benchmarks, against a new exact model. They had 1 to
  20 timings a side, ties, zeros, 21-digit numbers, drift and missing benchmarks, under a mix of all
  the options. Every count, p, suite p, verdict and exit code agreed. Swapping the files mirrored each
  verdict, and `--allow-unsettled` never changed a report.
- The options' limits, repeated options, malformed numbers, names that look like numbers or hold
  control characters, mixed line endings and byte-order marks.
- A link, pipes, a folder, a file cut short, the same lines twice, the report as input, and a closed
  output.
- Go missing, out of memory and killed while counting. None gave a report or passed, even with
  `--allow-unsettled`. A count that dies exits with 101, and not 2.
- Sizes from 1+40,000 to 200+200 timings (28 s), and a suite of 10,000 benchmarks (4 s).

### For the owner to decide
Each of these follows README.md or NOTES.md, but could hurt a user.

1. **`--allow-unsettled` still stops a build for "maybe slower".** With `--suite --allow-unsettled`,
   `x 100 101 102 103` and `y 5 6` against `x 200 201 202 203` and `y 6 5` exit with 3. The option's
   ticket asks for 0, and the suite's ticket forbids it. It's the open question in NOTES.md.
2. **With `--allow-unsettled`, a run that died part way passes.** Take `x 100 101 102 103` and the
   same for `y`, against a file cut short at `x 200 201 202 20`. Then x is "needs more" at 96% slower,
   y is "only before", and the exit code is 0. It's also 0 for a tenfold slowdown with too few
   timings, as in `x 10 11 12` against `x 100 110 120`. The ticket asks for both.
3. **A few hundred timings from a coarse clock can use up the memory, with little to count.** Take 499
   timings of `2` and one of `3`, against 498 of `3` and two of `4`. After its warning, the program
   reached 10 GB in 5 s, where I stopped it. With STET_FOREIGN_MB=8000 it crashes at once, with 101.
   400 a side took over 6 GB. Yet each of the three tests has under 3,000 different totals, and plain
   Python counts them all in 0.05 s. You've accepted that a huge benchmark may use all the memory, so
   I don't call it a bug, but this is one second's worth of a 2 ms benchmark.
4. **One new timing can settle a benchmark.** Against 19 timings of `100`, `x 101` is "unchanged", with
   exit code 0, and `x 110` is SLOWER. The p of 0.05 is exact, but is that "too little data" (rule 5)?
5. **An exact count of zero never settles.** Ten `0`s a side with `--tick 0`, as for a count of
   allocations, are "coarse clock", with exit code 3 and the advice to time more work.
6. **Two slips in a file get no warning.** Lines that were joined twice count twice, which makes the
   3+3 timings in item 2 SLOWER. And if a name ends in a space and a number, that's read as a timing:
   `sort 1000 10 11 12 13` against `sort 1000 20 21 22 23` is "needs more" in place of SLOWER.

These gaps, which you've already settled, all still exit with 0:
- `31 32 31 31 32 31 31 32 31 31` against `31 47 31 32 31 31 46 31 32 31` is "unchanged" with no tick.
  So are a coarse baseline against a fine run, and timings that differ only by a float's error.
- `30 30 30 30` against `31 31 31 31` is "unchanged" with `--tick 1`.
- 40+40 timings are "unchanged" when a quarter of the new ones are ten times slower.
- `100 120 140 160 180 200 220` is too short to show drift, and makes `100 101 99 100` "faster".

## 2027-01-06, at 7df0f3c
**No bug was found.** This review looked where the one above didn't.

### What was tried
- 200 larger random benchmarks, from 21+21 to 70+70 timings and as uneven as 3+400, against a new exact
  model. They had counts on either side of 64 and 128 bits, drift in runs of over 100, and units from
  1e-300 to 1e20. Every count, median, shift, p, drift, verdict, suggested number of repetitions and
  exit code agreed.
- A file that was replaced or rewritten over and over during 300 runs. No report mixed two versions.
- 32 runs at once, a pause of 15 s while counting, four signals that end the program, and too few open
  files. No run that was stopped passed, and no signal left Go running.
- Running it through a link on the PATH, with no environment, and with each standard stream closed.
  Odd paths, misspelled options, `--allow-unsettled=false` and a 17-digit size threshold.
- UTF-16, CSV, decimal commas, Go's benchmark output and a comment after timings. All are refused.
- 1+1,000,000 timings (6 s), a suite of 100,000 benchmarks (13 s), a timing of 100,000 digits, and
  uneven sides of 40,000 pairs, the most that get no warning (up to 31 s).

### For the owner to decide
Each of these follows README.md or NOTES.md, but could hurt a user.

1. **A stricter alpha can pass a build, by turning the drift check off.** Take
   `x 100 110 120 130 140 150 160 170 180 190` against `x 105 106` five times. It's "faster" with drift
   before, and exits with 3. With `--alpha 0.005` it's still "faster", but its drift is "too few", and
   it exits with 0.
2. **A long baseline takes minutes where seconds would do.** Take the 30,000 timings
   1000000 + 2 × (7919i mod 30000) against the ten 1010001 + 5000i, with i from 0. After its warning,
   the program took 128 s. Nothing ties, and plain Python does all three tests in 3 s, with the same
   exact p. I stopped 5+100,000 at 100 s. You've accepted that a huge benchmark is warned about and
   then counted, so I don't call it a bug, but it could share a ticket with item 3 above.
3. **A machine that's steady within each run, but not between them, defeats `--suite`.** I drew 1,000
   benchmarks with no real change, 20+20 timings, 1% noise within a run and 3% between runs. 125 were
   SLOWER and 117 faster, and none showed drift. With as much noise, but all within the runs, none was
   either. README.md assumes a steady machine, but doesn't advise alternating the two versions' runs.
4. **A change that only adds noise is often called a shift, if its run is the shorter.** I drew 1,000
   benchmarks of 40 timings with 1% noise against 4 with 20%, around the same time. Even with `--suite`,
   58 were SLOWER and 65 faster. Rule 4 only covers a change that did nothing.
5. **A broken or costlier benchmark can be "faster", with exit code 0.** Take `x 100 101` five times
   against `x 0 0 0 0 500` twice, as from a harness that writes 0 for a failure. It's "infinitely
   faster". And `x 100 101` ten times against `x 90 91 90 91 1000` four times is "10.98% faster", though
   the total time is 2.7 times as long.
6. **Joining files can hide a slowdown.** If one ends in `# done` with no line ending, the next one's
   first line becomes part of that comment. With that on both sides, `y 10 11 12 13` against
   `y 20 21 22 23` is left out with no warning, and the exit code is 0. And a line that begins with two
   byte-order marks, as after an empty file that has one, keeps the second in its name. The table then
   has two rows that look like `x`, "only before" and "only after", which `--allow-unsettled` passes.
7. **A stated tick doesn't stop advice that can't lead to "unchanged".** With `--tick 1`, take
   `x 8 9 10 11 12` repeated in both files. It's "needs more" at 10, 20 and 40 timings a side, and only
   at 80 is it "coarse clock", though the tick was too long from the start.

This gap, which you've already settled, still exits with 0: a baseline of 50 timings near 100, 400 near
150 and 50 near 100 shows no drift, and makes ten timings near 120 "faster".
