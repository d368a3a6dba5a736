# benchverdict
Decides which benchmarks really slowed down. It ranks the timings from before and after a change, and
counts every arrangement of those ranks exactly, ties included, with Go's math/big.

Build it with `stet build`, which needs Go 1.23 or later. That writes tmp/main, and the folder
tmp/main.foreign, which has to stay beside it.

```
$ tmp/main examples/before.txt examples/after.txt
benchmark   runs  before  after          shift        p  drift    verdict
decode     10+10   411.5  448.5   8.98% slower  1.09e-5  no       SLOWER
encode     10+10      96     97   1.04% slower  0.00614  no       unchanged
index      10+10   237.5  246.5   3.47% slower    0.226  no       needs more
lookup     10+10       2      2           none        1  no       coarse clock
render     10+10    55.1     48  14.76% faster  1.09e-5  no       faster
sort       10+10     180  179.5   0.55% faster    0.865  after    unchanged
startup      3+3    31.2   35.2  12.90% slower      0.1  too few  needs more

index: a change can't be shown or ruled out. Try 20 repetitions on each side.
lookup: the clock is too coarse to rule out a change. Time more work in each repetition.
sort: the run after the change got 8.23% slower as it went. Repeat it on a steady machine.
startup: a change can't be shown or ruled out. Try 6 repetitions on each side.

7 benchmarks: 1 slower, 4 unsettled
```

Each line of a file is a benchmark's name and one or more timings, such as `12`, `0.35` or `1.5e-6`,
in the order that they were taken. A name may have several lines. Both files have to use the same
unit, which isn't written. Blank lines, and those that begin with `#`, are skipped.

So that files can be joined, any byte-order marks (U+FEFF) at the very start of a line are skipped. One
anywhere else is an error, even in a comment. Except in a comment, so is each of these, which look like
a space or like nothing: U+000B, U+0085, U+00A0, U+1680, U+2000 to U+200B, U+2028, U+2029, U+202F,
U+205F and U+3000. The error gives the file, the line and its first forbidden character.

Other invisible characters, such as U+00AD, U+200C to U+200F and U+2060, are part of a name. If just
one file has one, the benchmark is "only before" and "only after", which `--allow-unsettled` passes.

| Option | Default | Meaning |
|-|-|-|
| `--alpha P` | 0.05 | The evidence threshold: the largest p-value that counts |
| `--min-shift PERCENT` | 5 | The size threshold: the smallest shift that counts |
| `--tick T` | | The clock's tick, in the timings' unit, for every benchmark |
| `--suite` | | Make alpha a threshold for all the benchmarks together |
| `--suite-size M` | | The same, if these files are a part of a suite of M benchmarks |
| `--allow-unsettled` | | Exit with 0 in place of 3, unless a benchmark is "maybe slower" |
| `--counts` | | Also print the exact counts behind each p-value |

It exits with 1 if any benchmark is slower. Otherwise, by default, it exits with 3 if any is
unsettled, which means that it drifted or has one of the last four kinds of verdict below, and with 0
if none is. An error is 2.

On a noisy machine, something is nearly always unsettled. To read the advice without having the build
stopped for it, give `--allow-unsettled`. The report is the same, and so are exit codes 1 and 2, but
3 becomes 0, even if no benchmark at all is settled. **The one exception is "maybe slower", which
still gives 3** (see Suites). With too few repetitions to show it, even a huge slowdown is only
"needs more", and passes, so leave the option out before a release.

## Reading the report
- **before** and **after** are the median timings.
- **shift** is the median ratio over all pairs of an old and a new timing. "10% faster" is the mirror
  of "10% slower": the old time is 10% more than the new.
- **p** is the share of all ways to divide the samples whose rank total is at least as far from its
  mean as the real one, in either direction (the exact Wilcoxon rank-sum test).
- **drift** names a run whose start and end differ by both thresholds. At the default alpha, a run
  needs 8 timings to be checked. So drift is missed in a short run, and in the middle of a long one,
  and such a run may pass. Drift doesn't overrule a verdict.

| Verdict | Meaning |
|-|-|
| SLOWER, faster | p is at most alpha, as is any suite p, and the shift is at least the size threshold |
| unchanged | Two more exact tests rule out both a slowdown and a speedup of the size threshold |
| maybe slower, maybe faster | Only in a suite: it would be SLOWER or faster alone, but its suite p is over alpha |
| needs more | The timings neither show such a change nor rule it out |
| coarse clock | The clock's tick could hide such a change, so more repetitions won't rule it out |
| only before, only after | The other file doesn't have the benchmark |

A verdict is about the typical timing, and not the mean. A benchmark can be "unchanged" although a
quarter of its repetitions got ten times slower.

## What can mislead it
- **A stricter alpha needs longer runs to check drift:** 10 timings at 0.01, and 14 at 0.001. A shorter
  run is shown as "too few", and may pass.
- **A machine that differs between the two runs looks like a change,** so alternate the two versions'
  repetitions. Added noise can look like one too, if the sides have uneven numbers of timings.
- **A failure that's written as 0 can look faster.** It's taken for a timing like any other.
- **Repeated lines count twice,** so a file that's joined in twice makes the evidence look stronger.
- **A name ends at its first space.** `sort 1000 12.5` is two timings of `sort`.
- **Joined files need final line endings.** Otherwise one's first line runs on from another's last.

## Suites
Alpha is a threshold for each benchmark, so a verdict never depends on which others ran, but among
hundreds, luck alone will often block a build. With
`--suite` it's one for all of them: if your change did nothing, the chance that any benchmark at all
is called SLOWER or faster is at most alpha.

The report gains a column, **suite p**, which goes by Holm's rule. The M benchmarks that both files
have are ordered by p, smallest first. The first p is multiplied by M, the second by M − 1, and so on.
A benchmark's suite p is the largest product up to and including its own, but at most 1.

A benchmark that's SLOWER or faster alone stays so if its suite p is at most alpha, and is otherwise
"maybe slower" or "maybe faster". Those are unsettled, and the summary says how many are maybe slower.
No other verdict changes: "unchanged" and the drift check still use the whole of alpha.

**A suite needs more repetitions,** since its smallest p has to pass alpha / M. At the default alpha,
the fewest that could are 4 on each side for one benchmark, 8 for 200 and 11 for 10,000, and noisy
timings need more. With too few, even a huge slowdown is only "maybe slower", which is exit code 3. So
don't let a build pass on 3.

`--allow-unsettled` doesn't let "maybe slower" pass either. That benchmark would be SLOWER alone, and
a suite never passes a build that would fail without it. So with that option, the same builds pass
in a suite as outside one, and luck can still stop a build with 3.

If a suite is split over several jobs, give each of them `--suite-size M`, with the M of the whole
suite. That turns on `--suite`. M is a whole number from 1 to 1,000,000, and at least the number of
benchmarks that both files have. A part may say "maybe" where the whole suite wouldn't, but never the
reverse.

## Coarse clocks
State your clock's tick with `--tick`, written as a timing is, such as `--tick 15.6`. If the files'
clocks differ, give the longer tick. Give 0 if the numbers are exact, such as counts of instructions.
Then a benchmark that's all zero in both files, as a count of allocations may be, gets the verdict and
advice that it would if all were 1. One that's only mostly zero is still taken for a coarse clock.

A benchmark that would be "unchanged" is "coarse clock" if the tick is more than the size threshold
of its middle timing. That's the middle of both files' timings together, or the longer if there are
two. A clock that the timings show to be coarse stays so, however short a tick you state.
A coarse clock can still show a slowdown or a speedup.

A benchmark that "needs more" keeps its verdict and advice if the stated tick is more than the size
threshold of its middle timing, but you're also told to time more work. More repetitions might show a
change, but couldn't rule one out with that tick.

A stated tick isn't added to the shift. So with `--tick 1`, `30 30 30 30` against `31 31 31 31` is
"unchanged", though the work may have grown from 30.0 to 31.9, which is over 6%.

**Without `--tick` the clock is only guessed, and a coarse one can be missed.** If every timing in
both files is the same, a benchmark that would be "unchanged" is "coarse clock", and you're asked for
the tick. But these can pass as "unchanged":
- Ticks that were rounded, as a 15.6 ms clock's are to `31 32 46 47`.
- Timings that differ only by a float's error, such as `0.10000000000002274 0.09999999999990905`.
  They don't count as all the same.
- A coarse clock in only one file, as in `2 2 1 2` against `1.98 2.01 2.02 1.99`.

## How much it can count
There's no limit on timings, but if any of them tie, exact counting grows with about the fifth power of
their number. One benchmark with 100 on each side takes a second, 200 take 25 s and 1 GB, and 250 take
70 s and 1.7 GB. Ten against 1,000 take half a second. Counting can take longer than these times: 200
tied timings on each side have taken 37 s.

It's much quicker if none of the three tests has a tie: no two timings are the same, and none is more
than one of the other file's by exactly the size threshold. Then ten against 30,000 get their report
within 15 seconds, either way round, and have taken one. 500 on each side have taken 12 s.

A coarse clock leaves less to count, too. Up to 500 timings on each side, with at most two different
values in each file, get their report within a minute and 4 GB. The worst have taken 20 s and 500 MB.

Past 40,000 pairs it warns you first, whatever the timings are. To cap its memory, set
STET_FOREIGN_MB, and a count that needs more then crashes with exit code 101. Under about 200 MB, Go
may not start at all, which is exit code 2.

## What's proved, and what's only tested
Nothing is proved about the Go that does the counting, or about reading the command line. The proofs
are about runs that end in a report, and it's only tested that good input gets one.

Below, a *division* is one way to deal a benchmark's timings into "before" and "after", with as many on
each side as it really has.

**Checked on every count.** Go's counts must add up to the number of divisions, and have the same
checksum as the true counts, or there's no report. It's proved that this number and this checksum are
right, and that no p-value skips either check. Wrong counts could still pass, by a coincidence of
about one in two billion, or if they were forged to.

**Proved, provided that Go's counts are true:**
- Each p-value is the share of all divisions of that benchmark's timings that are at least as extreme
  as the real one.
- A benchmark is slower, or faster, exactly when that p-value passes the evidence threshold and more
  than half of its pairs of timings grew, or shrank, by the size threshold. In a suite, its suite p
  has to pass too, or else it's "maybe slower" or "maybe faster".
- Each suite p is exactly the one that Holm's rule gives.
- Swapping before and after mirrors each verdict, "maybe" ones included, with any tick or none. It
  keeps each suite p.
- Stating a tick never changes which benchmarks are slower, faster or "maybe". Nor does it change which
  are "needs more", except that with `--tick 0`, all zeros get the verdict that all ones would.
- If your change did nothing, the chance that a benchmark is called slower or faster is at most alpha.
  In a suite, so is the chance that any benchmark at all is, however they depend on each other. Both
  assume a steady machine, on which every division is equally likely.
- A part of a suite never calls a benchmark slower or faster that the whole suite, with the same M,
  wouldn't.
- "Unchanged" takes two tests that pass the evidence threshold: one against a slowdown of the size
  threshold, and one against such a speedup. So it needs a size threshold above 0, and at least
  1/alpha divisions. That's 20 by default, which even one timing against 19 has.
- Timings that show a coarse clock by the rule in NOTES.md are never "unchanged". That rule doesn't
  find every coarse clock.
- The exit code is 1 exactly when some benchmark is slower by those rules. With `--allow-unsettled`,
  it's 0 exactly when none would be slower if it were judged alone.

**Proved, whatever Go answers:**
- A benchmark is only slower if most of its pairs grew by the size threshold, only faster if most
  shrank by it, and never "unchanged" in either case. The same timings on both sides are never slower
  or faster. That's proved of each verdict as it's first decided, and not all the way to the report.
- No benchmark is "unchanged" if the tick that you state is more than the size threshold of its
  middle timing, or if you state none and all its timings are the same.
- A benchmark that "needs more" is marked for the advice to time more work exactly when you state a
  tick that long. That's proved as it's first assessed, and printing the advice is only tested.
- If both files are accepted, each benchmark in either is assessed once, with exactly the timings on
  its lines, in order and on the right side. Byte-order marks at a line's start make no difference to
  that.
- No accepted name holds a character that `is_forbidden` in src/characters.stet lists.
- Each benchmark gets one row of the table, with its name, its numbers of timings and, if both files
  have it, its verdict.
- A suite changes no verdict except to put "maybe" before it, and gives exit code 0 only if the
  benchmarks would get it when judged alone.
- Given the verdicts, the exit code is 1 exactly when one is slower, and is otherwise 0 or 3. Without
  `--allow-unsettled`, it's 0 only if all are faster or unchanged, with no drift found. With it, it's 0
  exactly when none is slower or maybe slower.

**Only tested:**
- That Go's counts are true, against brute force and a plain count, and that true ones pass the checks.
- The limits on time and memory that "How much it can count" promises.
- That `is_forbidden` lists just the forbidden characters, and that marks at a line's start never
  change whether a file is accepted.
- Which files and words are accepted, how options are read, and the messages and exit code of an error.
- That a build with nothing slower or unsettled does exit with 0 without `--allow-unsettled`.
- That `--allow-unsettled` leaves the report's text, and any error, as they are without it.
- The word that's printed for each verdict, how the table is lined up, and what `--counts` prints.
- Drift, the shift and the medians that are shown, how a p-value or a suite p is rounded and put in
  its column, the advice and the summary. test/model.py compares all of those with a brute-force
  model, on small benchmarks and small suites.

The claims are worded in the terms of src/textbook.stet, src/file_format.stet, `verdict_for` in
src/verdict.stet, `clock_is_in_doubt` in src/assessment.stet, `is_suite_p` in src/holm.stet and
`verdict_in_suite` in src/suite.stet, so read those to see exactly what's promised.
