# benchverdict
benchverdict tells you which benchmarks really slowed down, so that a build is stopped for a slowdown
and not for noise. You give it repeated timings from before and after a change. It ranks them, counts
every arrangement of those ranks exactly, ties included, and gives each benchmark a verdict.

The next three sections are enough to start. The rules of a verdict are proved, provided that the counts
are true, and the counts are checked on every run. The last section says just what's proved and what's
only tested.

## Running it
Build it with `stet build`, which needs Go 1.23 or later, since Go's math/big does the counting. That
writes tmp/main, and the folder tmp/main.foreign, which has to stay beside it. Then give it two files:

```
$ tmp/main examples/before.txt examples/after.txt
benchmark   runs  before  after          shift        p  drift    verdict
decode     10+10   411.5  448.5   8.98% slower  1.09e-5  no       SLOWER
encode     10+10      96     97   1.04% slower  0.00614  no       unchanged
index      10+10   237.5  246.5   3.47% slower    0.226  no       needs more
lookup     10+10       2      2           none        1  no       coarse clock
render     10+10    55.1     48  14.76% faster  1.09e-5  no       faster
sort       10+10     180  179.5   0.55% faster    0.865  after    unchanged
startup      3+3    31.2   35.2  12.90% slower      0.1  too few  needs more

index: a change can't be shown or ruled out. Try 20 repetitions on each side.
lookup: the clock is too coarse to rule out a change. Time more work in each repetition.
sort: the run after the change got 8.23% slower as it went. Repeat it on a steady machine.
startup: a change can't be shown or ruled out. Try 6 repetitions on each side.

7 benchmarks: 1 slower, 4 unsettled
```

Each line of a file is a benchmark's name and one or more timings, in the order that they were taken,
as in `startup 31.0 31.4 31.2`. A timing is written like `12`, `0.35` or `1.5e-6`, without its unit,
which has to be the same in both files. A name may have several lines. Blank lines, and those that
begin with `#`, are skipped.

| Option | Default | Meaning |
|-|-|-|
| `--alpha P` | 0.05 | The evidence threshold: the largest p-value that counts |
| `--min-shift PERCENT` | 5 | The size threshold: the smallest shift that counts |
| `--tick T` | | The clock's tick, in the timings' unit, for every benchmark |
| `--suite` | | Make alpha a threshold for all the benchmarks together |
| `--suite-size M` | | The same, if these files are a part of a suite of M benchmarks |
| `--allow-unsettled` | | Exit with 0 in place of 3, unless a benchmark is "maybe slower" |
| `--counts` | | Also print the exact counts behind each p-value |

## Reading the report
- **before** and **after** are the median timings.
- **shift** is the median ratio over all pairs of an old and a new timing. "10% faster" is the mirror
  of "10% slower": the old time is 10% more than the new.
- **p** comes from the exact Wilcoxon rank-sum test. A *division* is one way to deal a benchmark's
  timings into "before" and "after", with as many on each side as it really has. p is the share of
  divisions whose rank total is at least as far from its mean as the real one, in either direction.
- **drift** names a run whose start and end differ by both thresholds, or says "too few" if a run is
  too short to check. Drift doesn't overrule a verdict.

| Verdict | Meaning |
|-|-|
| SLOWER, faster | p is at most alpha, as is any suite p, and the shift is at least the size threshold |
| unchanged | Two more exact tests rule out both a slowdown and a speedup of the size threshold |
| needs more | The timings neither show such a change nor rule it out |
| coarse clock | The clock's tick could hide such a change, so more repetitions won't rule it out |
| maybe slower, maybe faster | Only in a suite: it would be SLOWER or faster alone, but its suite p is over alpha |
| only before, only after | The other file doesn't have the benchmark |

A benchmark is *unsettled* if it drifted, or has any verdict but SLOWER, faster or unchanged.

## Exit codes
The command exits with 1 if any benchmark is slower. Otherwise it exits with 3 if any is unsettled, and
with 0 if none is. After an error, it exits with 2.

On a noisy machine, something is nearly always unsettled. `--allow-unsettled` turns 3 into 0, even if
nothing is settled, and leaves the report and the other codes alone. **The one exception is "maybe
slower", which still gives 3.** With too few repetitions, even a huge slowdown is only "needs more",
and passes, so leave the option out before a release.

## Suites
By default, alpha is a threshold for each benchmark, and a verdict never depends on which others ran.
Among hundreds, luck alone will then often block a build. With `--suite`, if your change did nothing,
the chance that any benchmark at all is called SLOWER or faster is at most alpha.

The report gains a column, **suite p**, which goes by Holm's rule. All M benchmarks that both files
have are ordered by p, smallest first. The first p is multiplied by M, the second by M − 1, and so on.
A benchmark's suite p is the largest product up to and including its own, but at most 1.

If its suite p is over alpha, a benchmark that's SLOWER or faster alone becomes "maybe slower" or "maybe
faster", and the summary says how many are maybe slower. No other verdict changes: "unchanged" and the
drift check still use the whole of alpha.

**A suite needs more repetitions,** since its smallest p has to pass alpha / M. At the default alpha,
that takes at least 4 on each side for one benchmark, 8 for 200 and 11 for 10,000, and more if they're
noisy. With too few, even a huge slowdown is only "maybe slower", so don't let a build pass on 3. With
`--allow-unsettled`, the same builds pass in a suite as outside one, so luck can still stop one with 3.

If a suite is split over several jobs, give each `--suite-size M`, with the M of the whole suite. That
turns on `--suite`. M is a whole number from 1 to 1,000,000, and at least the number of benchmarks that
both files have. A part may say "maybe" where the whole suite wouldn't, but never the reverse.

## Coarse clocks
State your clock's tick as you'd write a timing, such as `--tick 15.6`. If the files' clocks differ,
give the longer tick. A tick is *too long* if it's more than the size threshold of the benchmark's
middle timing. That's the middle of both files' timings together, or the longer if there are two.

With a tick that's too long, "unchanged" becomes "coarse clock". "Needs more" keeps its verdict and
advice, but you're also told to time more work, since more repetitions could only show a change, and not
rule one out. A clock that the timings show to be coarse stays so, however short a tick you state. A
coarse clock can still show a slowdown or a speedup.

Give `--tick 0` if the numbers are exact, such as counts of allocations. A benchmark that's all zero in
both files then gets the verdict and advice that it would if all were 1. One that's only mostly zero is
still taken for a coarse clock.

**Without `--tick` the clock is only guessed, and a coarse one can be missed.** If every timing in
both files is the same, "unchanged" becomes "coarse clock", and you're asked for the tick. But these can
pass as "unchanged":
- The ticks were rounded, as a 15.6 ms clock's are to `31 32 46 47`.
- The timings differ only by a float's error, as in `0.10000000000002274 0.09999999999990905`.
- Only one file's clock is coarse, as in `2 2 1 2` against `1.98 2.01 2.02 1.99`.

## What can mislead it
- **A verdict is about the typical timing, and not the mean.** A benchmark can be "unchanged" although
  a quarter of its repetitions got ten times slower.
- **Drift is missed in a short run, and in the middle of a long one,** and such a run may pass. The
  check needs 8 timings at the default alpha, 10 at 0.01 and 14 at 0.001.
- **A machine that differs between the two runs looks like a change,** so alternate the two versions'
  repetitions. Added noise can look like one too, if the sides have uneven numbers of timings.
- **A stated tick isn't added to the shift.** With `--tick 1`, `30 30 30 30` against `31 31 31 31` is
  "unchanged", though the work may have grown from 30.0 to 31.9, which is over 6%.
- **A failure that's written as 0 can look faster.** It's taken for a timing like any other.
- **Repeated lines count twice,** so a file that's joined in twice makes the evidence look stronger.
- **A name ends at its first space.** `sort 1000 12.5` is two timings of `sort`.
- **Joined files need final line endings.** Otherwise one's first line runs on from another's last.

## Invisible characters
So that files can be joined, any byte-order marks (U+FEFF) at the very start of a line are skipped. One
anywhere else is an error, even in a comment. These are errors too, except in a comment: U+000B, U+0085,
U+00A0, U+1680, U+2000 to U+200B, U+2028, U+2029, U+202F, U+205F and U+3000. The error gives the file,
the line and its first forbidden character.

Other invisible characters, such as U+00AD, U+200C to U+200F and U+2060, are part of a name. If just
one file has one, the benchmark is "only before" and "only after", which `--allow-unsettled` passes.

## How much it can count
There's no limit on timings, but when some tie, the work grows with about the fifth power of their
number. As a rough guide, 100 on each side take a second, and so do ten against 1,000. For 200 on each
side, expect half a minute and 1 GB, and for 250, over a minute and 1.7 GB. It can take longer.

Two kinds of benchmark are much quicker to count, and come with a promise:
- **With no ties, ten timings against 30,000 get their report within 15 seconds,** either way round. No
  two timings may be the same, and none may exceed one of the other file's by exactly the size
  threshold. Without ties, 500 on each side take about 12 seconds, though that isn't promised.
- **With at most two different values in each file, up to 500 timings on each side get their report
  within a minute and 4 GB.**

Past 40,000 pairs of timings, it warns you and then counts. To cap its memory, set STET_FOREIGN_MB, and
a count that needs more then crashes with exit code 101. Under about 200 MB, Go may not start at all,
which is exit code 2.

## What's proved, and what's only tested
Nothing is proved about the Go that does the counting, or about reading the command line. The proofs
are about runs that end in a report, and it's only tested that good input gets one.

### Checked on every count
Go's counts must add up to the number of divisions, and have the same checksum as the true counts, or
there's no report. It's proved that this number and this checksum are right, and that no p-value skips
either check. Wrong counts could still pass, by a coincidence of about one in two billion, or if they
were forged to.

### Proved, provided that Go's counts are true
- Each p-value is the share of divisions that are at least as extreme as the real one, and each suite p
  is the one that Holm's rule gives.
- A benchmark is slower, or faster, exactly when its p-value passes the evidence threshold and more
  than half of its pairs of timings grew, or shrank, by the size threshold. In a suite, its suite p
  has to pass too, or else it's "maybe slower" or "maybe faster".
- Swapping before and after mirrors each verdict, "maybe" ones included, with any tick or none. It
  keeps each suite p.
- Stating a tick never changes which benchmarks are slower, faster or "maybe". Nor does it change which
  are "needs more", except that with `--tick 0`, all zeros get the verdict that all ones would.
- If your change did nothing, the chance that a benchmark is called slower or faster is at most alpha.
  In a suite, so is the chance that any benchmark at all is, however they depend on each other. Both
  assume a steady machine, on which every division is equally likely.
- A part of a suite never calls a benchmark slower or faster that the whole suite, with the same M,
  wouldn't.
- "Unchanged" takes two tests that pass the evidence threshold: one against a slowdown of the size
  threshold, and one against such a speedup. So it needs a size threshold above 0, and at least
  1/alpha divisions. That's 20 by default, which even one timing against 19 has.
- Timings that show a coarse clock by the rule in NOTES.md are never "unchanged". That rule doesn't
  find every coarse clock.
- The exit code is 1 exactly when some benchmark is slower by those rules. With `--allow-unsettled`,
  it's 0 exactly when none would be slower if it were judged alone.

### Proved, whatever Go answers
- A benchmark is only slower if most of its pairs grew by the size threshold, only faster if most
  shrank by it, and never "unchanged" in either case. The same timings on both sides are never slower
  or faster. That's proved of each verdict as it's first decided, and not all the way to the report.
- No benchmark is "unchanged" if the tick that you state is too long, or if you state none and all its
  timings are the same.
- A benchmark that "needs more" is marked for the advice to time more work exactly when you state a
  tick that's too long. That's proved as it's first assessed, and printing the advice is only tested.
- If both files are accepted, each benchmark in either is assessed once, with exactly the timings on
  its lines, in order and on the right side, whatever byte-order marks begin those lines.
- No accepted name holds a character that `is_forbidden` in src/characters.stet lists.
- Each benchmark gets one row of the table, with its name, its numbers of timings and, if both files
  have it, its verdict.
- A suite changes no verdict except to put "maybe" before it, and gives exit code 0 only if the
  benchmarks would get it when judged alone.
- Given the verdicts, the exit code is 1 exactly when one is slower, and is otherwise 0 or 3. Without
  `--allow-unsettled`, it's 0 only if all are faster or unchanged, with no drift found. With it, it's 0
  exactly when none is slower or maybe slower.

### Only tested
- Go's counts are compared with brute force and a plain count, and true counts pass the checks.
- The two promises in "How much it can count" are kept.
- The right files, words and options are accepted, and an error has the right message and exit code.
  `is_forbidden` lists just the forbidden characters, and marks at a line's start never change whether
  a file is accepted.
- A build with nothing slower or unsettled does exit with 0 without `--allow-unsettled`, and that option
  leaves the report's text, and any error, as they are.
- Each verdict is printed as the right word, the table lines up, and `--counts` prints the counts.
- Drift, the shift, the medians, the rounding and placing of each p-value and suite p, the advice and
  the summary agree with the brute-force model in test/model.py, on small benchmarks and small suites.

To see exactly what's promised, run `stet prove --list-claims`. The claims are worded in the terms of
src/promises.stet, src/textbook.stet, src/file_format.stet, `verdict_for` in src/verdict.stet,
`clock_is_in_doubt` in src/assessment.stet, `is_suite_p` in src/holm.stet and `verdict_in_suite` in
src/suite.stet.
