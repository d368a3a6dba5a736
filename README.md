# benchverdict
Decides which benchmarks really slowed down. It ranks the timings from before and after a change, and
counts every arrangement of those ranks exactly, ties included, with Go's math/big.

Build it with `stet build`, which needs Go 1.23 or later. That writes tmp/main, and the folder
tmp/main.foreign, which has to stay beside it.

```
$ tmp/main examples/before.txt examples/after.txt
benchmark   runs  before  after          shift        p  drift    verdict
decode     10+10   411.5  448.5   8.98% slower  1.09e-5  no       SLOWER
encode     10+10      96     97   1.04% slower  0.00614  no       unchanged
index      10+10   237.5  246.5   3.47% slower    0.226  no       needs more
lookup     10+10       2      2           none        1  no       coarse clock
render     10+10    55.1     48  14.76% faster  1.09e-5  no       faster
sort       10+10     180  179.5   0.55% faster    0.865  after    unchanged
startup      3+3    31.2   35.2  12.90% slower      0.1  too few  needs more

index: a change can't be shown or ruled out. Try 20 repetitions on each side.
lookup: the clock is too coarse to rule out a change. Time more work in each repetition.
sort: the run after the change got 8.23% slower as it went. Repeat it on a steady machine.
startup: a change can't be shown or ruled out. Try 6 repetitions on each side.

7 benchmarks: 1 slower, 4 unsettled
```

Each line of a file is a benchmark's name and one or more timings, such as `12`, `0.35` or `1.5e-6`,
in the order that they were taken. A name may have several lines. Both files have to use the same
unit, which isn't written. Blank lines, and those that begin with `#`, are skipped.

| Option | Default | Meaning |
|-|-|-|
| `--alpha P` | 0.05 | The evidence threshold: the largest p-value that counts |
| `--min-shift PERCENT` | 5 | The size threshold: the smallest shift that counts |
| `--counts` | | Also print the exact counts behind each p-value |

It exits with 1 if any benchmark is slower. Otherwise it exits with 3 if any is unsettled, which
means that it drifted or has one of the last three verdicts below, and with 0 if none is. An error is 2.

## Reading the report
- **before** and **after** are the median timings.
- **shift** is the median ratio over all pairs of an old and a new timing. "10% faster" is the mirror
  of "10% slower": the old time is 10% more than the new.
- **p** is the share of all ways to divide the samples whose rank total is at least as far from its
  mean as the real one, in either direction (the exact Wilcoxon rank-sum test).
- **drift** names a run whose start and end differ by both thresholds. At the default alpha, a run
  needs 8 timings to be checked.

| Verdict | Meaning |
|-|-|
| SLOWER, faster | p is at most alpha, and the shift is at least the size threshold |
| unchanged | Two more exact tests rule out both a slowdown and a speedup of the size threshold |
| needs more | The timings neither show such a change nor rule it out |
| coarse clock | The clock's tick could hide such a change, so more repetitions won't rule it out |
| only before, only after | The other file doesn't have the benchmark |

## How much it can count
There's no limit on timings, but exact counting grows with about the fifth power of their number. One
benchmark with 100 on each side takes a second, 200 take 25 s and 1 GB, and 250 take 70 s and 1.7 GB.
Ten against 1,000 take half a second. Past 40,000 pairs it warns you first. To cap its memory, set
STET_FOREIGN_MB, and a count that needs more then crashes with exit code 101.

## What's proved, and what's only tested
**Checked on every count.** Go's counts must add up to the number of ways to divide the samples, or
there's no report. It's proved that this number is right, and that no p-value skips the check.

**Proved:**
- A benchmark is slower exactly when its p-value passes the evidence threshold and more than half of
  its pairs of timings grew by the size threshold. The same timings on both sides are never slower
  or faster, whatever Go answers.
- Swapping the sides gives the same ranks to count, the same p-value from the same counts, and the
  mirrored verdict from mirrored findings.
- A benchmark is never "unchanged" if most of its pairs grew, or most shrank, by the size threshold.
- Given the verdicts, the exit code is 1 exactly when one is slower, and is 0 only if all are faster
  or unchanged, with no drift found.

**Only tested:**
- Go's individual counts, and so the p-values and the rate of false alarms, against brute force.
- That the whole command mirrors its verdicts. The proofs leave out Go, the check of the clock, and
  the code that gathers the findings.
- Ruling out a change, the shift that's shown, drift, the advice, reading files and printing.
