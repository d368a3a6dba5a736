#!/usr/bin/env python3
"""Holds the built program to the time and memory that README.md promises. Only Go's memory is capped."""
import os
import random
import subprocess


def report(before, after, seconds, megabytes):
    """Returns the exit code and the report. The program checks each count before it gives one."""
    for path, timings in [("before", before), ("after", after)]:
        with open(path, "w") as file:
            print("x", *timings, file=file)

    result = subprocess.run(
        [os.environ["PROGRAM"], "before", "after"],
        env=os.environ | {"STET_FOREIGN_MB": str(megabytes)},
        timeout=seconds,
        capture_output=True,
        text=True,
    )
    assert result.returncode in (0, 1, 3), (result.returncode, result.stderr[:300])
    assert "may need much time and memory" in result.stderr, result
    return result.returncode, result.stdout


# One second's worth of a 2 ms benchmark.
assert report([2] * 499 + [3], [3] * 498 + [4] * 2, seconds=10, megabytes=1000) == (
    1,
    "benchmark     runs  before  after          shift         p  drift  verdict\n"
    "x          500+500       2      3  50.00% slower  3.7e-297  no     SLOWER\n"
    "\n"
    "1 benchmark: 1 slower, 0 unsettled\n",
)

# The twos come first, so both runs drift.
code, printed = report([2] * 351 + [3] * 149, [2] * 338 + [3] * 162, seconds=60, megabytes=4000)
assert code == 3 and "0.413  both   coarse clock" in printed, printed


def draw_run(rng, values):
    size = rng.choice([500, rng.randint(400, 500)])
    cut = rng.choice([0, 1, size // 2, size - 2, rng.randint(0, size)])
    return rng.sample(values, counts=[cut, size - cut], k=size)


# Any two values in each file, in any shares. Four values in nearly equal shares are the most work.
report([2] * 251 + [4] * 249, [3] * 247 + [5] * 252, seconds=60, megabytes=4000)
rng = random.Random(1)
for _ in range(10):
    before, after = (draw_run(rng, rng.sample([0, 19, 20, 21, 22], 2)) for _ in range(2))
    report(before, after, seconds=60, megabytes=4000)

# A few strays leave as little to count, however many values they add.
for _ in range(3):
    before, after = ([tick] * 497 + rng.sample(range(4, 20), 3) for tick in (2, rng.randint(2, 3)))
    report(before, after, seconds=10, megabytes=1000)

# A long baseline and a short run, with no tie in any of the three tests.
baseline = [1_000_000 + 2 * (7919 * i % 30_000) for i in range(30_000)]
short = [1_010_001 + 5000 * i for i in range(10)]
for sides, row in [
    ((baseline, short), "30000+10  1029999  1032501  0.24% slower  0.653  no     unchanged"),
    ((short, baseline), "10+30000  1032501  1029999  0.24% faster  0.653  no     unchanged"),
]:
    code, printed = report(*sides, seconds=15, megabytes=1000)
    assert code == 0 and row in printed, printed

# Any timings of that size. These are all odd, and so 5% more than one is never another.
for size in 10, rng.randint(5, 9):
    spread = rng.choice([10**5, 10**12])
    pool = rng.sample(range(1_000_001, 1_000_000 + spread, 2), 30_000 + size)
    report(*rng.sample([pool[:size], pool[size:]], 2), seconds=15, megabytes=1000)
