#!/usr/bin/env python3
"""Compares the whole report with a brute-force model of README.md's rules, both ways round."""
import itertools
import math
import os
import random
import re
import statistics
import subprocess
from decimal import ROUND_UP, Context
from fractions import Fraction

ALPHA = Fraction(1, 10)
GROWTH = Fraction(105, 100)
FEWEST = next(size for size in itertools.count(1) if Fraction(2, math.comb(2 * size, size)) <= ALPHA)


def rank_test(before, after):
    """Returns how far the new side's rank total is above its mean, and the two exact counts."""
    pool = sorted(before + after)
    doubled_rank = {time: 2 * pool.index(time) + pool.count(time) + 1 for time in pool}
    mean = len(after) * (len(pool) + 1)
    observed = sum(doubled_rank[time] for time in after) - mean
    choices = itertools.combinations([doubled_rank[time] for time in pool], len(after))
    extreme = sum(abs(sum(choice) - mean) >= abs(observed) for choice in choices)
    return observed, extreme, math.comb(len(pool), len(after))


def mostly_grew(before, after):
    grown = sum(new > old and new >= old * GROWTH for old in before for new in after)
    return grown > Fraction(len(before) * len(after), 2)


def rules_out_growth(before, after):
    observed, extreme, count = rank_test([time * GROWTH for time in before], after)
    return observed < 0 and Fraction(extreme, count) <= ALPHA and not mostly_grew(before, after)


def verdict(before, after, stated=None):
    _, extreme, count = rank_test(before, after)
    if Fraction(extreme, count) <= ALPHA and mostly_grew(before, after):
        return "SLOWER"
    if Fraction(extreme, count) <= ALPHA and mostly_grew(after, before):
        return "faster"

    pool = sorted(before + after)
    middle = pool[len(pool) // 2]
    if middle == 0:
        return "coarse clock"
    if not (rules_out_growth(before, after) and rules_out_growth(after, before)):
        return "needs more"

    if stated is None and len(set(pool)) == 1:
        return "coarse clock"
    threshold = middle * (GROWTH - 1)
    if stated is not None and Fraction(stated) * 100 > threshold:  # Timings are in hundredths.
        return "coarse clock"
    gaps = [high - low for low, high in itertools.combinations(pool, 2)]
    tick = min((gap for gap in gaps if gap > threshold / 50), default=0)
    return "coarse clock" if 0 in gaps and tick > threshold else "unchanged"


def shift(before, after):
    ratios = [
        Fraction(new, old) if old else math.inf if new else 1 for old in before for new in after
    ]
    low, high = statistics.median_low(ratios), statistics.median_high(ratios)
    if low <= 1 <= high:
        return "none"
    ratio, way = (low, "slower") if low > 1 else (1 / high if high else math.inf, "faster")
    if ratio == math.inf:
        return f"infinitely {way}"
    hundredths = math.floor((ratio - 1) * 10_000)
    return f"{hundredths // 100}.{hundredths % 100:02}% {way}"


def drift(run):
    """Returns "too few", "no", or the shift from the start of the run to its end."""
    half = len(run) // 2
    if half < FEWEST:
        return "too few"
    early, late = run[:half], run[-half:]
    return shift(early, late) if verdict(early, late) in ("SLOWER", "faster") else "no"


def ask_for_repetitions(before, after):
    wanted = max(2 * min(len(before), len(after)), FEWEST)
    short = [side for side, run in [("before", before), ("after", after)] if len(run) < wanted]
    where = "on each side" if len(short) == 2 else f"{short[0]} the change"
    return f"a change can't be shown or ruled out. Try {wanted} repetitions {where}."


def report_on(name, before, after, stated):
    """Returns the cells of the benchmark's row, and its notes, which begin with the counts."""
    _, extreme, count = rank_test(before, after)
    found = verdict(before, after, stated)
    notes = [f"{extreme} of {count} arrangements are at least this extreme."]
    if found == "needs more":
        notes.append(ask_for_repetitions(before, after))
    if found == "coarse clock" and stated is None and len(set(before + after)) == 1 and before[0]:
        notes.append("every timing is the same, so the clock may be too coarse. State its tick with --tick.")
    elif found == "coarse clock":
        notes.append("the clock is too coarse to rule out a change. Time more work in each repetition.")

    drifts = {"before": drift(before), "after": drift(after)}
    drifted = [side for side, how in drifts.items() if how not in ("too few", "no")]
    for side in drifted:
        notes.append(
            f"the run {side} the change got {drifts[side]} as it went. Repeat it on a steady machine."
        )
    steady = "too few" if "too few" in drifts.values() else "no"

    cells = [
        name,
        f"{len(before)}+{len(after)}",
        f"{statistics.median(before) / 100:g}",
        f"{statistics.median(after) / 100:g}",
        shift(before, after),
        f"{float(Context(3, ROUND_UP).divide(extreme, count)):g}",
        "both" if len(drifted) == 2 else drifted[0] if drifted else steady,
        found,
    ]
    return cells, [f"{name}: {note}" for note in notes]


def check(benchmarks, stated):
    for side, path in enumerate(["before", "after"]):
        with open(path, "w") as file:
            for name, sides in benchmarks.items():
                print(name, *(time / 100 for time in sides[side]), file=file)

    command = [os.environ["PROGRAM"], "--alpha", "0.1", "--counts", "before", "after"]
    if stated is not None:
        command += ["--tick", stated]
    result = subprocess.run(command, capture_output=True, text=True)
    assert result.returncode == 1, result
    table, notes, summary = result.stdout.split("\n\n")
    rows = [re.split(" {2,}", line) for line in table.splitlines()[1:]]
    expected = [report_on(name, *benchmarks[name], stated) for name in sorted(benchmarks)]
    for row, cells in itertools.zip_longest(rows, (cells for cells, _ in expected)):
        assert row == cells, (row, cells)
    wanted_notes = (note for _, lines in expected for note in lines)
    for note, wanted in itertools.zip_longest(notes.splitlines(), wanted_notes):
        assert note == wanted, (note, wanted)

    slower = sum(cells[-1] == "SLOWER" for cells, _ in expected)
    unsettled = sum(len(lines) > 1 for _, lines in expected)
    assert summary == f"{len(rows)} benchmarks: {slower} slower, {unsettled} unsettled\n", summary

    # The benchmarks have to reach every verdict, and every word in the drift column.
    assert len({row[-1] for row in rows}) == 5 and len({row[-2] for row in rows}) == 5
    return {row[0]: row[-1] for row in rows}


def draw_benchmark(rng):
    base, spread = rng.choice([0, 3, 20, 100, 1000]), rng.choice([0, 1, 1, 3, 30])
    return [
        [start + rng.randint(0, spread) * rng.randint(0, 1) for _ in range(rng.randint(1, 7))]
        for start in (base, base + rng.choice([0, 0, 1, 5, 50]))
    ]


def draw_creeping_run(rng):
    base, slope = rng.choice([30, 100, 1000]), rng.choice([-3, 0, 1, 3])
    return [base + slope * at + rng.randint(0, 2) for at in range(rng.randint(5, 8))]


rng = random.Random(1)
benchmarks = {f"b{number}": draw_benchmark(rng) for number in range(600)}
benchmarks |= {f"c{number}": [draw_creeping_run(rng), draw_creeping_run(rng)] for number in range(80)}
mirror = {"SLOWER": "faster", "faster": "SLOWER"}
for stated in [None, "0", "0.05", "5.0000000000000000001e-2"]:
    forward = check(benchmarks, stated)
    backward = check({name: sides[::-1] for name, sides in benchmarks.items()}, stated)
    assert backward == {name: mirror.get(found, found) for name, found in forward.items()}
