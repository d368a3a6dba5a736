#!/usr/bin/env python3
"""Compares the whole report with a brute-force model of README.md's rules, both ways round."""
import itertools
import math
import os
import random
import re
import statistics
import subprocess
from decimal import ROUND_UP, Context
from fractions import Fraction

ALPHA = Fraction(1, 10)
GROWTH = Fraction(105, 100)
MIRROR = {"SLOWER": "faster", "maybe slower": "maybe faster"}
MIRROR |= {mirrored: found for found, mirrored in MIRROR.items()}

exit_codes = set()  # The pairs that were seen, without --allow-unsettled and with it.


def fewest(threshold):
    return next(n for n in itertools.count(1) if Fraction(2, math.comb(2 * n, n)) <= threshold)


def rank_test(before, after):
    """Returns how far the new side's rank total is above its mean, and the two exact counts."""
    pool = sorted(before + after)
    doubled_rank = {time: 2 * pool.index(time) + pool.count(time) + 1 for time in pool}
    mean = len(after) * (len(pool) + 1)
    observed = sum(doubled_rank[time] for time in after) - mean
    choices = itertools.combinations([doubled_rank[time] for time in pool], len(after))
    extreme = sum(abs(sum(choice) - mean) >= abs(observed) for choice in choices)
    return observed, extreme, math.comb(len(pool), len(after))


def mostly_grew(before, after):
    grown = sum(new > old and new >= old * GROWTH for old in before for new in after)
    return grown > Fraction(len(before) * len(after), 2)


def rules_out_growth(before, after):
    observed, extreme, count = rank_test([time * GROWTH for time in before], after)
    return observed < 0 and Fraction(extreme, count) <= ALPHA and not mostly_grew(before, after)


def has_long_tick(before, after, stated):
    pool = sorted(before + after)
    threshold = pool[len(pool) // 2] * (GROWTH - 1)
    return stated is not None and Fraction(stated) * 100 > threshold  # Timings are in hundredths.


def verdict(before, after, stated=None):
    if stated is not None and Fraction(stated) == 0 and not any(before + after):
        return verdict([100] * len(before), [100] * len(after), stated)

    _, extreme, count = rank_test(before, after)
    if Fraction(extreme, count) <= ALPHA and mostly_grew(before, after):
        return "SLOWER"
    if Fraction(extreme, count) <= ALPHA and mostly_grew(after, before):
        return "faster"

    pool = sorted(before + after)
    middle = pool[len(pool) // 2]
    if middle == 0:
        return "coarse clock"
    if not (rules_out_growth(before, after) and rules_out_growth(after, before)):
        return "needs more"

    if stated is None and len(set(pool)) == 1:
        return "coarse clock"
    if has_long_tick(before, after, stated):
        return "coarse clock"
    threshold = middle * (GROWTH - 1)
    gaps = [high - low for low, high in itertools.combinations(pool, 2)]
    tick = min((gap for gap in gaps if gap > threshold / 50), default=0)
    return "coarse clock" if 0 in gaps and tick > threshold else "unchanged"


def shift(before, after):
    ratios = [
        Fraction(new, old) if old else math.inf if new else 1 for old in before for new in after
    ]
    low, high = statistics.median_low(ratios), statistics.median_high(ratios)
    if low <= 1 <= high:
        return "none"
    ratio, way = (low, "slower") if low > 1 else (1 / high if high else math.inf, "faster")
    if ratio == math.inf:
        return f"infinitely {way}"
    hundredths = math.floor((ratio - 1) * 10_000)
    return f"{hundredths // 100}.{hundredths % 100:02}% {way}"


def drift(run):
    """Returns "too few", "no", or the shift from the start of the run to its end."""
    half = len(run) // 2
    if half < fewest(ALPHA):
        return "too few"
    early, late = run[:half], run[-half:]
    return shift(early, late) if verdict(early, late) in ("SLOWER", "faster") else "no"


def suite_p_values(benchmarks, suite_size):
    """Holm's rule, in the owner's words."""
    p = {name: Fraction(*rank_test(*sides)[1:]) for name, sides in benchmarks.items()}
    order = sorted(p, key=p.get)
    products = [p[name] * (suite_size - place) for place, name in enumerate(order)]
    return {name: min(1, max(products[: place + 1])) for place, name in enumerate(order)}


def rounded_up(p):
    return f"{float(Context(3, ROUND_UP).divide(p.numerator, p.denominator)):g}"


def ask_for_repetitions(before, after, suite_size):
    wanted = max(2 * min(len(before), len(after)), fewest(ALPHA / (suite_size or 1)))
    short = [side for side, run in [("before", before), ("after", after)] if len(run) < wanted]
    where = "on each side" if len(short) == 2 else f"{short[0]} the change"
    return f"Try {wanted} repetitions {where}."


def report_on(name, before, after, stated, suite_size, suite_p):
    """Returns the cells of the benchmark's row, and its notes, which begin with the counts."""
    _, extreme, count = rank_test(before, after)
    found = verdict(before, after, stated)
    notes = [f"{extreme} of {count} arrangements are at least this extreme."]
    ask = ask_for_repetitions(before, after, suite_size)
    if suite_size and found in ("SLOWER", "faster") and suite_p > ALPHA:
        way = found.lower()
        found = f"maybe {way}"
        notes.append(f"it looks {way}, but among {suite_size} benchmarks that may be luck. {ask}")
    if found == "needs more":
        notes.append(f"a change can't be shown or ruled out. {ask}")
    if found == "coarse clock" and stated is None and len(set(before + after)) == 1 and before[0]:
        notes.append("every timing is the same, so the clock may be too coarse. State its tick with --tick.")
    elif found == "coarse clock" or found == "needs more" and has_long_tick(before, after, stated):
        notes.append("the clock is too coarse to rule out a change. Time more work in each repetition.")

    drifts = {"before": drift(before), "after": drift(after)}
    drifted = [side for side, how in drifts.items() if how not in ("too few", "no")]
    for side in drifted:
        notes.append(
            f"the run {side} the change got {drifts[side]} as it went. Repeat it on a steady machine."
        )
    steady = "too few" if "too few" in drifts.values() else "no"

    cells = [
        name,
        f"{len(before)}+{len(after)}",
        f"{statistics.median(before) / 100:g}",
        f"{statistics.median(after) / 100:g}",
        shift(before, after),
        rounded_up(Fraction(extreme, count)),
        *([rounded_up(suite_p)] if suite_size else []),
        "both" if len(drifted) == 2 else drifted[0] if drifted else steady,
        found,
    ]
    return cells, [f"{name}: {note}" for note in notes]


def check(benchmarks, stated, suite_size=None):
    """Returns each benchmark's row, by its name."""
    for side, path in enumerate(["before", "after"]):
        with open(path, "w") as file:
            for name, sides in benchmarks.items():
                print(name, *(time / 100 for time in sides[side]), file=file)

    command = [os.environ["PROGRAM"], "--alpha", "0.1", "--counts", "before", "after"]
    if stated is not None:
        command += ["--tick", stated]
    if suite_size:
        command += ["--suite"] if suite_size == len(benchmarks) else ["--suite-size", str(suite_size)]
    result = subprocess.run(command, capture_output=True, text=True)
    assert result.stdout, result
    table, notes, summary = result.stdout.split("\n\n")
    rows = [re.split(" {2,}", line) for line in table.splitlines()[1:]]
    suite_ps = suite_p_values(benchmarks, suite_size) if suite_size else {}
    expected = [
        report_on(name, *benchmarks[name], stated, suite_size, suite_ps.get(name))
        for name in sorted(benchmarks)
    ]
    for row, cells in itertools.zip_longest(rows, (cells for cells, _ in expected)):
        assert row == cells, (row, cells)
    wanted_notes = (note for _, lines in expected for note in lines)
    for note, wanted in itertools.zip_longest(notes.splitlines(), wanted_notes):
        assert note == wanted, (note, wanted)

    slower = sum(cells[-1] == "SLOWER" for cells, _ in expected)
    unsettled = sum(len(lines) > 1 for _, lines in expected)
    maybe = sum(cells[-1] == "maybe slower" for cells, _ in expected)
    aside = f" ({maybe} maybe slower)" if maybe else ""
    assert summary == f"{len(rows)} benchmarks: {slower} slower, {unsettled} unsettled{aside}\n", summary
    assert result.returncode == (1 if slower else 3 if unsettled else 0), result

    allowed = subprocess.run(command + ["--allow-unsettled"], capture_output=True, text=True)
    assert (allowed.stdout, allowed.stderr) == (result.stdout, result.stderr), allowed
    slower_alone = any(verdict(*sides) == "SLOWER" for sides in benchmarks.values())
    assert allowed.returncode == (1 if slower else 3 if slower_alone else 0), allowed
    exit_codes.add((result.returncode, allowed.returncode))
    return {row[0]: row for row in rows}


def check_both_ways(benchmarks, stated, suite_size=None):
    forward = check(benchmarks, stated, suite_size)
    backward = check({name: sides[::-1] for name, sides in benchmarks.items()}, stated, suite_size)
    for name, row in forward.items():
        assert backward[name][-1] == MIRROR.get(row[-1], row[-1]), (row, backward[name])
        assert backward[name][5:-2] == row[5:-2], (row, backward[name])  # p, and any suite p
    return forward, backward


def draw_benchmark(rng):
    base, spread = rng.choice([0, 3, 20, 100, 1000]), rng.choice([0, 1, 1, 3, 30])
    return [
        [start + rng.randint(0, spread) * rng.randint(0, 1) for _ in range(rng.randint(1, 7))]
        for start in (base, base + rng.choice([0, 0, 1, 5, 50]))
    ]


def draw_creeping_run(rng):
    base, slope = rng.choice([30, 100, 1000]), rng.choice([-3, 0, 1, 3])
    return [base + slope * at + rng.randint(0, 2) for at in range(rng.randint(5, 8))]


rng = random.Random(1)
benchmarks = {f"b{number}": draw_benchmark(rng) for number in range(600)}
benchmarks |= {f"c{number}": [draw_creeping_run(rng), draw_creeping_run(rng)] for number in range(80)}
for stated in [None, "0", "0.05", "5.0000000000000000001e-2"]:
    for rows in check_both_ways(benchmarks, stated):
        # The benchmarks have to reach every verdict, and every word in the drift column.
        assert len({row[-1] for row in rows.values()}) == 5
        assert len({row[-2] for row in rows.values()}) == 5

# Runs this short can only pass in a small suite. Each is also judged in two parts.
reached = set()
for _ in range(20):
    names = rng.sample(sorted(benchmarks), rng.randint(4, 12))
    stated = rng.choice([None, "0.05"])
    whole, swapped = check_both_ways({name: benchmarks[name] for name in names}, stated, len(names))
    reached |= {row[-1] for rows in (whole, swapped) for row in rows.values()}
    cut = rng.randint(2, len(names) - 2)
    for part in names[:cut], names[cut:]:
        for name, row in check({name: benchmarks[name] for name in part}, stated, len(names)).items():
            assert row[-1] in (whole[name][-1], f"maybe {whole[name][-1].lower()}"), (row, whole[name])
assert len(reached) == 7
assert exit_codes == {(0, 0), (1, 1), (3, 0), (3, 3)}, exit_codes
