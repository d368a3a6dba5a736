#!/usr/bin/env python3
"""Compares the built program with a brute-force model of README.md's rules, both ways round."""
import itertools
import math
import os
import random
import re
import subprocess
from fractions import Fraction

ALPHA = Fraction(1, 10)
GROWTH = Fraction(105, 100)


def rank_test(before, after):
    """Returns how far the new side's rank total is above its mean, and the two exact counts."""
    pool = sorted(before + after)
    doubled_rank = {time: 2 * pool.index(time) + pool.count(time) + 1 for time in pool}
    mean = len(after) * (len(pool) + 1)
    observed = sum(doubled_rank[time] for time in after) - mean
    choices = itertools.combinations([doubled_rank[time] for time in pool], len(after))
    extreme = sum(abs(sum(choice) - mean) >= abs(observed) for choice in choices)
    return observed, extreme, math.comb(len(pool), len(after))


def mostly_grew(before, after):
    grown = sum(new > old and new >= old * GROWTH for old in before for new in after)
    return grown > Fraction(len(before) * len(after), 2)


def rules_out_growth(before, after):
    observed, extreme, count = rank_test([time * GROWTH for time in before], after)
    return observed < 0 and Fraction(extreme, count) <= ALPHA and not mostly_grew(before, after)


def verdict(before, after):
    _, extreme, count = rank_test(before, after)
    if Fraction(extreme, count) <= ALPHA and mostly_grew(before, after):
        return "SLOWER"
    if Fraction(extreme, count) <= ALPHA and mostly_grew(after, before):
        return "faster"

    pool = sorted(before + after)
    middle = pool[len(pool) // 2]
    if middle == 0:
        return "coarse clock"
    if not (rules_out_growth(before, after) and rules_out_growth(after, before)):
        return "needs more"

    values = sorted(set(pool))
    tick = min((high - low for low, high in zip(values, values[1:])), default=0)
    return "coarse clock" if len(values) < len(pool) and tick > middle * (GROWTH - 1) else "unchanged"


def check(benchmarks):
    for side, path in enumerate(["before", "after"]):
        with open(path, "w") as file:
            for name, sides in benchmarks.items():
                print(name, *(time / 100 for time in sides[side]), file=file)

    command = [os.environ["PROGRAM"], "--alpha", "0.1", "--counts", "before", "after"]
    result = subprocess.run(command, capture_output=True, text=True)
    assert result.returncode == 1, result
    rows = [re.split(" {2,}", line) for line in result.stdout.split("\n\n")[0].splitlines()[1:]]
    verdicts = {row[0]: row[-1] for row in rows}
    assert len(verdicts) == len(benchmarks) and len(set(verdicts.values())) == 5, verdicts
    for name, sides in benchmarks.items():
        _, extreme, count = rank_test(*sides)
        assert verdicts[name] == verdict(*sides), (sides, verdicts[name])
        assert f"\n{name}: {extreme} of {count} arrangements" in result.stdout, sides
    return verdicts


def draw_benchmark(rng):
    base, spread = rng.choice([0, 3, 20, 100, 1000]), rng.choice([0, 1, 1, 3, 30])
    return [
        [start + rng.randint(0, spread) * rng.randint(0, 1) for _ in range(rng.randint(1, 7))]
        for start in (base, base + rng.choice([0, 0, 1, 5, 50]))
    ]


rng = random.Random(1)
benchmarks = {f"b{number}": draw_benchmark(rng) for number in range(600)}
forward = check(benchmarks)
backward = check({name: sides[::-1] for name, sides in benchmarks.items()})
mirror = {"SLOWER": "faster", "faster": "SLOWER"}
assert backward == {name: mirror.get(found, found) for name, found in forward.items()}
