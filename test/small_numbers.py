#!/usr/bin/env python3
"""The largest jobs of lines that differ only in small numbers take about as long as prose."""

import itertools
import os
import random
import subprocess
import time
from pathlib import Path

NUTRITION = (
    "Per 100 g: fat {} g, saturates {} g, carbohydrate {} g, sugars {} g, fibre {} g, protein {} g."
)
TABLE_ROW = "{} {} {} {} {} {} {} {}"

rng = random.Random(1)


def lines(template, below):
    slots = range(template.count("{}"))
    return [template.format(*(rng.randrange(below) for _ in slots)) for _ in range(110_000)]


def new_totals(memory, job, limit):
    """Returns the new count's words in each band, from 100% down."""
    Path("memory").write_text("\n".join(memory))
    Path("job").write_text("\n".join(job))
    command = [os.environ["PROGRAM"], "job", "--memory", "memory", "--rate", "0.1"]
    report = subprocess.check_output(command, text=True, timeout=limit)
    return [int(row.split()[-2]) for row in report.splitlines()[1:6]]


nutrition, rows = lines(NUTRITION, 60), lines(TABLE_ROW, 100)
vocabulary = [f"w{rank}" for rank in range(30_000)]
weights = list(itertools.accumulate(1 / rank for rank in range(1, 30_001)))
prose = [" ".join(rng.choices(vocabulary, cum_weights=weights, k=20)) for _ in range(110_000)]

start = time.monotonic()
new_totals(prose[10_000:], prose[:10_000], 120)
limit = 4 * (time.monotonic() - start)

# These are the totals of a search that was slow, and proved to find the closest sentence.
assert new_totals(nutrition[10_000:], nutrition[:10_000], limit) == [0, 84, 209_916, 0, 0]
assert new_totals([], nutrition[:50_000], limit) == [0, 126, 816_249, 233_394, 231]
assert new_totals(rows[10_000:], rows[:10_000], limit) == [0, 0, 0, 0, 80_000]
assert new_totals([], rows[:50_000], limit) == [0, 0, 0, 0, 400_000]
