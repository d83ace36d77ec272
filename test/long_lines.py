#!/usr/bin/env python3
"""A job of long lines takes a minute at most, and its new count is known in advance."""

import itertools
import os
import random
import subprocess
from pathlib import Path

rng = random.Random(1)
fresh_words = (f"new{n}" for n in itertools.count())


def prose(size, known_words=10_000):
    """The nth word is 1/n as likely as the first."""
    ranks = range(1, known_words + 1)
    return [f"w{rank}" for rank in rng.choices(ranks, [1 / rank for rank in ranks], k=size)]


def replaced(line, edits):
    places = set(rng.sample(range(len(line)), edits))
    return [next(fresh_words) if at in places else word for at, word in enumerate(line)]


def new_totals(job):
    """Returns the new count's words in each band, from 100% down."""
    Path("job").write_text("\n".join(map(" ".join, job)))
    command = [os.environ["PROGRAM"], "job", "--rate", "0.1"]
    report = subprocess.check_output(command, text=True, timeout=60)
    return [int(row.split()[-2]) for row in report.splitlines()[1:6]]


# A book with a chapter on each line, and near copies of one licence.
assert new_totals([prose(10_000) for _ in range(30)]) == [0, 0, 0, 0, 300_000]
licence = prose(1_600)
assert new_totals([replaced(licence, 10) for _ in range(200)]) == [0, 199 * 1_600, 0, 0, 1_600]

# However long its lines are, a job is quick if they're unlike, even if they share all their words,
# and if they differ in a few places.
for size in [1_000, 25_000, 150_000]:
    lines = 300_000 // size
    first = prose(size)
    for make in [lambda: prose(size, known_words=3_000), lambda: rng.sample(first, size)]:
        assert new_totals([make() for _ in range(lines)]) == [0, 0, 0, 0, 300_000]

    copies = [replaced(first, size // 100)[n % 3 :] + ["end"] * (n % 5) for n in range(1, lines)]
    assert new_totals([first] + copies) == [0, sum(map(len, copies)), 0, 0, size]

# One edit decides a long line's band.
first = prose(20_000)
for band, edits in enumerate([0, 1_000, 3_000, 5_000]):
    for extra in [0, 1]:
        expected = [0, 0, 0, 0, 20_000]
        expected[band + extra] += 20_000
        assert new_totals([first, replaced(first, edits + extra)]) == expected
