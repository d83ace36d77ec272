#!/usr/bin/env python3
"""A job of long lines takes a minute at most, and its new count is known in advance."""

import itertools
import random

from helpers import new_totals, plain_files, prose

rng = random.Random(1)
fresh_words = (f"new{n}" for n in itertools.count())


def chapter(size, known_words=10_000):
    return prose(rng, 1, size, known_words)[0].split()


def replaced(line, edits):
    places = set(rng.sample(range(len(line)), edits))
    return [next(fresh_words) if at in places else word for at, word in enumerate(line)]


def expect_totals(job, expected):
    assert new_totals(plain_files(map(" ".join, job)), limit=60) == expected


# A book with a chapter on each line, and near copies of one licence.
expect_totals([chapter(10_000) for _ in range(30)], [0, 0, 0, 0, 300_000])
licence = chapter(1_600)
expect_totals([replaced(licence, 10) for _ in range(200)], [0, 199 * 1_600, 0, 0, 1_600])

# However long its lines are, a job is quick if they're unlike, even if they share all their words,
# and if they differ in a few places.
for size in [1_000, 25_000, 150_000]:
    lines = 300_000 // size
    first = chapter(size)
    for make in [lambda: chapter(size, known_words=3_000), lambda: rng.sample(first, size)]:
        expect_totals([make() for _ in range(lines)], [0, 0, 0, 0, 300_000])

    copies = [replaced(first, size // 100)[n % 3 :] + ["end"] * (n % 5) for n in range(1, lines)]
    expect_totals([first] + copies, [0, sum(map(len, copies)), 0, 0, size])

# One edit decides a long line's band.
first = chapter(20_000)
for band, edits in enumerate([0, 1_000, 3_000, 5_000]):
    for extra in [0, 1]:
        expected = [0, 0, 0, 0, 20_000]
        expected[band + extra] += 20_000
        expect_totals([first, replaced(first, edits + extra)], expected)
