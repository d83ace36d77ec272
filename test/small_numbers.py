#!/usr/bin/env python3
"""The largest jobs of lines that differ only in small numbers take about as long as prose."""

import random

from helpers import new_totals, plain_files, prose, seconds

NUTRITION = (
    "Per 100 g: fat {} g, saturates {} g, carbohydrate {} g, sugars {} g, fibre {} g, protein {} g."
)
TABLE_ROW = "{} {} {} {} {} {} {} {}"

rng = random.Random(1)


def lines(template, below):
    slots = range(template.count("{}"))
    return [template.format(*(rng.randrange(below) for _ in slots)) for _ in range(110_000)]


def with_memory(drawn):
    return plain_files(drawn[:10_000], memory=drawn[10_000:])


def alone(drawn):
    return plain_files(drawn[:50_000], memory=[])


nutrition, rows = lines(NUTRITION, 60), lines(TABLE_ROW, 100)
limit = 4 * seconds(with_memory(prose(rng, 110_000)))

# These are the totals of a search that was slow, and proved to find the closest sentence.
assert new_totals(with_memory(nutrition), limit) == [0, 84, 209_916, 0, 0]
assert new_totals(alone(nutrition), limit) == [0, 126, 816_249, 233_394, 231]
assert new_totals(with_memory(rows), limit) == [0, 0, 0, 0, 80_000]
assert new_totals(alone(rows), limit) == [0, 0, 0, 0, 400_000]
