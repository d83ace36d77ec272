"""Lines that differ only in small numbers, for nutrition_lines.py and table_rows.py.

Those expect the totals of a search that was slow, and proved to find the closest sentence.
"""

import random

from helpers import plain_files, prose, seconds

NUTRITION = (
    "Per 100 g: fat {} g, saturates {} g, carbohydrate {} g, sugars {} g, fibre {} g, protein {} g."
)
TABLE_ROW = "{} {} {} {} {} {} {} {}"

rng = random.Random(1)


def lines(template, below):
    slots = range(template.count("{}"))
    return [template.format(*(rng.randrange(below) for _ in slots)) for _ in range(110_000)]


def with_memory(drawn):
    return plain_files(drawn[:10_000], memory=drawn[10_000:])


def alone(drawn):
    return plain_files(drawn[:50_000], memory=[])


def time_limit():
    return 4 * seconds(with_memory(prose(rng, 110_000)))


nutrition, rows = lines(NUTRITION, 60), lines(TABLE_ROW, 100)
