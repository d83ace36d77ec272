#!/usr/bin/env python3
"""However a catalog's wording is revised, its recount takes about as long as if it hadn't been."""

from helpers import plain_files, seconds

IN_STOCK = "Part {} is in stock at the main warehouse."
ON_ORDER = "Part {} was put on order by our north branch."
REVISIONS = [
    "Part {} is in stock at the warehouse.",
    "Part {} is in stock at the main north warehouse.",
    "Part {} is in stock at the north warehouse.",
    "Part {} is in stock at the warehouse main.",
    "Part {} is at the main warehouse in stock.",
    "Part <b>{}</b> is in stock at the main warehouse.",
]


def lines(templates, numbers):
    """Some parts are listed once, some a few times, and one very often."""
    parts = [(n, f"x{n // 9}", "unknown")[n % 3] for n in numbers]
    return [template.format(part) for part in parts for template in templates]


def editions(old, new):
    return plain_files(lines([new], range(20_000, 35_000)), lines([old, ON_ORDER], range(20_000)))


unrevised = seconds(editions(IN_STOCK, IN_STOCK))
for revised in REVISIONS:
    for old, new in [(IN_STOCK, revised), (revised, IN_STOCK)]:
        print(f"{old} -> {new}", flush=True)
        seconds(editions(old, new), 8 * unrevised)
