#!/usr/bin/env python3
"""The largest jobs of a table's rows take about as long as prose."""

from helpers import new_totals
from small_numbers import alone, rows, time_limit, with_memory

limit = time_limit()
assert new_totals(with_memory(rows), limit) == [0, 0, 0, 0, 80_000]
assert new_totals(alone(rows), limit) == [0, 0, 0, 0, 400_000]
