#!/usr/bin/env python3
"""The largest jobs of nutrition lines take about as long as prose."""

from helpers import new_totals
from small_numbers import alone, nutrition, time_limit, with_memory

limit = time_limit()
assert new_totals(with_memory(nutrition), limit) == [0, 84, 209_916, 0, 0]
assert new_totals(alone(nutrition), limit) == [0, 126, 816_249, 233_394, 231]
