#!/usr/bin/env python3
"""Runs the built program on large jobs whose new counts are known in advance."""

import random

from helpers import new_totals, plain_files, prose

# Prose, in which a few words are very common. Each sentence of the job has one word in 20 changed.
memory = prose(random.Random(1), 100_000)
job = [f"<b>new{n}</b> {entry.partition(' ')[2]}" for n, entry in enumerate(memory[::10])]
assert new_totals(plain_files(job, memory)) == [0, 200_000, 0, 0, 0]

# A catalog, in which every sentence matches all the earlier ones.
job = [f"Part {n} is in stock at the main warehouse." for n in range(50_000)]
assert new_totals(plain_files(job, memory=[])) == [0, 0, 9 * 49_999, 0, 9]
job = ["Close the lid."] * 50_000
assert new_totals(plain_files(job, memory=[])) == [3 * 49_999, 0, 0, 0, 3]

# The catalog's next edition, which has dropped a word from every sentence.
memory = [f"Part {n} is in stock at the main warehouse." for n in range(100_000)]
job = [f"Part {n} is in stock at the warehouse." for n in range(100_000, 110_000)]
assert new_totals(plain_files(job, memory)) == [0, 0, 8 * 9_999, 8, 0]

# Long lines of rare words, of which the last is the second with one word moved.
first, second = ([f"{letter}{n}" for n in range(5_000)] for letter in "ab")
job = [" ".join(words) for words in (first, second, second[1:] + second[:1])]
assert new_totals(plain_files(job, memory=[])) == [0, 5_000, 0, 0, 10_000]

# Long lines of tags that never end.
job = ["<" * 1_000_000, "<a b='" * 100_000]
assert new_totals(plain_files(job, memory=[])) == [0, 0, 0, 0, 100_001]

# Tags that are nested deeply, and text that only begins like that.
nested = ["<" * 300_000 + "b>" * 300_000 + "one", "<" * 300_000 + "a " + '"' * 300_000]
assert new_totals(plain_files(nested, memory=[])) == [0, 0, 0, 0, 2]

# Long lines of signs that all join one word, of layout tags, and of prose in brackets.
signs = "+ " * 300_000
job = [f"{signs}5 {signs}", "<li>one</li>" * 100_000, "<your name> " * 100_000]
assert new_totals(plain_files(job, memory=[])) == [0, 0, 0, 0, 300_001]
