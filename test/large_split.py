#!/usr/bin/env python3
"""Runs the built program with --split, on large jobs whose new counts are known in advance."""

import random

from helpers import new_totals, plain_files, prose


def paragraphs(sentences):
    return [" ".join(sentences[at : at + 5]) for at in range(0, len(sentences), 5)]


# Prose, with five sentences on each line. Each sentence of the job has one word in 20 changed.
memory = [line.upper() + "." for line in prose(random.Random(1), 100_000)]
job = [f"<b>New{n}</b> {entry.partition(' ')[2]}" for n, entry in enumerate(memory[::10])]
files = plain_files(paragraphs(job), paragraphs(memory))
assert new_totals([*files, "--split"]) == [0, 200_000, 0, 0, 0]

# Long lines of many sentences, and of stops, spaces and tags that make no cut.
job = ["<p>Close the lid.</p>" * 50_000, ". " * 300_000, "a." + " <b>" * 300_000 + "b. C"]
assert new_totals([*plain_files(job, memory=[]), "--split"]) == [3 * 49_999, 0, 0, 0, 6]
