#!/usr/bin/env python3
"""Runs the built program with --split, on large jobs whose new counts are known in advance."""

import itertools
import os
import random
import subprocess
from pathlib import Path


def new_totals(memory, job):
    """Returns the new count's words in each band, from 100% down."""
    Path("memory").write_text("\n".join(memory))
    Path("job").write_text("\n".join(job))
    command = [os.environ["PROGRAM"], "job", "--memory", "memory", "--rate", "0.1", "--split"]
    report = subprocess.check_output(command, text=True, timeout=120)
    return [int(row.split()[-2]) for row in report.splitlines()[1:6]]


def paragraphs(sentences):
    return [" ".join(sentences[at : at + 5]) for at in range(0, len(sentences), 5)]


# Prose, with five sentences on each line. Each sentence of the job has one word in 20 changed.
rng = random.Random(1)
vocabulary = [f"W{rank}" for rank in range(30_000)]
weights = list(itertools.accumulate(1 / rank for rank in range(1, 30_001)))
memory = [" ".join(rng.choices(vocabulary, cum_weights=weights, k=20)) + "." for _ in range(100_000)]
job = [f"<b>New{n}</b> {entry.partition(' ')[2]}" for n, entry in enumerate(memory[::10])]
assert new_totals(paragraphs(memory), paragraphs(job)) == [0, 200_000, 0, 0, 0]

# Long lines of many sentences, and of stops, spaces and tags that make no cut.
job = ["<p>Close the lid.</p>" * 50_000, ". " * 300_000, "a." + " <b>" * 300_000 + "b. C"]
assert new_totals([], job) == [3 * 49_999, 0, 0, 0, 6]
