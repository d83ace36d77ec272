"""What the scripts share. This isn't run as one of them, since it doesn't begin with #!."""

import itertools
import os
import subprocess
import time
from pathlib import Path


def plain_files(job, memory=None):
    """Writes the lines to files, and returns the arguments that name them."""
    Path("job").write_text("\n".join(job))
    if memory is None:
        return ["job"]
    Path("memory").write_text("\n".join(memory))
    return ["job", "--memory", "memory"]


def report(arguments, limit):
    """Runs the built program, which has to succeed within `limit` seconds."""
    command = [os.environ["PROGRAM"], *arguments, "--rate", "0.1"]
    return subprocess.check_output(command, text=True, timeout=limit)


def new_totals(arguments, limit=120):
    """Returns the new count's words in each band, from 100% down."""
    return [int(row.split()[-2]) for row in report(arguments, limit).splitlines()[1:6]]


def seconds(arguments, limit=120):
    start = time.monotonic()
    report(arguments, limit)
    return time.monotonic() - start


def prose(rng, lines, size=20, known_words=30_000):
    """Draws lines of `size` words. As in real prose, the nth word is 1/n as likely as the first."""
    vocabulary = [f"w{rank}" for rank in range(known_words)]
    weights = list(itertools.accumulate(1 / rank for rank in range(1, known_words + 1)))
    return [" ".join(rng.choices(vocabulary, cum_weights=weights, k=size)) for _ in range(lines)]
