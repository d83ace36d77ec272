#!/usr/bin/env python3
"""Runs the built program on large XLIFF and TMX files whose new counts are known in advance."""

import itertools
import os
import random
import subprocess
from pathlib import Path


def new_totals(entries, files, encoding="utf-8"):
    """Returns the new count's words in each band, from 100% down."""
    Path("memory.tmx").write_text(f"<tmx><header/><body>{entries}</body></tmx>", encoding)
    Path("job.xlf").write_text(f"<xliff>{files}</xliff>", encoding)
    command = [os.environ["PROGRAM"], "job.xlf", "--memory", "memory.tmx", "--rate", "0.1"]
    report = subprocess.check_output(command, text=True, timeout=120)
    return [int(row.split()[-2]) for row in report.splitlines()[1:6]]


def file(units):
    return f'<file source-language="en" target-language="de"><body>{units}</body></file>'


def unit(source, attributes=""):
    return f"<trans-unit {attributes}><source>{source}</source><target>Ziel</target></trans-unit>\n"


def entry(source, language):
    return (
        f'<tu><tuv xml:lang="en-US"><seg>{source}</seg></tuv>'
        f'<tuv xml:lang="{language}"><seg>{source.replace("w", "ö")}</seg></tuv></tu>\n'
    )


# The largest memory, in UTF-16. Each sentence of the job is an entry with one word in 20 changed.
# A tenth of those entries aren't translated into German.
rng = random.Random(1)
vocabulary = [f"w{rank}" for rank in range(30_000)]
weights = list(itertools.accumulate(1 / rank for rank in range(1, 30_001)))
memory = [" ".join(rng.choices(vocabulary, cum_weights=weights, k=20)) for _ in range(100_000)]
entries = "".join(entry(text, "de" if n % 100 else "fr") for n, text in enumerate(memory))
job = [f"<g>new{n}</g> {text.partition(' ')[2]}" for n, text in enumerate(memory[::10])]
assert new_totals(entries, file("".join(map(unit, job))), "utf-16") == [0, 180_000, 0, 0, 20_000]


def nested(name, content):
    return f"<{name}>" * 200_000 + content + f"</{name}>" * 200_000


# Elements that are nested deeply, in each place where they're read.
marks = "<seg-source>" + nested("g", '<mrk mtype="seg">three</mrk>') + "</seg-source>"
units = nested("group", unit("one")) + unit(nested("mrk", "two") + nested("ph", "lost"))
units += f"<trans-unit>{marks}</trans-unit>"
assert new_totals(nested("my", ""), file(units)) == [0, 0, 0, 0, 3]

# Many attributes, many codes in a segment, and many files.
attributes = " ".join(f'a{n}="1"' for n in range(50_000))
files = file(unit("one<ph>&lt;br&gt;</ph>" * 100_000, attributes)) + file("") * 50_000
assert new_totals("", files) == [0, 0, 0, 0, 100_000]
