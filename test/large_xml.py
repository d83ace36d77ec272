#!/usr/bin/env python3
"""Runs the built program on large XLIFF and TMX files whose new counts are known in advance."""

import random
from pathlib import Path

from helpers import new_totals, prose


def xml_files(files, entries, encoding="utf-8"):
    """Writes a job and a memory, and returns the arguments that name them."""
    Path("job.xlf").write_text(f"<xliff>{files}</xliff>", encoding)
    Path("memory.tmx").write_text(f"<tmx><header/><body>{entries}</body></tmx>", encoding)
    return ["job.xlf", "--memory", "memory.tmx"]


def file(units):
    return f'<file source-language="en" target-language="de"><body>{units}</body></file>'


def unit(source, attributes=""):
    return f"<trans-unit {attributes}><source>{source}</source><target>Ziel</target></trans-unit>\n"


def entry(source, language):
    return (
        f'<tu><tuv xml:lang="en-US"><seg>{source}</seg></tuv>'
        f'<tuv xml:lang="{language}"><seg>{source.replace("w", "ö")}</seg></tuv></tu>\n'
    )


# The largest memory, in UTF-16. Each sentence of the job is an entry with one word in 20 changed.
# A tenth of those entries aren't translated into German.
memory = prose(random.Random(1), 100_000)
entries = "".join(entry(text, "de" if n % 100 else "fr") for n, text in enumerate(memory))
job = [f"<g>new{n}</g> {text.partition(' ')[2]}" for n, text in enumerate(memory[::10])]
files = file("".join(map(unit, job)))
assert new_totals(xml_files(files, entries, "utf-16")) == [0, 180_000, 0, 0, 20_000]


def nested(name, content):
    return f"<{name}>" * 200_000 + content + f"</{name}>" * 200_000


# Elements that are nested deeply, in each place where they're read.
marks = "<seg-source>" + nested("g", '<mrk mtype="seg">three</mrk>') + "</seg-source>"
units = nested("group", unit("one")) + unit(nested("mrk", "two") + nested("ph", "lost"))
units += f"<trans-unit>{marks}</trans-unit>"
assert new_totals(xml_files(file(units), nested("my", ""))) == [0, 0, 0, 0, 3]

# Many attributes, many codes in a segment, and many files.
attributes = " ".join(f'a{n}="1"' for n in range(50_000))
files = file(unit("one<ph>&lt;br&gt;</ph>" * 100_000, attributes)) + file("") * 50_000
assert new_totals(xml_files(files, "")) == [0, 0, 0, 0, 100_000]
