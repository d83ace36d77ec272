#!/usr/bin/env python3
"""Whatever form a job's lines fill in with six numbers, it's not many times slower than prose."""

import itertools
import random

from helpers import plain_files, prose, seconds

LINES = 20_000

rng = random.Random(1)
limit = 20 * seconds(plain_files(prose(rng, LINES)))

# A number may stand alone, or have a label or a unit, and a line may begin with fixed words.
for field in ["{{}}", "label{} {{}}", "{{}} mm"]:
    for heading, below in itertools.product([0, 12], [10, 60]):
        form = " ".join([f"w{n}" for n in range(heading)] + [field.format(n) for n in range(6)])
        print(f"{form}, below {below}", flush=True)
        job = [form.format(*rng.choices(range(below), k=6)) for _ in range(LINES)]
        seconds(plain_files(job), limit)
