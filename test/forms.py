#!/usr/bin/env python3
"""Whatever form a job's lines fill in with six numbers, it's not many times slower than prose."""

import itertools
import os
import random
import subprocess
import time
from pathlib import Path

LINES = 20_000

rng = random.Random(1)


def seconds(job, limit):
    Path("job").write_text("\n".join(job))
    command = [os.environ["PROGRAM"], "job", "--rate", "0.1"]
    start = time.monotonic()
    subprocess.run(command, stdout=subprocess.DEVNULL, check=True, timeout=limit)
    return time.monotonic() - start


vocabulary = [f"w{rank}" for rank in range(30_000)]
weights = list(itertools.accumulate(1 / rank for rank in range(1, 30_001)))
prose = (" ".join(rng.choices(vocabulary, cum_weights=weights, k=20)) for _ in range(LINES))
limit = 20 * seconds(prose, 120)

# A number may stand alone, or have a label or a unit, and a line may begin with fixed words.
for field in ["{{}}", "label{} {{}}", "{{}} mm"]:
    for heading, below in itertools.product([0, 12], [10, 60]):
        form = " ".join(vocabulary[:heading] + [field.format(n) for n in range(6)])
        print(f"{form}, below {below}", flush=True)
        seconds((form.format(*rng.choices(range(below), k=6)) for _ in range(LINES)), limit)
