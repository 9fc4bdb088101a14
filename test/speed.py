#!/usr/bin/env python3
"""Checks that the built program, $PROGRAM, doesn't take minutes to find a short answer."""
import math
import os
import random
import subprocess

rng = random.Random(1)

# Each two of 300 towns trade at a rate of one over their distance, so the total never changes.
towns = {f"x{i}": (rng.uniform(0, 9999), rng.uniform(0, 9999)) for i in range(300)}
lines = ["watch total = " + " + ".join(towns)]
for a in towns:
    distances = {b: math.dist(towns[a], towns[b]) for b in towns if b != a}
    lines.append(f"next {a} = {a}" + "".join(f" + {b}/{d} - {a}/{d}" for b, d in distances.items()))

report = subprocess.check_output(
    [os.environ["PROGRAM"], "-"], input="\n".join(lines), text=True, timeout=60
)
assert "\n# Rules\nnext z1 = z1\n\n" in report
