#!/usr/bin/env python3
"""Checks that the built program, $PROGRAM, doesn't take minutes over a short run."""
import os
import resource
import subprocess
import tempfile
import time

MAX_CPU_SECONDS = 15


def timed_rows(title, options, model, table=None):
    """Returns the cells of each row after the heading."""
    began = time.monotonic()
    with tempfile.NamedTemporaryFile(buffering=0) as file:
        if table:
            file.write("\n".join(table).encode())
            options = [*options, "--starts", file.name]
        run = subprocess.run(
            [os.environ["PROGRAM"], *options, "-"],
            input="\n".join(model),
            stdout=subprocess.PIPE,
            text=True,
            preexec_fn=lambda: resource.setrlimit(resource.RLIMIT_CPU, (MAX_CPU_SECONDS,) * 2),
        )
    assert run.returncode == 0, f"{title}: ended with {run.returncode}, where -9 is out of time"
    print(f"{title}: {time.monotonic() - began:.1f} s", flush=True)
    return [line.split(",") for line in run.stdout.splitlines()[1:]]


def watch_total(size):
    return ["watch total = " + " + ".join(f"x{i}" for i in range(size))]


def ring(size):
    return [f"next x{i} = x{(i + 1) % size}/2" for i in range(size)]


def towns(size):
    def trade(i, j):
        distance = 10 + (i * i * j * j + i + j) ** 0.5
        return f" + x{j}/{distance} - x{i}/{distance}" if i != j else ""

    return [f"next x{i} = x{i}" + "".join(trade(i, j) for j in range(size)) for i in range(size)]


def check_sweep(title, model, count):
    table = ["scenario,x0", *(f"s{i},{i}" for i in range(count))]
    rows = timed_rows(title, ["--run=0"], model, table)
    assert rows == [[f"s{i}", "0", str(i)] for i in range(count)]


check_sweep("ring", ring(1000) + ["watch x0"], 20_000)
check_sweep("towns", towns(300) + watch_total(300), 30)
