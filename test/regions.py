#!/usr/bin/env -S python3 -B
"""Checks the built program on identical regions, whose usual dictionary is huge."""
import os
import select
import subprocess
import time

from helpers.plain import evaluate, read_report, substitute, write_model
from helpers.samples import pensions, random_weights, rng


def check_ahead(title, rules, totals, values_each):
    state = {name: rng.randint(1, 999) for name in rules}
    began = time.monotonic()
    run = subprocess.run(
        [os.environ["PROGRAM"], "--ahead", "-"],
        input=write_model(rules, totals, state),
        capture_output=True,
        text=True,
        timeout=10,
    )
    print(f"{title}: {len(run.stdout)} bytes in {time.monotonic() - began:.1f} s")
    assert (run.returncode, run.stderr) == (0, "")

    expected = []
    for value in totals.values():
        for _ in range(values_each):
            expected.append(value)
            value = substitute(value, rules)
    dictionary, small_rules, small_totals, small_state, _ = read_report(run.stdout)
    assert list(dictionary.values()) == expected

    # The totals depend on the last rule for each only after all of its variables have been used.
    for _ in range(values_each + 3):
        assert evaluate(small_totals, small_state) == evaluate(totals, state)
        state, small_state = evaluate(rules, state), evaluate(small_rules, small_state)


def check_hint(title, rules, totals):
    began = time.monotonic()
    pipes = dict(stdin=subprocess.PIPE, stdout=subprocess.DEVNULL, stderr=subprocess.PIPE)
    with subprocess.Popen([os.environ["PROGRAM"], "-"], text=True, **pipes) as tool:
        try:
            tool.stdin.write(write_model(rules, totals, {}))
            tool.stdin.close()
            assert select.select([tool.stderr], [], [], 5)[0], f"{title}: no hint in 5 s"
            assert "--ahead" in tool.stderr.readline()
            print(f"{title}: a hint after {time.monotonic() - began:.1f} s")
        finally:
            tool.kill()


check_ahead("two regions", *pensions(), values_each=100)
check_ahead("five regions", *random_weights(), values_each=80)
check_hint("two regions", *pensions())
check_hint("five regions", *random_weights())
