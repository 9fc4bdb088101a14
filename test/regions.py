#!/usr/bin/env python3
"""Checks the built program, $PROGRAM, on identical regions, whose usual dictionary is huge."""
import os
import random
import select
import subprocess
import sys
import time
from fractions import Fraction

sys.dont_write_bytecode = True
from models import evaluate, read_report, substitute, write_model

rng = random.Random(1)


def regions(count, ages):
    rules = {}
    for region in range(count):
        groups = [f"r{region}_{age}" for age in range(ages)]
        rules[groups[0]] = dict.fromkeys(groups[ages // 5 : 2 * ages // 5], Fraction(1, 20))
        for age in range(ages - 1):
            rules[groups[age + 1]] = {groups[age]: Fraction(999 - age, 1000)}
    return rules


def pensions():
    paid = [f"r0_{age}" for age in range(60, 100)] + [f"r1_{age}" for age in range(65, 100)]
    return regions(2, 100), {"paid": dict.fromkeys(paid, 1)}


def random_weights():
    rules = regions(5, 80)
    return rules, {f"t{i}": {name: rng.randint(1, 99) for name in rules} for i in range(3)}


def check_ahead(title, rules, totals, values_each):
    state = {name: rng.randint(1, 999) for name in rules}
    began = time.monotonic()
    run = subprocess.run(
        [os.environ["PROGRAM"], "--ahead", "-"],
        input=write_model(rules, totals, state),
        capture_output=True,
        text=True,
        timeout=10,
    )
    print(f"{title}: {len(run.stdout)} bytes in {time.monotonic() - began:.1f} s")
    assert (run.returncode, run.stderr) == (0, "")

    expected = []
    for value in totals.values():
        for _ in range(values_each):
            expected.append(value)
            value = substitute(value, rules)
    dictionary, small_rules, small_totals, small_state, _ = read_report(run.stdout)
    assert list(dictionary.values()) == expected

    # The totals depend on the last rule for each only after all of its variables have been used.
    for _ in range(values_each + 3):
        assert evaluate(small_totals, small_state) == evaluate(totals, state)
        state, small_state = evaluate(rules, state), evaluate(small_rules, small_state)


def check_hint(title, rules, totals):
    began = time.monotonic()
    pipes = dict(stdin=subprocess.PIPE, stdout=subprocess.DEVNULL, stderr=subprocess.PIPE)
    with subprocess.Popen([os.environ["PROGRAM"], "-"], text=True, **pipes) as tool:
        try:
            tool.stdin.write(write_model(rules, totals, {}))
            tool.stdin.close()
            assert select.select([tool.stderr], [], [], 5)[0], f"{title}: no hint in 5 s"
            assert "--ahead" in tool.stderr.readline()
            print(f"{title}: a hint after {time.monotonic() - began:.1f} s")
        finally:
            tool.kill()


if __name__ == "__main__":
    check_ahead("two regions", *pensions(), values_each=100)
    check_ahead("five regions", *random_weights(), values_each=80)
    check_hint("two regions", *pensions())
    check_hint("five regions", *random_weights())
