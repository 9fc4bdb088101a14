#!/usr/bin/env -S python3 -B
"""Checks the built program on identical regions, whose usual dictionary is huge."""
import select
import subprocess

from helpers.plain import evaluate, read_report, substitute, write_model
from helpers.program import run, start, timed
from helpers.samples import pensions, random_weights, rng


def check_ahead(title, rules, totals, values_each):
    state = {name: rng.randint(1, 999) for name in rules}
    model = write_model(rules, totals, state)
    with timed(title):
        ended = run(["--ahead", "-"], model, timeout=10)
    assert (ended.returncode, ended.stderr) == (0, b"")

    expected = []
    for value in totals.values():
        for _ in range(values_each):
            expected.append(value)
            value = substitute(value, rules)
    dictionary, small_rules, small_totals, small_state, _ = read_report(ended.stdout.decode())
    assert list(dictionary.values()) == expected

    # The totals depend on the last rule for each only after all of its variables have been used.
    for _ in range(values_each + 3):
        assert evaluate(small_totals, small_state) == evaluate(totals, state)
        state, small_state = evaluate(rules, state), evaluate(small_rules, small_state)


def check_hint(title, rules, totals):
    model = write_model(rules, totals, {})
    with timed(f"{title}, until the hint"), start([], model, stdout=subprocess.DEVNULL) as tool:
        try:
            assert select.select([tool.stderr], [], [], 5)[0], f"{title}: no hint in 5 s"
            assert b"--ahead" in tool.stderr.readline()
        finally:
            tool.kill()


check_ahead("two regions", *pensions(), values_each=100)
check_ahead("five regions", *random_weights(), values_each=80)
check_hint("two regions", *pensions())
check_hint("five regions", *random_weights())
