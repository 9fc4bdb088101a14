#!/usr/bin/env -S python3 -B
"""Checks the smaller models that the built program prints, against Python's own arithmetic."""
import itertools

from helpers.plain import add_up, evaluate, rank, read_report, substitute, write_model
from helpers.program import output, timed
from helpers.samples import disguised_model, fraction, half, heated_plate, random_model
from helpers.samples import related_totals, rng


def plain_names(entries, quantities, totals, letter):
    numbered = (f"{letter}{n}" for n in itertools.count(1))
    unused = (name for name in numbered if name not in {*quantities, *totals})
    known = {name: {name: 1} for name in quantities}
    known |= {name: add_up(row.items()) for name, row in totals.items() if name not in quantities}
    fits = ([name for name, row in known.items() if row == entry] for entry in entries)
    return [names[0] if names else next(unused) for names in fits]


def shrink_and_compare(rules, totals, steps, *options):
    """Runs both models side by side, and returns the smaller one's size and the irrelevant names."""
    state = {name: fraction() for name in rules}
    report = output(options, write_model(rules, totals, state))
    dictionary, small_rules, small_totals, small_state, irrelevant = read_report(report)
    assert rank(list(dictionary.values())) == len(small_rules)
    letter = "y" if "--ahead" in options else "z"
    assert list(dictionary) == plain_names(dictionary.values(), rules, totals, letter), report

    state.update({name: 1000 for name in irrelevant})
    for _ in range(steps):
        assert small_state == evaluate(dictionary, state)
        assert evaluate(small_totals, small_state) == evaluate(totals, state)
        state, small_state = evaluate(rules, state), evaluate(small_rules, small_state)
    return len(small_rules), irrelevant


def check_small(rules, totals):
    future, rows = [], list(totals.values())
    for _ in rules:
        future += rows
        rows = [substitute(row, rules) for row in rows]
    expected = rank(future), set(rules).difference(*future)
    for options in [], ["--ahead"]:
        found = shrink_and_compare(rules, totals, 2 * len(rules), *options)
        assert found == expected, (options, write_model(rules, totals, {}))


def check_large(title, model, expected_size=None):
    with timed(title):
        size, _ = shrink_and_compare(*model, steps=3)
    assert expected_size in (None, size), f"{title}: {size} variables"


for _ in range(100):
    check_small(*random_model(rng.randint(2, 9), rng.randint(1, 2), half))
    check_small(*disguised_model(rng.randint(4, 7), rng.randint(1, 4)))

# The plate needs the sum of each row and each column, of which one follows from the others.
check_large("plate", heated_plate(30), 59)
check_large("disguised", disguised_model(600, 20), 20)
check_large("dense", random_model(300, 300), 300)
check_large("sparse", random_model(500, 3))

for _ in range(200):
    check_small(*related_totals(*disguised_model(rng.randint(4, 7), rng.randint(1, 4))))
