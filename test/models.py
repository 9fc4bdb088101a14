#!/usr/bin/env python3
"""Checks what the built program, $PROGRAM, prints for small and large models.

The arithmetic here is Python's own. A sum is a dict from names to coefficients that aren't 0.
"""
import itertools
import os
import random
import subprocess
import time
from collections import defaultdict
from fractions import Fraction

rng = random.Random(1)


def add_up(terms):
    total = defaultdict(Fraction)
    for name, coefficient in terms:
        total[name] += coefficient
    return {name: coefficient for name, coefficient in total.items() if coefficient}


def substitute(row, definitions):
    return add_up((inner, c * d) for name, c in row.items() for inner, d in definitions[name].items())


def evaluate(rows, state):
    return {name: sum(c * state[x] for x, c in row.items()) for name, row in rows.items()}


def rank(rows):
    found = 0
    while rows := [row for row in rows if row]:
        pivot = rows.pop()
        name, lead = next(iter(pivot.items()))
        rows = [
            substitute({0: 1, 1: -row[name] / lead}, [row, pivot]) if name in row else row
            for row in rows
        ]
        found += 1
    return found


def write_model(rules, totals, start):
    lines = [f"start {name} = {value}" for name, value in start.items()]
    for keyword, rows in ("next", rules), ("watch", totals):
        for name, row in rows.items():
            terms = " + ".join(f"{c} {x}" for x, c in row.items())
            lines.append(f"{keyword} {name} = {terms or 0}")
    return "\n".join(lines)


def read_sum(text):
    row = {}
    for term in text.replace(" - ", " + -").split(" + ") if text != "0" else []:
        number, _, name = term.lstrip("-").rpartition(" ")
        row[name] = Fraction(number or 1) * (-1 if term.startswith("-") else 1)
    return row


def read_report(text):
    """Returns the dictionary, the rules, the totals, the starting values and the irrelevant names."""
    parts = {"#": {}, "next": {}, "watch": {}, "start": {}}
    irrelevant = set()
    for line in text.splitlines():
        if " = " in line:
            keyword, name, _, right = line.split(maxsplit=3)
            parts[keyword][name] = Fraction(right) if keyword == "start" else read_sum(right)
        elif line.startswith("#   "):
            irrelevant.add(line[4:])
    return *parts.values(), irrelevant


def fraction():
    return Fraction(rng.choice([-1, 1]) * rng.randint(1, 9), rng.randint(1, 9))


def half():
    """With only these two coefficients, terms often cancel."""
    return Fraction(rng.choice([-1, 1]), 2)


def plain_names(entries, quantities, totals, letter):
    numbered = (f"{letter}{n}" for n in itertools.count(1))
    unused = (name for name in numbered if name not in {*quantities, *totals})
    known = {name: {name: 1} for name in quantities}
    known |= {name: add_up(row.items()) for name, row in totals.items() if name not in quantities}
    fits = ([name for name, row in known.items() if row == entry] for entry in entries)
    return [names[0] if names else next(unused) for names in fits]


def shrink_and_compare(rules, totals, steps, *options):
    """Runs both models side by side, and returns the smaller one's size and the irrelevant names."""
    state = {name: fraction() for name in rules}
    command = [os.environ["PROGRAM"], *options, "-"]
    report = subprocess.check_output(
        command, input=write_model(rules, totals, state), text=True, timeout=120
    )
    dictionary, small_rules, small_totals, small_state, irrelevant = read_report(report)
    assert rank(list(dictionary.values())) == len(small_rules)
    letter = "y" if "--ahead" in options else "z"
    assert list(dictionary) == plain_names(dictionary.values(), rules, totals, letter), report

    state.update({name: 1000 for name in irrelevant})
    for _ in range(steps):
        assert small_state == evaluate(dictionary, state)
        assert evaluate(small_totals, small_state) == evaluate(totals, state)
        state, small_state = evaluate(rules, state), evaluate(small_rules, small_state)
    return len(small_rules), irrelevant


def random_model(size, terms, coefficient=fraction):
    names = [f"x{i}" for i in range(size)]

    def row():
        return {name: coefficient() for name in rng.sample(names, terms)}

    return {name: row() for name in names}, {f"t{i}": row() for i in range(3)}


def disguised_model(size, core_size):
    """A model whose totals need only `core_size` combinations, which are spread over all of it."""
    rules, _ = random_model(size, min(size, 3))
    core, totals = random_model(core_size, core_size)
    rules.update(core)
    same = {name: {name: 1} for name in rules}
    mixed, unmixed = dict(same), dict(same)
    for name in core:
        others = {other: fraction() for other in rules if other not in core}
        mixed[name] = {name: 1, **others}
        unmixed[name] = {name: 1, **{other: -c for other, c in others.items()}}
    return (
        {name: substitute(substitute(row, rules), mixed) for name, row in unmixed.items()},
        {name: substitute(row, mixed) for name, row in totals.items()},
    )


def related_totals(rules, totals):
    """Totals that are copies, multiples and next values of others, with names that may be taken."""
    rows = list(totals.values())
    for _ in range(4):
        row = rng.choice(rows)
        scale = rng.choice([1, -1, 1 / Fraction(row[min(row)] if row else 1)])
        rows.append(rng.choice([substitute({0: scale}, [row]), substitute(row, rules)]))
    names = ["x0", "x1", "y1", "y3", "z1", "z2", "z4", "t", "u", "scenario", "next", "e1"]
    return rules, dict(zip(rng.sample(names, len(rows)), rng.sample(rows, len(rows))))


def heated_plate(side):
    """Heat spreads over a square. Its top edge, its left edge and its whole are watched."""
    cells = {(r, c): f"p{r}_{c}" for r in range(side) for c in range(side)}
    rules = {
        name: add_up(
            (cells.get((r + dr, c + dc), name), Fraction(1, 5))
            for dr, dc in [(0, 0), (0, 1), (1, 0), (0, -1), (-1, 0)]
        )
        for (r, c), name in cells.items()
    }
    return rules, {
        "top": {cells[0, i]: 1 for i in range(side)},
        "left": {cells[i, 0]: 1 for i in range(side)},
        "whole": {name: 1 for name in rules},
    }


def check_small(rules, totals):
    future, rows = [], list(totals.values())
    for _ in rules:
        future += rows
        rows = [substitute(row, rules) for row in rows]
    expected = rank(future), set(rules).difference(*future)
    for options in [], ["--ahead"]:
        found = shrink_and_compare(rules, totals, 2 * len(rules), *options)
        assert found == expected, (options, write_model(rules, totals, {}))


def check_large(title, model, expected_size=None):
    began = time.monotonic()
    size, _ = shrink_and_compare(*model, steps=3)
    assert expected_size in (None, size), f"{title}: {size} variables"
    print(f"{title}: {len(model[0])} to {size}, checked in {time.monotonic() - began:.1f} s")


if __name__ == "__main__":
    for _ in range(100):
        check_small(*random_model(rng.randint(2, 9), rng.randint(1, 2), half))
        check_small(*disguised_model(rng.randint(4, 7), rng.randint(1, 4)))

    # The plate needs the sum of each row and each column, of which one follows from the others.
    check_large("plate", heated_plate(30), 59)
    check_large("disguised", disguised_model(600, 20), 20)
    check_large("dense", random_model(300, 300), 300)
    check_large("sparse", random_model(500, 3))

    for _ in range(200):
        check_small(*related_totals(*disguised_model(rng.randint(4, 7), rng.randint(1, 4))))
