#!/usr/bin/env -S python3 -B
"""Checks the tables that the built program prints, against Python's own arithmetic."""
import itertools
from fractions import Fraction

from helpers.plain import csv, evaluate, plain_rows, read_report, write_model
from helpers.program import output
from helpers.samples import disguised_model, fraction, half, probed_plate, random_model
from helpers.samples import random_weights, related_totals, rng


def decimal_value():
    """These often round from an exact half, or up to the next power of ten."""
    figures = "".join(rng.choices("0599", k=rng.randint(1, 5)))
    return Fraction(f"{rng.choice('+-')}{figures}e{rng.randint(-10, 6)}")


def random_scenarios(state, count):
    """Returns a table as a spreadsheet might save it, and each scenario's whole start."""
    columns = rng.sample(list(state), rng.randint(0, len(state)))
    rows, starts = [["scenario", *columns]], {}
    for name in rng.sample([f"year {i}" for i in range(count)], count):
        changes = {column: fraction() for column in columns if rng.random() < 0.7}
        rows.append([name, *(changes.get(column, "") for column in columns)])
        starts[name] = {**state, **changes}
    wrappers = ["{}", '"{}"', " {} ", ' " {} " ']
    lines = [",".join(rng.choice(wrappers).format(cell) for cell in row) for row in rows]
    return rng.choice(["", "\ufeff"]) + rng.choice(["\n", "\r\n", "\n\n"]).join(lines), starts


def check_translation(form, options, model, table, starts, expected_run):
    smaller, translated = output(form, model), output(form, model, table)
    dictionary = read_report(smaller)[0]
    rows = ([name, *map(str, evaluate(dictionary, each).values())] for name, each in starts.items())
    assert translated == csv(["scenario", *dictionary], *rows), (form, model, table)
    assert output(options, smaller, translated) == expected_run, (form, options, model, table)


def check_mixed_forms(options, model, table, expected_run):
    """A translation that's run on the other form is refused, or else gives the right totals."""
    for translated, shrunk in itertools.permutations([[], ["--ahead"]]):
        smaller, small_table = output(shrunk, model), output(translated, model, table)
        if set(small_table.split("\n")[0].split(",")[1:]) <= set(read_report(smaller)[0]):
            assert output(options, smaller, small_table) == expected_run, (translated, model, table)
        else:
            assert output(options, smaller, small_table, exit_code=1) == ""


def check_small(rules, totals):
    state = {name: rng.choice([fraction, decimal_value])() for name in rules}
    last, interval = rng.randint(0, 30), rng.randint(1, 5)
    digits = rng.choice([None, 1, 2, 3, 12, 1000])
    options = [f"--run={last}", f"--every={interval}", f"--digits={digits}" if digits else "--exact"]
    expected = csv(["step", *totals], *plain_rows(rules, totals, state, last, interval, digits))
    model = write_model(rules, totals, state)
    assert output(options, model) == expected, (options, model)

    table, starts = random_scenarios(state, rng.randint(1, 3))
    expected = csv(["scenario", "step", *totals])
    for name, start in starts.items():
        rows = plain_rows(rules, totals, start, last, interval, digits)
        expected += csv(*([name, *row] for row in rows))
    assert output(options, model, table) == expected, (options, model, table)
    for form in [], ["--ahead"]:
        check_translation(form, options, model, table, starts, expected)
    check_mixed_forms(options, model, table, expected)


def check_rounding(digits):
    rules, totals = {"a": {"a": -10}}, {f"t{i}": {"a": decimal_value()} for i in range(500)}
    expected = csv(["step", *totals], *plain_rows(rules, totals, {"a": 1}, 3, digits=digits))
    assert output(["--run=3", f"--digits={digits}"], write_model(rules, totals, {"a": 1})) == expected


def check_large(rules, totals):
    state = {name: fraction() for name in rules}
    model = write_model(rules, totals, state)
    scenarios, starts = random_scenarios(state, 2)
    options = ["--run=300", "--every=7", "--exact"]
    expected = output(options, model, scenarios)
    check_translation(["--ahead"], options, model, scenarios, starts, expected)


for _ in range(100):
    check_small(*random_model(rng.randint(2, 9), rng.randint(1, 2), half))
    check_small(*disguised_model(rng.randint(4, 7), rng.randint(1, 4)))

for digits in 1, 2, 3, 4, 12:
    check_rounding(digits)

check_large(*probed_plate())
check_large(*random_weights())

for _ in range(100):
    check_small(*related_totals(*disguised_model(rng.randint(4, 7), rng.randint(1, 4))))
