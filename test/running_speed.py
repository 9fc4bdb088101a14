#!/usr/bin/env -S python3 -B
"""Checks that the built program doesn't take minutes over a short run."""
import decimal
import itertools
from fractions import Fraction

from helpers.plain import csv, plain_rows, write_model
from helpers.program import cpu_limit, output, timed
from helpers.samples import fraction, probed_plate, random_weights, rng, trading_towns

MAX_CPU_SECONDS = 15
TWELVE_DIGITS = decimal.Context(prec=12)

decimal.getcontext().prec = 60


def timed_rows(title, options, model, table=()):
    """Returns the cells of each row after the heading."""
    with timed(title):
        printed = output(options, "\n".join(model), "\n".join(table), **cpu_limit(MAX_CPU_SECONDS))
    return [line.split(",") for line in printed.splitlines()[1:]]


def watch_total(size):
    return ["watch total = " + " + ".join(f"x{i}" for i in range(size))]


def ring(size):
    return [f"next x{i} = x{(i + 1) % size}/2" for i in range(size)]


def towns(size):
    return trading_towns(size, lambda i, j: 10 + (i * i * j * j + i + j) ** 0.5)


def mixing(size):
    share = "".join(f" + x{j}/{2 * size}" for j in range(size))
    return [f"next x{i} = 0{share}" for i in range(size)]


def check_sweep(title, model, count):
    table = ["scenario,x0", *(f"s{i},{i}" for i in range(count))]
    rows = timed_rows(title, ["--run=0"], model, table)
    assert rows == [[f"s{i}", "0", str(i)] for i in range(count)]


def check_scenarios(rules, size, kept, count, last_step):
    """A scenario costs only its start and its steps, however long the model takes to get ready.

    Each step keeps the same share of the total. With no last step, the scenarios are translated.
    """
    model = rules(size) + watch_total(size) + [f"start x{i} = {i}.25" for i in range(size)]
    table = ["scenario,x0", *(f"s{i},{i}/7" for i in range(count))]
    others = sum(i + Fraction(1, 4) for i in range(1, size))
    totals = {f"s{i}": others + Fraction(i, 7) for i in range(count)}
    if last_step is None:
        options, expected = [], [[name, str(total)] for name, total in totals.items()]
    else:
        options = [f"--run={last_step}", "--exact"]
        steps = itertools.product(totals, range(last_step + 1))
        expected = [[name, str(step), str(totals[name] * kept**step)] for name, step in steps]

    title = f"{count} scenarios of {rules.__name__}, {options}"
    assert timed_rows(title, options, model, table) == expected


def check_decays(title, lifetimes, last_step, interval, is_total):
    size = len(lifetimes)
    model = [f"next x{i} = x{i} - x{i}/{lifetime}" for i, lifetime in enumerate(lifetimes)]
    model += [f"start x{i} = 1" for i in range(size)]
    model += watch_total(size) if is_total else [f"watch x{i}" for i in range(size)]
    rows = timed_rows(title, [f"--run={last_step}", f"--every={interval}"], model)

    values = [(1 - 1 / decimal.Decimal(str(lifetime))) ** last_step for lifetime in lifetimes]
    expected = [sum(values)] if is_total else values
    assert len(rows) == last_step // interval + 1
    assert list(map(decimal.Decimal, rows[-1][1:])) == list(map(TWELVE_DIGITS.plus, expected))


DIVISORS = {
    "whole divisors": lambda: rng.randrange(5, 1000),
    "a float's digits": lambda: rng.uniform(5, 20),
    "powers of ten": lambda: 10 ** rng.randint(1, 16),
}

TOTALS = {
    "each": lambda names: [[name] for name in names],
    "overlapping pairs": lambda names: list(zip(names, names[1:])),
    "all": lambda names: [names],
    "each and all": lambda names: [names, *([name] for name in names)],
}


def check_parts(divisors, watched, last_step, interval):
    """Parts of a model that no rule links don't slow each other down, however they're watched.

    Each part is a few tanks that drain into each other, and the parts' lines are mixed together.
    """
    names = [f"x{i}" for i in range(300)]
    left, flows = rng.sample(names, len(names)), []
    while left:
        part = [left.pop() for _ in range(min(rng.randint(1, 3), len(left)))]
        flows += [(source, rng.choice(part), DIVISORS[divisors]()) for source in part]

    state = {name: decimal.Decimal(rng.randint(1, 9999)) / 100 for name in names}
    totals = TOTALS[watched](names)
    terms = {name: [name] for name in names}
    for source, target, divisor in flows:
        terms[source].append(f"-{source}/{divisor}")
        terms[target].append(f"0.5 {source}/{divisor}")
    model = [f"next {name} = {' + '.join(terms[name])}" for name in names]
    model += [f"start {name} = {value}" for name, value in state.items()]
    model += [f"watch t{i} = {' + '.join(total)}" for i, total in enumerate(totals)]
    options = [f"--run={last_step}", f"--every={interval}"]
    rows = timed_rows(f"parts with {divisors}, watching {watched}, {options}", options, model)

    for _ in range(last_step):
        before = dict(state)
        for source, target, divisor in flows:
            amount = before[source] / decimal.Decimal(str(divisor))
            state[source] -= amount
            state[target] += amount / 2
    expected = [TWELVE_DIGITS.plus(sum(state[name] for name in total)) for total in totals]
    assert list(map(decimal.Decimal, rows[-1][1:])) == expected


def thousand_steps(title, model):
    with timed(f"{title}, 1,000 steps"):
        return output(["--run=1000"], model, timeout=10)


def check_long_run(title, rules, totals):
    """A long run is quick, for the model as it's given and as it's shrunk by --ahead."""
    state = {name: fraction() for name in rules}
    model = write_model(rules, totals, state)
    table = thousand_steps(title, model)
    assert table.startswith(csv(["step", *totals], *plain_rows(rules, totals, state, 20)))
    assert table.count("\n") == 1002
    assert thousand_steps(f"{title}, ahead", output(["--ahead"], model)) == table


for last_step in None, 0, 2:
    check_scenarios(ring, 2000, Fraction(1, 2), 3000, last_step)
    check_scenarios(mixing, 300, Fraction(1, 2), 300 if last_step else 20_000, last_step)

# The towns' steps are slow, as README.md says.
for last_step in None, 0:
    check_scenarios(towns, 120, 1, 1000, last_step)

check_sweep("ring", ring(1000) + ["watch x0"], 20_000)
check_sweep("towns", towns(300) + watch_total(300), 30)

for divisors, watched in itertools.product(DIVISORS, TOTALS):
    check_parts(divisors, watched, 200, 50 if "all" in watched else 1)

# Here it's sharing one denominator that keeps the rows quick.
check_parts("powers of ten", "all", 600, 1)

ROOTS = [n**0.5 for n in range(5, 305)]
check_decays("square roots", ROOTS, 200, 1, is_total=False)
check_decays("whole lifetimes", range(5, 305), 1000, 1, is_total=False)
check_decays("the total of the square roots", ROOTS, 200, 200, is_total=True)

check_long_run("plate", *probed_plate())
check_long_run("five regions", *random_weights())
