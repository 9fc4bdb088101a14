#!/usr/bin/env -S python3 -B
"""Checks that the built program doesn't take minutes to find a short answer.

The models have hundreds of quantities, and their numbers are as long as a float's. They differ in
how many terms a rule has, and in which of the numbers share a denominator.
"""
import functools
import itertools
import math
import multiprocessing
from fractions import Fraction

from helpers.plain import read_report
from helpers.program import cpu_limit, output, timed
from helpers.samples import rng, trading_towns

NAMES = [f"x{i}" for i in range(300)]
MAX_CPU_SECONDS = 40


@functools.cache
def number_for(*_key):
    return rng.randrange(10**15, 10**16)


RATES = {
    "decimal rates": lambda source, target: Fraction(number_for(source, target), 10**19),
    "a divisor for each source": lambda source, _: Fraction(10**12, number_for(source)),
    "a divisor for each target": lambda _, target: Fraction(10**12, number_for(target)),
    "a divisor for each flow": lambda source, target: Fraction(10**12, number_for(source, target)),
}

WEIGHTS = {
    "a plain sum": lambda _: Fraction(1),
    "decimal weights": lambda name: Fraction(number_for(name, "weight"), 10**15),
    "a divisor for each weight": lambda name: Fraction(10**15, number_for(name, "weight")),
}


def shrink(title, lines):
    with timed(title):
        report = output([], "\n".join(lines), **cpu_limit(MAX_CPU_SECONDS))
    return read_report(report)


def check_flows(target_count, rates, weights):
    """Whatever leaves one quantity reaches another, so the weighted total never changes."""
    weight = {name: WEIGHTS[weights](name) for name in NAMES}
    terms = {name: [name] for name in NAMES}
    for source in NAMES:
        for target in rng.sample(NAMES, target_count):
            rate = RATES[rates](source, target)
            terms[source].append(f"{-rate} {source}")
            terms[target].append(f"{rate * weight[source] / weight[target]} {source}")

    lines = [f"next {name} = {' + '.join(terms[name])}" for name in NAMES]
    lines.append("watch total = " + " + ".join(f"{weight[name]} {name}" for name in NAMES))
    dictionary, rules, *_ = shrink(f"{target_count} flows each, {rates}, {weights}", lines)
    variable = "total" if weight["x0"] == 1 else "z1"
    assert dictionary == {variable: {name: weight[name] / weight["x0"] for name in NAMES}}
    assert rules == {variable: {variable: 1}}


def check_towns():
    places = [(rng.uniform(0, 9999), rng.uniform(0, 9999)) for _ in NAMES]
    trade = trading_towns(len(NAMES), lambda i, j: math.dist(places[i], places[j]))
    _, rules, *_ = shrink("towns", ["watch total = " + " + ".join(NAMES), *trade])
    assert rules == {"total": {"total": 1}}


def check_regions():
    """Every quantity drives a flow inside each region, so no region's total ever changes."""
    regions = {f"t{i}": NAMES[i::50] for i in range(50)}
    terms = {name: [name] for name in NAMES}
    for driver, members in itertools.product(NAMES, regions.values()):
        for source, target in zip(members[::2], members[1::2]):
            flow = f"{driver}/{number_for(driver, source)}"
            terms[source].append(f"-{flow}")
            terms[target].append(flow)

    lines = [f"next {name} = {' + '.join(terms[name])}" for name in NAMES]
    lines += [f"watch {total} = {' + '.join(members)}" for total, members in regions.items()]
    dictionary, rules, *_ = shrink("regions", lines)
    assert list(dictionary.values()) == [dict.fromkeys(each, 1) for each in regions.values()]
    assert rules == {name: {name: 1} for name in dictionary}


if __name__ == "__main__":
    # With a new process for each, a model's numbers don't depend on which ones ran before it.
    with multiprocessing.Pool(3, maxtasksperchild=1) as pool:
        kinds = itertools.product([3, 30, len(NAMES)], RATES, WEIGHTS)
        pool.starmap(check_flows, kinds, chunksize=1)

    check_towns()
    check_regions()
