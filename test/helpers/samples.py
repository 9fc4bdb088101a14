"""Models that several scripts use. Most are their rules and their totals, as dicts of sums."""
import random
from fractions import Fraction

from helpers.plain import add_up, substitute

rng = random.Random(1)


def fraction():
    return Fraction(rng.choice([-1, 1]) * rng.randint(1, 9), rng.randint(1, 9))


def half():
    """With only these two coefficients, terms often cancel."""
    return Fraction(rng.choice([-1, 1]), 2)


def random_model(size, terms, coefficient=fraction):
    names = [f"x{i}" for i in range(size)]

    def row():
        return {name: coefficient() for name in rng.sample(names, terms)}

    return {name: row() for name in names}, {f"t{i}": row() for i in range(3)}


def disguised_model(size, core_size):
    """A model whose totals need only `core_size` combinations, which are spread over all of it."""
    rules, _ = random_model(size, min(size, 3))
    core, totals = random_model(core_size, core_size)
    rules.update(core)
    same = {name: {name: 1} for name in rules}
    mixed, unmixed = dict(same), dict(same)
    for name in core:
        others = {other: fraction() for other in rules if other not in core}
        mixed[name] = {name: 1, **others}
        unmixed[name] = {name: 1, **{other: -c for other, c in others.items()}}
    return (
        {name: substitute(substitute(row, rules), mixed) for name, row in unmixed.items()},
        {name: substitute(row, mixed) for name, row in totals.items()},
    )


def related_totals(rules, totals):
    """Totals that are copies, multiples and next values of others, with names that may be taken."""
    rows = list(totals.values())
    for _ in range(4):
        row = rng.choice(rows)
        scale = rng.choice([1, -1, 1 / Fraction(row[min(row)] if row else 1)])
        rows.append(rng.choice([substitute({0: scale}, [row]), substitute(row, rules)]))
    names = ["x0", "x1", "y1", "y3", "z1", "z2", "z4", "t", "u", "scenario", "next", "e1"]
    return rules, dict(zip(rng.sample(names, len(rows)), rng.sample(rows, len(rows))))


def heated_plate(side):
    """Heat spreads over a square. Its top edge, its left edge and its whole are watched."""
    cells = {(r, c): f"p{r}_{c}" for r in range(side) for c in range(side)}
    rules = {
        name: add_up(
            (cells.get((r + dr, c + dc), name), Fraction(1, 5))
            for dr, dc in [(0, 0), (0, 1), (1, 0), (0, -1), (-1, 0)]
        )
        for (r, c), name in cells.items()
    }
    return rules, {
        "top": {cells[0, i]: 1 for i in range(side)},
        "left": {cells[i, 0]: 1 for i in range(side)},
        "whole": {name: 1 for name in rules},
    }


def regions(count, ages):
    rules = {}
    for region in range(count):
        groups = [f"r{region}_{age}" for age in range(ages)]
        rules[groups[0]] = dict.fromkeys(groups[ages // 5 : 2 * ages // 5], Fraction(1, 20))
        for age in range(ages - 1):
            rules[groups[age + 1]] = {groups[age]: Fraction(999 - age, 1000)}
    return rules


def pensions():
    paid = [f"r0_{age}" for age in range(60, 100)] + [f"r1_{age}" for age in range(65, 100)]
    return regions(2, 100), {"paid": dict.fromkeys(paid, 1)}


def random_weights():
    rules = regions(5, 80)
    return rules, {f"t{i}": {name: rng.randint(1, 99) for name in rules} for i in range(3)}


def probed_plate():
    return heated_plate(20)[0], {"probe": {"p2_7": 1}}


def trading_towns(size, distance):
    """Each two towns trade at a rate of one over their distance.

    This returns the rules as lines of text, since they'd be slow to add up as fractions.
    """

    def trade(i, j):
        return f" + x{j}/{distance(i, j)} - x{i}/{distance(i, j)}" if i != j else ""

    return [f"next x{i} = x{i}" + "".join(trade(i, j) for j in range(size)) for i in range(size)]
