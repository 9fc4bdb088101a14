"""Plain versions of the program's arithmetic and formats, in Python's own fractions.

A sum is a dict from names to coefficients that aren't 0.
"""
import decimal
from collections import defaultdict
from fractions import Fraction


def add_up(terms):
    total = defaultdict(Fraction)
    for name, coefficient in terms:
        total[name] += coefficient
    return {name: coefficient for name, coefficient in total.items() if coefficient}


def substitute(row, definitions):
    return add_up((inner, c * d) for name, c in row.items() for inner, d in definitions[name].items())


def evaluate(rows, state):
    return {name: sum(c * state[x] for x, c in row.items()) for name, row in rows.items()}


def rank(rows):
    found = 0
    while rows := [row for row in rows if row]:
        pivot = rows.pop()
        name, lead = next(iter(pivot.items()))
        rows = [
            substitute({0: 1, 1: -row[name] / lead}, [row, pivot]) if name in row else row
            for row in rows
        ]
        found += 1
    return found


def write_model(rules, totals, start):
    lines = [f"start {name} = {value}" for name, value in start.items()]
    for keyword, rows in ("next", rules), ("watch", totals):
        for name, row in rows.items():
            terms = " + ".join(f"{c} {x}" for x, c in row.items())
            lines.append(f"{keyword} {name} = {terms or 0}")
    return "\n".join(lines)


def read_sum(text):
    row = {}
    for term in text.replace(" - ", " + -").split(" + ") if text != "0" else []:
        number, _, name = term.lstrip("-").rpartition(" ")
        row[name] = Fraction(number or 1) * (-1 if term.startswith("-") else 1)
    return row


def read_report(text):
    """Returns the dictionary, the rules, the totals, the starting values and the irrelevant names."""
    parts = {"#": {}, "next": {}, "watch": {}, "start": {}}
    irrelevant = set()
    for line in text.splitlines():
        if " = " in line:
            keyword, name, _, right = line.split(maxsplit=3)
            parts[keyword][name] = Fraction(right) if keyword == "start" else read_sum(right)
        elif line.startswith("#   "):
            irrelevant.add(line[4:])
    return *parts.values(), irrelevant


def rounded(value, digits):
    context = decimal.Context(prec=digits, rounding=decimal.ROUND_HALF_EVEN)
    number = context.divide(value.numerator, value.denominator).normalize(context)
    is_plain = number == 0 or decimal.Decimal("0.0001") <= number.copy_abs() < 10**digits
    return format(number, "f" if is_plain else "e").replace("e+", "e")


def plain_rows(rules, totals, state, last, interval=1, digits=12):
    kept = {*range(0, last, interval), last}
    for step in range(last + 1):
        if step in kept:
            values = map(Fraction, evaluate(totals, state).values())
            yield [str(step), *(rounded(each, digits) if digits else str(each) for each in values)]
        state = evaluate(rules, state)


def csv(*rows):
    return "".join(",".join(row) + "\n" for row in rows)
