#!/usr/bin/env -S python3 -B
"""Checks that the built program and a second reader agree on slightly damaged tables."""
import random
import re
from fractions import Fraction

from helpers.program import run, saved

MODEL = "next a = a\nnext b = b\nwatch a\nwatch b\nstart a = 1\nstart b = 2"
START = {"a": 1, "b": 2}
TABLE = '\ufeff,\nscenario,"b", a\r\ns,-7/3," 2.5e-1"\n\n"s1" ,,10\n"", ,\nt,,\n'
DAMAGE = [*'",\n\r\t #./e-+01abs', "\0", "\f", "\x7f", "\x85", "\xa0", "\u2212", "\ufeff", "", "", ""]

TEXT = r'([^,"\x00-\x1f\x7f-\x9f]*?)'
CELL = rf'[ \t]*("?)[ \t]*{TEXT}[ \t]*\1[ \t]*'
NUMBER = r"((?:[0-9]+\.?[0-9]*|\.[0-9]+)(?:[eE][-+]?[0-9]{1,4})?)"
VALUE = rf"([-+]?) *{NUMBER}(?: */ *{NUMBER})?"

rng = random.Random(1)


class Mistake(Exception):
    pass


def need(condition):
    if not condition:
        raise Mistake
    return condition


def read_value(cell):
    sign, dividend, divisor = need(re.fullmatch(VALUE, cell)).groups()
    return Fraction(sign + dividend) / need(Fraction(divisor or 1))


def plain_run(table):
    lines = re.split("\r?\n", table.removeprefix("\ufeff"))
    rows = [[need(re.fullmatch(CELL, cell))[2] for cell in line.split(",")] for line in lines]
    rows = [row for row in rows if any(row)]
    need(len(rows) > 1 and all(len(row) == len(rows[0]) for row in rows))
    (first, *columns), names = rows[0], [row[0] for row in rows[1:]]
    need(first == "scenario" and len(START.keys() & columns) == len(columns))
    need(all(names) and len(set(names)) == len(names))

    output = "scenario,step,a,b\n"
    for name, *cells in rows[1:]:
        start = START | {column: read_value(cell) for column, cell in zip(columns, cells) if cell}
        output += f"{name},0,{start['a']},{start['b']}\n"
    return output


def check(table, model_file):
    ended = run(["--run=0", "--exact", "--starts", "-", model_file], table, timeout=60)
    try:
        expected = 0, plain_run(table)
    except Mistake:
        expected = 1, ""
        assert ended.stderr.startswith(b"shrink: standard input: "), (table, ended)
    assert (ended.returncode, ended.stdout.decode()) == expected, (table, ended)
    return ended.returncode


with saved(MODEL) as model_file:
    refused = 0
    for _ in range(2000):
        table = TABLE
        for _ in range(rng.randint(1, 2)):
            at = rng.randint(0, len(table))
            table = table[:at] + rng.choice(DAMAGE) + table[at + rng.randint(0, 1) :]
        refused += check(table, model_file)
    print(f"{refused} of 2000 damaged tables were refused")
