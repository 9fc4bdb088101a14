#!/usr/bin/env python3
"""Checks that the built program, $PROGRAM, exits with 3 when any of its output is lost."""
import os
from subprocess import PIPE, Popen

# Its answer is longer than a pipe can hold, even one that the runtime has grown to 1 MB.
MODEL = b"next a = a\nwatch a\nstart a = " + b"7" * 2_000_000


def start(stdout):
    tool = Popen([os.environ["PROGRAM"], "-"], stdin=PIPE, stdout=stdout, stderr=PIPE)
    tool.stdin.write(MODEL)
    tool.stdin.close()
    return tool


def check_lost(tool):
    assert tool.wait(timeout=60) == 3, tool.returncode
    assert tool.stderr.read().startswith(b"shrink: the output is incomplete: ")


if os.path.exists("/dev/full"):
    with open("/dev/full", "wb") as full_disk:
        check_lost(start(full_disk))

cut_off = start(PIPE)
assert cut_off.stdout.readline().startswith(b"# Already as small")
cut_off.stdout.close()
check_lost(cut_off)
