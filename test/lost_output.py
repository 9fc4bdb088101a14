#!/usr/bin/env -S python3 -B
"""Checks that the built program exits with 3 if output is lost, but not for a hint."""
import os
from threading import Timer

from helpers.program import run, saved, start

# Its answer is longer than a pipe can hold, even one that the runtime has grown to 1 MB.
MODEL = "next a = a\nwatch a\nstart a = " + "7" * 2_000_000


def check_lost(tool):
    assert tool.wait(timeout=60) == 3, tool.returncode
    assert tool.stderr.read().startswith(b"shrink: the output is incomplete: ")


if os.path.exists("/dev/full"):
    with open("/dev/full", "wb") as full_disk:
        check_lost(start([], MODEL, stdout=full_disk))
        check_lost(start(["--run=0"], MODEL, stdout=full_disk))
        check_lost(start(["--help"], "", stdout=full_disk))

cut_off = start([], MODEL)
assert cut_off.stdout.readline().startswith(b"# Already as small")
cut_off.stdout.close()
check_lost(cut_off)

HALVING = "next a = a/2\nwatch a\nstart a = 1"

endless = start(["--run=1000000000"], HALVING)
assert [endless.stdout.readline() for _ in range(3)] == [b"step,a\n", b"0,1\n", b"1,0.5\n"]
endless.stdout.close()
check_lost(endless)

with saved("scenario\nfirst\nsecond\n") as table:
    for options in [], ["--run=0", "--exact"]:
        cut_off = start(["--starts", table, *options], MODEL)
        assert cut_off.stdout.readline().startswith(b"scenario,")
        cut_off.stdout.close()
        check_lost(cut_off)

# A row doesn't wait for the next one, which is years away here.
with start(["--run=1000000000", "--every=1000000000"], HALVING) as slow:
    deadline = Timer(60, slow.kill)
    deadline.start()
    first_rows = [slow.stdout.readline() for _ in range(2)]
    slow.kill()
    deadline.cancel()
    assert first_rows == [b"step,a\n", b"0,1\n"]


def answer_with_hint(**streams):
    return run(["-"], "next a = a\nnext b = b\nwatch t = a + 1e999 b", timeout=60, **streams)


def check_hint_lost(**streams):
    tool = answer_with_hint(**streams)
    assert (tool.returncode, tool.stdout) == (0, hinted.stdout), (streams, tool.returncode)


hinted = answer_with_hint()
assert hinted.returncode == 0 and b"--ahead" in hinted.stderr

check_hint_lost(preexec_fn=lambda: os.close(2))

reader, writer = os.pipe()
os.close(reader)
check_hint_lost(stderr=writer)

if os.path.exists("/dev/full"):
    with open("/dev/full", "wb") as full_disk:
        check_hint_lost(stderr=full_disk)
