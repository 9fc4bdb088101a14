#!/usr/bin/env python3
"""Checks that the built program, $PROGRAM, exits with 3 if output is lost, but not for a hint."""
import os
from subprocess import PIPE, Popen, run
from tempfile import NamedTemporaryFile
from threading import Timer

# Its answer is longer than a pipe can hold, even one that the runtime has grown to 1 MB.
MODEL = b"next a = a\nwatch a\nstart a = " + b"7" * 2_000_000


def start(stdout, *options, model=MODEL):
    tool = Popen([os.environ["PROGRAM"], *options, "-"], stdin=PIPE, stdout=stdout, stderr=PIPE)
    tool.stdin.write(model)
    tool.stdin.close()
    return tool


def check_lost(tool):
    assert tool.wait(timeout=60) == 3, tool.returncode
    assert tool.stderr.read().startswith(b"shrink: the output is incomplete: ")


if os.path.exists("/dev/full"):
    with open("/dev/full", "wb") as full_disk:
        check_lost(start(full_disk))
        check_lost(start(full_disk, "--run=0"))
        check_lost(start(full_disk, "--help", model=b""))

cut_off = start(PIPE)
assert cut_off.stdout.readline().startswith(b"# Already as small")
cut_off.stdout.close()
check_lost(cut_off)

HALVING = b"next a = a/2\nwatch a\nstart a = 1"

endless = start(PIPE, "--run=1000000000", model=HALVING)
assert [endless.stdout.readline() for _ in range(3)] == [b"step,a\n", b"0,1\n", b"1,0.5\n"]
endless.stdout.close()
check_lost(endless)

with NamedTemporaryFile(buffering=0) as table:
    table.write(b"scenario\nfirst\nsecond\n")
    for options in [], ["--run=0", "--exact"]:
        cut_off = start(PIPE, "--starts", table.name, *options)
        assert cut_off.stdout.readline().startswith(b"scenario,")
        cut_off.stdout.close()
        check_lost(cut_off)

# A row doesn't wait for the next one, which is years away here.
with start(PIPE, "--run=1000000000", "--every=1000000000", model=HALVING) as slow:
    deadline = Timer(60, slow.kill)
    deadline.start()
    first_rows = [slow.stdout.readline() for _ in range(2)]
    slow.kill()
    deadline.cancel()
    assert first_rows == [b"step,a\n", b"0,1\n"]


def answer_with_hint(**streams):
    model = b"next a = a\nnext b = b\nwatch t = a + 1e999 b"
    return run([os.environ["PROGRAM"], "-"], input=model, stdout=PIPE, timeout=60, **streams)


def check_hint_lost(**streams):
    tool = answer_with_hint(**streams)
    assert (tool.returncode, tool.stdout) == (0, hinted.stdout), (streams, tool.returncode)


hinted = answer_with_hint(stderr=PIPE)
assert hinted.returncode == 0 and b"--ahead" in hinted.stderr

check_hint_lost(preexec_fn=lambda: os.close(2))

reader, writer = os.pipe()
os.close(reader)
check_hint_lost(stderr=writer)

if os.path.exists("/dev/full"):
    with open("/dev/full", "wb") as full_disk:
        check_hint_lost(stderr=full_disk)
