"""Runs the built program, $PROGRAM."""
import os
import resource
import subprocess
import tempfile
import time
from contextlib import contextmanager

PROGRAM = os.environ["PROGRAM"]
CAPTURED = {"stdout": subprocess.PIPE, "stderr": subprocess.PIPE}


@contextmanager
def saved(text):
    """Gives the name of a temporary file that holds the text."""
    with tempfile.NamedTemporaryFile(buffering=0) as file:
        file.write(text.encode())
        yield file.name


def start(options, model, **streams):
    """Gives the program a model, and returns its process without waiting."""
    tool = subprocess.Popen([PROGRAM, *options, "-"], stdin=subprocess.PIPE, **CAPTURED | streams)
    tool.stdin.write(model.encode())
    tool.stdin.close()
    return tool


def run(arguments, text, timeout=120, **settings):
    """Runs the program to its end, with the text as its standard input."""
    command = [PROGRAM, *arguments]
    return subprocess.run(command, input=text.encode(), timeout=timeout, **CAPTURED | settings)


def output(options, model, table=None, exit_code=0, **settings):
    """Returns what's printed for a model, and for any table of scenarios."""
    if table:
        with saved(table) as name:
            return output([*options, "--starts", name], model, None, exit_code, **settings)

    ended = run([*options, "-"], model, **settings)
    assert ended.returncode == exit_code, (options, ended.returncode, ended.stderr)
    return ended.stdout.decode()


def cpu_limit(seconds):
    """Settings that suit a busy machine. A program that's out of time ends with -9."""
    return {
        "timeout": None,
        "preexec_fn": lambda: resource.setrlimit(resource.RLIMIT_CPU, (seconds, seconds)),
    }


@contextmanager
def timed(title):
    """Prints how long its block took, even if that fails."""
    began = time.monotonic()
    try:
        yield
    finally:
        print(f"{title}: {time.monotonic() - began:.1f} s", flush=True)
