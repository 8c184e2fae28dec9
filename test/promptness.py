#!/usr/bin/env python3
"""Draws scripts that would go on for hours, and checks that the built program keeps nobody waiting.

Each has a short opening, and then a tail that spends its time in one of the ways that a script can.
"""
import os
import random
import select
import signal
import subprocess
import time
from contextlib import contextmanager
from pathlib import Path

from helpers import on_terminal, one_link, running

ABOUT_A_SECOND = 1.5

rng = random.Random(1)


def mesh(size):
    """A's calls go straight to B. Those of S0 try every link among `size` switches, in vain."""
    maze = [f"S{a}" for a in range(size)]
    lines = ["switch A B " + " ".join(maze), f"link A B {rng.randrange(30)}", "route A to B via B"]
    lines += [f"link {a} {b} 1" for at, a in enumerate(maze) for b in maze[:at]]
    lines += [f"route {a} to B via " + " ".join(b for b in maze if b != a) for a in maze]
    return lines + [f"seed {rng.randrange(1, 1000)}"]


def opening():
    """Draws a few lines of any kind, or none."""
    kinds = ["call c{} from A to B", "run 3", "watch 1", "clear", "resize A B {}"]
    return [rng.choice(kinds).format(at) for at in range(rng.randrange(4))]


def scripts():
    """Yields each kind of tail, with its name and the lines that go before it."""
    quick_calls, slow_calls = f"traffic A to B {rng.randrange(1, 500)}", "traffic S0 to B 1"
    for name, size, traffic, tail in [
        ("long runs", 2, quick_calls, ["run 1000000", "clear", "resize A B 9"] * 1000),
        ("a run of slow calls", 25, slow_calls, ["run 1000000"]),
        ("short runs of slow calls", 25, slow_calls, ["run 20"] * 5000),
        ("long watches", 2, quick_calls, ["watch 1000000"] * 1000),
    ]:
        yield name, mesh(size) + [traffic] + opening(), tail


def becomes_true(seconds, condition):
    deadline = time.monotonic() + seconds
    while not condition():
        if time.monotonic() > deadline:
            return False
        time.sleep(0.01)
    return True


def check_quitting(name, lines, stand_in):
    """The command ends with the pager, quietly and with 0."""
    Path("quit").unlink(missing_ok=True)
    with on_terminal(lines, {"PAGER": f"{stand_in}; touch quit"}) as (command, _):
        assert becomes_true(30, Path("quit").exists), (name, stand_in)
        has_ended = becomes_true(ABOUT_A_SECOND, lambda: command.poll() is not None)
        assert has_ended, f"it went on with {name} after `{stand_in}` ended"
        assert (command.returncode, command.stderr.read()) == (0, b""), (name, stand_in)


def check_arrival(name, start, tail, reader):
    """All that the script's start draws or reports is there to read while its tail goes on."""
    began = time.monotonic()
    with running(start, stdout=subprocess.PIPE) as alone:
        ready = alone.stdout.read().partition(b"Link usage\n")[0]
    assert ready.startswith(b"Time runs"), ready
    seconds = time.monotonic() - began + ABOUT_A_SECOND

    arrived = bytearray()
    with reader(start + tail) as source:

        def has_arrived():
            if select.select([source], [], [], 0)[0]:
                arrived.extend(os.read(source, len(ready)).replace(b"\r", b""))
            return len(arrived) >= len(ready)

        assert becomes_true(seconds, has_arrived), f"{name} kept the {reader.__name__} waiting"
    assert arrived.startswith(ready), (name, reader.__name__, arrived)


def check_reader_that_stops(lines):
    """A reader that wants only the first report has it, and its leaving ends the command."""
    with running(lines, stdout=subprocess.PIPE) as command:
        deadline = time.monotonic() + 30
        head = subprocess.run(
            ["head", "-n", "12"], stdin=command.stdout, capture_output=True, timeout=30
        )
        command.stdout.close()
        assert b"Run of 1,000,000 calls\n" in head.stdout, head
        command.wait(deadline - time.monotonic())

        # A shell shows this end as exit code 141.
        assert (command.returncode, command.stderr.read()) == (-signal.SIGPIPE, b"")


@contextmanager
def pager(lines):
    with on_terminal(lines, {"PAGER": "cat"}) as (_, screen):
        yield screen


@contextmanager
def terminal(lines):
    with on_terminal(lines, {"PAGER": ""}) as (_, screen):
        yield screen


@contextmanager
def pipe(lines):
    with running(lines, stdout=subprocess.PIPE) as command:
        yield command.stdout.fileno()


@contextmanager
def file(lines):
    with open("out", "wb") as written, open("out", "rb") as read, running(lines, stdout=written):
        yield read.fileno()


# The pager is quit at once, or later with nothing read, or later with everything read.
for stand_in in ["true", "sleep {:.2f}", "timeout --foreground {:.2f} cat > /dev/null"]:
    for name, start, tail in scripts():
        check_quitting(name, start + tail, stand_in.format(rng.uniform(0.1, 0.6)))

# What's ready comes at the very beginning, or after a run that has already taken a while.
for reader in [pager, terminal, pipe, file]:
    for name, start, tail in scripts():
        check_arrival(name, start, tail, reader)
        check_arrival(name, start + ["run 30" if "slow" in name else "run 50000"], tail, reader)

# A student tries a hundred sizes of one link, and stops reading near the start.
loaded_link = one_link(20) + ["traffic A to B 16.6"]
sweep = [line for size in range(1, 101) for line in (f"resize A B {size}", "run 1000000")]
check_quitting("a sweep", loaded_link + ["watch 300"] + sweep, "head -n 1 > /dev/null; sleep 1")
check_reader_that_stops(loaded_link + sweep)
