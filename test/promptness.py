#!/usr/bin/env python3
"""Draws scripts that would go on for hours, and checks that the built program keeps nobody waiting.

Each has a short opening, and then a tail that spends its time in one of the ways that a script can.
"""
import os
import pty
import random
import subprocess
import time
from contextlib import contextmanager
from pathlib import Path

PROGRAM = os.environ["PROGRAM"]
ABOUT_A_SECOND = 1.5

rng = random.Random(1)


def mesh(size):
    """A's calls go straight to B. Those of S0 try every link among `size` switches, in vain."""
    maze = [f"S{a}" for a in range(size)]
    lines = ["switch A B " + " ".join(maze), f"link A B {rng.randrange(30)}", "route A to B via B"]
    lines += [f"link {a} {b} 1" for at, a in enumerate(maze) for b in maze[:at]]
    lines += [f"route {a} to B via " + " ".join(b for b in maze if b != a) for a in maze]
    return lines + [f"seed {rng.randrange(1, 1000)}"]


def opening():
    """Draws a few lines of any kind, or none."""
    kinds = ["call c{} from A to B", "run 3", "watch 1", "clear", "resize A B {}"]
    return [rng.choice(kinds).format(at) for at in range(rng.randrange(4))]


def scripts():
    """Yields each kind of tail, with its name and the lines that go before it."""
    quick_calls, slow_calls = f"traffic A to B {rng.randrange(1, 500)}", "traffic S0 to B 1"
    for name, size, traffic, tail in [
        ("long runs", 2, quick_calls, ["run 1000000", "clear", "resize A B 9"] * 1000),
        ("a run of slow calls", 25, slow_calls, ["run 1000000"]),
        ("short runs of slow calls", 25, slow_calls, ["run 20"] * 5000),
        ("long watches", 2, quick_calls, ["watch 1000000"] * 1000),
    ]:
        yield name, mesh(size) + [traffic] + opening(), tail


@contextmanager
def running(lines, **options):
    Path("in").write_text("\n".join(lines))
    with subprocess.Popen([PROGRAM, "in"], stderr=subprocess.PIPE, **options) as command:
        try:
            yield command
        finally:
            command.kill()


@contextmanager
def on_terminal(lines, pager):
    """Yields the command, and the end of the terminal from which its screen is read."""
    controller, terminal = pty.openpty()
    env = {**os.environ, "PAGER": pager, "TERM": "xterm"}
    with running(lines, stdin=terminal, stdout=terminal, env=env) as command:
        yield command, controller
    os.close(terminal)
    os.close(controller)


def becomes_true(seconds, condition):
    deadline = time.monotonic() + seconds
    while not condition():
        if time.monotonic() > deadline:
            return False
        time.sleep(0.01)
    return True


def check_quitting(name, lines, pager):
    """The command ends with the pager, quietly and with 0."""
    Path("quit").unlink(missing_ok=True)
    with on_terminal(lines, f"{pager}; touch quit") as (command, _):
        assert becomes_true(30, Path("quit").exists), (name, pager)
        has_ended = becomes_true(ABOUT_A_SECOND, lambda: command.poll() is not None)
        assert has_ended, f"it went on with {name} after `{pager}` ended"
        assert (command.returncode, command.stderr.read()) == (0, b""), (name, pager)


# The pager is quit at once, or later with nothing read, or later with everything read.
for pager in ["true", "sleep {:.2f}", "timeout --foreground {:.2f} cat > /dev/null"]:
    for name, start, tail in scripts():
        check_quitting(name, start + tail, pager.format(rng.uniform(0.1, 0.6)))
