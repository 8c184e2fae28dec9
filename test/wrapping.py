#!/usr/bin/env python3
"""Draws diagrams that are too wide for the screen, and does as their key says in the real less."""
import os
import random
import re
import select
import shutil
import sys
from contextlib import contextmanager
from pathlib import Path

from helpers import on_terminal

RIGHT_ARROW = b"\x1bOC"

# less ends a row with this mark, in reverse video, if it has cut the row off and not wrapped it.
CUT_OFF = "\x1b[7m>"
PROMPT = r"(:|\(END\)\x1b\[27m)\x1b\[K$"

if not shutil.which("less"):
    Path(os.environ["SKIP_FILE"]).write_text("less isn't installed")
    sys.exit()


@contextmanager
def paging(lines, rows, settings):
    """Yields a function that types keys, and returns what's then shown and whether less is open."""

    def press(keys):
        os.write(controller, keys)
        shown = ""
        for _ in range(3000):
            has_ended = command.poll() is not None
            if select.select([controller], [], [], 0.01)[0]:
                shown += os.read(controller, 65536).decode()
            elif has_ended or re.search(PROMPT, shown):
                return shown, not has_ended
        raise AssertionError(f"less neither prompted nor exited: {shown!r}")

    with on_terminal(lines, settings, rows, shows_errors=True) as (command, controller):
        yield press


def check_scrolls_sideways(press, shown):
    assert CUT_OFF in shown and "of 9 busy" not in shown, shown
    assert "of 9 busy" in press(RIGHT_ARROW)[0] + press(RIGHT_ARROW)[0]


rng = random.Random(1)
ends_of_less = set()
for _ in range(12):
    last, rows = rng.randrange(7, 13), rng.randrange(24, 60)
    lines = [f"switch S{a}" for a in range(last + 1)]
    lines += [f"link S0 S{last} 9", f"route S0 to S{last} via S{last}"]
    lines += [f"call c{call} from S0 to S{last}" for call in range(rng.randrange(1, 8))]

    with paging(lines, rows, {}) as press:
        shown, is_open = press(b"")
        key = shown.partition("Call c0")[0]
        ends_of_less.add(is_open)
        if is_open:
            option = re.search(r"type (\S+) and Enter", key)[1]
            check_scrolls_sideways(press, press(option.encode() + b"\r\r")[0])
            continue

    cure = re.search(r"(\w+)='(.+)' in front", key)
    assert cure, "less has exited with its rows wrapped, and the key has no cure for that"
    with paging(lines, rows, {cure[1]: cure[2]}) as press:
        check_scrolls_sideways(press, press(b"")[0])

assert ends_of_less == {True, False}, "some diagrams should fit on the screen, and some not"
