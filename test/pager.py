#!/usr/bin/env python3
"""Checks what stand-ins for the user's pager are sent, and the exit code for each way they end."""
import subprocess
from pathlib import Path

from helpers import on_terminal, one_link, running

# This diagram is far larger than a pipe's buffer, so it's still being written when a pager quits.
LINES = one_link(1) + ["call x from A to B", "release x"] * 10_000


def page_with(pager):
    """Returns the exit code, and what was printed on standard error."""
    with on_terminal(LINES, {"PAGER": pager}) as (command, _):
        _, errors = command.communicate(timeout=60)
    return command.returncode, errors.decode()


with running(LINES, stdout=subprocess.PIPE, text=True) as unpaged:
    piped, _ = unpaged.communicate()
assert unpaged.returncode == 0 and piped.count("Connected: A > B\n") == 10_000

assert page_with("cat > paged") == (0, "")
assert Path("paged").read_text() == piped, "the pager gets the whole diagram"

assert page_with("head -n 1 > paged") == (0, ""), "quitting early isn't a failure"
assert Path("paged").read_text() == "Time runs down the page.\n"

code, message = page_with("cat > paged; exit 9")
assert code == 3 and "couldn't show the diagram" in message, (code, message)
