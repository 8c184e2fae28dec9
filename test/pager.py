#!/usr/bin/env python3
"""Runs the built program on a terminal, with stand-ins for the user's pager."""
import os
import pty
import subprocess
import time
from pathlib import Path

PROGRAM = os.environ["PROGRAM"]


def run_on_terminal(pager):
    """Returns the exit code, and what was printed on standard error."""
    controller, terminal = pty.openpty()
    done = subprocess.run(
        [PROGRAM, "in"],
        stdin=terminal,
        stdout=terminal,
        stderr=subprocess.PIPE,
        env={**os.environ, "PAGER": pager, "TERM": "xterm"},
        text=True,
        timeout=60,
    )
    os.close(terminal)
    os.close(controller)
    return done.returncode, done.stderr


# This diagram is far larger than a pipe's buffer, so it's still being written when a pager quits.
mesh = "switch A B\nlink A B 1\nroute A to B via B\n"
Path("in").write_text(mesh + "call x from A to B\nrelease x\n" * 10_000)
piped = subprocess.run([PROGRAM, "in"], capture_output=True, text=True, check=True).stdout
assert piped.count("Connected: A > B\n") == 10_000

assert run_on_terminal("cat > paged") == (0, "")
assert Path("paged").read_text() == piped, "the pager gets the whole diagram"

assert run_on_terminal("head -n 1 > paged") == (0, ""), "quitting early isn't a failure"
assert Path("paged").read_text() == "Time runs down the page.\n"

code, message = run_on_terminal("cat > paged; exit 9")
assert code == 3 and "couldn't show the diagram" in message, (code, message)

# The pager is quit while most of a hundred long runs are still to come.
sweep = "".join(f"resize A B {size}\nrun 1000000\n" for size in range(1, 101))
one_link = "switch A B\nlink A B 20\nroute A to B via B\ntraffic A to B 16.6\n"
Path("in").write_text(one_link + "watch 300\n" + sweep)
assert run_on_terminal("head -n 1 > paged; sleep 1; touch quit") == (0, "")
assert time.time() - Path("quit").stat().st_mtime < 1.5, "the command ends with the pager"

# A reader that wants only the first report has it, and is gone, long before the last run.
Path("in").write_text(one_link + sweep)
pipeline = '{ "$PROGRAM" in; echo $? > code; } | head -n 12'
done = subprocess.run(["timeout", "30", "sh", "-c", pipeline], capture_output=True, text=True)
assert "Run of 1,000,000 calls\n" in done.stdout, "the first report doesn't wait for the others"
assert (done.returncode, Path("code").read_text(), done.stderr) == (0, "141\n", "")
