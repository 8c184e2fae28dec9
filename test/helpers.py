"""Starts the built program for the scripts beside this file, on a terminal or without one."""
import fcntl
import os
import pty
import subprocess
import termios
from contextlib import contextmanager
from pathlib import Path

PROGRAM = os.environ["PROGRAM"]


def one_link(size):
    """A's calls to B go over the one link."""
    return ["switch A B", f"link A B {size}", "route A to B via B"]


@contextmanager
def running(lines, stderr=subprocess.PIPE, **options):
    """Yields the command as it plays a file of these lines, and kills it if it's left running."""
    Path("in").write_text("\n".join(lines))
    with subprocess.Popen([PROGRAM, "in"], stderr=stderr, **options) as command:
        try:
            yield command
        finally:
            command.kill()


@contextmanager
def on_terminal(lines, settings, rows=24, shows_errors=False):
    """Yields the command, and the end of its terminal where keys are typed and the screen is read.

    `settings` are added to a bare environment. Standard error is a pipe unless `shows_errors` is
    set, which the real less needs, since it asks that stream for the screen's size.
    """
    controller, device = pty.openpty()
    termios.tcsetwinsize(device, (rows, 80))
    try:
        with running(
            lines,
            stdin=device,
            stdout=device,
            stderr=device if shows_errors else subprocess.PIPE,
            env={"PATH": os.environ["PATH"], "TERM": "xterm", "LESSHISTFILE": "-", **settings},
            start_new_session=True,
            preexec_fn=lambda: fcntl.ioctl(0, termios.TIOCSCTTY, 0),  # so that it's /dev/tty
        ) as command:
            yield command, controller
    finally:
        os.close(device)
        os.close(controller)
