#!/usr/bin/env python3
"""Times the longest run at the most traffic: stet build && slow/traffic.py tmp/main

It isn't in test/ because a development build's times say little.
"""
import resource
import subprocess
import sys
import tempfile


def cpu_seconds(erlangs):
    """Returns the processor time of a million calls on a link that refuses none."""
    with tempfile.NamedTemporaryFile("w") as file:
        file.write("switch A B\nlink A B 200000\nroute A to B via B\n")
        file.write(f"traffic A to B {erlangs}\nrun 1000000\nclear\n")
        file.flush()
        before = resource.getrusage(resource.RUSAGE_CHILDREN)
        subprocess.run([sys.argv[1], file.name], stdout=subprocess.DEVNULL, check=True)
        after = resource.getrusage(resource.RUSAGE_CHILDREN)
    return after.ru_utime + after.ru_stime - before.ru_utime - before.ru_stime


# About as many calls are up as there are erlangs, and a release mustn't move them all.
light, heavy = cpu_seconds(10), cpu_seconds(100_000)
print(f"{light:.1f} s at 10 erlangs, and {heavy:.1f} s at 100,000")
assert heavy < 15 * light
