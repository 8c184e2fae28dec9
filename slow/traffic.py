#!/usr/bin/env python3
"""Times the longest run at the most traffic: stet build && slow/traffic.py tmp/main

It isn't in test/ because a development build's times say little.
"""
from timing import cpu_seconds


def million_calls(erlangs):
    """The link refuses none of them."""
    mesh = ["switch A B", "link A B 200000", "route A to B via B", f"traffic A to B {erlangs}"]
    return mesh + ["run 1000000", "clear"]


# About as many calls are up as there are erlangs, and a release mustn't move them all.
light, heavy = cpu_seconds(million_calls(10)), cpu_seconds(million_calls(100_000))
print(f"{light:.1f} s at 10 erlangs, and {heavy:.1f} s at 100,000")
assert heavy < 15 * light
