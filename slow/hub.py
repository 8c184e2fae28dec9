#!/usr/bin/env python3
"""Times the reading of a large hub's routes: stet build && slow/hub.py tmp/main

It isn't in test/ because a development build takes minutes over this many switches.
"""
from timing import cpu_seconds

# The routes take about as long to read whether they're on one line or each has its own.
spokes = [f"S{a}" for a in range(200_000)]
hub = ["switch Hub " + " ".join(spokes)] + [f"link Hub {spoke} 1" for spoke in spokes]
apart = cpu_seconds(hub + [f"route Hub to {spoke} via {spoke}" for spoke in spokes])
together = cpu_seconds(hub + ["route Hub to S0 via " + " ".join(spokes)])
print(f"{together:.1f} s on one line, and {apart:.1f} s on many")
assert together < 3 * apart
