#!/usr/bin/env python3
"""Runs the built program on a long script, a dense mesh, a long path and many resizes."""
import itertools
import os
import random
import subprocess
from collections import Counter
from pathlib import Path

IDLE = "No call is still up, and all links are idle.\n"


def check_table(rows, counts):
    """Checks each row's sums, and that the columns add up to the diagram's messages."""
    totals = Counter()
    for row in rows:
        capacity, offered, full, cranked_back, carried, peak, busy = map(int, row.split()[1:])
        assert offered == full + cranked_back + carried, row
        assert busy <= peak <= capacity, row
        totals.update(SETUP=offered - full, CRANKBACK=cranked_back, CONNECT=carried)
    for message in ("SETUP", "CRANKBACK", "CONNECT"):
        assert totals[message] == counts[message], message


def play(lines):
    """Returns how many of the diagram's lines begin with each word, and the output's last line."""
    Path("in").write_text("\n".join(lines))
    counts = Counter()
    with subprocess.Popen([os.environ["PROGRAM"], "in"], stdout=subprocess.PIPE, text=True) as run:
        for line in run.stdout:
            if line == "Link usage\n":
                break
            counts[line[:11].partition(" ")[0]] += 1
        _heading, *rows, _blank, _totals, last = run.stdout
    assert run.returncode == 0
    check_table(rows, counts)
    return counts, last


def full_mesh(size, capacity):
    """Links every two switches. Each tries the direct link, and then every other neighbor."""
    lines = [f"switch S{a}" for a in range(size)]
    lines += [f"link S{a} S{b} {capacity(b)}" for a, b in itertools.combinations(range(size), 2)]
    for a, b in itertools.permutations(range(size), 2):
        others = " ".join(f"S{c}" for c in range(size) if c not in (a, b))
        lines.append(f"route S{a} to S{b} via S{b} {others}")
    return lines


# Of 100,000 calls, 80 at a time compete for 90 circuits.
rng = random.Random(1)
lines = full_mesh(10, lambda _: 2)
for call in range(100_000 + 80):
    if call >= 80:
        lines.append(f"release c{call - 80}")
    if call < 100_000:
        lines.append("call c{} from S{} to S{}".format(call, *rng.sample(range(10), 2)))
counts, last = play(lines)
assert counts["Connected:"] + counts["Refused:"] == 100_000 and counts["Refused:"] > 0
assert counts["SETUP"] - counts["CRANKBACK"] == counts["CONNECT"] == counts["RELEASE"]
assert last == IDLE

# The last switch can't be reached. The setup mustn't try each of the 58! paths toward it.
counts, last = play(full_mesh(60, lambda b: int(b < 59)) + ["call x from S0 to S59"])
assert counts["Refused:"] == 1 and counts["SETUP"] == counts["CRANKBACK"] <= 60 * 59 // 2
assert last == IDLE

# The second call finds the last of 2,000 links full, and cranks back all the way.
lines = [f"switch S{a}" for a in range(2001)]
for a in range(2000):
    lines += [f"link S{a} S{a + 1} {1 if a == 1999 else 2}", f"route S{a} to S2000 via S{a + 1}"]
counts, last = play(lines + ["call x from S0 to S2000", "call y from S0 to S2000", "release x"])
assert (counts["CONNECT"], counts["CRANKBACK"], counts["RELEASE"]) == (2000, 1999, 2000)
assert last == IDLE


def run_traffic(lines):
    """Returns the cells of the last All row, and the output's last line."""
    Path("in").write_text("\n".join(lines))
    done = subprocess.run([os.environ["PROGRAM"], "in"], capture_output=True, text=True, check=True)
    output = done.stdout.splitlines(keepends=True)
    return [line for line in output if line.startswith("All ")][-1].split(), output[-1]


# The longest run on one link agrees with Erlang's B formula.
blocking = 1
for circuits in range(1, 25):
    blocking = 20 * blocking / (circuits + 20 * blocking)
one_link = ["switch A B", "link A B 24", "route A to B via B", "traffic A to B 20"]
cells, last = run_traffic(one_link + ["run 1000000", "clear"])
assert cells[2] == "1000000" and abs(int(cells[3]) / 1_000_000 - blocking) < 0.002, cells
assert last == IDLE

# So does the same run once a link that was larger, and busy, has been resized to that number.
one_link[1] = "link A B 9223372036854775807"
cells, last = run_traffic(one_link + ["run 1000", "resize B A 0", "resize A B 24", "run 1000000"])
assert cells[2] == "1000000" and abs(int(cells[3]) / 1_000_000 - blocking) < 0.002, cells
assert last.startswith("Still up:") and int(last.split()[2]) <= 24, last

# A link is resized before each of 20,000 calls, often to fewer circuits than are busy.
lines = full_mesh(10, lambda _: 2)
for call in range(20_000 + 80):
    lines.append("resize S{} S{} {}".format(*rng.sample(range(10), 2), rng.randrange(4)))
    if call >= 80:
        lines.append(f"release c{call - 80}")
    if call < 20_000:
        lines.append("call c{} from S{} to S{}".format(call, *rng.sample(range(10), 2)))
counts, last = play(lines)
assert counts["Resized"] == 20_080 and counts["It"] > 1000
assert counts["SETUP"] - counts["CRANKBACK"] == counts["CONNECT"] == counts["RELEASE"]
assert last == IDLE
