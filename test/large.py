#!/usr/bin/env python3
"""Runs the built program on a long script, a dense mesh, a long path and many resizes, and compares
the blocking of its longest run with Erlang's B formula.
"""
import itertools
import random
import subprocess
from collections import Counter, namedtuple

from helpers import one_link, running

IDLE = "No call is still up, and all links are idle.\n"

# How many lines above the link usage begin with each word, the cells of the last report's All row,
# and the transcript's last line.
Played = namedtuple("Played", "counts all_row last_line")


def play(lines):
    """Plays the file, and checks its table of link usage."""
    counts, all_row = Counter(), None
    with running(lines, stdout=subprocess.PIPE, stderr=None, text=True) as command:
        for line in command.stdout:
            if line == "Link usage\n":
                break
            if line.startswith("All "):
                all_row = line.split()
            counts[line[:11].partition(" ")[0]] += 1
        _heading, *rows, _blank, _totals, last_line = command.stdout
        assert command.wait() == 0

    # A run's calls are counted but not drawn.
    messages = messages_in_table(rows)
    if not any(line.startswith("run ") for line in lines):
        for message in ("SETUP", "CRANKBACK", "CONNECT"):
            assert messages[message] == counts[message], message
    return Played(counts, all_row, last_line)


def messages_in_table(rows):
    """Checks each row's sums, and returns how many messages of each kind the columns add up to."""
    messages = Counter()
    for row in rows:
        capacity, offered, full, cranked_back, carried, peak, busy = map(int, row.split()[1:])
        assert offered == full + cranked_back + carried, row
        assert busy <= peak <= capacity, row
        messages.update(SETUP=offered - full, CRANKBACK=cranked_back, CONNECT=carried)
    return messages


def full_mesh(switches, size):
    """Links every two switches. Each tries the direct link, and then every other neighbor."""
    lines = [f"switch S{a}" for a in range(switches)]
    lines += [f"link S{a} S{b} {size(b)}" for a, b in itertools.combinations(range(switches), 2)]
    for a, b in itertools.permutations(range(switches), 2):
        others = " ".join(f"S{c}" for c in range(switches) if c not in (a, b))
        lines.append(f"route S{a} to S{b} via S{b} {others}")
    return lines


def play_competing_calls(calls, has_resizes):
    """Has 80 calls at a time compete for 90 circuits, and checks that every circuit is freed."""
    rng = random.Random(1)
    lines = full_mesh(10, lambda _: 2)
    for call in range(calls + 80):
        if has_resizes:
            lines.append("resize S{} S{} {}".format(*rng.sample(range(10), 2), rng.randrange(4)))
        if call >= 80:
            lines.append(f"release c{call - 80}")
        if call < calls:
            lines.append("call c{} from S{} to S{}".format(call, *rng.sample(range(10), 2)))
    counts, _, last_line = play(lines)
    assert counts["Connected:"] + counts["Refused:"] == calls and counts["Refused:"] > 0
    assert counts["SETUP"] - counts["CRANKBACK"] == counts["CONNECT"] == counts["RELEASE"]
    assert last_line == IDLE
    return counts


def check_long_script():
    play_competing_calls(100_000, has_resizes=False)


def check_many_resizes():
    """A link is resized before each call, often to fewer circuits than are busy."""
    counts = play_competing_calls(20_000, has_resizes=True)
    assert counts["Resized"] == 20_080 and counts["It"] > 1000


def check_dense_mesh():
    """The last switch can't be reached. The setup mustn't try each of the 58! paths toward it."""
    counts, _, last_line = play(full_mesh(60, lambda b: int(b < 59)) + ["call x from S0 to S59"])
    assert counts["Refused:"] == 1 and counts["SETUP"] == counts["CRANKBACK"] <= 60 * 59 // 2
    assert last_line == IDLE


def check_long_path():
    """The second call finds the last of 2,000 links full, and cranks back all the way."""
    lines = [f"switch S{a}" for a in range(2001)]
    for a in range(2000):
        lines.append(f"link S{a} S{a + 1} {1 if a == 1999 else 2}")
        lines.append(f"route S{a} to S2000 via S{a + 1}")
    lines += ["call x from S0 to S2000", "call y from S0 to S2000", "release x"]
    counts, _, last_line = play(lines)
    assert (counts["CONNECT"], counts["CRANKBACK"], counts["RELEASE"]) == (2000, 1999, 2000)
    assert last_line == IDLE


def assert_erlang_b(all_row, erlangs, circuits):
    """The report is of a million calls, and has the blocking that the formula gives."""
    blocking = 1
    for circuit in range(1, circuits + 1):
        blocking = erlangs * blocking / (circuit + erlangs * blocking)
    attempts, refused = int(all_row[2]), int(all_row[3])
    assert attempts == 1_000_000 and abs(refused / attempts - blocking) < 0.002, all_row


def check_longest_run():
    _, all_row, last_line = play(one_link(24) + ["traffic A to B 20", "run 1000000", "clear"])
    assert_erlang_b(all_row, erlangs=20, circuits=24)
    assert last_line == IDLE


def check_longest_run_after_resize():
    """The link starts as large as it can be, and is busy when it's resized."""
    script = ["run 1000", "resize B A 0", "resize A B 24", "run 1000000"]
    _, all_row, last_line = play(one_link(2**63 - 1) + ["traffic A to B 20"] + script)
    assert_erlang_b(all_row, erlangs=20, circuits=24)
    assert last_line.startswith("Still up:") and int(last_line.split()[2]) <= 24, last_line


check_long_script()
check_many_resizes()
check_dense_mesh()
check_long_path()
check_longest_run()
check_longest_run_after_resize()
