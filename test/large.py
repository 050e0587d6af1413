#!/usr/bin/env python3
"""Runs a jury far larger than any audition through the built program, $PROGRAM, on a
pseudo-terminal, and checks the ranking, the offers and the notice against a count made here."""
import fcntl
import json
import os
import pty
import random
import re
import struct
import subprocess
import sys
import termios
import time

CANDIDATES = int(sys.argv[1]) if len(sys.argv) > 1 else 200
JUDGES = 15
OFFERS = min(CANDIDATES // 4, 999)


def random_lane(rng):
    """Maps each candidate whom the judge ranks to a level. Lower is better."""
    return {c: rng.randrange(CANDIDATES) for c in range(CANDIDATES) if rng.random() > 0.1}


def saved_lane(judge, lane):
    return {
        "name": f"Judge {judge}",
        "ranking": [
            [f"C{c}" for c in lane if lane[c] == level] for level in sorted(set(lane.values()))
        ],
        "abstains_on": [f"C{c}" for c in range(CANDIDATES) if c not in lane],
    }


def ranked_pairs(lanes):
    def margin(a, b):
        return sum((l[a] < l[b]) - (l[a] > l[b]) for l in lanes if a in l and b in l)

    everyone = range(CANDIDATES)
    pairs = [(margin(a, b), -a, b) for a in everyone for b in everyone]
    below = [{c} for c in everyone]
    for lead, minus_winner, loser in sorted(pairs, reverse=True):
        winner = -minus_winner
        if lead > 0 and winner not in below[loser] and loser not in below[winner]:
            for reached in below:
                if winner in reached:
                    reached |= below[loser]

    order, left = [], list(everyone)
    while left:
        order.append(next(c for c in left if not any(c in below[o] for o in left if o != c)))
        left.remove(order[-1])
    return order


rng = random.Random(1)
lanes = [random_lane(rng) for _ in range(JUDGES)]
os.makedirs("results", exist_ok=True)
with open("jury.json", "w") as file:
    jury = {
        "candidates": [f"C{c}" for c in range(CANDIDATES)],
        "is_order_fixed": True,
        "judges": [saved_lane(judge, lane) for judge, lane in enumerate(lanes)],
    }
    json.dump(jury, file)

keyboard, terminal = pty.openpty()
fcntl.ioctl(terminal, termios.TIOCSWINSZ, struct.pack("4H", 40, 160, 0, 0))
command = [os.environ["PROGRAM"], "jury.json", "results/ranking.txt"]
program = subprocess.Popen(command, stdin=terminal, stdout=terminal)
os.close(terminal)


def press(keys, expected):
    start, drawn = time.monotonic(), b""
    os.write(keyboard, keys)
    while expected not in drawn:
        drawn += os.read(keyboard, 1 << 16)
    print(f"{keys!r}: {time.monotonic() - start:.2f} s")


press(b"", b"Combined")
press(b"\x7fu", b"Undone")
press(b"3\rjjj\r", b"beats")
press(b"4", b"circle")
press(b"6", b"reinstate")
# Only what has changed is drawn, so Ctrl-L asks for the whole screen.
press(b"o%d\r\x0c" % OFFERS, b"%d offers" % OFFERS)
press(b"w999\r\x0c", b"list of 999")
press(b"x1", b"(withdrawn)")
# The second p has to recognize the first one's notice.
for _ in range(2):
    press(b"6", b"reinstate")
    press(b"p", b"notice.txt.")
    press(b"5", b"section")
press(b"s", b"final")

os.write(keyboard, b"q")
try:
    while os.read(keyboard, 1 << 16):
        pass
except OSError:
    pass  # On Linux, this is how a read says that the program has closed the terminal.
assert program.wait() == 0

with open("results/ranking.txt") as file:
    report = file.read()
order = [int(number) for number in re.findall(r"^\d+\. C(\d+)", report, re.MULTILINE)]
assert order == ranked_pairs(lanes), order


def group(title):
    rows = re.search(rf"^{title}.*\n((?:  .*\n)+)", report, re.MULTILINE)[1]
    return [int(number) for number in re.findall(r"C(\d+)", rows)]


[leaver] = group("Withdrawn")
contenders = [c for c in order if c != leaver]
assert group("Offered") == contenders[:OFFERS]
assert group("Waiting list") == contenders[OFFERS : OFFERS + 999]

notice = ["AUDITION RESULTS", "", "Offered a place"] + [f"  C{c}" for c in contenders[:OFFERS]]
notice += ["", "Waiting list"]
notice += [f"  {at}. C{c}" for at, c in enumerate(contenders[OFFERS : OFFERS + 999], 1)]
with open("results/ranking-notice.txt") as file:
    assert file.read() == "\n".join(notice) + "\n"
