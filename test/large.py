#!/usr/bin/env python3
"""Runs a jury far larger than any audition through the built program, $PROGRAM, on a
pseudo-terminal, and checks the ranking, the offers and the notice against a count made here."""
import json
import os
import random
import re
import sys
import time

from driver import Program

CANDIDATES = int(sys.argv[1]) if len(sys.argv) > 1 else 200
JUDGES = 15
OFFERS = min(CANDIDATES // 4, 999)


def random_lane(rng):
    """Maps each candidate whom the judge ranks to a level. Lower is better."""
    return {c: rng.randrange(CANDIDATES) for c in range(CANDIDATES) if rng.random() > 0.1}


def saved_lane(judge, lane):
    return {
        "name": f"Judge {judge}",
        "ranking": [
            [f"C{c}" for c in lane if lane[c] == level] for level in sorted(set(lane.values()))
        ],
        "abstains_on": [f"C{c}" for c in range(CANDIDATES) if c not in lane],
    }


def ranked_pairs(lanes):
    def margin(a, b):
        return sum((l[a] < l[b]) - (l[a] > l[b]) for l in lanes if a in l and b in l)

    everyone = range(CANDIDATES)
    pairs = [(margin(a, b), -a, b) for a in everyone for b in everyone]
    below = [{c} for c in everyone]
    for lead, minus_winner, loser in sorted(pairs, reverse=True):
        winner = -minus_winner
        if lead > 0 and winner not in below[loser] and loser not in below[winner]:
            for reached in below:
                if winner in reached:
                    reached |= below[loser]

    order, left = [], list(everyone)
    while left:
        order.append(next(c for c in left if not any(c in below[o] for o in left if o != c)))
        left.remove(order[-1])
    return order


def timed(program, keys, expected):
    start = time.monotonic()
    program.type_and_wait_for(keys, expected)
    print(f"{keys!r}: {time.monotonic() - start:.2f} s")


rng = random.Random(1)
lanes = [random_lane(rng) for _ in range(JUDGES)]
os.makedirs("results", exist_ok=True)
with open("jury.json", "w") as file:
    jury = {
        "candidates": [f"C{c}" for c in range(CANDIDATES)],
        "is_order_fixed": True,
        "judges": [saved_lane(judge, lane) for judge, lane in enumerate(lanes)],
    }
    json.dump(jury, file)

# There's no time limit, since the command line may ask for any number of candidates.
with Program("jury.json", "results/ranking.txt", rows=40, columns=160, timeout=None) as program:
    timed(program, b"", b"Combined")
    timed(program, b"\x7fu", b"Undone")
    timed(program, b"3\rjjj\r", b"beats")
    timed(program, b"4", b"circle")
    timed(program, b"6", b"reinstate")
    # Only what has changed is drawn, so Ctrl-L asks for the whole screen.
    timed(program, b"o%d\r\x0c" % OFFERS, b"%d offers" % OFFERS)
    timed(program, b"w999\r\x0c", b"list of 999")
    timed(program, b"x1", b"(withdrawn)")
    # The second p has to recognize the first one's notice.
    for _ in range(2):
        timed(program, b"6", b"reinstate")
        timed(program, b"p", b"notice.txt.")
        timed(program, b"5", b"section")
    timed(program, b"s", b"final")
    assert program.quit() == 0

with open("results/ranking.txt") as file:
    report = file.read()
order = [int(number) for number in re.findall(r"^\d+\. C(\d+)", report, re.MULTILINE)]
assert order == ranked_pairs(lanes), order


def group(title):
    rows = re.search(rf"^{title}.*\n((?:  .*\n)+)", report, re.MULTILINE)[1]
    return [int(number) for number in re.findall(r"C(\d+)", rows)]


[leaver] = group("Withdrawn")
contenders = [c for c in order if c != leaver]
assert group("Offered") == contenders[:OFFERS]
assert group("Waiting list") == contenders[OFFERS : OFFERS + 999]

notice = ["AUDITION RESULTS", "", "Offered a place"] + [f"  C{c}" for c in contenders[:OFFERS]]
notice += ["", "Waiting list"]
notice += [f"  {at}. C{c}" for at, c in enumerate(contenders[OFFERS : OFFERS + 999], 1)]
with open("results/ranking-notice.txt") as file:
    assert file.read() == "\n".join(notice) + "\n"
