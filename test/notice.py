#!/usr/bin/env python3
"""Checks that the built program, $PROGRAM, saves the notice beside a ranking that's outside its
working folder, and that it leaves a pipe or a link alone. The simulated machine can't show either."""
import json
import os
import subprocess

from driver import Program

JURY = {
    "candidates": ["Ada"],
    "is_order_fixed": True,
    "judges": [{"name": "Ito", "ranking": [["Ada"]]}],
}


def press_p(ranking, expected):
    """Returns what the program wrote to its standard error."""
    with Program("jury.json", ranking, stderr=subprocess.PIPE, cwd="work") as program:
        program.wait_for(b"Combined")
        program.type_and_wait_for(b"6o1\rp", expected)
        assert program.quit() == 0
        return program.process.stderr.read()


os.mkdir("work")
os.mkdir("2027.spring")
with open("work/jury.json", "w") as file:
    json.dump(JURY, file)

for ranking in ["../2027.spring/piano", os.path.abspath("2027.spring/violin")]:
    assert press_p(ranking, b"saved") == b""
    with open(os.path.join("work", ranking + "-notice")) as file:
        assert file.read() == "AUDITION RESULTS\n\nOffered a place\n  Ada\n"

os.mkfifo("work/pipe-notice")
assert press_p("pipe", b"wasn't") == b""
os.symlink("ranking.txt", "work/ranking-notice.txt")
press_p("ranking.txt", b"wasn't")
assert sorted(os.listdir("work")) == ["jury.json", "pipe-notice", "ranking-notice.txt"]

# If p asked about the notice that this link leads to, q would do nothing.
with open("work/ranking.txt", "w") as file:
    file.write("AUDITION RESULTS\n")
assert b"jury: ranking-notice.txt doesn't match the jury." in press_p("ranking.txt", b"wasn't")
assert os.path.islink("work/ranking-notice.txt")
with open("work/ranking.txt") as file:
    assert file.read() == "AUDITION RESULTS\n"
