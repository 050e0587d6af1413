#!/usr/bin/env python3
"""Gives the built program, $PROGRAM, a pipe or its own terminal in place of a file, and checks that
q still ends it."""
import json
import os

from driver import Program

JURY = {"candidates": ["Ada"], "is_order_fixed": True, "judges": [{"name": "Ito"}]}


def rank_and_quit(jury, ranking):
    with Program(jury, ranking, rows=12, columns=60) as program:
        if jury == "pipe":
            write_jury(jury)
        program.wait_for(b"Combined")
        return program.quit(b"\rsq")


def write_jury(path):
    with open(path, "w") as file:
        json.dump(JURY, file)


os.mkfifo("pipe")
write_jury("jury.json")
assert rank_and_quit("jury.json", "pipe") == 0
assert rank_and_quit("jury.json", "/dev/stdout") == 0
assert rank_and_quit("pipe", "ranking.txt") == 1
