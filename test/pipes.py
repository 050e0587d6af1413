#!/usr/bin/env python3
"""Gives the built program, $PROGRAM, a pipe or its own terminal in place of a file, and checks that
q still ends it."""
import json
import os
import pty
import select
import subprocess
import termios

JURY = {"candidates": ["Ada"], "is_order_fixed": True, "judges": [{"name": "Ito"}]}


def wait_for(keyboard, text):
    drawn = b""
    while text not in drawn:
        assert select.select([keyboard], [], [], 20)[0], drawn
        drawn += os.read(keyboard, 1 << 16)


def rank_and_quit(jury, ranking):
    keyboard, terminal = pty.openpty()
    termios.tcsetwinsize(terminal, (12, 60))
    command = [os.environ["PROGRAM"], jury, ranking]
    program = subprocess.Popen(command, stdin=terminal, stdout=terminal)
    try:
        if jury == "pipe":
            write_jury(jury)
        wait_for(keyboard, b"Combined")
        os.write(keyboard, b"\rsq")
        wait_for(keyboard, b"\x1b[?1049l")  # The terminal is put back.
        return program.wait(timeout=20)
    finally:
        program.kill()


def write_jury(path):
    with open(path, "w") as file:
        json.dump(JURY, file)


os.mkfifo("pipe")
write_jury("jury.json")
assert rank_and_quit("jury.json", "pipe") == 0
assert rank_and_quit("jury.json", "/dev/stdout") == 0
assert rank_and_quit("pipe", "ranking.txt") == 1
