#!/usr/bin/env python3
"""Checks that the built program, $PROGRAM, saves the notice beside a ranking that's outside its
working folder, and that it leaves a pipe or a link alone. The simulated machine can't show either."""
import json
import os
import pty
import select
import subprocess
import termios

JURY = {
    "candidates": ["Ada"],
    "is_order_fixed": True,
    "judges": [{"name": "Ito", "ranking": [["Ada"]]}],
}


def wait_for(keyboard, text):
    drawn = b""
    while text not in drawn:
        assert select.select([keyboard], [], [], 20)[0], drawn
        drawn += os.read(keyboard, 1 << 16)


def press_p(ranking, expected):
    """Returns what the program wrote to its standard error."""
    keyboard, terminal = pty.openpty()
    termios.tcsetwinsize(terminal, (24, 80))
    command = [os.environ["PROGRAM"], "jury.json", ranking]
    program = subprocess.Popen(
        command, stdin=terminal, stdout=terminal, stderr=subprocess.PIPE, cwd="work"
    )
    try:
        wait_for(keyboard, b"Combined")
        os.write(keyboard, b"6o1\rp")
        wait_for(keyboard, expected)
        os.write(keyboard, b"q")
        wait_for(keyboard, b"\x1b[?1049l")  # The terminal is put back.
        assert program.wait(timeout=20) == 0
        return program.stderr.read()
    finally:
        program.kill()


os.mkdir("work")
os.mkdir("2027.spring")
with open("work/jury.json", "w") as file:
    json.dump(JURY, file)

for ranking in ["../2027.spring/piano", os.path.abspath("2027.spring/violin")]:
    assert press_p(ranking, b"saved") == b""
    with open(os.path.join("work", ranking + "-notice")) as file:
        assert file.read() == "AUDITION RESULTS\n\nOffered a place\n  Ada\n"

os.mkfifo("work/pipe-notice")
assert press_p("pipe", b"wasn't") == b""
os.symlink("ranking.txt", "work/ranking-notice.txt")
press_p("ranking.txt", b"wasn't")
assert sorted(os.listdir("work")) == ["jury.json", "pipe-notice", "ranking-notice.txt"]

# If p asked about the notice that this link leads to, q would do nothing.
with open("work/ranking.txt", "w") as file:
    file.write("AUDITION RESULTS\n")
assert b"jury: ranking-notice.txt doesn't match the jury." in press_p("ranking.txt", b"wasn't")
assert os.path.islink("work/ranking-notice.txt")
with open("work/ranking.txt") as file:
    assert file.read() == "AUDITION RESULTS\n"
