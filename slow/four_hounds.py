#!/usr/bin/env python3
"""Takes a table of 2^31 positions through each command of the built program, $PROGRAM, and expects
a sample of its outcomes to follow from the game's rules and the outcomes one move later. It takes
about five minutes, 8 GB of memory and 2.2 GB of disk, so the gate doesn't run it."""
import mmap
import os
import random
import subprocess
import tempfile

STEPS = [(1, 0), (-1, 0), (0, 1), (0, -1)]
HOPS = STEPS + [(1, 1), (1, -1), (-1, 1), (-1, -1)]
HARE, HOUNDS = 0, 1
PROGRAM = os.path.abspath(os.environ["PROGRAM"])


def run(*arguments):
    return subprocess.check_output([PROGRAM, *arguments], text=True)


class Table:
    def __init__(self, file):
        self.text = mmap.mmap(file.fileno(), 0, access=mmap.ACCESS_READ)
        header = self.text[: self.text.find(b"positions\n")].decode()
        self.start = len(header + "positions\n")
        self.ground = "".join(reversed(header.split("board\n")[1].split()))

    def cell(self, *digits):
        index = 0
        for digit in digits:
            index = index * 64 + digit
        return chr(self.text[self.start + index + index // 64])  # Each line has 64 symbols.

    def moves(self, square, directions):
        near = [(square % 8 + x, square // 8 + y) for x, y in directions]
        return [y * 8 + x for x, y in near if 0 <= x < 8 and 0 <= y < 8 and self.ground[y * 8 + x] != "#"]

    def sight(self, square, direction):
        ahead = self.moves(square, [direction])
        return ahead + self.sight(ahead[0], direction) if ahead else []

    def expected(self, turn, hare, *hounds):
        taken = {hare, *hounds}
        if len(taken) <= len(hounds) or any(self.ground[hound] != "." for hound in hounds):
            return "-"
        if self.ground[hare] != ".":
            return "e" if self.ground[hare] == "*" and turn == HOUNDS else "-"
        if turn == HARE:
            win, loss = "ec"
            later = [self.cell(HOUNDS, to, *hounds) for to in self.moves(hare, HOPS) if to not in taken]
        elif any(seen in hounds for step in STEPS for seen in self.sight(hare, step)):
            return "c"
        else:
            win, loss = "ce"
            later = [
                self.cell(HARE, hare, *hounds[:at], to, *hounds[at + 1 :])
                for at, hound in enumerate(hounds)
                for to in self.moves(hound, STEPS)
                if self.ground[to] == "." and to not in taken
            ]
        return win if win in later else loss if all(cell == loss for cell in later) else "d"


with tempfile.TemporaryDirectory() as folder:
    os.chdir(folder)
    run("chase", "--hounds", "4", "-o", "table")
    with open("table", "rb") as file:
        table = Table(file)
    random.seed(1)
    for _ in range(300_000):
        position = (random.randrange(2), *(random.randrange(64) for _ in range(5)))
        assert table.cell(*position) == table.expected(*position), position

    for options in [], ["--symmetry"]:
        run("shrink", "table", "-o", "rules", *options)
        assert run("check", "rules", "table") == "all 1,212,455,664 legal positions agree\n"
        assert run("probe", "rules", "hounds", "a1", "a8", "h2", "h3", "h4").startswith("caught\n")
        for line in run("show", "rules", "--exceptions").splitlines():
            turn, *squares, outcome = line.replace(":", "").split()
            digits = [(int(row) - 1) * 8 + ord(column) - ord("a") for column, row in squares]
            assert table.cell(["hare", "hounds"].index(turn), *digits) == outcome[0], line
