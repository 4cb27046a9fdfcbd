#!/usr/bin/env python3
"""Follows the printed rules and exceptions as a person would, by README.md's words alone, and
expects the table's outcome for every legal position. It shares no code with the program."""
import functools
import itertools
import operator
import os
import random
import re
import subprocess

STEPS = [(1, 0), (-1, 0), (0, 1), (0, -1)]
GAITS = {"steps": STEPS, "hops": STEPS + [(1, 1), (1, -1), (-1, 1), (-1, -1)]}
RELATIONS = {"=": operator.eq, "!=": operator.ne, "<=": operator.le, ">=": operator.ge}


def run(*arguments):
    return subprocess.check_output([os.environ["PROGRAM"], *arguments], text=True)


class Reader:
    """A square is (column, row), counting from 1, and a position maps names to squares."""

    def __init__(self, rows):
        self.width, self.height = len(rows[0]), len(rows)
        self.ground = {
            (x, y): symbol
            for y, row in enumerate(reversed(rows), 1)
            for x, symbol in enumerate(row, 1)
        }

    def moves(self, square, gait):
        near = [(square[0] + x, square[1] + y) for x, y in GAITS[gait]]
        return [to for to in near if self.ground.get(to, "#") != "#"]

    @functools.cache
    def walk(self, gait, start, end):
        reached = set() if self.ground[start] == "#" else {start}
        for length in range(len(self.ground)):
            if end in reached or (end == "goal" and "*" in map(self.ground.get, reached)):
                return length
            reached |= {to for square in reached for to in self.moves(square, gait)}
        return len(self.ground)

    def lane(self, a, b, position):
        if (a[0] == b[0]) == (a[1] == b[1]):
            return "absent"
        line = itertools.product(*(range(min(pair), max(pair) + 1) for pair in zip(a, b)))
        between = list(line)[1:-1]
        taken = position.values()
        return "blocked" if any(self.ground[s] == "#" or s in taken for s in between) else "open"

    def term(self, text, turn, position):
        if text == "turn":
            return turn
        call = re.fullmatch(r"(\w+)\((\w+)(?:, ([\w ]+))?\)(?: ([+-]) (\d+))?", text)
        if not call:
            return int(text) if text.isdigit() else ord(text) - 96 if len(text) == 1 else text
        name, first, second, sign, margin = call.groups()
        a, b = position[first], position.get(second, second)
        others = [square for piece, square in position.items() if piece != first]
        ends = others if b == "nearest piece" else [b]
        value = {
            "column": lambda: a[0],
            "row": lambda: a[1],
            "edge": lambda: min(a[0] - 1, a[1] - 1, self.width - a[0], self.height - a[1]),
            "exits": lambda: sum(to not in others for to in self.moves(a, "hops")),
            "open_lanes": lambda: sum(self.lane(a, to, position) == "open" for to in others),
            "lane": lambda: self.lane(a, b, position),
            "color": lambda: "different" if sum(a + b) % 2 else "same",
            "columns_apart": lambda: abs(a[0] - b[0]),
            "rows_apart": lambda: abs(a[1] - b[1]),
            "steps": lambda: min(self.walk("steps", a, end) for end in ends),
            "hops": lambda: min(self.walk("hops", a, end) for end in ends),
        }[name]()
        return value + int(sign + margin) if sign else value

    def passes(self, test, turn, position):
        left, sign, right = re.split(r" ([!<>]?=) ", test)
        return RELATIONS[sign](self.term(left, turn, position), self.term(right, turn, position))


def standard_form(squares, symmetries, pieces, reader):
    """Applies the printed motions and swaps until they give nothing new, and takes the earliest."""
    right, top = reader.width + 1, reader.height + 1
    motions = {
        "left_right": lambda x, y: (right - x, y),
        "top_bottom": lambda x, y: (x, top - y),
        "half_turn": lambda x, y: (right - x, top - y),
        "quarter_turn": lambda x, y: (y, right - x),
        "diagonal": lambda x, y: (y, x),
        "antidiagonal": lambda x, y: (top - y, right - x),
    }

    def images(at):
        for word in symmetries:
            if word in motions:
                yield tuple(motions[word](*square) for square in at)
                continue
            for a, b in itertools.combinations(map(pieces.index, word.split("=")), 2):
                yield tuple(at[{a: b, b: a}.get(piece, piece)] for piece in range(len(at)))

    copies, new = set(), {tuple(squares)}
    while new:
        copies |= new
        new = {image for at in new for image in images(at)} - copies
    return list(min(copies, key=lambda at: [(y, x) for x, y in at]))


def position_name(turn, squares):
    return " ".join([turn] + [f"{chr(96 + x)}{y}" for x, y in squares])


def follow(table, symmetries=""):
    """Uses --symmetry if it's given some symmetries to expect."""
    run("shrink", table, "-o", "rules", *(["--symmetry"] if symmetries else []))
    header, *named, listing, _ = run("show", "rules").split("\n\n")
    assert named == ([f"symmetries {symmetries}"] if symmetries else []), named
    turns, pieces, outcomes, _, *rows = header.splitlines()
    turns, pieces = turns.split()[1:], pieces.split()[1:]
    outcomes = dict(word.split("=") for word in outcomes.split()[1:])
    *lines, last = listing.splitlines()
    rules = [re.fullmatch(r" *\d+\. (\w+) if (.*)", line).groups() for line in lines]
    exceptions = dict(line.split(": ") for line in run("show", "rules", "--exceptions").splitlines())
    assert rules and exceptions, "the table is too simple to show much"

    reader = Reader(rows)
    cells = "".join(open(table).read().split("positions\n")[1].split())
    for cell, (turn, *squares) in zip(cells, itertools.product(turns, *[reader.ground] * len(pieces))):
        name = position_name(turn, squares)
        if cell == "-":
            assert name not in exceptions, f"{name} is illegal, and has an exception"
            continue
        standard = standard_form(squares, symmetries.split(), pieces, reader)
        assert standard == squares or name not in exceptions, f"{name} is a copy with an exception"
        name, position = position_name(turn, standard), dict(zip(pieces, standard))
        applying = (
            outcome
            for outcome, tests in rules
            if all(reader.passes(test, turn, position) for test in tests.split(" and "))
        )
        ruled = next(applying, last.split()[0])
        assert exceptions.get(name) != ruled, f"{name} has an exception that it doesn't need"
        answer = exceptions.get(name, ruled)
        assert answer == outcomes[cell], f"{name}: the list says {answer}"


run("chase", "-o", "meadow")
follow("meadow")

with open("board", "w") as board:
    board.write("...*.\n.#...\n...##\n..#..\n")
run("chase", "--board", "board", "--hounds", "2", "-o", "two_hounds")
follow("two_hounds")
follow("two_hounds", "hound1=hound2")

for drawing, motions in [
    ("..*..\n.#.#.\n.....\n..#..\n", "left_right"),
    ("*....\n##...\n.....\n...##\n....*\n", "half_turn"),
    (".#...\n....#\n..*..\n#....\n...#.\n", "half_turn quarter_turn"),
    ("....*\n.#...\n.....\n...#.\n.....\n", "diagonal"),
]:
    with open("board", "w") as board:
        board.write(drawing)
    run("chase", "--board", "board", "--hounds", "2", "-o", "symmetric")
    follow("symmetric", f"{motions} hound1=hound2")

# Another game's table, with three sides, four outcomes, noise, and pieces that may stand on walls
# and on each other.
random.seed(1)
rows = ["*.#.", ".#..", "...*"]
reader = Reader(rows)
with open("other", "w") as other:
    other.write("turns red green blue\npieces owl cat rat\noutcomes 1=one 2=two 3=three 4=four\n")
    other.write("board\n" + "\n".join(rows) + "\npositions\n")
    for turn, owl, cat, rat in itertools.product(range(3), *[reader.ground] * 3):
        lead = reader.walk("steps", owl, "goal") - reader.walk("steps", cat, "goal")
        lane = reader.lane(cat, rat, {"owl": owl})
        far = reader.walk("hops", owl, rat) > 2
        symbol = "1" if lane == "blocked" else "2" if lead > turn else "3" if far else "4"
        other.write(random.choice("1234-") if random.random() < 0.03 else symbol)
follow("other")
