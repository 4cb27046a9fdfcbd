"""Prints the table of king and rook against king, with the moves to mate as its 18 outcomes."""
import itertools

SQUARES = range(64)
STEPS = [(1, 0), (-1, 0), (0, 1), (0, -1)]
WHITE, BLACK = 0, 1


def ray(square, right, up):
    x, y = square % 8 + right, square // 8 + up
    return [y * 8 + x] + ray(y * 8 + x, right, up) if 0 <= x < 8 and 0 <= y < 8 else []


RAYS = [[ray(square, *step) for step in STEPS] for square in SQUARES]
AROUND = [
    {to for to in SQUARES if max(abs(to % 8 - at % 8), abs(to // 8 - at // 8)) == 1}
    for at in SQUARES
]


def slides(rook, *blockers):
    lines = [itertools.takewhile(lambda to: to not in blockers, line) for line in RAYS[rook]]
    return list(itertools.chain(*lines))


legal, hopes, lost = set(), {}, []
for king, rook in itertools.permutations(SQUARES, 2):
    attacked = set(slides(rook, king))
    for lone in set(SQUARES) - AROUND[king] - {king, rook}:
        legal.add((BLACK, king, rook, lone))
        hopes[king, rook, lone] = len(AROUND[lone] - AROUND[king] - attacked)
        if lone not in attacked:
            legal.add((WHITE, king, rook, lone))
        elif hopes[king, rook, lone] == 0:
            lost.append((king, rook, lone))

moves_left = {}
for moves in itertools.count():
    if not lost:
        break
    moves_left.update({(BLACK, *squares): moves for squares in lost})
    won = {(WHITE, to, rook, lone) for king, rook, lone in lost for to in AROUND[king]}
    won |= {(WHITE, king, to, lone) for king, rook, lone in lost for to in slides(rook, king, lone)}
    lost = []
    for position in (won & legal) - moves_left.keys():
        moves_left[position] = moves + 1
        _, king, rook, lone = position
        for before in AROUND[lone] - AROUND[king] - {king, rook}:
            hopes[king, rook, before] -= 1
            if hopes[king, rook, before] == 0:
                lost.append((king, rook, before))

symbols = "0123456789abcdefg"
print("turns white black\npieces king rook lone")
print("outcomes ==draw", *(f"{symbol}=mate_in_{moves}" for moves, symbol in enumerate(symbols)))
print("board\n" + "........\n" * 8 + "positions")
for start in itertools.product([WHITE, BLACK], SQUARES, SQUARES):
    line = [(*start, lone) for lone in SQUARES]
    other = lambda position: "=" if position in legal else "-"
    print("".join(symbols[moves_left[p]] if p in moves_left else other(p) for p in line))
